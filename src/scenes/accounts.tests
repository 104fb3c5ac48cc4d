// Accounts and their tokens.
import codec
import sql
import tasks
import server/scenarios { TestClient, anonymous, becomes_true, checkpoint, set_peer }
import server/test_db
import server/two_worlds
import ../main { admin_token, with_older_database, with_server }
import ./team { admin, event_body, join, new_team, post_account, round_trip, with_token }

with main

test "only an admin adds accounts" {
  with_server(() => {
    expect post_account(anonymous(), "eve", "admin").status() == 401
    expect post_account(join("maya", "mapper"), "eve", "admin").status() == 403
    expect post_account(join("ravi", "reviewer"), "eve", "admin").status() == 403
    expect post_account(join("asha", "admin"), "bina", "mapper").status() == 201
    expect post_account(admin(), " ", "mapper").status() == 400
    expect post_account(admin(), "eve", "owner").status() == 400
  })
}

test "a token stops working once it's replaced or revoked" {
  with_server(() => {
    asha = join("asha", "admin")
    expect asha.get("/accounts").json_at("items.1") == `{"id":2,"name":"asha","role":"admin"}`

    renewed = with_token("asha", admin().post("/accounts/2/token", "").text_at("token"))
    expect asha.get("/accounts").status() == 401
    expect renewed.get("/accounts").status() == 200

    expect admin().delete("/accounts/2/token").status() == 204
    expect renewed.get("/accounts").status() == 401
    expect admin().post("/accounts/3/token", "").status() == 404
  })
}

test "replacing a token twice with one key gives two tokens, of which the second works" {
  with_server(() => {
    _ = join("ravi", "reviewer")
    retrying = admin().with_header("idempotency-key", "k")
    replies = List.filled_by(2, _ => retrying.post("/accounts/2/token", ""))
    expect replies.map(reply => reply.status()) == [201, 201]
    holders = replies.map(reply => with_token("ravi", reply.text_at("token")))
    expect holders.map(holder => holder.get("/districts").status()) == [401, 200]
  })
}

test "ADMIN_TOKEN can't be revoked or replaced by a request, and the reply says so" {
  with_server(() => {
    asha = join("asha", "admin")
    for refusal in [asha.delete("/accounts/1/token"), asha.post("/accounts/1/token", "")] {
      expect refusal.status() == 409 and refusal.contains("ADMIN_TOKEN")
    }
  })
}

test "whichever account is named, success means that its token, and no other, has stopped working" {
  (method, id) = (each("DELETE", "POST"), each(1..=5))
  with_server(() => {
    holders = [admin(), join("maya", "mapper"), join("ravi", "reviewer"), join("asha", "admin")]
    is_done = admin().call(method, "/accounts/{id}/token", "").status() < 300
    for i, holder in holders {
      expect holder.get("/districts").status() == if is_done and id == i + 1 { 401 } else { 200 }
    }

    if 2 <= id <= 4 { expect is_done }
  })
}

test "a token that an older build stored for the first admin no longer signs in" {
  token: sql.Sql = "update account set token_hash = sha256('a second token') where id = 1"
  with_older_database(:before_first_admin_rule, [token], () => {
    expect with_token("intruder", "a second token").get("/accounts").status() == 401
    expect admin().get("/accounts").status() == 200
  })
}

test "an admin who's revoked can't finish adding an account that they began before" {
  with_server(() => {
    asha = join("asha", "admin")
    (held, _) = tasks.all(
      () => post_account(asha.with_slow_body(2s), "asha again", "admin"),
      () => {
        _ = tasks.sleep(1s)
        expect admin().delete("/accounts/2/token").status() == 204
      },
    )

    expect held.status() == 401
    expect admin().get("/accounts").int_at("items.size") == 2
  })
}

test "when two admins revoke each other at once, one of them keeps their token" {
  with_server(() => {
    admins = [join("asha", "admin"), join("bina", "admin")]
    set_peer("sql", :slow(round_trip))
    statuses = tasks.map_index(2, i => admins[i].delete("/accounts/{3 - i}/token").status())
    expect statuses.sorted() == [204, 401]
    for i, status in statuses {
      expect admins[i].get("/accounts").status() == if status == 204 { 200 } else { 401 }
    }
  })
}

test "while the database is down a good token gets 503 and not 401, and it works again afterward" {
  with_server(() => {
    callers = [admin(), join("maya", "mapper")]
    set_peer("sql", :down)
    for caller in callers { expect caller.get("/report").status() == 503 }
    expect anonymous().get("/healthz").status() == 200

    set_peer("sql", :ok)
    for caller in callers {
      expect becomes_true(1m, () => caller.get("/report").status() == 200)
    }
  })
}

test "a token is shown just once, and is neither stored nor logged" {
  with_server(() => {
    since = checkpoint()
    retrying = admin().with_header("idempotency-key", "k")
    first = post_account(retrying, "asha", "admin").text_at("token")
    repeat = post_account(retrying, "asha", "admin")
    expect repeat.status() == 409 and not repeat.contains(first)
    expect admin().get("/accounts").int_at("items.size") == 2

    second = admin().post("/accounts/2/token", "").text_at("token")
    expect with_token("asha", first).get("/accounts").status() == 401
    expect with_token("asha", second).get("/accounts").status() == 200
    rows = test_db.read_rows()
    expect rows.any(row => row.value.contains("asha"))
    for token in [first, second, copy admin_token] {
      expect not since.was_logged(token)
      expect not rows.any(row => row.value.contains(token) or row.value.contains(codec.hex(token)))
    }
  })
}

// ## What others can tell

// two_worlds can't make up these two requests by itself.
fn enter_and_correct_event(client: TestClient, district: Int) {
  id = client.post("/events", event_body(district, "Storm", "2024-06-10", "2024-06-12"))
    .int_at("id")
  longer = event_body(district, "Storm", "2024-06-10", "2024-06-13")
  expect client.put("/events/{id}", longer).status() == 200
}

// The owner is the only one who can tell, since her old token stops working.
test "no reply depends on someone else's token, even an admin's" {
  set_time_limit(5m)
  two_worlds.run(with_server, worlds => {
    (team, owner) = (new_team(), join("bina", "mapper"))
    _ = team.add_slide("Barpak", "2024-06-01", "2024-07-01")
    _ = worlds.secretly(
      owner: owner,
      outsiders: [admin(), team.mapper, anonymous()],
      () => admin().post("/accounts/4/token", ""),
    )

    enter_and_correct_event(admin(), team.district)
  })
}

test "only an admin can tell that an account was added" {
  set_time_limit(5m)
  two_worlds.run(with_server, worlds => {
    team = new_team()
    _ = team.add_slide("Barpak", "2024-06-01", "2024-07-01")
    _ = worlds.secretly(
      owner: admin(),
      outsiders: [team.reviewer, anonymous()],
      () => post_account(admin(), "bina", "mapper"),
    )

    enter_and_correct_event(team.reviewer, team.district)
  })
}
