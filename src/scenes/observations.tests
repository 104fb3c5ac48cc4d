// Recording what was seen of a slope.
import sql
import server/db { Db }
import server/scenarios { Reply }
import server/test_db
import ../main { with_server }
import ./team { new_team, observation_body, review, store_older_fresh }

with main

test "an observation that makes no sense is refused" {
  with_server(() => {
    team = new_team()
    slope = team.add_slope("Barpak")
    expect team.record(99, "2024-07-01", "failed").status() == 404
    expect team.record(slope, "2024-07-01", "cloudy").status() == 400
    for seen_on in ["2023-02-29", "2081-03-17", "0000-01-01", "1 July"] {
      expect team.record(slope, seen_on, "failed").text_at("field") == "seen_on"
    }

    cloud = `{"slope_id":1,"seen_on":"2024-07-01","state":"obscured"`
    expect team.mapper.post("/observations", cloud + `,"fresh_movement":true}`).status() == 400
    expect team.mapper.post("/observations", cloud + `,"status":"accepted"}`).status() == 400
    expect team.mapper.get("/observations").json_at("items") == "[]"
  })
}

test "a fresh view says what it was compared with, which needn't be a recorded view" {
  with_server(() => {
    team = new_team()
    recorded = team.record_fresh(team.add_slope("Barpak"), "2024-10-01", since: "2024-09-30")
    expect recorded.text_at("compared_with") == "2024-09-30"
    expect review(team.reviewer, 1, "accepted").text_at("compared_with") == "2024-09-30"
    expect team.mapper.get("/observations").text_at("items.0.compared_with") == "2024-09-30"
    expect not team.record(1, "2024-10-01", "failed").contains("compared_with")
  })
}

test "compared_with is refused if it's missing, too late, or given without fresh movement" {
  with_server(() => {
    team = new_team()
    slope = team.add_slope("Barpak")
    left_out = `{"slope_id":1,"seen_on":"2024-10-01","state":"failed","fresh_movement":true}`
    var refusals: List<Reply> = [
      team.mapper.post("/observations", left_out),
      team.record_fresh(slope, "2024-10-01", since: none),
    ]

    for since in ["2024-10-01", "2024-10-02", "2081-03-17", "0000-01-01", "1 June", ""] {
      refusals.push(team.record_fresh(slope, "2024-10-01", since))
    }

    for state in ["failed", "intact", "obscured"] {
      not_fresh = observation_body(slope, "2024-10-01", state, since: "2024-06-01")
      refusals.push(team.mapper.post("/observations", not_fresh))
    }

    for refusal in refusals {
      expect (refusal.status(), refusal.text_at("field")) == (400, "compared_with")
    }

    expect team.mapper.get("/observations").json_at("items") == "[]"
  })
}

test "a retry doesn't record twice, even if a reply is lost" {
  with_server(() => {
    team = new_team()
    body = observation_body(team.add_slope("Barpak"), "2024-07-01", "failed")
    mapper = team.mapper.with_header("idempotency-key", "k")
    _ = simulate(only: [:lost_reply], () => mapper.post("/observations", body))
    expect mapper.post("/observations", body).status() == 201
    expect mapper.get("/observations").int_at("items.size") == 1
  })
}

// ## What the database refuses, whoever asks

// Expects the database to refuse the statement for that reason, and not for a slip in the test.
fn expect_refused(statement: sql.Statement, reason: Str) {
  before = test_db.rows("select * from observation order by id")
  with db.Pool = db.new_pool(), Db = test_db.of_scene() {
    refusal = "{db.execute(statement)} rows changed" catch e { "{e.code}: {e.detail()}" }
    expect refusal.contains(reason)
  }

  expect test_db.rows("select * from observation order by id") == before
}

test "the database refuses to change or delete what an observation says, whatever its review" {
  status = each("pending", "accepted", "rejected")
  with_server(() => {
    team = new_team()
    id = team.record(team.add_slope("Barpak"), "2024-07-01", "failed").int_at("id")
    _ = team.add_slope("Laprak")
    if status != "pending" { expect review(team.reviewer, id, status).status() == 200 }

    expect_refused("update observation set slope_id = 2", "observation_is_final")
    expect_refused("update observation set seen_on = '2024-07-02'", "observation_is_final")
    expect_refused("update observation set state = 'intact'", "observation_is_final")
    expect_refused("update observation set fresh_movement = true", "observation_is_final")
    expect_refused("update observation set source = 'Hearsay'", "observation_is_final")
    expect_refused("update observation set recorded_by = 1", "observation_is_final")
    expect_refused("update observation set id = 9", "observation_keeps_id_and_time")
    expect_refused(
      "update observation set recorded_at = '2024-07-02'",
      "observation_keeps_id_and_time",
    )
    expect_refused("delete from observation", "observation_is_kept")
    expect_refused("truncate observation", "55000")  // The refusal has just Postgres's code.
    expect_refused("delete from slope", "observation_slope_id_fkey")
  })
}

test "the database refuses to give, change or clear what a view was compared with" {
  with_server(() => {
    team = new_team()
    slope = team.add_slope("Barpak")
    expect team.record_fresh(slope, "2024-10-01", since: "2024-06-01").status() == 201
    _ = store_older_fresh(slope, "2024-10-01")

    rule = "observation_keeps_compared_with"
    expect_refused("update observation set compared_with = '2024-06-02' where id = 1", rule)
    expect_refused("update observation set compared_with = null where id = 1", rule)
    expect_refused("update observation set compared_with = '2024-06-02' where id = 2", rule)
  })
}

test "the database refuses a comparison that's too late, or has no fresh movement" {
  (is_fresh, since) = each((true, "2024-10-01"), (false, "2024-06-01"))
  with_server(() => {
    _ = new_team().add_slope("Barpak")
    expect_refused(
      """
        insert into observation
          (slope_id, seen_on, state, fresh_movement, compared_with, source, recorded_by)
        values (1, '2024-10-01', 'failed', {is_fresh}, {since}::text::date, '', 1)
        """,
      "compared_with_earlier_day",
    )
  })
}

test "the database lets a review change, but refuses one by nobody" {
  with_server(() => {
    team = new_team()
    _ = team.record(team.add_slope("Barpak"), "2024-07-01", "failed")
    expect_refused("update observation set status = 'accepted'", "decided_by_someone")
    with db.Pool = db.new_pool(), Db = test_db.of_scene() {
      expect db.execute("update observation set review_note = 'This may change'") == 1
    }
  })
}
