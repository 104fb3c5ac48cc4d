// What has to hold on every route, whatever it does.
import tasks
import server/access_test { Customer }
import server/request_search
import server/scenarios
import server/test_db
import ../main { with_server }
import ./team {
  admin, episode_body, event_body, join, named, new_team, observation_body, post_account,
  slope_body, with_token,
}

with main

// The whole team shares its data, so this is for the roles. It leaves each route something to do.
pub fn set_up_team(name: Str) -> Customer {
  team = new_team(name)
  slope = team.add_slide("{name} slope", "2024-06-01", "2024-07-01")
  _ = team.see_fresh(slope, "2024-08-01", since: "2024-07-01")
  _ = team.see(slope, "2024-06-15", "obscured")
  _ = team.add_slide("{name} disputed slope", "2024-07-01", "2024-07-01")
  event = team.add_event("{name} storm", "2024-06-10", "2024-06-12").int_at("id")
  _ = team.reviewer.put(
    "/events/{event}",
    event_body(team.district, "{name} storm", "2024-06-10", "2024-06-13"),
  )

  later = team.add_event("{name} later storm", "2024-08-10", "2024-08-12").int_at("id")
  episode = team.add_episode("{name} monsoon", [event, later]).int_at("id")
  _ = team.put_episode(episode, "{name} rains", [event, later])

  leaver = post_account(admin(), "{name} leaver", "reviewer")
  _ = admin().delete("/accounts/{leaver.int_at("id")}/token")
  Customer {
    people: [team.reviewer, team.mapper],
    staff: [admin()],
    staff_only: ["/accounts/*"],
    refused: [
      (team.mapper, "POST PUT DELETE /* except /slopes /observations"),
      (with_token("{name} leaver", leaver.text_at("token")), "/*"),
    ],
    never_changes: [
      ([team.mapper], "select * from observation where status <> 'pending' order by id"),
      ([team.mapper], "select * from event order by id"),
      ([team.mapper], "select * from episode order by id"),
      ([team.mapper], "select * from episode_event order by episode_id, event_id"),
    ],
  }
}

test "each route keeps to its roles" {
  set_time_limit(5m)
  access_test.run(with_server, set_up_team, [:shared("/*")], read_rows: test_db.rows)
}

// A request for each route that would work, on what set_up_team leaves. Each needs a body, even a
// read, so that it can be sent slowly.
pub fn working_requests() -> List<(Text, Text, Text)> {
  (slope, event) = (slope_body(1, "New"), event_body(1, "New", "2024-07-01", "2024-07-02"))
  var requests: List<(Text, Text, Text)> = [
    ("POST", "/accounts", `{"name":"New","role":"admin"}`),
    ("POST", "/accounts/2/token", "  "),
    ("DELETE", "/accounts/2/token", "  "),
    ("POST", "/districts", named("New")),
    ("PUT", "/districts/1", named("Newer")),
    ("POST", "/slopes", slope_body(1, "Newer")),
    ("PUT", "/slopes/1", slope),
    ("POST", "/observations", observation_body(1, "2024-07-01", "failed")),
    ("PUT", "/observations/1/review", `{"status":"rejected","overrule":true}`),
    ("POST", "/events", event.replace("New", "Newer")),
    ("PUT", "/events/1", event),
    ("POST", "/episodes", episode_body("Newer", [1])),
    ("PUT", "/episodes/1", episode_body("New", [1])),
    ("DELETE", "/episodes/1", "  "),
    ("DELETE", "/events/1", "  "),
  ]

  reads =
    "accounts districts slopes slopes/1 observations events episodes slides contradictions report"
  for path in reads.words() { requests.push(("GET", "/{path}", "  ")) }
  requests
}

test "every route refuses a request whose token was revoked or replaced while it was arriving" {
  ending = each("DELETE", "POST")
  with_server(() => {
    _ = set_up_team("Gorkha")
    for (method, path, body) in working_requests() {
      account = post_account(admin(), "asha", "admin")
      asha = with_token("asha", account.text_at("token")).with_slow_body(1s)
      (held, _) = tasks.all(
        () => asha.call(method, path, body),
        () => {
          _ = tasks.sleep(500ms)
          expect admin().call(ending, "/accounts/{account.int_at("id")}/token", "").status() < 300
        },
      )

      expect (method, path, held.status()) == (method, path, 401)

      // It's just as slow from someone who keeps their token, and works.
      expect join("bina", "admin").with_slow_body(1s).call(method, path, body).status() < 300
    }
  })
}

test "working_requests has every route but the health check" {
  with_server(() => {
    covered = working_requests()
      .map(((method, path, _)) => "{method} {path.replace("/1", "/:id").replace("/2", "/:id")}")
    served = scenarios.served_routes().map(((method, pattern)) => "{method} {pattern}")
    expect covered.sorted() == served.filter(route => route != "GET /healthz").sorted()
  })
}

test "no request gets a 500" (seed: request_search.Seed) {
  set_time_limit(5m)
  request_search.run(with_server, seed, set_up_team)
}
