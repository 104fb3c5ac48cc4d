// A name in a query is either used or refused.
import server/scenarios { anonymous }
import server/test_db
import ../main { with_server }
import ./every_route { set_up_team, working_requests }
import ./team { admin, named, new_team, outcome, with_token }

with main

test "a mistyped or empty filter is refused, and doesn't give every district's figures" {
  with_server(() => {
    team = new_team()
    expect outcome(team.mapper.get("/report?district=1")) == (400, some("district"))
    expect anonymous().get("/report?district=1").status() == 401
    expect outcome(team.mapper.get("/report?district_id=")) == (400, some("district_id"))
    expect outcome(team.mapper.get("/observations?district_id=1")) == (400, some("district_id"))

    expect outcome(team.reviewer.post("/districts?x=1", named("Rasuwa"))) == (400, some("x"))
    expect team.mapper.get("/districts").int_at("items.size") == 1

    expect team.mapper.get("/slides?district_id=1&limit=1&after=").status() == 200
    expect anonymous().get("/healthz?x=1").status() == 200
  })
}

test "an oddly written query is either read or refused" {
  with_server(() => {
    (team, _) = (new_team(), new_team("Rasuwa"))
    _ = team.add_slide("Barpak", "2024-06-01", "2024-07-01")
    for query in ["district%5Fid=2", "&district_id=%32&"] {
      expect team.mapper.get("/report?{query}").int_at("slides") == 0
    }

    for query in ["", "&"] {
      expect team.mapper.get("/report?{query}").int_at("slides") == 1
    }

    refused: List<(Text, Text)> = [
      ("district_id=+", "district_id"),
      ("district_id=null", "district_id"),
      ("district_id=2;x=1", "district_id"),
      ("district_id=2&district_id=", "district_id"),
      ("district_id=&district_id=2", "district_id"),
      ("district_id=1&district_id=2", "district_id"),
      ("district_id%5B%5D=2", "district_id[]"),
      ("district_id%3D2", "district_id=2"),
      ("district+id=2", "district id"),
      ("?district_id=2", "?district_id"),
      ("%E0%A4%9C=2", "ज"),
      ("2", "2"),
      ("{"x".repeat(300)}=2", "x".repeat(300)),
    ]

    for (query, field) in refused {
      expect (query, outcome(team.mapper.get("/report?{query}"))) == (query, (400, some(field)))
    }

    expect team.mapper.get("/report?=2").status() == 400  // There's no name to blame.
  })
}

test "a query doesn't change the other refusals, and HEAD takes the names that GET does" {
  with_server(() => {
    team = new_team()
    expect team.mapper.post("/districts?x=1", named("Rasuwa")).status() == 403
    expect team.mapper.get("/accounts?x=1").status() == 403
    expect team.mapper.get("/reports?x=1").status() == 404
    expect team.mapper.delete("/report?x=1").status() == 405
    expect anonymous().get("/report?district_id=").status() == 401
    expect team.mapper.call("HEAD", "/report?district_id=1", "").status() == 200
    expect team.mapper.call("HEAD", "/report?district=1", "").status() == 400
  })
}

// ## On every route

// The names that README.md gives each route's query.
fn documented_names(method: Str, path: Str) -> List<Text> {
  if method != "GET" { return [] }
  match path {
    "/accounts" | "/districts" | "/episodes" => ["after", "limit"]
    "/observations" => ["slope_id", "status", "after", "limit"]
    "/slopes" | "/events" | "/contradictions" => ["district_id", "after", "limit"]
    "/slides" => ["district_id", "from", "to", "episode_id", "counted", "after", "limit"]
    "/report" => ["district_id", "from", "to"]
    else => []
  }
}

const filters: List<(Text, Text)> = [
  ("district_id", "2"),
  ("slope_id", "1"),
  ("status", "pending"),
  ("episode_id", "1"),
  ("counted", "certain"),
  ("from", "2024-07-02"),
  ("to", "2024-05-31"),
]

test "on every route, a name that it doesn't take is refused, and nothing changes" {
  with_server(() => {
    _ = set_up_team("Gorkha")
    before = test_db.read_rows()
    others: List<(Text, Text)> = [("limit", "1"), ("after", ""), ("district", "1"), ("LIMIT", "1")]
    for (method, path, body) in working_requests() {
      taken = documented_names(method, path)
      for (name, value) in (filters + others).filter(((name, _)) => not taken.has(name)) {
        // It's found behind a name that's right, too.
        target = "{path}?{if taken.has("limit") { "limit=5&" } else { "" }}{name}={value}"
        expect (method, target, outcome(admin().call(method, target, body)))
          == (method, target, (400, some(name)))
        expect anonymous().call(method, target, body).status() == 401
        expect with_token("eve", "a token that nobody has").call(method, target, body).status()
          == 401
      }
    }

    expect test_db.read_rows() == before
  })
}

test "on every route, a name that it takes changes the reply, and only `after` can be empty" {
  with_server(() => {
    for name in ["Gorkha", "Rasuwa"] { _ = set_up_team(name) }
    for (method, path, _) in working_requests() {
      for name in documented_names(method, path) {
        base = if name == "counted" { "{path}?episode_id=1&" } else { "{path}?" }
        whole = admin().get(base).body
        value = match name {
          "limit" => "1"
          "after" => admin().get("{path}?limit=1").text_at("next")
          else => Map.of_pairs(filters)[name]
        }

        narrowed = admin().get("{base}{name}={value}")
        expect (path, name, narrowed.status(), narrowed.body == whole) == (path, name, 200, false)
        for target in ["{base}{name}=", "{base}{name}"] {
          if name == "after" {
            expect (target, admin().get(target).body) == (target, whole)
          } else {
            expect (target, outcome(admin().get(target))) == (target, (400, some(name)))
          }
        }
      }
    }
  })
}
