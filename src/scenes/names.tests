// The names and other texts that people enter.
import sql
import server/scenarios { Reply }
import ../main { with_older_database, with_server }
import ../older_databases { district_row, slope_row, storm_row }
import ./every_route { set_up_team }
import ./team {
  admin, episode_body, event_body, named, new_team, observation_body, outcome, post_account, review,
  slope_body,
}

with main

test "a corrected name is taken in place of the old one, and only in its own district" {
  with_server(() => {
    (gorkha, rasuwa) = (new_team(), new_team("Rasuwa"))
    (slope, other_slope) = (gorkha.add_slope("Barpac"), rasuwa.add_slope("Barpak"))
    expect gorkha.reviewer.put("/slopes/{slope}", slope_body(1, "Barpak")).status() == 200
    expect gorkha.mapper.post("/slopes", slope_body(1, "BARPAK ")).status() == 409
    expect gorkha.mapper.post("/slopes", slope_body(1, "Barpac")).status() == 201
    expect gorkha.reviewer.put("/slopes/{other_slope}", slope_body(1, "barpak")).status() == 409

    (first, last) = ("2024-07-05", "2024-07-06")
    event = gorkha.add_event("Strom", first, last).int_at("id")
    other_event = rasuwa.add_event("Storm", first, last).int_at("id")
    corrected = event_body(1, "Storm", first, last)
    expect gorkha.reviewer.put("/events/{event}", corrected).status() == 200
    expect gorkha.add_event("STORM ", first, last).status() == 409
    expect gorkha.add_event("Strom", first, last).status() == 201
    expect gorkha.add_event("Storm", last, last).status() == 201
    expect gorkha.reviewer.put("/events/{other_event}", corrected).status() == 409
  })
}

test "names that differ by more than case and outer spaces are let in, and shown as given" {
  with_server(() => {
    team = new_team()
    for name in [" Barpak east ", "Barpak  east", "Barpak east\u{200B}", "\u{2800}", "\u{1}"] {
      added = team.mapper.post("/slopes", slope_body(1, name))
      expect (added.status(), added.text_at("name")) == (201, name)
      expect team.mapper.get("/slopes/{added.int_at("id")}").text_at("name") == name
    }

    expect team.mapper.post("/slopes", slope_body(1, "barpak EAST")).status() == 409
    expect team.mapper.post("/slopes", slope_body(1, "\u{0}")).status() == 400
  })
}

test "a name has up to 200 characters, and a source or a note up to 2,000" {
  with_server(() => {
    team = new_team()
    id = team.record(team.add_slope("Barpak"), "2024-07-01", "failed").int_at("id")
    for extra in [0, 1] {
      (name, remark) = ("र".repeat(200 + extra), "र".repeat(2000 + extra))
      seen = observation_body(1, "2024-07-01", "failed").replace("Sentinel-2", remark)
      statuses = [
        team.reviewer.post("/districts", named(name)).status(),
        team.mapper.post("/observations", seen).status(),
        review(team.reviewer, id, "accepted", note: remark).status(),
      ]

      expect statuses == if extra == 0 { [201, 201, 200] } else { [400, 400, 400] }
    }
  })
}

// Sends the name to each route that takes one, where there's one of everything to rename.
fn give_name(name: Str) -> List<Reply> {
  event = event_body(1, name, "2024-07-05", "2024-07-06")
  [
    post_account(admin(), name, "mapper"),
    admin().post("/districts", named(name)),
    admin().post("/slopes", slope_body(1, name)),
    admin().post("/events", event),
    admin().post("/episodes", episode_body(name, [])),
    admin().put("/districts/1", named(name)),
    admin().put("/slopes/1", slope_body(1, name)),
    admin().put("/events/1", event),
    admin().put("/episodes/1", episode_body(name, [])),
  ]
}

test "a name that would show as nothing is refused wherever one is given" {
  with_server(() => {
    _ = set_up_team("Gorkha")
    for name in ["\u{200B}", "\u{3164}", "\u{200B} \u{2060}\u{FEFF}"] {
      for reply in give_name(name) { expect outcome(reply) == (400, some("name")) }
    }

    joined = "\u{930}\u{94D}\u{200D}\u{92F}"
    for reply in give_name(joined)[..5] {
      expect (reply.status(), reply.text_at("name")) == (201, joined)
    }
  })
}

test "a blank name that's already stored still shows, and can be corrected" {
  blank = "\u{200B}"
  rows: List<sql.Sql> = [
    "insert into account (name, role) values ({blank}, 'mapper')",
    "insert into episode (name, name_key) values ({blank}, {blank})",
    district_row(blank),
    slope_row(blank),
    storm_row(blank, "2024-07-05", "2024-07-07"),
  ]

  with_older_database(:before_checked_input, rows, () => {
    expect admin().get("/accounts").text_at("items.1.name") == blank
    for path in ["/districts", "/slopes", "/events", "/episodes"] {
      expect admin().get(path).text_at("items.0.name") == blank
    }

    expect admin().put("/districts/1", named("Gorkha")).status() == 200
  })
}
