// What's said of a slope's first failure, and the lists of slides and contradictions.
import ../main { with_server }
import ./team { new_team, review }

with main

test "only a clear view that's accepted narrows a slide's dates" {
  with_server(() => {
    team = new_team()
    slope = team.add_slide("Barpak", "2024-06-01", "2024-09-30")
    _ = team.see(slope, "2024-07-15", "obscured")
    closer = team.record(slope, "2024-07-01", "intact").int_at("id")
    expect team.mapper.get("/slopes/{slope}").json_at("finding")
      == concat([
        `{"type":"slide","first_failure":{"earliest":"2024-06-01","latest":"2024-09-30",`,
        `"verdict":"unexplained","assigned_event_id":null,"assigned_episode_ids":[],"events":[]},`,
        `"renewed_movements":[]}`,
      ]).utf8_lossy()

    _ = review(team.reviewer, closer, "accepted")
    expect team.first_failure(slope, "earliest") == `"2024-07-01"`
    _ = review(team.reviewer, closer, "rejected")
    expect team.first_failure(slope, "earliest") == `"2024-06-01"`

    expect team.mapper.get("/slopes/{team.add_slope("Laprak")}").text_at("finding.type")
      == "no_slide"
    expect team.mapper.get("/slopes/99").status() == 404
  })
}

test "a slide is assigned only while no other event in its district fits" {
  with_server(() => {
    (gorkha, rasuwa) = (new_team(), new_team("Rasuwa"))
    slope = gorkha.add_slide("Barpak", "2015-04-20", "2015-05-20")
    _ = rasuwa.add_event("Elsewhere", "2015-05-01", "2015-05-03")
    _ = gorkha.add_event("Too early", "2015-04-01", "2015-04-19")
    quake = gorkha.add_event("Main shock", "2015-04-25", "2015-04-25").int_at("id")
    expect gorkha.first_failure(slope, "assigned_event_id") == "{quake}"
    expect gorkha.first_failure(slope, "events.0.coincided") == `"possible"`

    aftershock = gorkha.add_event("Aftershock", "2015-05-12", "2015-05-12").int_at("id")
    expect gorkha.first_failure(slope, "verdict") == `"ambiguous"`
    expect gorkha.first_failure(slope, "assigned_event_id") == "null"
    expect gorkha.first_failure(slope, "events.1.name") == `"Aftershock"`

    _ = gorkha.reviewer.delete("/events/{quake}")
    expect gorkha.first_failure(slope, "assigned_event_id") == "{aftershock}"
  })
}

test "a contradiction is listed until a reviewer settles it" {
  with_server(() => {
    team = new_team()
    _ = team.add_slide("Laprak", "2024-06-01", "2024-07-01")
    slope = team.add_slide("Barpak", "2024-06-01", "2024-07-01")
    mistake = team.record(slope, "2024-08-01", "intact").int_at("id")
    expect team.reviewer.get("/contradictions").json_at("items") == "[]"

    _ = review(team.reviewer, mistake, "accepted")
    listed = team.reviewer.get("/contradictions")
    expect listed.int_at("items.size") == 1 and listed.int_at("items.0.id") == slope
    expect listed.json_at("items.0.finding")
      == `{"type":"contradicted","first_seen_failed":"2024-07-01","last_seen_intact":"2024-08-01"}`

    _ = review(team.reviewer, mistake, "rejected")
    expect team.reviewer.get("/contradictions").json_at("items") == "[]"
    expect team.first_failure(slope, "latest") == `"2024-07-01"`
  })
}

test "the inventory lists each slide with its own district's events, a page at a time" {
  with_server(() => {
    (gorkha, rasuwa) = (new_team(), new_team("Rasuwa"))
    _ = gorkha.record(gorkha.add_slope("Not reviewed"), "2024-07-01", "failed")
    for team in [gorkha, rasuwa, gorkha] {
      name = "Slope {team.mapper.get("/slopes").int_at("items.size")}"
      _ = team.add_slide(name, "2024-06-01", "2024-07-01")
    }

    _ = rasuwa.add_event("Storm", "2024-06-10", "2024-06-12")
    first = gorkha.mapper.get("/slides?limit=2")
    expect first.text_at("items.0.finding.first_failure.verdict") == "unexplained"
    expect first.text_at("items.1.finding.first_failure.verdict") == "assigned"
    rest = gorkha.mapper.get("/slides?after={first.text_at("next")}")
    expect rest.int_at("items.size") == 1 and rest.text_at("items.0.name") == "Slope 3"
    expect gorkha.mapper.get("/slides?district_id={rasuwa.district}").int_at("items.size") == 1
  })
}
