// Entering storms and earthquakes.
import ../main { with_server }
import ./team { event_body, new_team }

with main

test "reviewers enter, correct and delete a district's events" {
  with_server(() => {
    (gorkha, rasuwa) = (new_team(), new_team("Rasuwa"))
    storm = gorkha.add_event("Monsoon burst", "2024-07-05", "2024-07-06").int_at("id")
    for team in [gorkha, rasuwa] {
      expect team.add_event("Gorkha earthquake", "2015-04-25", "2015-04-25").status() == 201
    }

    longer = event_body(gorkha.district, "Monsoon burst", "2024-07-05", "2024-07-08")
    expect gorkha.mapper.put("/events/{storm}", longer).status() == 403
    expect gorkha.reviewer.put("/events/{storm}", longer).status() == 200
    listed = gorkha.mapper.get("/events?district_id={gorkha.district}")
    expect listed.int_at("items.size") == 2 and listed.text_at("items.0.kind") == "earthquake"
    expect listed.text_at("items.1.last_day") == "2024-07-08"

    expect gorkha.reviewer.delete("/events/{storm}").status() == 204
    expect gorkha.reviewer.delete("/events/{storm}").status() == 404
    expect gorkha.mapper.get("/events").int_at("items.size") == 2
  })
}

test "an event is refused if it's a repeat, or its period makes no sense" {
  with_server(() => {
    team = new_team()
    expect team.add_event("Storm", "2024-07-05", "2024-07-06").status() == 201
    expect team.add_event("storm", "2024-07-05", "2024-07-07").status() == 409
    expect team.add_event("Storm", "2024-07-09", "2024-07-08").text_at("field") == "last_day"
    expect team.add_event("Storm", "2027-03-01", "2027-03-02").text_at("field") == "last_day"
    expect team.reviewer.put("/events/1", event_body(1, "Storm", "2024-07-09", "2024-07-08"))
        .status()
      == 400
    expect team.reviewer.post("/events", event_body(99, "Storm", "2024-07-05", "2024-07-06"))
        .status()
      == 404
  })
}
