// The report and the list of slides for a span of dates.
import ../main { with_server }
import ./team { Team, lines_of, new_team, outcome, totals_of }

with main

const in_2024: Str = "from=2024-01-01&to=2024-12-31"

// Enters slopes A to G, whose ids are 1 to 7, and gives the scene Gorkha's team and Dhading's.
fn with_slides_of_two_years(scene: fn(Team, Team)) {
  with_server(() => {
    (gorkha, dhading) = (new_team(), new_team("Dhading"))
    _ = gorkha.add_event("Main shock", "2015-04-25", "2015-04-25")
    _ = gorkha.add_event("June storm", "2015-06-10", "2015-06-12")
    _ = gorkha.add_event("Gorkha storm", "2024-09-26", "2024-09-28")
    _ = dhading.add_event("Dhading storm", "2024-09-26", "2024-09-28")
    expect gorkha.add_episode("Earthquakes", [1]).int_at("id") == 1
    expect gorkha.add_episode("Rain", [2, 3, 4]).int_at("id") == 2
    expect gorkha.add_episode("Empty", []).int_at("id") == 3

    moved_again = gorkha.add_slide("A", "2015-04-20", "2015-05-02")
    _ = gorkha.see(moved_again, "2024-09-20", "failed")
    _ = gorkha.see_fresh(moved_again, "2024-10-05", since: "2024-09-20")
    _ = gorkha.add_slide("B", "2024-09-26", "2024-09-28")
    _ = dhading.add_slide("C", "2024-09-20", "2024-10-05")
    _ = gorkha.add_slide("D", "2023-12-20", "2024-01-01")
    _ = gorkha.see(gorkha.add_slope("E"), "2015-04-01", "failed")
    _ = dhading.add_slide("F", "2015-05-03", "2015-05-02")
    _ = gorkha.add_slide("G", "2015-04-20", "2015-07-01")
    scene(gorkha, dhading)
  })
}

test "a year's slides are listed a page at a time, and the other filters narrow them" {
  with_slides_of_two_years((team, _) => {
    expect team.slide_pages(in_2024) == ["B C D F"]
    expect team.slide_pages("{in_2024}&limit=3") == ["B C D", "F"]
    expect team.slide_pages("{in_2024}&episode_id=2") == ["B C"]
    expect team.slide_pages("{in_2024}&episode_id=2&counted=certain") == ["B"]
    expect team.slide_pages("{in_2024}&district_id=2") == ["C F"]
  })
}

test "a span may be one day, or open at either end, and a contradicted slope is always in it" {
  with_slides_of_two_years((team, _) => {
    expect team.slide_pages("from=2024-01-01&to=2024-01-01") == ["D F"]
    expect team.slide_pages("from=2023-12-20&to=2023-12-20") == ["D F"]
    expect team.slide_pages("to=1900-01-01") == ["E F"]
    expect team.slide_pages("from=2099-01-01") == ["F"]
    expect team.slide_pages("from=0001-01-01&to=9999-12-31") == ["A B C D E F G"]
  })
}

test "a slide in a span is shown whole, with the movements and events that are outside it" {
  with_slides_of_two_years((team, _) => {
    listed = team.mapper.get("/slides?from=2015-05-01&to=2015-05-01")
    expect listed.json_at("items.0") == team.mapper.get("/slopes/1").body
    expect listed.int_at("items.0.finding.renewed_movements.size") == 1
  })
}

test "a year's report counts its own slides, and an older slide's renewed movement" {
  with_slides_of_two_years((team, _) => {
    shown = team.mapper.get("/report?{in_2024}")
    expect totals_of(shown) == "4 1, 2 0 1 0, 1 0 0 0"
    expect lines_of(shown, "events")
      == ["Gorkha storm: 1 0 1, 0 1 1", "Dhading storm: 0 1 1, 0 0 0"]
    expect lines_of(shown, "episodes") == ["Rain: 1 1 2, 0 1 1"]

    dhading = team.mapper.get("/report?{in_2024}&district_id=2")
    expect totals_of(dhading) == "2 1, 1 0 0 0, 0 0 0 0"
    expect lines_of(dhading, "events") == ["Dhading storm: 0 1 1, 0 0 0"]
    expect lines_of(dhading, "episodes") == ["Rain: 0 1 1, 0 0 0"]
  })
}

test "an event's line counts only the slides in the span, though others fit the event" {
  with_slides_of_two_years((_, team) => {
    _ = team.add_slide("H", "2024-09-20", "2024-09-26")
    expect lines_of(team.mapper.get("/report?{in_2024}"), "events")[1]
      == "Dhading storm: 0 2 2, 0 0 0"
    expect lines_of(team.mapper.get("/report?from=2024-09-28"), "events")
      == ["Gorkha storm: 1 0 1, 0 1 1", "Dhading storm: 0 1 1, 0 0 0"]
  })
}

test "a report has lines for just the span's events, and for their episodes" {
  with_slides_of_two_years((team, _) => {
    early = team.mapper.get("/report?to=2015-12-31")
    expect totals_of(early) == "4 1, 1 1 0 1, 0 0 0 0"
    expect lines_of(early, "events") == ["Main shock: 0 2 1, 0 0 0", "June storm: 0 1 0, 0 0 0"]
    expect lines_of(early, "episodes") == ["Earthquakes: 0 2 1, 0 0 0", "Rain: 0 1 0, 0 0 0"]

    // Rain has an event in this span, and one in Dhading, but none that's both.
    expect team.episode_lines("?to=2015-12-31&district_id=2") == []

    late = team.mapper.get("/report?from=2099-01-01")
    expect totals_of(late) == "1 1, 0 0 0 0, 0 0 0 0"
    expect late.json_at("events") == "[]" and late.json_at("episodes") == "[]"
  })
}

test "a span that has everything gives the whole report, less an episode with no events" {
  with_slides_of_two_years((team, _) => {
    whole = team.mapper.get("/report")
    expect ["slides", "events.size", "episodes.size"].map(at => whole.int_at(at)) == [7, 4, 3]
    expect whole.text_at("episodes.2.name") == "Empty"
    expect team.mapper.get("/report?from=2000-01-01&to=2099-12-31").body
      == whole.body.replace(",{whole.json_at("episodes.2")}", "")
  })
}

test "a slide in a span keeps its verdict and its episode, though their events have no line" {
  with_slides_of_two_years((team, _) => {
    after_the_shock = "from=2015-05-01&to=2015-05-01"
    shown = team.mapper.get("/report?{after_the_shock}")
    expect totals_of(shown) == "3 1, 1 1 0 0, 0 0 0 0"
    expect shown.json_at("events") == "[]" and shown.json_at("episodes") == "[]"
    expect team.slide_pages("{after_the_shock}&episode_id=1&counted=assigned") == ["A"]
  })
}

test "a span that makes no sense is refused, and so is one on another route" {
  with_server(() => {
    team = new_team()
    refused: List<(Text, Text)> = [
      ("from=", "from"),
      ("from=2023-02-29", "from"),
      ("from=0000-01-01", "from"),
      ("from=null", "from"),
      ("from=2024-01-01&from=2024-01-02", "from"),
      ("to=", "to"),
      ("to=2024", "to"),
      ("to=2024-1-1", "to"),
      ("to=2024-01-01T00:00:00Z", "to"),
      ("from=2024-01-02&to=2024-01-01", "to"),
      ("from=2024-01-02&to=2024-01-01&district_id=9", "to"),
    ]

    for (query, field) in refused {
      for target in ["/slides?{query}", "/report?{query}"] {
        expect (target, outcome(team.mapper.get(target))) == (target, (400, some(field)))
      }
    }

    expect team.mapper.get("/report?{in_2024}&district_id=9").status() == 404
    expect team.mapper.get("/slides?{in_2024}&district_id=9").status() == 404
    expect team.mapper.get("/slides?{in_2024}&episode_id=9").status() == 404
    for path in ["/contradictions", "/events"] {
      expect outcome(team.mapper.get("{path}?from=2024-01-01")) == (400, some("from"))
    }
  })
}
