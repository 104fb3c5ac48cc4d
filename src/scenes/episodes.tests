// Keeping episodes, counting for them, and listing the slides behind those counts.
import sql
import tasks
import server/scenarios { set_peer }
import ../main { with_older_database, with_server }
import ../older_databases { district_row, storm_row }
import ./team { Team, admin, episode_body, event_body, named, new_team, outcome, round_trip }

with main

// ## Keeping episodes

// Events 1 to 3 are Gorkha's earthquakes and 4 is its storm, and 5 and 6 are Dhading's earthquake
// and storm.
fn enter_events_of_2015() -> (Team, Team) {
  (gorkha, dhading) = (new_team(), new_team("Dhading"))
  added = [
    gorkha.add_event("Main shock", "2015-04-25", "2015-04-25"),
    gorkha.add_event("Aftershock", "2015-04-26", "2015-04-26"),
    gorkha.add_event("May shock", "2015-05-12", "2015-05-12"),
    gorkha.add_event("Storm", "2015-06-10", "2015-06-12"),
    dhading.add_event("Main shock", "2015-04-25", "2015-04-25"),
    dhading.add_event("Storm", "2015-06-10", "2015-06-12"),
  ]

  expect added.map(reply => reply.int_at("id")) == [1, 2, 3, 4, 5, 6]
  (gorkha, dhading)
}

fn Team.enter_episodes_of_2015(self) {
  expect @add_episode("Earthquakes", [1, 2, 3, 5]).int_at("id") == 1
  expect @add_episode("Main shock", [1, 5]).int_at("id") == 2
}

test "reviewers add, replace and delete episodes, whose events are shown in order" {
  with_server(() => {
    (team, _) = enter_events_of_2015()
    added = team.add_episode("Spring", [6, 1, 3])
    expect (added.status(), added.body) == (201, `{"id":1,"name":"Spring","event_ids":[1,3,6]}`)
    expect team.add_episode("Nothing yet", []).json_at("event_ids") == "[]"

    replaced = team.put_episode(1, "SPRING", [4, 3])
    expect (replaced.status(), replaced.body) == (200, `{"id":1,"name":"SPRING","event_ids":[3,4]}`)
    expect team.mapper.get("/episodes").json_at("items")
      == "[{replaced.body},{`{"id":2,"name":"Nothing yet","event_ids":[]}`}]"

    expect team.reviewer.delete("/episodes/1").status() == 204
    expect team.reviewer.delete("/episodes/1").status() == 404
    expect team.put_episode(1, "Spring", [1]).status() == 404
    expect team.mapper.get("/episodes").int_at("items.size") == 1
    expect team.mapper.get("/events").int_at("items.size") == 6
  })
}

test "a refused request leaves the episodes as they were" {
  with_server(() => {
    (team, _) = enter_events_of_2015()
    team.enter_episodes_of_2015()
    before = team.mapper.get("/episodes").body

    expect team.add_episode(" earthquakes ", []).status() == 409
    expect team.put_episode(2, " earthquakes ", [2]).status() == 409
    expect outcome(team.put_episode(2, "New", [1, 2, 1])) == (400, some("event_ids"))
    expect outcome(team.add_episode("New", [99, 99])) == (400, some("event_ids"))
    expect outcome(team.reviewer.put("/episodes/2", named("New"))) == (400, some("event_ids"))
    for unknown in [99, 0, -1, Int.max_value()] {
      expect team.put_episode(2, "New", [2, unknown]).status() == 404
      expect team.add_episode("New", [2, unknown]).status() == 404
    }

    for name in [" ", "र".repeat(201)] {
      expect outcome(team.add_episode(name, [])) == (400, some("name"))
    }

    expect team.mapper.post("/episodes", episode_body("New", [])).status() == 403
    expect team.mapper.put("/episodes/2", episode_body("New", [])).status() == 403
    expect team.mapper.delete("/episodes/2").status() == 403

    after = team.mapper.get("/episodes")
    expect (after.status(), after.body) == (200, before)
    expect after.json_at("items.1") == `{"id":2,"name":"Main shock","event_ids":[1,5]}`
  })
}

test "an episode with several faults gets its 400 before a 404, and that before a 409" {
  with_server(() => {
    team = new_team()
    storm = team.add_event("Storm", "2024-09-26", "2024-09-28").int_at("id")
    expect team.add_episode("Rain", [storm]).status() == 201
    other = team.add_episode("Other", []).int_at("id")

    expect outcome(team.put_episode(other, "RAIN", [99, 99])) == (400, some("event_ids"))
    expect team.put_episode(other, "RAIN", [99]).status() == 404
    expect team.put_episode(other, "RAIN", [storm]).status() == 409
    expect team.mapper.get("/episodes").json_at("items.1")
      == `{"id":2,"name":"Other","event_ids":[]}`
  })
}

test "a corrected event stays in its episodes, and a deleted one leaves them" {
  with_server(() => {
    (team, _) = enter_events_of_2015()
    team.enter_episodes_of_2015()
    moved = event_body(1, "Downpour", "2015-07-01", "2015-07-02")
    expect team.reviewer.put("/events/5", moved).status() == 200
    expect team.reviewer.delete("/events/1").status() == 204

    listed = team.mapper.get("/episodes")
    expect listed.json_at("items.0.event_ids") == "[2,3,5]"
    expect listed.json_at("items.1.event_ids") == "[5]"
  })
}

test "when reviewers change an episode at once, it ends as one of them left it, less a deleted event" {
  lag = round_trip / 2 * each(0..16)
  with_server(() => {
    (team, other) = enter_events_of_2015()
    team.enter_episodes_of_2015()
    set_peer("sql", :slow(round_trip))
    ((first, second), deletion) = tasks.all(
      () => {
        _ = tasks.sleep(round_trip)
        tasks.all(
          () => team.put_episode(2, "First", [2, 4]).status(),
          () => other.put_episode(2, "Second", [3, 6]).status(),
        )
      },
      () => {
        _ = tasks.sleep(lag)
        admin().delete("/events/4").status()
      },
    )

    expect (first is 200 | 404, second, deletion) == (true, 200, 204)
    shown = team.mapper.get("/episodes").json_at("items.1")
    expect shown == `{"id":2,"name":"Second","event_ids":[3,6]}`
      or (first == 200 and shown == `{"id":2,"name":"First","event_ids":[2]}`)
  })
}

test "a database from before episodes opens with none, and its events can be put in one" {
  rows: List<sql.Sql> = [district_row(), storm_row("July", "2024-07-05", "2024-07-07")]

  with_older_database(:before_episodes, rows, () => {
    expect admin().get("/episodes").json_at("items") == "[]"
    expect admin().post("/episodes", episode_body("Monsoon", [1])).status() == 201
  })
}

// ## Counting for episodes

// Adds slopes A to G, whose ids are 1 to 7, to the events of 2015.
fn enter_slides_of_2015() -> Team {
  (gorkha, dhading) = enter_events_of_2015()
  _ = gorkha.add_slide("A", "2015-04-20", "2015-05-02")
  _ = gorkha.add_slide("B", "2015-04-25", "2015-04-26")
  _ = gorkha.add_slide("C", "2015-04-20", "2015-07-01")
  _ = dhading.add_slide("D", "2015-04-25", "2015-04-26")
  old_scar = gorkha.add_slope("E")
  _ = gorkha.see(old_scar, "2015-05-02", "failed")
  _ = gorkha.see_fresh(old_scar, "2015-05-20", since: "2015-05-02")
  _ = gorkha.add_slide("F", "2015-05-03", "2015-05-02")
  _ = gorkha.add_slide("G", "2015-04-26", "2015-05-12")
  gorkha
}

fn with_episodes_of_2015(scene: fn(Team)) {
  with_server(() => {
    team = enter_slides_of_2015()
    team.enter_episodes_of_2015()
    scene(team)
  })
}

test "a movement is assigned to each episode that has all the events that fit it" {
  with_episodes_of_2015(team => {
    for slope in [1, 2, 7] {
      expect team.first_failure(slope, "verdict") == `"ambiguous"`
      expect team.first_failure(slope, "assigned_event_id") == "null"
      expect team.first_failure(slope, "assigned_episode_ids") == "[1]"
    }

    expect team.first_failure(4, "assigned_episode_ids") == "[1,2]"
    for slope in [3, 5] {
      expect team.first_failure(slope, "assigned_episode_ids") == "[]"
    }

    expect team.mapper.get("/slopes/5").json_at("finding.renewed_movements.0.assigned_episode_ids")
      == "[1]"
  })
}

fn Team.report_without_episodes(self) -> List<Text> {
  shown = @mapper.get("/report")
  ["slides", "contradicted", "first_failures", "renewed_movements", "events"].map(
    field => shown.json_at(field)
  )
}

test "a slide counts once in an episode's line, and the rest of the report stays as it was" {
  with_server(() => {
    team = enter_slides_of_2015()
    before = team.report_without_episodes()
    expect before[..3] == ["7", "1", `{"assigned":1,"ambiguous":4,"unexplained":0,"undated":1}`]
    expect team.episode_lines() == []

    team.enter_episodes_of_2015()
    expect team.report_without_episodes() == before
    expect team.episode_lines() == ["Earthquakes: 1 5 4, 0 1 1", "Main shock: 0 5 1, 0 0 0"]
  })
}

test "the whole report has every episode, and a district's has those with an event there" {
  with_episodes_of_2015(team => {
    _ = team.add_episode("June rain", [4])
    _ = team.add_episode("Empty", [])
    expect team.episode_lines()[2..] == ["June rain: 0 1 0, 0 0 0", "Empty: 0 0 0, 0 0 0"]
    expect team.episode_lines("?district_id=2")
      == ["Earthquakes: 0 1 1, 0 0 0", "Main shock: 0 1 1, 0 0 0"]
  })
}

test "an event outside an episode takes away the slides that it fits, until it's put in" {
  with_episodes_of_2015(team => {
    late = team.add_event("Late shock", "2015-04-30", "2015-04-30").int_at("id")
    expect team.episode_lines()[0] == "Earthquakes: 1 5 2, 0 1 1"
    _ = team.put_episode(1, "Earthquakes", [1, 2, 3, 5, late])
    expect team.episode_lines()[0] == "Earthquakes: 1 5 4, 0 1 1"
  })
}

test "an episode's line follows its events as they're deleted or moved to another district" {
  with_episodes_of_2015(team => {
    expect team.reviewer.delete("/events/2").status() == 204
    expect team.mapper.get("/episodes").json_at("items.0.event_ids") == "[1,3,5]"
    expect team.episode_lines() == ["Earthquakes: 0 6 4, 0 1 1", "Main shock: 0 5 3, 0 0 0"]

    elsewhere = team.reviewer.post("/districts", named("Rasuwa")).int_at("id")
    moved = event_body(elsewhere, "Main shock", "2015-04-25", "2015-04-25")
    expect team.reviewer.put("/events/5", moved).status() == 200
    listed = team.mapper.get("/episodes")
    expect listed.json_at("items.0.event_ids") == "[1,3,5]"
    expect listed.json_at("items.1.event_ids") == "[1,5]"
    expect team.episode_lines() == ["Earthquakes: 0 5 3, 0 1 1", "Main shock: 0 4 2, 0 0 0"]
    expect team.episode_lines("?district_id=2") == []

    before = team.report_without_episodes()
    expect team.reviewer.delete("/episodes/2").status() == 204
    expect team.report_without_episodes() == before
  })
}

// ## The slides behind a count

test "the slides behind each of an episode's counts are listed, a page at a time" {
  with_episodes_of_2015(team => {
    expect team.slide_pages("episode_id=1") == ["A B C D E G"]
    expect team.slide_pages("episode_id=1&counted=certain") == ["B"]
    expect team.slide_pages("episode_id=1&counted=possible") == ["A C D E G"]
    expect team.slide_pages("episode_id=1&counted=assigned&limit=2") == ["A B", "D G"]
    expect team.slide_pages("episode_id=1&counted=assigned&district_id=2&limit=1") == ["D"]
    expect team.slide_pages("episode_id=2&counted=certain") == [""]
  })
}

test "every page but the last is full, however many other slopes come between its slides" {
  with_server(() => {
    team = new_team()
    storm = team.add_event("Storm", "2024-07-01", "2024-07-05").int_at("id")
    _ = team.add_episode("Monsoon", [storm])

    // Slopes are read 25 at a time, so these end and begin batches, and leave one with none.
    for n in 1..=105 {
      if n is 24 | 25 | 26 | 76 | 100 {
        _ = team.add_slide("{n}", "2024-07-02", "2024-07-03")
      } else if n is 1 | 27 | 105 {
        _ = team.add_slide("{n}", "2024-06-02", "2024-06-03")
      } else {
        _ = team.add_slope("{n}")
      }
    }

    for query in ["episode_id=1", "from=2024-07-01"] {
      expect team.slide_pages("{query}&limit=1") == ["24", "25", "26", "76", "100"]
      expect team.slide_pages("{query}&limit=2") == ["24 25", "26 76", "100"]
      expect team.slide_pages("{query}&limit=3") == ["24 25 26", "76 100"]
      expect team.slide_pages("{query}&limit=5") == ["24 25 26 76 100"]
    }
  })
}

test "a list is refused for an unknown episode, and for a count that's wrong or has no episode" {
  with_episodes_of_2015(team => {
    for query in [
      "episode_id=999", "episode_id=999&counted=certain", "episode_id=1&district_id=9",
    ] {
      expect team.mapper.get("/slides?{query}").status() == 404
    }

    refused: List<(Text, Text)> = [
      ("/slides?episode_id=", "episode_id"),
      ("/slides?episode_id=&counted=certain", "episode_id"),
      ("/slides?episode_id=1&episode_id=2", "episode_id"),
      ("/report?episode_id=1", "episode_id"),
      ("/slides?counted=assigned", "counted"),
      ("/slides?episode_id=1&counted=", "counted"),
      ("/slides?episode_id=1&counted=ambiguous", "counted"),
      ("/slides?episode_id=1&counted=certain&counted=possible", "counted"),
    ]

    for (target, field) in refused {
      expect (target, outcome(team.mapper.get(target))) == (target, (400, some(field)))
    }

    expect team.mapper.get("/slides?episode_id=1&after=nonsense").status() == 400
  })
}
