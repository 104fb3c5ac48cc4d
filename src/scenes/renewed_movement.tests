// Which fresh views show renewed movement, and the dates that it gets.
import sql
import ../main { with_older_database, with_server }
import ../older_databases { district_row, slope_row, storm_row, view_row }
import ./team { Team, admin, lines_of, new_team, review, totals_of }

with main

// Adds storms in July and September, and a slope that was intact on 1 May.
fn Team.watch_slope(self) -> Int {
  expect @add_event("July", "2024-07-05", "2024-07-07").status() == 201
  expect @add_event("September", "2024-09-26", "2024-09-28").status() == 201
  slope = @add_slope("Barpak")
  _ = @see(slope, "2024-05-01", "intact")
  slope
}

test "renewed movement has its own dates and its own event" {
  with_server(() => {
    team = new_team()
    slope = team.add_slide("Barpak", "2015-04-20", "2015-05-02")
    _ = team.see(slope, "2015-06-01", "failed")
    _ = team.see_fresh(slope, "2015-10-01", since: "2015-06-01")
    quake = team.add_event("Main shock", "2015-04-25", "2015-04-25").int_at("id")
    monsoon = team.add_event("Monsoon", "2015-06-01", "2015-10-01").int_at("id")

    shown = team.mapper.get("/slopes/{slope}")
    expect shown.int_at("finding.first_failure.assigned_event_id") == quake
    expect shown.text_at("finding.renewed_movements.0.earliest") == "2015-06-01"
    expect shown.int_at("finding.renewed_movements.0.assigned_event_id") == monsoon
    expect shown.text_at("finding.renewed_movements.0.events.0.coincided") == "certain"
  })
}

// ## Where a range begins

fn Team.expect_movements(self, slope: Int, renewal: Str) {
  expect @failure(slope) == "2015-04-20 to 2015-05-02: unexplained"
  expect @renewals(slope) == [renewal]
}

test "a renewed movement begins on the day compared with, unless that was seen only through cloud" {
  with_server(() => {
    team = new_team()
    _ = team.add_event("Old storm", "2019-07-11", "2019-07-13")
    slope = team.add_slide("Barpak", "2015-04-20", "2015-05-02")
    _ = team.see_fresh(slope, "2024-10-05", since: "2024-09-20")
    team.expect_movements(slope, "2024-09-20 to 2024-10-05: unexplained")
    expect totals_of(team.mapper.get("/report?from=2019-01-01&to=2019-12-31"))
      == "0 0, 0 0 0 0, 0 0 0 0"

    assigned = "2024-09-20 to 2024-10-05: September"
    _ = team.add_event("September", "2024-09-26", "2024-09-28")
    team.expect_movements(slope, assigned)
    _ = team.see(slope, "2024-09-30", "failed")
    team.expect_movements(slope, assigned)

    cloudy = team.see(slope, "2024-09-20", "obscured")
    team.expect_movements(slope, "2015-05-02 to 2024-10-05: ambiguous")
    clear = team.see(slope, "2024-09-20", "failed")
    team.expect_movements(slope, assigned)
    for id in [cloudy, clear] { expect review(team.reviewer, id, "rejected").status() == 200 }
    team.expect_movements(slope, assigned)
  })
}

test "a comparison with an unrecorded day still needs an earlier scar, and a range of its own" {
  with_server(() => {
    team = new_team()
    (early, twice) = (team.watch_slope(), team.add_slide("Laprak", "2024-05-01", "2024-06-01"))
    _ = team.see(early, "2024-06-01", "failed")
    _ = team.see_fresh(early, "2024-10-01", since: "2024-05-15")
    expect team.renewals(early) == []

    _ = team.see_fresh(twice, "2024-08-01", since: "2024-07-01")
    _ = team.see_fresh(twice, "2024-10-01", since: "2024-07-15")
    expect team.renewals(twice) == ["2024-07-01 to 2024-08-01: July"]

    _ = team.see_fresh(twice, "2024-10-01", since: "2024-08-15")
    expect team.renewals(twice)
      == ["2024-07-01 to 2024-08-01: July", "2024-08-15 to 2024-10-01: September"]
  })
}

test "a comparison with an obscured view narrows nothing" {
  with_server(() => {
    team = new_team()
    slope = team.watch_slope()
    _ = team.see(slope, "2024-06-01", "failed")
    _ = team.see(slope, "2024-08-15", "obscured")
    _ = team.see_fresh(slope, "2024-10-01", since: "2024-08-15")
    expect team.renewals(slope) == ["2024-06-01 to 2024-10-01: ambiguous"]
  })
}

test "a fresh view from before compared_with still runs from the failed view before it" {
  rows: List<sql.Sql> = [
    district_row(),
    storm_row("July", "2024-07-05", "2024-07-07"),
    storm_row("September", "2024-09-26", "2024-09-28"),
    slope_row(),
    view_row("2024-05-01", "intact"),
    view_row("2024-06-01", "failed"),
    view_row("2024-08-01", "failed"),
    view_row("2024-10-01", "failed", is_fresh: true),
  ]

  with_older_database(:before_compared_with, rows, () => {
    team = Team { mapper: admin(), reviewer: admin(), district: 1 }
    listed = team.mapper.get("/observations")
    expect listed.json_at("items.3.fresh_movement") == "true"
    expect not listed.contains("compared_with")
    expect team.renewals(1) == ["2024-08-01 to 2024-10-01: September"]

    // It goes by whichever view that is at the time, and can itself still be reviewed.
    _ = team.see(1, "2024-09-30", "failed")
    expect team.renewals(1) == ["2024-09-30 to 2024-10-01: unexplained"]
    expect review(team.reviewer, 4, "rejected").status() == 200
    expect team.renewals(1) == []
  })
}

// ## Views that are entered late

test "a late view doesn't turn a first failure into renewed movement" {
  with_server(() => {
    team = new_team()
    slope = team.watch_slope()
    _ = team.see_fresh(slope, "2024-10-01", since: "2024-05-01")
    expect team.failure(slope) == "2024-05-01 to 2024-10-01: ambiguous"
    expect team.renewals(slope) == []

    _ = team.see(slope, "2024-08-01", "failed")
    expect team.failure(slope) == "2024-05-01 to 2024-08-01: July"
    expect team.renewals(slope) == []
  })
}

test "a late view narrows a renewed movement only once it has been compared" {
  with_server(() => {
    team = new_team()
    slope = team.watch_slope()
    _ = team.see(slope, "2024-06-01", "failed")
    _ = team.see_fresh(slope, "2024-10-01", since: "2024-06-01")
    expect team.renewals(slope) == ["2024-06-01 to 2024-10-01: ambiguous"]

    august = team.see(slope, "2024-08-01", "failed")
    expect team.renewals(slope) == ["2024-06-01 to 2024-10-01: ambiguous"]

    _ = team.see_fresh(slope, "2024-10-01", since: "2024-08-01")
    expect team.renewals(slope) == ["2024-08-01 to 2024-10-01: September"]

    _ = review(team.reviewer, august, "rejected")
    expect team.renewals(slope) == ["2024-08-01 to 2024-10-01: September"]
  })
}

test "a late fresh view doesn't turn one movement into two" {
  with_server(() => {
    team = new_team()
    slope = team.watch_slope()
    _ = team.see(slope, "2024-06-01", "failed")
    _ = team.see_fresh(slope, "2024-10-01", since: "2024-06-01")
    _ = team.see_fresh(slope, "2024-08-01", since: "2024-06-01")
    expect team.renewals(slope) == ["2024-06-01 to 2024-08-01: July"]
    before = team.mapper.get("/report")
    expect before.json_at("events.1.renewed_movements") == `{"certain":0,"possible":0,"assigned":0}`

    _ = team.see_fresh(slope, "2024-10-01", since: "2024-08-01")
    expect team.renewals(slope)
      == ["2024-06-01 to 2024-08-01: July", "2024-08-01 to 2024-10-01: September"]
    after = team.mapper.get("/report")
    expect after.json_at("events.1.renewed_movements") == `{"certain":0,"possible":1,"assigned":1}`
    expect before.int_at("slides") == 1 and after.int_at("slides") == 1
  })
}

test "a fresh view that adds no movement doesn't hide a later one" {
  with_server(() => {
    team = new_team()
    slope = team.watch_slope()
    _ = team.see(slope, "2024-06-01", "failed")
    _ = team.see_fresh(slope, "2024-07-01", since: "2024-06-01")
    _ = team.see_fresh(slope, "2024-08-01", since: "2024-06-01")
    _ = team.see_fresh(slope, "2024-10-01", since: "2024-07-01")
    expect team.renewals(slope)
      == ["2024-06-01 to 2024-07-01: unexplained", "2024-07-01 to 2024-10-01: ambiguous"]
  })
}

// ## In a year's report

// Cloud hid the day that was compared with, so slope 1's renewed movement reaches back to 2015.
fn with_movement_behind_cloud(scene: fn(Team)) {
  with_server(() => {
    team = new_team()
    storms: List<Int> = [
      team.add_event("Old", "2019-07-11", "2019-07-13").int_at("id"),
      team.add_event("New", "2024-09-26", "2024-09-28").int_at("id"),
    ]

    expect team.add_episode("Rain", storms).int_at("id") == 1
    slope = team.add_slide("Barpak", "2015-04-20", "2015-05-02")
    _ = team.see(slope, "2024-09-20", "obscured")
    _ = team.see_fresh(slope, "2024-10-05", since: "2024-09-20")
    scene(team)
  })
}

const in_2019: Str = "from=2019-01-01&to=2019-12-31"

fn Team.expect_movement_in_2019(self) {
  expect @renewals(1) == ["2015-05-02 to 2024-10-05: ambiguous"]
  expect @mapper.get("/slopes/1").json_at("finding.renewed_movements.0.assigned_episode_ids")
    == "[1]"

  shown = @mapper.get("/report?{in_2019}")
  expect totals_of(shown) == "0 0, 0 0 0 0, 0 1 0 0"
  expect lines_of(shown, "events") == ["Old: 0 0 0, 0 1 0"]
  expect lines_of(shown, "episodes") == ["Rain: 0 0 0, 0 1 1"]
  expect @slide_pages(in_2019) == [""]
}

test "a movement that cloud has widened counts for a year in between, without its slide" {
  with_movement_behind_cloud(team => team.expect_movement_in_2019())
}

test "a contradiction swaps that year's movement for a slide, until it's settled" {
  with_movement_behind_cloud(team => {
    mistake = team.see(1, "2024-09-20", "intact")
    expect team.mapper.get("/slopes/1").json_at("finding")
      == `{"type":"contradicted","first_seen_failed":"2015-05-02","last_seen_intact":"2024-09-20"}`

    shown = team.mapper.get("/report?{in_2019}")
    expect totals_of(shown) == "1 1, 0 0 0 0, 0 0 0 0"
    expect lines_of(shown, "events") == ["Old: 0 0 0, 0 0 0"]
    expect lines_of(shown, "episodes") == ["Rain: 0 0 0, 0 0 0"]
    expect team.slide_pages(in_2019) == ["Barpak"]

    expect review(team.reviewer, mistake, "rejected").status() == 200
    team.expect_movement_in_2019()
  })
}
