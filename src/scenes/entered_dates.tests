// The first and last dates that an observation or an event may have.
import sql
import server/scenarios { Reply, move_clock }
import ../main { with_older_database, with_server }
import ../older_databases { compared_view_row, district_row, slope_row, storm_row, view_row }
import ./team { Team, admin, event_body, new_team, outcome, review }

with main

test "a day begins at midnight in Nepal" {
  with_server(() => {
    team = new_team()
    slope = team.add_slope("Barpak")
    move_clock(9h + 14m)
    expect team.record(slope, "2027-03-01", "intact").status() == 201
    expect team.record(slope, "2027-03-02", "intact").status() == 400
    move_clock(1m)
    expect team.record(slope, "2027-03-02", "intact").status() == 201
  })
}

test "a date before 1800 is refused in an observation or an event, but not in a span" {
  with_server(() => {
    team = new_team()
    slope = team.add_slope("Barpak")
    for seen_on in ["0224-09-20", "1799-12-31"] {
      expect outcome(team.record(slope, seen_on, "intact")) == (400, some("seen_on"))
    }

    expect team.record(slope, "1800-01-01", "intact").status() == 201
    expect outcome(team.record_fresh(slope, "2024-10-05", since: "1024-09-20"))
      == (400, some("compared_with"))

    expect team.add_event("Storm", "2024-09-26", "2024-09-28").status() == 201
    mistyped = event_body(1, "Storm", "0224-09-26", "2024-09-28")
    expect outcome(team.reviewer.post("/events", mistyped)) == (400, some("first_day"))
    expect outcome(team.reviewer.put("/events/1", mistyped)) == (400, some("first_day"))
    expect team.mapper.get("/report?from=0224-01-01").status() == 200
  })
}

type PastYear = Int where 1 <= it <= 2026

test "every date that's stored is let in just if it's from 1800 on, and a span's always is" (
  year: PastYear,
) {
  set_time_limit(5m)
  with_server(() => {
    team = new_team()
    slope = team.add_slope("Barpak")
    expect team.add_event("Storm", "2024-09-26", "2024-09-28").status() == 201
    for tried in Set.of([year, 1799, 1800]) {
      (early, day, today) = ("1800-01-01", "{tried.zero_pad(4)}-06-15", "2027-03-01")
      replies: List<(Text, Reply)> = [
        ("seen_on", team.record(slope, day, "intact")),
        ("compared_with", team.record_fresh(slope, today, since: day)),
        ("first_day", team.add_event("Long {tried}", day, today)),
        ("last_day", team.add_event("Old {tried}", early, day)),
        ("first_day", team.reviewer.put("/events/1", event_body(1, "Storm", day, today))),
        ("last_day", team.reviewer.put("/events/1", event_body(1, "Storm", early, day))),
      ]

      for (field, reply) in replies {
        if tried < 1800 {
          expect outcome(reply) == (400, some(field))
        } else {
          expect reply.text_at(field) == day
        }
      }

      for path in ["/report", "/slides"] {
        expect team.mapper.get("{path}?from={day}&to={day}").status() == 200
      }
    }
  })
}

test "mistyped years that are already stored still show and count, and can be mended" {
  rows: List<sql.Sql> = [
    district_row(),
    storm_row("Storm", "0224-09-26", "2024-09-28"),
    slope_row(),
    view_row("0224-09-20", "intact"),
    compared_view_row("2020-07-01", since: "1020-06-01"),
  ]

  with_older_database(:before_checked_input, rows, () => {
    team = Team { mapper: admin(), reviewer: admin(), district: 1 }
    listed = team.mapper.get("/observations")
    expect listed.text_at("items.0.seen_on") == "0224-09-20"
    expect listed.text_at("items.1.compared_with") == "1020-06-01"
    expect team.mapper.get("/events").text_at("items.0.first_day") == "0224-09-26"
    expect team.failure(1) == "0224-09-20 to 2020-07-01: Storm"

    expect review(team.reviewer, 1, "rejected").status() == 200
    expect team.first_failure(1, "verdict") == `"undated"`
    corrected = event_body(1, "Storm", "2024-09-26", "2024-09-28")
    expect team.reviewer.put("/events/1", corrected).status() == 200
    expect team.first_failure(1, "events") == "[]"
  })
}
