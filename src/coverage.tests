import ./samples { during, mid_july, old_scar }

expect Coverage.of([]).coincidence(mid_july) == :ruled_out

test "periods that touch or overlap cover a range between them, in whatever order they come" {
  expect Coverage.of([during(16, 20), during(10, 15)]).coincidence(mid_july) == :certain
  expect Coverage.of([during(1, 18), during(2, 3), during(17, 25)]).coincidence(mid_july)
    == :certain
}

test "the days between periods don't count" {
  expect Coverage.of([during(1, 14), during(16, 31)]).coincidence(mid_july) == :possible
  expect Coverage.of([during(1, 9), during(21, 31)]).coincidence(mid_july) == :ruled_out
}

test "periods touch across the end of a month or a year, but not across a leap day" {
  (one, other, expected) = each(
    ("2023-12-31", "2024-01-01", Coincidence.certain),
    ("2023-02-28", "2023-03-01", Coincidence.certain),
    ("2024-02-28", "2024-03-01", Coincidence.possible),
  )

  days = [one, other].map(text => Date.parse(text) else panic("it's a date"))
  coverage = Coverage.of(days.map(day => Period { first_day: day, last_day: day }))
  expect coverage.coincidence(Window { earliest: days[0], latest: days[1] }) == expected
}

test "a scar that was never seen intact is never certain" {
  expect Coverage.of([during(1, 31)]).coincidence(old_scar) == :possible
  expect Coverage.of([during(21, 31)]).coincidence(old_scar) == :ruled_out
}
