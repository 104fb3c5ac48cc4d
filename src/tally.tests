import ./dating { Contradiction }
import ./events { timeline_of }
import ./samples { between, during, july, slide }

fn dated(datings: List<Dating>, periods: List<Period>) -> DatedDistrict {
  DatedDistrict { timeline: timeline_of(periods), datings }
}

expect tally([], Span {}).totals == Totals {}

test "a slide that three events could explain counts for each of them, and once in the total" {
  periods: List<Period> = [during(1, 31), during(5, 5), during(9, 12)]
  counted = tally([dated([slide(between(2, 10))], periods)], Span {})
  expect counted.totals == Totals { slides: 1, first_failures: VerdictCounts { ambiguous: 1 } }
  expect counted.by_district[0].first_failures.by_event == [
    CoincidenceCounts { certain: 1, possible: 0, assigned: 0 },
    CoincidenceCounts { certain: 0, possible: 1, assigned: 0 },
    CoincidenceCounts { certain: 0, possible: 1, assigned: 0 },
  ]
}

test "renewed movement is counted apart from the slides" {
  datings: List<Dating> = [slide(between(1, 3), [between(10, 12), between(20, 22)])]
  counted = tally([dated(datings, [during(10, 15)])], Span {})
  expect counted.totals == Totals {
    slides: 1,
    first_failures: VerdictCounts { unexplained: 1 },
    renewed_movements: VerdictCounts { assigned: 1, unexplained: 1 },
  }

  expect counted.by_district[0].first_failures.by_event[0].certain == 0
  expect counted.by_district[0].renewed_movements.by_event[0].certain == 1
}

test "districts add up, and each is judged by its own events" {
  datings: List<Dating> = [
    :no_slide,
    :contradicted(Contradiction { first_seen_failed: july(1), last_seen_intact: july(2) }),
    slide(between(1, 9)),
    slide(Window { earliest: none, latest: july(9) }),
  ]

  counted = tally([dated(datings, [during(5, 5)]), dated(datings, [])], Span {})
  expect counted.totals == Totals {
    slides: 6,
    contradicted: 2,
    first_failures: VerdictCounts { assigned: 1, unexplained: 1, undated: 2 },
  }

  expect counted.by_district[0].first_failures.by_event
    == [CoincidenceCounts { certain: 0, possible: 2, assigned: 1 }]
}

test "a renewed movement is counted for a span by its own dates, with or without its slide" {
  district = dated([slide(between(1, 3), [between(10, 12)])], [])
  expect tally([district], Span { to: july(9) }).totals
    == Totals { slides: 1, first_failures: VerdictCounts { unexplained: 1 } }
  expect tally([district], Span { from: july(4) }).totals
    == Totals { renewed_movements: VerdictCounts { unexplained: 1 } }
}

test "a span doesn't make a slide certain, or assign it by hiding another event" {
  district = dated([slide(between(2, 10))], [during(1, 5), during(9, 12)])
  expect tally([district], Span { from: july(2), to: july(5) }) == tally([district], Span {})
}
