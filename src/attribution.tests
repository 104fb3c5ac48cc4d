import ./samples { during, mid_july, old_scar }

test "an event that covers every possible day certainly coincided" {
  expect coincidence(mid_july, each(during(10, 20), during(1, 31))) == :certain
}

test "an event that covers some possible days possibly coincided, even on the day of a view" {
  period = each(during(1, 10), during(20, 20), during(15, 15), during(11, 20), during(10, 19))
  expect coincidence(mid_july, period) == :possible
}

test "an event before the last intact view or after the first failed one is ruled out" {
  expect coincidence(mid_july, each(during(1, 9), during(21, 31))) == :ruled_out
}

test "a slide is assigned to the only event that fits" {
  expect verdict(mid_july, [during(1, 9), during(15, 15), during(21, 22)]) == :assigned(1)
  expect verdict(mid_july, [during(1, 9)]) == :unexplained
  expect verdict(mid_july, []) == :unexplained
}

test "a certain event isn't assigned while another is possible" {
  expect verdict(mid_july, [during(1, 31), during(1, 2), during(20, 20)]) == :ambiguous
}

test "a scar that was never seen intact possibly coincided, and is never assigned" {
  expect coincidence(old_scar, during(1, 31)) == :possible
  expect coincidence(old_scar, during(21, 31)) == :ruled_out
  expect verdict(old_scar, [during(1, 31)]) == :undated
}
