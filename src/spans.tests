import ./dating { Contradiction }
import ./samples { between, july, mid_july, old_scar, slide }

fn days(first: Int, last: Int) -> Span { Span { from: july(first), to: july(last) } }

test "a movement is in a span that has any of its possible dates, even the day of a view" {
  expect each(days(1, 10), days(20, 31), days(15, 15), days(1, 31)).has_movement(mid_july)
  expect not each(days(1, 9), days(21, 31)).has_movement(mid_july)
}

test "an end that's left out is open" {
  expect each(Span {}, Span { from: july(20) }, Span { to: july(10) }).has_movement(mid_july)
  expect not each(Span { from: july(21) }, Span { to: july(9) }).has_movement(mid_july)
}

test "a scar that was never seen intact is in every span that begins by the day it was seen" {
  expect each(days(1, 1), days(20, 31), Span { to: july(1) }).has_movement(old_scar)
  expect not days(21, 31).has_movement(old_scar)
}

test "a slide goes by its first failure, and a contradicted slope is in every span" {
  moved_again = slide(mid_july, [between(25, 28)])
  expect days(20, 21).has_slide(moved_again) and not days(25, 28).has_slide(moved_again)

  clash = Contradiction { first_seen_failed: july(1), last_seen_intact: july(2) }
  expect days(25, 28).has_slide(:contradicted(clash))
  expect not Span {}.has_slide(:no_slide)
}
