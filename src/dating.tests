import ./model { Day, Model, Seen, Sight }
import ./samples { between, july, slide }

fn intact(day: Int) -> View { View { seen_on: july(day), state: :intact } }
fn failed(day: Int) -> View { View { seen_on: july(day), state: :failed } }
fn obscured(day: Int) -> View { View { seen_on: july(day), state: :obscured } }

// An older build stored it, with no `compared_with`.
fn older_fresh(day: Int) -> View { View { ..failed(day), fresh_movement: true } }

fn fresh(day: Int, since: Int) -> View { View { ..older_fresh(day), compared_with: july(since) } }

test "a slope that was never seen to have failed has no slide" {
  expect date_slope([]) == :no_slide
  expect date_slope([intact(1), obscured(9)]) == :no_slide
}

test "a failure lies between the last intact view and the first failed one" {
  expect date_slope([failed(28), intact(5), failed(20), intact(1)]) == slide(between(5, 20))
}

test "weeks of cloud narrow nothing" {
  views = [intact(1), obscured(1), obscured(8), obscured(29), failed(30), obscured(31)]
  expect date_slope(views) == slide(between(1, 30))
}

test "a scar that was never seen intact has no earliest date" {
  expect date_slope([obscured(1), failed(9)]) == slide(Window { earliest: none, latest: july(9) })
}

test "an intact view on or after the day of a failed one is a contradiction" {
  day = each(9, 10)
  expect date_slope([intact(1), failed(9), intact(day), failed(20)])
    == :contradicted(Contradiction { first_seen_failed: july(9), last_seen_intact: july(day) })
}

test "an older build's fresh view is dated from the failed view before it, through any cloud" {
  views = [
    older_fresh(25),
    intact(1),
    failed(5),
    failed(9),
    obscured(12),
    older_fresh(15),
    failed(28),
  ]
  expect date_slope(views) == slide(between(1, 5), [between(9, 15), between(15, 25)])
}

test "fresh movement in the first failed view is the first failure" {
  expect date_slope([intact(1), older_fresh(9), failed(9)]) == slide(between(1, 9))
}

test "an earlier failed view turns an older build's first failure into renewed movement" {
  expect date_slope([intact(1), older_fresh(9), failed(4)]) == slide(between(1, 4), [between(4, 9)])
}

test "several views of one day are one movement" {
  views = [intact(1), failed(5), failed(9), older_fresh(9), older_fresh(9)]
  expect date_slope(views) == slide(between(1, 5), [between(5, 9)])
}

test "a range begins on the day that was compared with" {
  since = each(9, 11)
  views = [fresh(25, since), intact(1), failed(5), failed(9), obscured(9), failed(12)]
  expect date_slope(views) == slide(between(1, 5), [between(since, 25)])
}

test "if that day was seen only through cloud, the range begins at the failed view before it" {
  views = [fresh(25, since: 11), intact(1), failed(5), failed(9), obscured(11), failed(12)]
  expect date_slope(views) == slide(between(1, 5), [between(9, 25)])
}

test "of several fresh views on one day, the range that begins latest counts" {
  views = [
    failed(5),
    fresh(9, since: 5),
    fresh(20, since: 5),
    fresh(20, since: 9),
    fresh(20, since: 2),
  ]
  expect date_slope(each(views[..], views.reversed()[..]))
    == slide(Window { earliest: none, latest: july(5) }, [between(5, 9), between(9, 20)])
}

test "a view that shows the first failure can begin a later one's range" {
  views = [intact(1), fresh(5, since: 1), fresh(9, since: 1), fresh(20, since: 9)]
  expect date_slope(views) == slide(between(1, 5), [between(9, 20)])
}

// The server's generated histories seldom put this many failed views on one slope.
type Scar = Sight where it is not :intact
type Scars = List<(Day, Scar)> where it.size <= 12

fn view_of(day: Day, sight: Sight) -> View {
  match sight {
    :intact => intact(day)
    :failed => failed(day)
    :obscured => obscured(day)
    :fresh(days) => View { ..older_fresh(day), compared_with: july(day).plus_days(-days) }
    :older_fresh => older_fresh(day)
  }
}

test "renewed movements agree with a plain model, whatever the order of the views" (scars: Scars) {
  seen = scars.map(((day, sight)) => Seen { slope: 0, day, sight, is_accepted: true })
  expected = Model { districts: [0], seen }.renewed_movements(0)
    .map(one => between(one.days[0], one.days[one.days.size - 1]))

  dated = date_slope(scars.map(((day, sight)) => view_of(day, sight)))
  expect (if dated is :slide(found) { found.renewed_movements } else { [] }) == expected
}
