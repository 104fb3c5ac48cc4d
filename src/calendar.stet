// The dates that people enter, which are Gregorian, and go by Nepal's clocks.
import error
import time { Date }

// An earlier year is taken to be mistyped. An older build let those in, so a row's dates are plain.
pub type EnteredDate = Date where it.year >= 1800, "can't be before 1800"

// An end of a span, which is only asked about.
pub type AskedDate = Date where it.year >= 1, "can't be in the year 0"

// Nepal has no summer time.
const ahead_of_utc = 5h + 45m

// This also catches a recent Bikram Sambat date, whose year is some 57 ahead.
pub fn check_not_in_future(field: Str, date: Date) {
  if date > time.date(Clock.now() + ahead_of_utc) {
    fail error.with_field(error.bad_request("can't be in the future"), field)
  }
}
