// The dates that people enter, which are Gregorian, and go by Nepal's clocks.
import error
import time { Date }

// Postgres has no year 0.
pub type EnteredDate = Date where it.year >= 1, "can't be in the year 0"

// Nepal has no summer time.
const ahead_of_utc = 5h + 45m

// This also catches a recent Bikram Sambat date, whose year is some 57 ahead.
pub fn check_not_in_future(field: Str, date: Date) {
  if date > time.date(Clock.now() + ahead_of_utc) {
    fail error.with_field(error.bad_request("can't be in the future"), field)
  }
}
