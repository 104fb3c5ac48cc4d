// Decides which of a district's storms and earthquakes could have set off a movement.
import json { Json }
import time { Date }
import ./dating { Window }

// The days of an event, including both ends.
pub data Period { first_day: Date, last_day: Date } where first_day <= last_day

pub spec fn Period.has(self, day: Date) -> Bool { @first_day <= day <= @last_day }

// Whether the movement happened during the event.
pub type Coincidence = certain | possible | ruled_out
pub Coincidence is Json

pub fn coincidence(window: Window, period: Period) -> Coincidence {
  claim (result != :ruled_out) == any day: Date { window.has(day) and period.has(day) }
  claim (result == :certain)
    == (window.earliest is not none and every day: Date { period.has(day) or not window.has(day) })

  if window.latest < period.first_day { return :ruled_out }
  earliest = window.earliest else return :possible
  if period.last_day < earliest { return :ruled_out }
  if period.first_day <= earliest and window.latest <= period.last_day {
    :certain
  } else {
    :possible
  }
}

pub fn fits(window: Window, period: Period) -> Bool { coincidence(window, period) != :ruled_out }

pub type Verdict =
  | assigned(Size)  // Just one event fits. This is its position among the periods.
  | ambiguous       // Several events fit.
  | unexplained     // No event fits.
  | undated         // The slope was never seen intact, so the scar may be older than any event.

// `periods` has to have every event of the slope's district.
pub fn verdict(window: Window, periods: [Period]) -> Verdict {
  spec fitting = periods.count(period => fits(window, period))
  claim match result {
    :assigned(at) => at < periods.size and fits(window, periods[at]) and fitting == 1
    :ambiguous => fitting > 1
    :unexplained => fitting == 0
    :undated => true
  }

  claim (result is :undated) == (window.earliest is none)

  // No event is blamed if the slope could have moved during another.
  claim if result is :assigned(at) {
    every other, period in periods {
      every day: Date { other == at or not (window.has(day) and period.has(day)) }
    }
  }

  if window.earliest is none { return :undated }
  at = periods.find_where(period => fits(window, period)) else return :unexplained
  if periods[at + 1..].any(period => fits(window, period)) { :ambiguous } else { :assigned(at) }
}
