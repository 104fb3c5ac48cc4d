// The days that any of several events cover. A movement is compared with them all by one binary
// search, since the report does that for every slide and every episode.
import time { Date }
import ./attribution { Coincidence, Period }
import ./dating { Window }

// A run is a stretch of days that are all covered.
pub type Coverage { runs: List<Period> }
  claim are_apart(@runs)

// Whether they're in order, with a day or more between each and the next.
spec fn are_apart(runs: [Period]) -> Bool {
  every j in 0..runs.size {
    every i in 0..j { time.days_between(runs[i].last_day, runs[j].first_day) > 1 }
  }
}

pub spec fn is_in_any(periods: [Period], day: Date) -> Bool {
  any period in periods { period.has(day) }
}

pub spec fn Coverage.has(self, day: Date) -> Bool { is_in_any(@runs, day) }

// The periods may overlap, and be in any order.
pub fn Coverage.of(periods: [Period]) -> Coverage {
  claim every day: Date {
    result.has(day) == any period in periods { period.has(day) }
  }

  in_order = periods.sorted_by(period => period.first_day)
  var runs = List<Period>()
  for done, period in in_order {
    invariant are_apart(runs)
    invariant every run in runs { done > 0 and run.first_day <= in_order[done - 1].first_day }
    invariant every day: Date { is_in_any(runs, day) == is_in_any(in_order[..done], day) }

    if runs.last() is some(last) and time.days_between(last.last_day, period.first_day) <= 1 {
      runs[runs.size - 1] = Period {
        first_day: last.first_day,
        last_day: max(last.last_day, period.last_day),
      }
    } else {
      runs.push(period)
    }
  }

  Coverage { runs }
}

// Whether the movement happened on one of these days.
pub fn Coverage.coincidence(self, window: Window) -> Coincidence {
  claim (result != :ruled_out) == any day: Date { window.has(day) and @has(day) }
  claim (result == :certain)
    == (window.earliest is not none and every day: Date { @has(day) or not window.has(day) })

  // The first run that isn't over before the window begins decides it. If the window goes on past
  // that run, it has a day in the gap that follows.
  at = @runs.partition_point(run => window.earliest is some(day) and run.last_day < day)
  run = @runs.get(at) else return :ruled_out
  prove if run.last_day < window.latest {
    run.last_day.plus_days(1) is some(next) and window.has(next) and not @has(next)
  }

  prove if window.earliest is some(day) and day < run.first_day {
    window.has(day) and not @has(day)
  }

  attribution.coincidence(window, run)
}
