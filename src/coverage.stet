// The days that any of several events cover. A movement is compared with them all by one binary
// search, since the report does that for every slide and every episode.
import time { Date }
import ./attribution { Coincidence, Period }
import ./dating { Window }

pub type Coverage { spans: List<Period> }
  claim are_apart(@spans)

// Whether they're in order, with a day or more between each and the next.
spec fn are_apart(spans: [Period]) -> Bool {
  every j in 0..spans.size {
    every i in 0..j { time.days_between(spans[i].last_day, spans[j].first_day) > 1 }
  }
}

pub spec fn is_in_any(periods: [Period], day: Date) -> Bool {
  any period in periods { period.has(day) }
}

pub spec fn Coverage.has(self, day: Date) -> Bool { is_in_any(@spans, day) }

// The periods may overlap, and be in any order.
pub fn Coverage.of(periods: [Period]) -> Coverage {
  claim every day: Date {
    result.has(day) == any period in periods { period.has(day) }
  }

  in_order = periods.sorted_by(period => period.first_day)
  var spans = List<Period>()
  for done, period in in_order {
    invariant are_apart(spans)
    invariant every span in spans { done > 0 and span.first_day <= in_order[done - 1].first_day }
    invariant every day: Date { is_in_any(spans, day) == is_in_any(in_order[..done], day) }

    if spans.last() is some(last) and time.days_between(last.last_day, period.first_day) <= 1 {
      spans[spans.size - 1] = Period {
        first_day: last.first_day,
        last_day: max(last.last_day, period.last_day),
      }
    } else {
      spans.push(period)
    }
  }

  Coverage { spans }
}

// Whether the movement happened on one of these days.
pub fn Coverage.coincidence(self, window: Window) -> Coincidence {
  claim (result != :ruled_out) == any day: Date { window.has(day) and @has(day) }
  claim (result == :certain)
    == (window.earliest is not none and every day: Date { @has(day) or not window.has(day) })

  // The first span that isn't over before the window begins decides it. If the window goes on past
  // that span, it has a day in the gap that follows.
  at = @spans.partition_point(span => window.earliest is some(day) and span.last_day < day)
  span = @spans.get(at) else return :ruled_out
  prove if span.last_day < window.latest {
    span.last_day.plus_days(1) is some(next) and window.has(next) and not @has(next)
  }

  prove if window.earliest is some(day) and day < span.first_day {
    window.has(day) and not @has(day)
  }

  attribution.coincidence(window, span)
}
