// Decides what's in a span of dates. The report and the list of slides both ask here.
import error
import time { Date }
import server/http
import ./calendar { EnteredDate }
import ./dating { Dating, Window }
import ./events { Event }

// The query of a route that can be narrowed to some days. It includes both ends, and one that's
// left out is open.
pub data Span { from: EnteredDate? = none, to: EnteredDate? = none }
pub Span is http.Query { null_is_none = false }

pub spec fn Span.has(self, day: Date) -> Bool { (@from else day) <= day <= (@to else day) }

pub fn Span.validate(self) {
  claim succeeds == any day: Date { @has(day) }

  if @from is some(from) and @to is some(to) and to < from {
    fail error.with_field(error.bad_request("can't be before from"), "to")
  }
}

pub fn Span.is_all_time(self) -> Bool { @from is none and @to is none }

// Whether the movement could have happened in the span.
pub fn Span.has_movement(self, window: Window) -> Bool {
  claim result == any day: Date { window.has(day) and @has(day) }

  @overlaps(window.earliest, window.latest)
}

pub fn Span.has_event(self, event: Event) -> Bool {
  claim result == any day: Date { event.first_day <= day <= event.last_day and @has(day) }

  @overlaps(event.first_day, event.last_day)
}

fn Span.overlaps(self, first: Date?, last: Date) -> Bool {
  day: Date = min(last, @to else last)  // If they share any day, they share this one.
  (first else day) <= day and (@from else day) <= day
}

// A contradicted slope has no dates to rule it out.
pub fn Span.has_slide(self, slope: Dating) -> Bool {
  match slope {
    :no_slide => false
    :contradicted(_) => true
    :slide(slide) => @has_movement(slide.first_failure)
  }
}
