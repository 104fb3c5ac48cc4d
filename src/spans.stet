// Decides what's in a span of dates. The report and the list of slides both ask here.
import error
import time { Date }
import server/http
import ./calendar { AskedDate }
import ./dating { Dating, View, Window }
import ./events { Event }

// The query of a route that can be narrowed to some days. It includes both ends, and one that's
// left out is open.
pub data Span { from: AskedDate? = none, to: AskedDate? = none }
pub Span is http.Query { null_is_none = false }

pub spec fn Span.has(self, day: Date) -> Bool { (@from else day) <= day <= (@to else day) }

pub fn Span.validate(self) {
  claim succeeds == any day: Date { @has(day) }

  if @from is some(from) and @to is some(to) and to < from {
    fail error.with_field(error.bad_request("can't be before from"), "to")
  }

  prove @has(@from else @to else Date { year: 1, month: 1, day: 1 })
}

pub fn Span.is_all_time(self) -> Bool { @from is none and @to is none }

// Whether the movement could have happened in the span.
pub fn Span.has_movement(self, window: Window) -> Bool {
  claim result == any day: Date { window.has(day) and @has(day) }

  @overlaps(window.earliest, window.latest)
}

pub fn Span.has_event(self, event: Event) -> Bool {
  claim result == any day: Date { event.first_day <= day <= event.last_day and @has(day) }

  @overlaps(event.first_day, event.last_day)
}

fn Span.overlaps(self, first: Date?, last: Date) -> Bool {
  day: Date = min(last, @to else last)  // If they share any day, they share this one.
  (first else day) <= day and (@from else day) <= day
}

// A contradicted slope has no dates to rule it out.
pub fn Span.has_slide(self, slope: Dating) -> Bool {
  match slope {
    :no_slide => false
    :contradicted(_) => true
    :slide(slide) => @has_movement(slide.first_failure)
  }
}

// Going by the views alone, a slide is left out of a span just when it can't have failed in it.
pub proof fn only_views_rule_a_slide_out(views: [View], span: Span) {
  claim span.has_slide(dating.date_slope(views))
    == ((any view in views { view.state == :failed })
      and (dating.disagree(views) or any day: Date { span.has(day) and dating.allows(views, day) }))
}

// Nothing falls between two bulletins, when one ends the day before the other begins.
pub proof fn nothing_falls_between(window: Window, earlier: Span, later: Span) {
  require earlier.to is some(last)
    and later.from is some(next)
    and time.days_between(last, next) == 1
  claim if Span { from: earlier.from, to: later.to }.has_movement(window) {
    earlier.has_movement(window) or later.has_movement(window)
  }
}

pub proof fn all_time_leaves_nothing_out(span: Span, slope: Dating, window: Window) {
  require span.is_all_time()
  claim span.has_slide(slope) == (slope is not :no_slide)
  claim span.has_movement(window)
}
