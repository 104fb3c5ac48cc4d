// Works out when a slope failed, from the views of it that reviewers have accepted.
import json { Json }
import sql { Row }
import time { Date }

pub type State = intact | failed | obscured
pub State is Json
pub State is Row

// What a mapper saw of a slope on one day.
pub data View { seen_on: Date, state: State }

// The days on which a slope may have moved, including both ends. `earliest` is none if the slope
// was never seen intact, so that there's no telling how old its scar is.
pub data Window { earliest: Date?, latest: Date }
pub Window is Json { writes_null = true }

pub spec fn Window.has(self, day: Date) -> Bool {
  day <= @latest and (if @earliest is some(earliest) { earliest <= day } else { true })
}

// The slope was seen intact on or after a day on which it was seen to have failed.
pub data Contradiction is Json { first_seen_failed: Date, last_seen_intact: Date }

pub type Dating = no_slide | contradicted(Contradiction) | slide(Window)

// Whether a first failure on `day` would agree with every view. A slope can fail hours before or
// after it's seen, so a view never rules out its own day.
pub spec fn allows(views: [View], day: Date) -> Bool {
  every view in views {
    match view.state {
      :intact => view.seen_on <= day
      :failed => day <= view.seen_on
      :obscured => true
    }
  }
}

pub spec fn disagree(views: [View]) -> Bool {
  any failed in views {
    any intact in views {
      failed.state == :failed and intact.state == :intact and failed.seen_on <= intact.seen_on
    }
  }
}

// The views may be in any order.
pub fn date_slope(views: [View]) -> Dating {
  claim (result is :no_slide) == every view in views { view.state != :failed }
  claim (result is :contradicted(_)) == disagree(views)
  claim if result is :slide(window) {
    every day: Date { window.has(day) == allows(views, day) }
  }

  first_seen_failed = days_seen(views, :failed).min() else return :no_slide
  earliest = days_seen(views, :intact).max()
  if earliest is some(last_seen_intact) and last_seen_intact >= first_seen_failed {
    return :contradicted(Contradiction { first_seen_failed, last_seen_intact })
  }

  :slide(Window { earliest, latest: first_seen_failed })
}

fn days_seen(views: [View], state: State) -> List<Date> {
  views.filter(view => view.state == state).map(view => view.seen_on)
}

// A view through cloud changes nothing, whatever its date and wherever it comes among the others.
pub proof fn obscured_views_change_nothing(views: [View], clear_views: [View]) {
  require clear_views == views.filter(view => view.state != :obscured)
  claim date_slope(views) == date_slope(clear_views)

  clear_views_are_kept(views, :failed)
  clear_views_are_kept(views, :intact)
}

proof fn clear_views_are_kept(views: [View], state: State) {
  require state != :obscured
  claim views.filter(view => view.state != :obscured).filter(view => view.state == state)
    == views.filter(view => view.state == state)

  if views.size > 0 { clear_views_are_kept(views[..views.size - 1], state) }
}
