// Works out when a slope failed, from the views of it that reviewers have accepted.
part dating/renewal_rules, dating/renewals, dating/cloud_proofs

import json { Json }
import sql { Row }
import time { Date }

pub type State = intact | failed | obscured
pub State is Json
pub State is Row

// What a mapper saw of a slope on one day. `fresh_movement` only matters on a failed view, and says
// that the ground has moved since `compared_with`. An older build's fresh views have no such date,
// and go by whichever failed view comes before them.
pub data View {
  seen_on: Date,
  state: State,
  fresh_movement: Bool = false,
  compared_with: Date? = none,
}

pub View is Row

// The days on which a slope may have moved, including both ends. `earliest` is none if the slope
// was never seen intact, so that there's no telling how old its scar is.
pub data Window { earliest: Date?, latest: Date } where (earliest else latest) <= latest
pub Window is Json { writes_null = true }

pub spec fn Window.has(self, day: Date) -> Bool {
  day <= @latest and (if @earliest is some(earliest) { earliest <= day } else { true })
}

// The slope was seen intact on or after a day on which it was seen to have failed.
pub data Contradiction is Json { first_seen_failed: Date, last_seen_intact: Date }

pub data Slide { first_failure: Window, renewed_movements: List<Window> }

pub type Dating = no_slide | contradicted(Contradiction) | slide(Slide)

// Whether a first failure on `day` would agree with every view. A slope can fail hours before or
// after it's seen, so a view never rules out its own day.
pub spec fn allows(views: [View], day: Date) -> Bool {
  every view in views {
    match view.state {
      :intact => view.seen_on <= day
      :failed => day <= view.seen_on
      :obscured => true
    }
  }
}

pub spec fn disagree(views: [View]) -> Bool {
  any failed in views {
    any intact in views {
      failed.state == :failed and intact.state == :intact and failed.seen_on <= intact.seen_on
    }
  }
}

pub spec fn seen_intact(views: [View], day: Date) -> Bool {
  any view in views { view.state == :intact and view.seen_on == day }
}

pub spec fn seen_failed(views: [View], day: Date) -> Bool {
  any view in views { view.state == :failed and view.seen_on == day }
}

pub spec fn had_failed_before(views: [View], day: Date) -> Bool {
  any view in views { view.state == :failed and view.seen_on < day }
}

// The views may be in any order.
pub fn date_slope(views: [View]) -> Dating {
  claim (result is :no_slide) == every view in views { view.state != :failed }
  claim (result is :contradicted(_)) == disagree(views)
  claim if result is :contradicted(dates) {
    seen_failed(views, dates.first_seen_failed)
      and not had_failed_before(views, dates.first_seen_failed)
      and seen_intact(views, dates.last_seen_intact)
      and every view in views {
        view.state != :intact or view.seen_on <= dates.last_seen_intact
      }
  }

  claim if result is :slide(slide) {
    every day: Date { slide.first_failure.has(day) == allows(views, day) }
  }

  // The calendar's first day would give the same range as none, but would let an old scar be
  // assigned.
  claim if result is :slide(slide) {
    (slide.first_failure.earliest is none) == every view in views { view.state != :intact }
  }

  claim if result is :slide(slide) { are_renewals(views, slide.renewed_movements) }

  // Renewed movement is never dated before the first failure.
  claim if result is :slide(slide) {
    every window in slide.renewed_movements {
      window.earliest is some(earliest) and slide.first_failure.latest <= earliest
    }
  }

  // Whatever other views there are, somebody saw each renewed movement, and its range doesn't leave
  // out any day since the one that they compared with.
  claim if result is :slide(slide) {
    every window in slide.renewed_movements {
      any view in views {
        view.state == :failed
          and view.fresh_movement
          and view.seen_on == window.latest
          and if view.compared_with is some(compared_with) {
            every day: Date {
              window.has(day) or not (compared_with <= day <= view.seen_on)
            }
          } else {
            true
          }
      }
    }
  }

  // Nor does it reach back past a comparison that cloud didn't hide, to blame an earlier storm.
  claim if result is :slide(slide) {
    every window in slide.renewed_movements {
      every view in views {
        if view.state == :failed and view.fresh_movement and view.seen_on == window.latest {
          if view.compared_with is some(day) and day < view.seen_on {
            seen_only_through_cloud(views, day)
              or every earlier: Date { day <= earlier or not window.has(earlier) }
          }
        }
      }
    }
  }

  // One movement can't be listed as two, since they share no days but their ends.
  claim if result is :slide(slide) {
    every j, later in slide.renewed_movements {
      every earlier in slide.renewed_movements[..j] {
        later.earliest is some(start) and earlier.latest <= start < later.latest
      }
    }
  }

  failed_views = views.filter(view => view.state == :failed)
  intact_views = views.filter(view => view.state == :intact)
  first_seen_failed = days_of(failed_views).min() else return :no_slide
  earliest = days_of(intact_views).max()
  if earliest is some(last_seen_intact) and last_seen_intact >= first_seen_failed {
    return :contradicted(Contradiction { first_seen_failed, last_seen_intact })
  }

  :slide(Slide {
    first_failure: Window { earliest, latest: first_seen_failed },
    renewed_movements: find_renewals(views),
  })
}

fn days_of(views: [View]) -> List<Date> { views.map(view => view.seen_on) }

// Seeing a slide's scar again, whether or not it has moved, leaves the first failure as it was.
pub proof fn later_movement_keeps_first_failure(views: [View], at: Size, more_views: [View]) {
  require at < more_views.size and views == more_views.without(at)
  require more_views[at].state == :failed and had_failed_before(views, more_views[at].seen_on)
  claim if date_slope(views) is :slide(before) {
    date_slope(more_views) is :slide(after) and after.first_failure == before.first_failure
  }
}
