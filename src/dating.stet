// Works out when a slope failed, from the views of it that reviewers have accepted.
import json { Json }
import sql { Row }
import time { Date }

pub type State = intact | failed | obscured
pub State is Json
pub State is Row

// What a mapper saw of a slope on one day. `fresh_movement` only matters on a failed view, and says
// that the ground has moved since `compared_with`. An older build's fresh views have no such date,
// and go by whichever failed view comes before them.
pub data View {
  seen_on: Date,
  state: State,
  fresh_movement: Bool = false,
  compared_with: Date? = none,
}

pub View is Row

// The days on which a slope may have moved, including both ends. `earliest` is none if the slope
// was never seen intact, so that there's no telling how old its scar is.
pub data Window { earliest: Date?, latest: Date } where (earliest else latest) <= latest
pub Window is Json { writes_null = true }

pub spec fn Window.has(self, day: Date) -> Bool {
  day <= @latest and (if @earliest is some(earliest) { earliest <= day } else { true })
}

// The slope was seen intact on or after a day on which it was seen to have failed.
pub data Contradiction is Json { first_seen_failed: Date, last_seen_intact: Date }

pub data Slide { first_failure: Window, renewed_movements: List<Window> }

pub type Dating = no_slide | contradicted(Contradiction) | slide(Slide)

// Whether a first failure on `day` would agree with every view. A slope can fail hours before or
// after it's seen, so a view never rules out its own day.
pub spec fn allows(views: [View], day: Date) -> Bool {
  every view in views {
    match view.state {
      :intact => view.seen_on <= day
      :failed => day <= view.seen_on
      :obscured => true
    }
  }
}

pub spec fn disagree(views: [View]) -> Bool {
  any failed in views {
    any intact in views {
      failed.state == :failed and intact.state == :intact and failed.seen_on <= intact.seen_on
    }
  }
}

pub spec fn seen_intact(views: [View], day: Date) -> Bool {
  any view in views { view.state == :intact and view.seen_on == day }
}

// The views may be in any order.
pub fn date_slope(views: [View]) -> Dating {
  claim (result is :no_slide) == every view in views { view.state != :failed }
  claim (result is :contradicted(_)) == disagree(views)
  claim if result is :contradicted(dates) {
    seen_failed(views, dates.first_seen_failed)
      and not had_failed_before(views, dates.first_seen_failed)
      and seen_intact(views, dates.last_seen_intact)
      and every view in views {
        view.state != :intact or view.seen_on <= dates.last_seen_intact
      }
  }

  claim if result is :slide(slide) {
    every day: Date { slide.first_failure.has(day) == allows(views, day) }
  }

  // The calendar's first day would give the same range as none, but would let an old scar be
  // assigned.
  claim if result is :slide(slide) {
    (slide.first_failure.earliest is none) == every view in views { view.state != :intact }
  }

  claim if result is :slide(slide) { are_renewals(views, slide.renewed_movements) }

  // Renewed movement is never dated before the first failure.
  claim if result is :slide(slide) {
    every window in slide.renewed_movements {
      window.earliest is some(earliest) and slide.first_failure.latest <= earliest
    }
  }

  // Whatever other views there are, somebody saw each renewed movement, and its range doesn't leave
  // out any day since the one that they compared with.
  claim if result is :slide(slide) {
    every window in slide.renewed_movements {
      any view in views {
        view.state == :failed
          and view.fresh_movement
          and view.seen_on == window.latest
          and if view.compared_with is some(compared_with) {
            every day: Date {
              window.has(day) or not (compared_with <= day <= view.seen_on)
            }
          } else {
            true
          }
      }
    }
  }

  // Nor does it have a day on which the ground was seen not to have moved yet, so no storm from
  // before a comparison is blamed.
  claim if result is :slide(slide) {
    every window in slide.renewed_movements {
      every view in views {
        if view.state == :failed and view.fresh_movement and view.seen_on == window.latest {
          if view.compared_with is some(day) and day < view.seen_on {
            seen_only_through_cloud(views, day)
              or every earlier: Date { day <= earlier or not window.has(earlier) }
          }
        }
      }
    }
  }

  // One movement can't be listed as two, since they share no days but their ends.
  claim if result is :slide(slide) {
    every j, later in slide.renewed_movements {
      every earlier in slide.renewed_movements[..j] {
        later.earliest is some(start) and earlier.latest <= start < later.latest
      }
    }
  }

  failed_views = views.filter(view => view.state == :failed)
  intact_views = views.filter(view => view.state == :intact)
  first_seen_failed = days_of(failed_views).min() else return :no_slide
  earliest = days_of(intact_views).max()
  if earliest is some(last_seen_intact) and last_seen_intact >= first_seen_failed {
    return :contradicted(Contradiction { first_seen_failed, last_seen_intact })
  }

  :slide(Slide {
    first_failure: Window { earliest, latest: first_seen_failed },
    renewed_movements: find_renewals(failed_views),
  })
}

fn days_of(views: [View]) -> List<Date> { views.map(view => view.seen_on) }

// ## Renewed movement

pub spec fn seen_failed(views: [View], day: Date) -> Bool {
  any view in views { view.state == :failed and view.seen_on == day }
}

pub spec fn seen_only_through_cloud(views: [View], day: Date) -> Bool {
  (any view in views { view.seen_on == day })
    and every view in views { view.seen_on != day or view.state == :obscured }
}

// Whether there was a scar on `from`, and a view on `to` shows that it has moved since.
pub spec fn moved_between(views: [View], from: Date, to: Date) -> Bool {
  from < to and seen_failed(views, from) and any view in views {
    view.state == :failed
      and view.fresh_movement
      and view.seen_on == to
      and from <= (view.compared_with else to)
  }
}

// Whether the window ends on a view of fresh movement, and begins on the latest failed view that
// any of that day's views shows movement since.
pub spec fn is_renewal(views: [View], window: Window) -> Bool {
  window.earliest is some(earliest)
    and moved_between(views, earliest, window.latest)
    and every day: Date {
      day <= earliest or not moved_between(views, day, window.latest)
    }
}

// Whether the list has just the renewed movements, in order. A fresh view is only left out if one
// that's listed ends within its range, since the two may be the same, or if it has no earlier scar
// to go by, and so shows the first failure.
pub spec fn are_renewals(views: [View], windows: [Window]) -> Bool {
  (every window in windows { is_renewal(views, window) })
    and (every i in 1..windows.size {
      windows[i].earliest is some(earliest) and windows[i - 1].latest <= earliest
    })
    and every from: Date {
      every to: Date {
        if moved_between(views, from, to) {
          any window in windows { from < window.latest <= to }
        }
      }
    }
}

pub spec fn had_failed_before(views: [View], day: Date) -> Bool {
  any view in views { view.state == :failed and view.seen_on < day }
}

fn find_renewals(failed_views: [View]) -> List<Window> {
  proved require every view in failed_views { view.state == :failed }
  claim are_renewals(failed_views, result)

  days = distinct_days(failed_views)
  starts = latest_starts(failed_views, days)
  var windows = List<Window>()
  for done, day in days {
    invariant every window in windows { is_renewal(failed_views, window) }
    invariant every i in 1..windows.size {
      windows[i].earliest is some(earliest) and windows[i - 1].latest <= earliest
    }

    invariant every window in windows { done > 0 and window.latest <= days[done - 1] }
    invariant every j in 0..done {
      if starts.get(days[j]) is some(start) {
        any window in windows { start < window.latest <= days[j] }
      }
    }

    start = starts.get(day) else continue
    if windows.last() is some(counted) and counted.latest > start { continue }
    windows.push(Window { earliest: start, latest: day })
  }

  windows
}

// For each day on which a fresh view has a range, the latest day on which one begins.
fn latest_starts(failed_views: [View], days: [Date]) -> Map<Date, Date> {
  proved require every view in failed_views { view.state == :failed }
  proved require every j in 0..days.size {
    every i in 0..j { days[i] < days[j] }
  }

  proved require every day: Date { days.has(day) == seen_failed(failed_views, day) }
  claim every to, from in result { moved_between(failed_views, from, to) }
  claim every from: Date {
    every to: Date {
      if moved_between(failed_views, from, to) { result.get(to) is some(start) and from <= start }
    }
  }

  var starts = Map<Date, Date>()
  for done, view in failed_views {
    invariant every to, from in starts { moved_between(failed_views, from, to) }
    invariant every one in failed_views[..done] {
      every day in days {
        if one.has_moved_since(day) { starts.get(one.seen_on) is some(start) and day <= start }
      }
    }

    start = view.range_start(days) else continue
    starts[view.seen_on] = max(start, starts.get(view.seen_on) else start)
  }

  starts
}

fn View.has_moved_since(self, day: Date) -> Bool {
  @fresh_movement and day < @seen_on and day <= (@compared_with else day)
}

// The last of the days that the view shows movement since.
fn View.range_start(self, days: [Date]) -> Date? {
  proved require every j in 0..days.size {
    every i in 0..j { days[i] < days[j] }
  }

  claim if result is some(start) { days.has(start) and @has_moved_since(start) }
  claim every day in days {
    if @has_moved_since(day) { result is some(start) and day <= start }
  }

  days[..days.partition_point(day => @has_moved_since(day))].last()
}

fn distinct_days(views: [View]) -> List<Date> {
  claim every j in 0..result.size {
    every i in 0..j { result[i] < result[j] }
  }

  claim every view in views { result.has(view.seen_on) }
  claim every day in result {
    any view in views { view.seen_on == day }
  }

  var days = days_of(views).sorted()
  days.dedup()
  days
}

// Seeing a slide's scar again, whether or not it has moved, leaves the first failure as it was.
pub proof fn later_movement_keeps_first_failure(views: [View], at: Size, more_views: [View]) {
  require at < more_views.size and views == more_views.without(at)
  require more_views[at].state == :failed and had_failed_before(views, more_views[at].seen_on)
  claim if date_slope(views) is :slide(before) {
    date_slope(more_views) is :slide(after) and after.first_failure == before.first_failure
  }
}

// ## Obscured views

// A view through cloud changes nothing, whatever its date and wherever it comes among the others.
pub proof fn obscured_views_change_nothing(views: [View], clear_views: [View]) {
  require clear_views == views.filter(view => view.state != :obscured)
  claim date_slope(views) == date_slope(clear_views)

  clear_views_are_kept(views, :failed)
  clear_views_are_kept(views, :intact)

  // date_slope reads nothing but these two lists.
  prove clear_views.filter(view => view.state == :failed)
    == views.filter(view => view.state == :failed)
  prove clear_views.filter(view => view.state == :intact)
    == views.filter(view => view.state == :intact)
}

proof fn clear_views_are_kept(views: [View], state: State) {
  require state != :obscured
  claim views.filter(view => view.state != :obscured).filter(view => view.state == state)
    == views.filter(view => view.state == state)

  if views.size > 0 { clear_views_are_kept(views[..views.size - 1], state) }
}
