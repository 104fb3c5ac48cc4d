// Works out when a slope failed, from the views of it that reviewers have accepted.
import json { Json }
import sql { Row }
import time { Date }

pub type State = intact | failed | obscured
pub State is Json
pub State is Row

// What a mapper saw of a slope on one day. `fresh_movement` only matters on a failed view, and says
// that the ground has moved since `compared_with`. An older build's fresh views have no such date,
// and go by whichever failed view comes before them.
pub data View {
  seen_on: Date,
  state: State,
  fresh_movement: Bool = false,
  compared_with: Date? = none,
}

pub View is Row

// The days on which a slope may have moved, including both ends. `earliest` is none if the slope
// was never seen intact, so that there's no telling how old its scar is.
pub data Window { earliest: Date?, latest: Date } where (earliest else latest) <= latest
pub Window is Json { writes_null = true }

pub spec fn Window.has(self, day: Date) -> Bool {
  day <= @latest and (if @earliest is some(earliest) { earliest <= day } else { true })
}

// The slope was seen intact on or after a day on which it was seen to have failed.
pub data Contradiction is Json { first_seen_failed: Date, last_seen_intact: Date }

pub data Slide { first_failure: Window, renewed_movements: List<Window> }

pub type Dating = no_slide | contradicted(Contradiction) | slide(Slide)

// Whether a first failure on `day` would agree with every view. A slope can fail hours before or
// after it's seen, so a view never rules out its own day.
pub spec fn allows(views: [View], day: Date) -> Bool {
  every view in views {
    match view.state {
      :intact => view.seen_on <= day
      :failed => day <= view.seen_on
      :obscured => true
    }
  }
}

pub spec fn disagree(views: [View]) -> Bool {
  any failed in views {
    any intact in views {
      failed.state == :failed and intact.state == :intact and failed.seen_on <= intact.seen_on
    }
  }
}

pub spec fn seen_intact(views: [View], day: Date) -> Bool {
  any view in views { view.state == :intact and view.seen_on == day }
}

// The views may be in any order.
pub fn date_slope(views: [View]) -> Dating {
  claim (result is :no_slide) == every view in views { view.state != :failed }
  claim (result is :contradicted(_)) == disagree(views)
  claim if result is :contradicted(dates) {
    seen_failed(views, dates.first_seen_failed)
      and not had_failed_before(views, dates.first_seen_failed)
      and seen_intact(views, dates.last_seen_intact)
      and every view in views {
        view.state != :intact or view.seen_on <= dates.last_seen_intact
      }
  }

  claim if result is :slide(slide) {
    every day: Date { slide.first_failure.has(day) == allows(views, day) }
  }

  // The calendar's first day would give the same range as none, but would let an old scar be
  // assigned.
  claim if result is :slide(slide) {
    (slide.first_failure.earliest is none) == every view in views { view.state != :intact }
  }

  claim if result is :slide(slide) { are_renewals(views, slide.renewed_movements) }

  // Renewed movement is never dated before the first failure.
  claim if result is :slide(slide) {
    every window in slide.renewed_movements {
      window.earliest is some(earliest) and slide.first_failure.latest <= earliest
    }
  }

  // Whatever other views there are, somebody saw each renewed movement, and its range doesn't leave
  // out any day since the one that they compared with.
  claim if result is :slide(slide) {
    every window in slide.renewed_movements {
      any view in views {
        view.state == :failed
          and view.fresh_movement
          and view.seen_on == window.latest
          and if view.compared_with is some(compared_with) {
            every day: Date {
              window.has(day) or not (compared_with <= day <= view.seen_on)
            }
          } else {
            true
          }
      }
    }
  }

  // Nor does it reach back past a comparison that cloud didn't hide, to blame an earlier storm.
  claim if result is :slide(slide) {
    every window in slide.renewed_movements {
      every view in views {
        if view.state == :failed and view.fresh_movement and view.seen_on == window.latest {
          if view.compared_with is some(day) and day < view.seen_on {
            seen_only_through_cloud(views, day)
              or every earlier: Date { day <= earlier or not window.has(earlier) }
          }
        }
      }
    }
  }

  // One movement can't be listed as two, since they share no days but their ends.
  claim if result is :slide(slide) {
    every j, later in slide.renewed_movements {
      every earlier in slide.renewed_movements[..j] {
        later.earliest is some(start) and earlier.latest <= start < later.latest
      }
    }
  }

  failed_views = views.filter(view => view.state == :failed)
  intact_views = views.filter(view => view.state == :intact)
  first_seen_failed = days_of(failed_views).min() else return :no_slide
  earliest = days_of(intact_views).max()
  if earliest is some(last_seen_intact) and last_seen_intact >= first_seen_failed {
    return :contradicted(Contradiction { first_seen_failed, last_seen_intact })
  }

  :slide(Slide {
    first_failure: Window { earliest, latest: first_seen_failed },
    renewed_movements: find_renewals(views),
  })
}

fn days_of(views: [View]) -> List<Date> { views.map(view => view.seen_on) }

// ## Renewed movement

pub spec fn seen_failed(views: [View], day: Date) -> Bool {
  any view in views { view.state == :failed and view.seen_on == day }
}

pub spec fn seen_only_through_cloud(views: [View], day: Date) -> Bool {
  (any view in views { view.seen_on == day })
    and every view in views { view.seen_on != day or view.state == :obscured }
}

pub spec fn had_failed_by(views: [View], day: Date) -> Bool {
  any view in views { view.state == :failed and view.seen_on <= day }
}

// Whether somebody saw a scar on `from`, and the view shows that it has moved since. They saw it
// either in a failed view, or in the image that this one was compared with.
pub spec fn shows_movement(views: [View], view: View, from: Date) -> Bool {
  view.state == :failed
    and view.fresh_movement
    and from < view.seen_on
    and ((seen_failed(views, from) and from <= (view.compared_with else from))
      or (view.compared_with == some(from)
        and had_failed_by(views, from)
        and not seen_only_through_cloud(views, from)))
}

pub spec fn moved_between(views: [View], from: Date, to: Date) -> Bool {
  any view in views { view.seen_on == to and shows_movement(views, view, from) }
}

// Whether the window ends on a view of fresh movement, and begins on the latest day that any of
// that day's views shows movement since.
pub spec fn is_renewal(views: [View], window: Window) -> Bool {
  window.earliest is some(earliest)
    and moved_between(views, earliest, window.latest)
    and every day: Date {
      day <= earliest or not moved_between(views, day, window.latest)
    }
}

// Whether the list has just the renewed movements, in order. A fresh view is only left out if one
// that's listed ends within its range, since the two may be the same, or if it has no earlier scar
// to go by, and so shows the first failure.
pub spec fn are_renewals(views: [View], windows: [Window]) -> Bool {
  (every window in windows { is_renewal(views, window) })
    and (every i in 1..windows.size {
      windows[i].earliest is some(earliest) and windows[i - 1].latest <= earliest
    })
    and every from: Date {
      every to: Date {
        if moved_between(views, from, to) {
          any window in windows { from < window.latest <= to }
        }
      }
    }
}

pub spec fn had_failed_before(views: [View], day: Date) -> Bool {
  any view in views { view.state == :failed and view.seen_on < day }
}

fn find_renewals(views: [View]) -> List<Window> {
  claim are_renewals(views, result)

  days = distinct_days(views.filter(view => view.state == :failed))
  starts = latest_starts(views, days)
  var windows = List<Window>()
  for done, day in days {
    invariant every window in windows { is_renewal(views, window) }
    invariant every i in 1..windows.size {
      windows[i].earliest is some(earliest) and windows[i - 1].latest <= earliest
    }

    invariant every window in windows { done > 0 and window.latest <= days[done - 1] }
    invariant every j in 0..done {
      if starts.get(days[j]) is some(start) {
        any window in windows { start < window.latest <= days[j] }
      }
    }

    start = starts.get(day) else continue
    if windows.last() is some(counted) and counted.latest > start { continue }
    windows.push(Window { earliest: start, latest: day })
  }

  windows
}

// For each day on which a fresh view has a range, the latest day on which one begins.
fn latest_starts(views: [View], days: [Date]) -> Map<Date, Date> {
  proved require every j in 0..days.size {
    every i in 0..j { days[i] < days[j] }
  }

  proved require every day: Date { days.has(day) == seen_failed(views, day) }
  claim every to, from in result { moved_between(views, from, to) }
  claim every from: Date {
    every to: Date {
      if moved_between(views, from, to) { result.get(to) is some(start) and from <= start }
    }
  }

  hidden = hidden_days(views)
  var starts = Map<Date, Date>()
  for done, view in views {
    invariant every to, from in starts { moved_between(views, from, to) }
    invariant every one in views[..done] {
      every day: Date {
        if shows_movement(views, one, day) {
          starts.get(one.seen_on) is some(start) and day <= start
        }
      }
    }

    last_scar = view.last_scar(days) else continue
    start = match view.compared_with {
      some(day) if day < view.seen_on and not hidden.has(day) => day
      else => last_scar
    }

    starts[view.seen_on] = max(start, starts.get(view.seen_on) else start)
  }

  starts
}

fn hidden_days(views: [View]) -> Set<Date> {
  claim every day: Date { result.has(day) == seen_only_through_cloud(views, day) }

  cloudy = Set.of(days_of(views.filter(view => view.state == :obscured)))
  clear = Set.of(days_of(views.filter(view => view.state != :obscured)))
  cloudy.difference(clear)
}

fn View.has_moved_since(self, day: Date) -> Bool {
  @state == :failed and @fresh_movement and day < @seen_on and day <= (@compared_with else day)
}

// The last of the days that the view shows movement since.
fn View.last_scar(self, days: [Date]) -> Date? {
  proved require every j in 0..days.size {
    every i in 0..j { days[i] < days[j] }
  }

  claim if result is some(start) { days.has(start) and @has_moved_since(start) }
  claim every day in days {
    if @has_moved_since(day) { result is some(start) and day <= start }
  }

  days[..days.partition_point(day => @has_moved_since(day))].last()
}

fn distinct_days(views: [View]) -> List<Date> {
  claim every j in 0..result.size {
    every i in 0..j { result[i] < result[j] }
  }

  claim every view in views { result.has(view.seen_on) }
  claim every day in result {
    any view in views { view.seen_on == day }
  }

  var days = days_of(views).sorted()
  days.dedup()
  days
}

// Seeing a slide's scar again, whether or not it has moved, leaves the first failure as it was.
pub proof fn later_movement_keeps_first_failure(views: [View], at: Size, more_views: [View]) {
  require at < more_views.size and views == more_views.without(at)
  require more_views[at].state == :failed and had_failed_before(views, more_views[at].seen_on)
  claim if date_slope(views) is :slide(before) {
    date_slope(more_views) is :slide(after) and after.first_failure == before.first_failure
  }
}

// ## Obscured views

// Views through cloud change no first failure or contradiction, whatever their dates and wherever
// they come among the others. Nor do they add or remove a renewed movement, or narrow one.
pub proof fn obscured_views_narrow_nothing(views: [View], clear_views: [View]) {
  require clear_views == views.filter(view => view.state != :obscured)
  claim match date_slope(clear_views) {
    :slide(clear) => date_slope(views) is :slide(cloudy)
      and cloudy.first_failure == clear.first_failure
      and cloudy.renewed_movements.size == clear.renewed_movements.size
      and every at, window in clear.renewed_movements {
        cloudy.renewed_movements[at].widens(window)
      }
    else => date_slope(views) == date_slope(clear_views)
  }

  clear_views_are_kept(views, :failed)
  clear_views_are_kept(views, :intact)

  // The first failure and any contradiction go by nothing but these two lists.
  prove clear_views.filter(view => view.state == :failed)
    == views.filter(view => view.state == :failed)
  prove clear_views.filter(view => view.state == :intact)
    == views.filter(view => view.state == :intact)

  if date_slope(views) is :slide(cloudy) and date_slope(clear_views) is :slide(clear) {
    (wide, narrow) = (cloudy.renewed_movements, clear.renewed_movements)
    cloud_only_hides_comparisons(views, clear_views)
    renewals_pair_up(views, clear_views, wide, narrow, max(wide.size, narrow.size))
  }
}

// Whether it ends on the same day as the other, and begins no later.
pub spec fn Window.widens(self, other: Window) -> Bool {
  @latest == other.latest
    and @earliest is some(start)
    and other.earliest is some(other_start)
    and start <= other_start
}

// Whatever movement is shown with cloud is shown without it. And any that's shown without it is
// still shown with it, since each failed view up to its start.
spec fn shows_same_movements(views: [View], clear_views: [View]) -> Bool {
  (every day: Date { seen_failed(views, day) == seen_failed(clear_views, day) })
    and every from: Date {
      every to: Date {
        (if moved_between(views, from, to) { moved_between(clear_views, from, to) })
          and if moved_between(clear_views, from, to) {
            had_failed_by(views, from) and every scar: Date {
              if scar <= from and seen_failed(views, scar) { moved_between(views, scar, to) }
            }
          }
      }
    }
}

proof fn cloud_only_hides_comparisons(views: [View], clear_views: [View]) {
  require clear_views == views.filter(view => view.state != :obscured)
  claim shows_same_movements(views, clear_views)
}

// Each of the first `count` movements ends on the same day in both lists, since the one before did.
proof fn renewals_pair_up(
  views: [View],
  clear_views: [View],
  wide: [Window],
  narrow: [Window],
  count: Int,
) {
  require shows_same_movements(views, clear_views)
  require are_renewals(views, wide) and are_renewals(clear_views, narrow)
  require 0 <= count <= max(wide.size, narrow.size)
  claim count <= wide.size and count <= narrow.size
  claim every at in 0..count { wide[at].widens(narrow[at]) }

  if count > 0 {
    at = count - 1
    renewals_pair_up(views, clear_views, wide, narrow, at)
    if at < wide.size and wide[at].earliest is some(from) {
      next_renewal(clear_views, narrow, at, from, wide[at].latest)
    }

    if at < narrow.size and narrow[at].earliest is some(from) {
      if at > 0 {
        next_renewal(views, wide, at, narrow[at - 1].latest, narrow[at].latest)
      } else {
        prove any window in wide { window.latest <= narrow[at].latest }
        ends_ascend(views, wide)
      }
    }
  }
}

// A movement that's shown since the end of one that's listed ends no sooner than the next.
proof fn next_renewal(views: [View], windows: [Window], at: Int, from: Date, to: Date) {
  require are_renewals(views, windows) and moved_between(views, from, to)
  require 0 <= at <= windows.size and (at == 0 or windows[at - 1].latest <= from)
  claim at < windows.size and windows[at].latest <= to

  ends_ascend(views, windows)
}

proof fn ends_ascend(views: [View], windows: [Window]) {
  require are_renewals(views, windows)
  claim every j in 0..windows.size {
    every i in 0..j { windows[i].latest < windows[j].latest }
  }
}

proof fn clear_views_are_kept(views: [View], state: State) {
  require state != :obscured
  claim views.filter(view => view.state != :obscured).filter(view => view.state == state)
    == views.filter(view => view.state == state)

  if views.size > 0 { clear_views_are_kept(views[..views.size - 1], state) }
}
