// Proves that obscured views narrow nothing. None of this runs.
part of dating

// Views through cloud change no first failure or contradiction, whatever their dates and wherever
// they come among the others. Nor do they add or remove a renewed movement, or narrow one.
pub proof fn obscured_views_narrow_nothing(views: [View], clear_views: [View]) {
  require clear_views == views.filter(view => view.state != :obscured)
  claim match date_slope(clear_views) {
    :slide(clear) => date_slope(views) is :slide(cloudy)
      and cloudy.first_failure == clear.first_failure
      and cloudy.renewed_movements.size == clear.renewed_movements.size
      and every at, window in clear.renewed_movements {
        cloudy.renewed_movements[at].widens(window)
      }
    else => date_slope(views) == date_slope(clear_views)
  }

  clear_views_are_kept(views, :failed)
  clear_views_are_kept(views, :intact)

  // The first failure and any contradiction go by nothing but these two lists.
  prove clear_views.filter(view => view.state == :failed)
    == views.filter(view => view.state == :failed)
  prove clear_views.filter(view => view.state == :intact)
    == views.filter(view => view.state == :intact)

  if date_slope(views) is :slide(cloudy) and date_slope(clear_views) is :slide(clear) {
    (wide, narrow) = (cloudy.renewed_movements, clear.renewed_movements)
    cloud_only_hides_comparisons(views, clear_views)
    renewals_pair_up(views, clear_views, wide, narrow, max(wide.size, narrow.size))
  }
}

// Whether it ends on the same day as the other, and begins no later.
pub spec fn Window.widens(self, other: Window) -> Bool {
  @latest == other.latest
    and @earliest is some(start)
    and other.earliest is some(other_start)
    and start <= other_start
}

// Whatever movement is shown with cloud is shown without it. And any that's shown without it is
// still shown with it, since each failed view up to its start.
spec fn shows_same_movements(views: [View], clear_views: [View]) -> Bool {
  (every day: Date { seen_failed(views, day) == seen_failed(clear_views, day) })
    and every from: Date {
      every to: Date {
        (if moved_between(views, from, to) { moved_between(clear_views, from, to) })
          and if moved_between(clear_views, from, to) {
            had_failed_by(views, from) and every scar: Date {
              if scar <= from and seen_failed(views, scar) { moved_between(views, scar, to) }
            }
          }
      }
    }
}

proof fn cloud_only_hides_comparisons(views: [View], clear_views: [View]) {
  require clear_views == views.filter(view => view.state != :obscured)
  claim shows_same_movements(views, clear_views)
}

// Each of the first `count` movements ends on the same day in both lists, since the one before did.
proof fn renewals_pair_up(
  views: [View],
  clear_views: [View],
  wide: [Window],
  narrow: [Window],
  count: Int,
) {
  require shows_same_movements(views, clear_views)
  require are_renewals(views, wide) and are_renewals(clear_views, narrow)
  require 0 <= count <= max(wide.size, narrow.size)
  claim count <= wide.size and count <= narrow.size
  claim every at in 0..count { wide[at].widens(narrow[at]) }

  if count > 0 {
    at = count - 1
    renewals_pair_up(views, clear_views, wide, narrow, at)
    if at < wide.size and wide[at].earliest is some(from) {
      next_renewal(clear_views, narrow, at, from, wide[at].latest)
    }

    if at < narrow.size and narrow[at].earliest is some(from) {
      if at > 0 {
        next_renewal(views, wide, at, narrow[at - 1].latest, narrow[at].latest)
      } else {
        prove any window in wide { window.latest <= narrow[at].latest }
        ends_ascend(views, wide)
      }
    }
  }
}

// A movement that's shown since the end of one that's listed ends no sooner than the next.
proof fn next_renewal(views: [View], windows: [Window], at: Int, from: Date, to: Date) {
  require are_renewals(views, windows) and moved_between(views, from, to)
  require 0 <= at <= windows.size and (at == 0 or windows[at - 1].latest <= from)
  claim at < windows.size and windows[at].latest <= to

  ends_ascend(views, windows)
}

proof fn ends_ascend(views: [View], windows: [Window]) {
  require are_renewals(views, windows)
  claim every j in 0..windows.size {
    every i in 0..j { windows[i].latest < windows[j].latest }
  }
}

proof fn clear_views_are_kept(views: [View], state: State) {
  require state != :obscured
  claim views.filter(view => view.state != :obscured).filter(view => view.state == state)
    == views.filter(view => view.state == state)

  if views.size > 0 { clear_views_are_kept(views[..views.size - 1], state) }
}
