// Says what a slope's renewed movements are, for claims. The code that finds them is in
// renewals.stet, and shares nothing with this, so that one slip can't change both.
part of dating

pub spec fn seen_only_through_cloud(views: [View], day: Date) -> Bool {
  (any view in views { view.seen_on == day })
    and every view in views { view.seen_on != day or view.state == :obscured }
}

pub spec fn had_failed_by(views: [View], day: Date) -> Bool {
  any view in views { view.state == :failed and view.seen_on <= day }
}

// Whether somebody saw a scar on `from`, and the view shows that it has moved since. They saw it
// either in a failed view, or in the image that this one was compared with.
pub spec fn shows_movement(views: [View], view: View, from: Date) -> Bool {
  view.state == :failed
    and view.fresh_movement
    and from < view.seen_on
    and ((seen_failed(views, from) and from <= (view.compared_with else from))
      or (view.compared_with == some(from)
        and had_failed_by(views, from)
        and not seen_only_through_cloud(views, from)))
}

pub spec fn moved_between(views: [View], from: Date, to: Date) -> Bool {
  any view in views { view.seen_on == to and shows_movement(views, view, from) }
}

// Whether the window ends on a view of fresh movement, and begins on the latest day that any of
// that day's views shows movement since.
pub spec fn is_renewal(views: [View], window: Window) -> Bool {
  window.earliest is some(earliest)
    and moved_between(views, earliest, window.latest)
    and every day: Date {
      day <= earliest or not moved_between(views, day, window.latest)
    }
}

// Whether the list has just the renewed movements, in order. A fresh view is only left out if one
// that's listed ends within its range, since the two may be the same, or if it has no earlier scar
// to go by, and so shows the first failure.
pub spec fn are_renewals(views: [View], windows: [Window]) -> Bool {
  (every window in windows { is_renewal(views, window) })
    and (every i in 1..windows.size {
      windows[i].earliest is some(earliest) and windows[i - 1].latest <= earliest
    })
    and every from: Date {
      every to: Date {
        if moved_between(views, from, to) {
          any window in windows { from < window.latest <= to }
        }
      }
    }
}
