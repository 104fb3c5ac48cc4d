// Finds a slope's renewed movements.
part of dating

// Fresh views are taken in date order. One is left out if a movement that's already listed ends
// after its range begins, since the two may be the same.
fn find_renewals(views: [View]) -> List<Window> {
  claim are_renewals(views, result)

  // These are the days of the failed views, in order.
  scar_days = distinct_days(views.filter(view => view.state == :failed))
  starts = latest_starts(views, scar_days)
  var windows = List<Window>()
  for done, day in scar_days {
    invariant every window in windows { is_renewal(views, window) }
    invariant every i in 1..windows.size {
      windows[i].earliest is some(earliest) and windows[i - 1].latest <= earliest
    }

    invariant every window in windows { done > 0 and window.latest <= scar_days[done - 1] }
    invariant every j in 0..done {
      if starts.get(scar_days[j]) is some(start) {
        any window in windows { start < window.latest <= scar_days[j] }
      }
    }

    start = starts.get(day) else continue
    if windows.last() is some(counted) and counted.latest > start { continue }
    windows.push(Window { earliest: start, latest: day })
  }

  windows
}

// For each day on which a fresh view has a range, the latest day on which one begins.
fn latest_starts(views: [View], scar_days: [Date]) -> Map<Date, Date> {
  proved require every j in 0..scar_days.size {
    every i in 0..j { scar_days[i] < scar_days[j] }
  }

  proved require every day: Date { scar_days.has(day) == seen_failed(views, day) }
  claim every to, from in result { moved_between(views, from, to) }
  claim every from: Date {
    every to: Date {
      if moved_between(views, from, to) { result.get(to) is some(start) and from <= start }
    }
  }

  hidden = hidden_days(views)
  var starts = Map<Date, Date>()
  for done, view in views {
    invariant every to, from in starts { moved_between(views, from, to) }
    invariant every one in views[..done] {
      every day: Date {
        if shows_movement(views, one, day) {
          starts.get(one.seen_on) is some(start) and day <= start
        }
      }
    }

    start = view.range_start(scar_days, hidden) else continue
    starts[view.seen_on] = max(start, starts.get(view.seen_on) else start)
  }

  starts
}

// The day on which the view's range begins, or none if it shows no renewed movement.
fn View.range_start(self, scar_days: [Date], hidden: Set<Date>) -> Date? {
  proved require every j in 0..scar_days.size {
    every i in 0..j { scar_days[i] < scar_days[j] }
  }

  if @state != :failed or not @fresh_movement { return none }
  match @compared_with {
    some(compared_with) if compared_with < @seen_on => {
      // With no scar by the day that it was compared with, the view shows the first failure.
      known_scar = try last_of(scar_days, day => day <= compared_with)

      // Nobody could see the ground through cloud, so it may have moved at any time since the scar
      // was last seen.
      if hidden.has(compared_with) { known_scar } else { compared_with }
    }

    // An older build's view names no day, so it's taken as compared with the failed view before it.
    // No view that's stored names a day that's too late.
    else => last_of(scar_days, day => day < @seen_on)
  }
}

// The last of the days that's early enough.
fn last_of(days: [Date], is_early: fn(Date) -> Bool) -> Date? {
  proved require every j in 0..days.size {
    every i in 0..j {
      days[i] < days[j] and (is_early(days[i]) or not is_early(days[j]))
    }
  }

  claim if result is some(last) { days.has(last) and is_early(last) }
  claim every day in days {
    if is_early(day) { result is some(last) and day <= last }
  }

  days[..days.partition_point(is_early)].last()
}

// The days that have views, all of them obscured.
fn hidden_days(views: [View]) -> Set<Date> {
  claim every day: Date { result.has(day) == seen_only_through_cloud(views, day) }

  cloudy = Set.of(days_of(views.filter(view => view.state == :obscured)))
  clear = Set.of(days_of(views.filter(view => view.state != :obscured)))
  cloudy.difference(clear)
}

fn distinct_days(views: [View]) -> List<Date> {
  claim every j in 0..result.size {
    every i in 0..j { result[i] < result[j] }
  }

  claim every view in views { result.has(view.seen_on) }
  claim every day in result {
    any view in views { view.seen_on == day }
  }

  var days = days_of(views).sorted()
  days.dedup()
  days
}
