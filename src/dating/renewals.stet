// Finds a slope's renewed movements.
part of dating

fn find_renewals(views: [View]) -> List<Window> {
  claim are_renewals(views, result)

  days = distinct_days(views.filter(view => view.state == :failed))
  starts = latest_starts(views, days)
  var windows = List<Window>()
  for done, day in days {
    invariant every window in windows { is_renewal(views, window) }
    invariant every i in 1..windows.size {
      windows[i].earliest is some(earliest) and windows[i - 1].latest <= earliest
    }

    invariant every window in windows { done > 0 and window.latest <= days[done - 1] }
    invariant every j in 0..done {
      if starts.get(days[j]) is some(start) {
        any window in windows { start < window.latest <= days[j] }
      }
    }

    start = starts.get(day) else continue
    if windows.last() is some(counted) and counted.latest > start { continue }
    windows.push(Window { earliest: start, latest: day })
  }

  windows
}

// For each day on which a fresh view has a range, the latest day on which one begins.
fn latest_starts(views: [View], days: [Date]) -> Map<Date, Date> {
  proved require every j in 0..days.size {
    every i in 0..j { days[i] < days[j] }
  }

  proved require every day: Date { days.has(day) == seen_failed(views, day) }
  claim every to, from in result { moved_between(views, from, to) }
  claim every from: Date {
    every to: Date {
      if moved_between(views, from, to) { result.get(to) is some(start) and from <= start }
    }
  }

  hidden = hidden_days(views)
  var starts = Map<Date, Date>()
  for done, view in views {
    invariant every to, from in starts { moved_between(views, from, to) }
    invariant every one in views[..done] {
      every day: Date {
        if shows_movement(views, one, day) {
          starts.get(one.seen_on) is some(start) and day <= start
        }
      }
    }

    last_scar = view.last_scar(days) else continue
    start = match view.compared_with {
      some(day) if day < view.seen_on and not hidden.has(day) => day
      else => last_scar
    }

    starts[view.seen_on] = max(start, starts.get(view.seen_on) else start)
  }

  starts
}

fn hidden_days(views: [View]) -> Set<Date> {
  claim every day: Date { result.has(day) == seen_only_through_cloud(views, day) }

  cloudy = Set.of(days_of(views.filter(view => view.state == :obscured)))
  clear = Set.of(days_of(views.filter(view => view.state != :obscured)))
  cloudy.difference(clear)
}

fn View.has_moved_since(self, day: Date) -> Bool {
  @state == :failed and @fresh_movement and day < @seen_on and day <= (@compared_with else day)
}

// The last of the days that the view shows movement since.
fn View.last_scar(self, days: [Date]) -> Date? {
  proved require every j in 0..days.size {
    every i in 0..j { days[i] < days[j] }
  }

  claim if result is some(start) { days.has(start) and @has_moved_since(start) }
  claim every day in days {
    if @has_moved_since(day) { result is some(start) and day <= start }
  }

  days[..days.partition_point(day => @has_moved_since(day))].last()
}

fn distinct_days(views: [View]) -> List<Date> {
  claim every j in 0..result.size {
    every i in 0..j { result[i] < result[j] }
  }

  claim every view in views { result.has(view.seen_on) }
  claim every day in result {
    any view in views { view.seen_on == day }
  }

  var days = days_of(views).sorted()
  days.dedup()
  days
}
