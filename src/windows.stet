// Finds the fewest days that fall in every one of several windows of time. This is the heart of a
// plan, and it knows nothing of helpers or broadcasts.

// A run of days, by their numbers. Both ends are in it.
pub data Window { first: Int, last: Int } where first <= last

pub spec fn is_inside(inner: Window, outer: Window) -> Bool {
  outer.first <= inner.first and inner.last <= outer.last
}

pub spec fn has_one_of(window: Window, days: [Int]) -> Bool {
  any day in days { window.first <= day <= window.last }
}

pub spec fn touches_all(days: [Int], windows: [Window]) -> Bool {
  every window in windows { has_one_of(window, days) }
}

pub spec fn are_in_order(windows: [Window]) -> Bool {
  every j in 0..windows.size {
    every i in 0..j { windows[i].last < windows[j].first }
  }
}

// Whether this is the first of the groups that the window reaches.
pub spec fn is_member(window: Window, shared: Window, groups: [Window]) -> Bool {
  is_inside(shared, window)
    and every other in groups { other.last < window.first or other.first >= shared.first }
}

// Puts the windows in as few groups as there can be, and returns the days that each group shares.
//
// The window that closes first needs a day by then, and every window that has opened by then joins
// its group. The windows that close the groups don't overlap, so each needs its own day.
pub fn overlaps(windows: [Window]) -> List<Window> {
  claim every window in windows {
    any shared in result { is_inside(shared, window) }
  }

  claim every days: List<Int> {
    if touches_all(days, windows) { result.size <= days.size }
  }

  claim are_in_order(result)
  claim every shared in result {
    any window in windows {
      window.first == shared.first and is_member(window, shared, result)
    }
  }

  claim every shared in result {
    any window in windows {
      window.last == shared.last and is_member(window, shared, result)
    }
  }

  // A group takes in every window that it can.
  claim every window in windows {
    every shared in result { not (shared.first < window.first <= shared.last) }
  }

  by_opening = windows.sorted_by(window => window.first)
  var groups = List<Window>()
  for at, window in by_opening {
    invariant every done in by_opening[..at] {
      any shared in groups { is_inside(shared, done) }
    }

    invariant are_in_order(groups)
    invariant every shared in groups {
      any one in windows { one.first == shared.first and is_member(one, shared, groups) }
    }

    invariant every shared in groups {
      any one in windows { one.last == shared.last and is_member(one, shared, groups) }
    }

    invariant every done in by_opening[..at] {
      every shared in groups { not (shared.first < done.first <= shared.last) }
    }

    invariant if at > 0 { groups[groups.size - 1].first == by_opening[at - 1].first }
    invariant every days: List<Int> {
      if touches_all(days, windows) and groups.last() is some(latest) {
        groups.size - 1 <= count_through(days, latest.first - 1)
          and groups.size <= count_through(days, latest.last)
      }
    }

    prove every days: List<Int> {
      if touches_all(days, windows) {
        count_through(days, window.first - 1) < count_through(days, window.last)
      }
    } by {
      adds_a_day(days, window.first - 1, window)
    }

    if groups.last() is some(latest) and window.first <= latest.last {
      groups[groups.size - 1] = Window { first: window.first, last: min(latest.last, window.last) }
    } else {
      groups.push(window)
    }
  }

  groups
}

spec fn count_through(days: [Int], end: Int) -> Int {
  claim 0 <= result <= days.size

  days.count(day => day <= end)
}

proof fn adds_a_day(days: [Int], earlier: Int, window: Window) {
  require earlier < window.first
  claim if has_one_of(window, days) {
    count_through(days, earlier) < count_through(days, window.last)
  }
}
