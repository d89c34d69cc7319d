// Plans one login's password changes. Days are numbers here, as `time.Date.day_number` gives them.
import ./windows { Window }

pub data Calendar { today: Int, broadcast_days: Set<Int> }

// When the login's owner is off. Weekdays go from 1 for Monday to 7 for Sunday.
pub data Availability { weekdays_off: Set<Int> = Set(), absent_days: Set<Int> = Set() }

// Day 0 was a Thursday.
pub fn Availability.is_off(self, day: Int) -> Bool {
  @weekdays_off.has((day.floor_mod(7) + 3) % 7 + 1) or @absent_days.has(day)
}

// Someone who knows the password, and is leaving. A change shuts them out if it's after their last
// day, and is on time if it's no later than the deadline.
pub data Departure { last_day: Int, deadline: Int }

// ## What a good plan is

pub spec fn allows_change(calendar: Calendar, day: Int) -> Bool {
  day >= calendar.today and not calendar.broadcast_days.has(day)
}

pub spec fn is_on_time(day: Int, departure: Departure) -> Bool {
  departure.last_day < day <= departure.deadline
}

pub spec fn can_be_met(calendar: Calendar, departure: Departure) -> Bool {
  any day: Int { allows_change(calendar, day) and is_on_time(day, departure) }
}

// Whether a change on this day shuts them out on time, or else as early as any could.
pub spec fn serves(calendar: Calendar, day: Int, departure: Departure) -> Bool {
  is_earliest = day > departure.last_day
    and every earlier in departure.last_day + 1..day { not allows_change(calendar, earlier) }
  allows_change(calendar, day) and (is_on_time(day, departure) or is_earliest)
}

pub spec fn serves_all(calendar: Calendar, days: [Int], departures: [Departure]) -> Bool {
  every departure in departures {
    any day in days { serves(calendar, day, departure) }
  }
}

pub spec fn has_no_working_day(
  calendar: Calendar,
  owner: Availability,
  departure: Departure,
) -> Bool {
  every day: Int {
    if serves(calendar, day, departure) { owner.is_off(day) }
  }
}

// A day off may be used only to serve someone whom no working day would.
pub spec fn may_use(
  calendar: Calendar,
  owner: Availability,
  day: Int,
  departures: [Departure],
) -> Bool {
  not owner.is_off(day) or any departure in departures {
    serves(calendar, day, departure) and has_no_working_day(calendar, owner, departure)
  }
}

pub spec fn would_do(
  calendar: Calendar,
  owner: Availability,
  days: [Int],
  departures: [Departure],
) -> Bool {
  serves_all(calendar, days, departures)
    and every day in days { may_use(calendar, owner, day, departures) }
}

// ## Making one

// Returns a window for each change, in order. A change is planned for its window's first day, which
// leaves people able to get in for the least time. It can slip to the last day at no cost.
pub fn plan(calendar: Calendar, owner: Availability, departures: [Departure]) -> List<Window> {
  // No change is on a broadcast day, or in the past.
  claim every change in result {
    allows_change(calendar, change.first) and allows_change(calendar, change.last)
  }

  // Everyone is shut out, on time if that can be done.
  claim every departure in departures {
    change_for(result, departure) is some(change)
      and serves(calendar, change.first, departure)
      and serves(calendar, change.last, departure)
  }

  // A change is on a day off only if it shuts out someone whom no working day would serve.
  claim every change in result {
    if owner.is_off(change.first) {
      any departure in departures {
        change_for(result, departure) == change and has_no_working_day(calendar, owner, departure)
      }
    }
  }

  claim every change in result { owner.is_off(change.first) == owner.is_off(change.last) }

  // It spans the working days that serve its whole group, or all such days if it's on a day off.
  claim every change in result {
    every day: Int {
      serves_group = every departure in departures {
        if change_for(result, departure) == change { serves(calendar, day, departure) }
      }

      if serves_group and (owner.is_off(change.first) or not owner.is_off(day)) {
        change.first <= day <= change.last
      }
    }
  }

  // No plan with fewer changes does that.
  claim every days: List<Int> {
    if would_do(calendar, owner, days, departures) { result.size <= days.size }
  }

  // Nobody can get in past their deadline, if any plan could have prevented it.
  claim every departure in departures {
    if can_be_met(calendar, departure) {
      any change in result {
        is_on_time(change.first, departure) and is_on_time(change.last, departure)
      }
    }
  }

  claim windows.are_in_order(result)

  usable = usable_windows(calendar, owner, departures)
  groups = windows.overlaps(usable)
  changes = groups.map(shared => Window {
    first: first_working_day(calendar, owner, shared) else shared.first,
    last: shared.last,
  })

  // A leaver is shut out by the change that's made from their own group.
  prove every k in 0..groups.size {
    every i in 0..departures.size {
      if windows.is_member(usable[i], groups[k], groups) {
        change_for(changes, departures[i]) == changes[k]
      }
    }
  }

  prove every k in 0..groups.size {
    if owner.is_off(groups[k].last) {
      any i in 0..departures.size {
        windows.is_member(usable[i], groups[k], groups)
          and has_no_working_day(calendar, owner, departures[i])
      }
    }
  }

  changes
}

// The change that shuts someone out is the first one after their last day.
pub fn change_for(changes: [Window], departure: Departure) -> Window? {
  changes.first_where(change => change.first > departure.last_day)
}

pub fn is_impossible(calendar: Calendar, departure: Departure) -> Bool {
  claim result == not can_be_met(calendar, departure)

  first_chance(calendar, departure) > departure.deadline
}

// From the first day that serves this departure to the last.
fn window_for(calendar: Calendar, departure: Departure) -> Window {
  claim serves(calendar, result.first, departure) and serves(calendar, result.last, departure)
  claim every day: Int {
    serves(calendar, day, departure)
      == (allows_change(calendar, day) and result.first <= day <= result.last)
  }

  first = first_chance(calendar, departure)
  var last = max(first, departure.deadline)
  while calendar.broadcast_days.has(last) {
    invariant first <= last <= max(first, departure.deadline)
    invariant every day in last + 1..=departure.deadline { not allows_change(calendar, day) }

    last -= 1
  }

  Window { first, last }
}

// For each departure, from the first day that serves it to the last that may be used.
fn usable_windows(
  calendar: Calendar,
  owner: Availability,
  departures: [Departure],
) -> List<Window> {
  claim result.size == departures.size and every i in 0..departures.size {
    serves(calendar, result[i].first, departures[i])
      and serves(calendar, result[i].last, departures[i])
      and may_use(calendar, owner, result[i].last, departures)
      and every day: Int {
        if serves(calendar, day, departures[i]) {
          result[i].first <= day
            and if may_use(calendar, owner, day, departures) { day <= result[i].last }
        }
      }
  }

  serving = departures.map(departure => window_for(calendar, departure))
  all_off = serving.filter(window => first_working_day(calendar, owner, window) is none)
  prove every day: Int {
    if allows_change(calendar, day) {
      is_usable(calendar, owner, all_off, day) == may_use(calendar, owner, day, departures)
    }
  }

  serving.map(window => up_to_last_usable_day(calendar, owner, all_off, window))
}

fn first_working_day(calendar: Calendar, owner: Availability, window: Window) -> Int? {
  claim if result is some(day) {
    window.first <= day <= window.last and is_working_day(calendar, owner, day)
  }

  claim every day in window.first..(result else (window.last + 1)) {
    not is_working_day(calendar, owner, day)
  }

  for day in window.first..=window.last {
    if is_working_day(calendar, owner, day) { return day }
  }

  none
}

fn is_working_day(calendar: Calendar, owner: Availability, day: Int) -> Bool {
  not calendar.broadcast_days.has(day) and not owner.is_off(day)
}

// A group closes when one of its windows does, so each has to close on a day that may be used.
fn up_to_last_usable_day(
  calendar: Calendar,
  owner: Availability,
  all_off: [Window],
  window: Window,
) -> Window {
  claim result.first == window.first and result.last <= window.last
  claim is_usable(calendar, owner, all_off, result.last)
  claim every day in result.last + 1..=window.last { not is_usable(calendar, owner, all_off, day) }

  for day in reverse window.first..=window.last {
    if is_usable(calendar, owner, all_off, day) { return Window { first: window.first, last: day } }
  }

  panic("a window has a working day, or else is one of those that have none")
}

// `all_off` has the windows that have no working day.
fn is_usable(calendar: Calendar, owner: Availability, all_off: [Window], day: Int) -> Bool {
  not calendar.broadcast_days.has(day)
    and (not owner.is_off(day) or all_off.any(window => window.first <= day <= window.last))
}

fn first_chance(calendar: Calendar, departure: Departure) -> Int {
  claim result > departure.last_day and allows_change(calendar, result)
  claim every earlier in departure.last_day + 1..result { not allows_change(calendar, earlier) }

  var day = max(calendar.today, departure.last_day + 1)
  while calendar.broadcast_days.has(day) {
    invariant day > departure.last_day and day >= calendar.today
    invariant every earlier in departure.last_day + 1..day { not allows_change(calendar, earlier) }

    day += 1
  }

  day
}
