// A login's plan in names and dates. planner.stet chooses the days.
import time
import ../share/on_air { Run }
import ../share/rota { Absence, Rota }
import ../share/timing { has_left }
import ./passwords { Holder, Waiter }
import ./planner { Availability, Calendar, Departure }
import ./state { DaysAllowed, State }
import ./windows { Window }

// Why a deadline can't be met: it has passed, or every day that's left before it has a broadcast.
pub type Problem = overdue | blocked

// Someone who knows the password and has a leaving date.
pub data Leaver {
  key id: Text,
  name: Text,
  last_day: time.Date,
  deadline: time.Date,
  shut_out_on: time.Date,
  problem: Problem?,
}

pub data Change {
  key day: time.Date,
  latest_day: time.Date,  // how far it can slip before a deadline suffers
  avoid: List<Run>,       // the broadcast days that it would slip across
  shuts_out: List<Text>,
  needs_new: List<Text>,
  is_late: Bool,      // for someone that it shuts out
  needs_cover: Bool,  // since the owner is off
}

pub data Plan {
  changes: List<Change>,
  leavers: List<Leaver>,
  cover_day: time.Date?,  // that of the first change that needs cover
}

// ## What a right plan says

// A deadline is counted from the leaving date, and someone who has none causes no change.
spec fn departures(holders: [Holder], days_allowed: DaysAllowed) -> [Departure] {
  holders.filter_map(holder => holder.last_day.map(day => leaving_on(day, days_allowed)))
}

spec fn leaving_on(last_day: time.Date, days_allowed: DaysAllowed) -> Departure {
  Departure { last_day: last_day.day_number(), deadline: Int(last_day.day_number()) + days_allowed }
}

// Everyone who has a leaving date is listed with it, and nobody else is.
spec fn lists_the_leavers(leavers: [Leaver], holders: [Holder]) -> Bool {
  leavers.size == holders.count(holder => holder.last_day is not none)
    and (every holder in holders {
      holder.last_day is none or any leaver in leavers { is_about(leaver, holder) }
    })
    and every leaver in leavers {
      any holder in holders { is_about(leaver, holder) }
    }
}

spec fn is_about(leaver: Leaver, holder: Holder) -> Bool {
  leaver.id == holder.id and leaver.name == holder.name and holder.last_day == leaver.last_day
}

spec fn has_right_deadline(leaver: Leaver, calendar: Calendar, days_allowed: DaysAllowed) -> Bool {
  departure = leaving_on(leaver.last_day, days_allowed)
  leaver.deadline.day_number() == departure.deadline and match leaver.problem {
    none => planner.can_be_met(calendar, departure)
    some(:overdue) => departure.deadline < calendar.today
    some(:blocked) =>
      departure.deadline >= calendar.today and not planner.can_be_met(calendar, departure)
  }
}

// The first change after their last day is the one named, and it serves them even if it slips.
spec fn is_shut_out(
  leaver: Leaver,
  changes: [Change],
  calendar: Calendar,
  days_allowed: DaysAllowed,
) -> Bool {
  departure = leaving_on(leaver.last_day, days_allowed)
  (any change in changes {
    change.day == leaver.shut_out_on
      and planner.serves(calendar, change.day.day_number(), departure)
      and planner.serves(calendar, change.latest_day.day_number(), departure)
  })
    and every change in changes {
      change.day <= leaver.last_day or change.day >= leaver.shut_out_on
    }
}

spec fn is_allowed(change: Change, calendar: Calendar) -> Bool {
  change.day <= change.latest_day
    and planner.allows_change(calendar, change.day.day_number())
    and planner.allows_change(calendar, change.latest_day.day_number())
}

// Each day on which it could wait but can't be made is named, and no other is. No two runs touch.
spec fn names_the_days_to_avoid(change: Change, calendar: Calendar) -> Bool {
  (every day: time.Date {
    (any run in change.avoid { run.first <= day <= run.last })
      == (change.day < day < change.latest_day and calendar.broadcast_days.has(day.day_number()))
  })
    and every i in 1..change.avoid.size {
      change.avoid[i - 1].last.day_number() + 1 < change.avoid[i].first.day_number()
    }
}

// It needs cover just if it's on a day off, and then it shuts out someone who left no choice. If it
// doesn't need cover, it can't slip to a day off either.
spec fn keeps_off_days_off(
  change: Change,
  leavers: [Leaver],
  calendar: Calendar,
  owner: Availability,
  days_allowed: DaysAllowed,
) -> Bool {
  change.needs_cover == owner.is_off(change.day.day_number())
    and change.needs_cover == owner.is_off(change.latest_day.day_number())
    and if change.needs_cover {
      any leaver in leavers {
        leaver.shut_out_on == change.day
          and planner.has_no_working_day(calendar, owner, leaving_on(leaver.last_day, days_allowed))
      }
    }
}

// A helper still needs the password on their last day.
spec fn is_here(last_day: time.Date?, day: time.Date) -> Bool {
  not (last_day is some(last) and last < day)
}

spec fn names_the_right_people(
  change: Change,
  leavers: [Leaver],
  holders: [Holder],
  waiting: [Waiter],
) -> Bool {
  (every name: Text {
    change.shuts_out.has(name)
      == any leaver in leavers { leaver.name == name and leaver.shut_out_on == change.day }
  })
    and (every name: Text {
      change.needs_new.has(name)
        == ((any holder in holders { holder.name == name and is_here(holder.last_day, change.day) })
          or any waiter in waiting { waiter.name == name and is_here(waiter.last_day, change.day) })
    })
    and change.is_late == any leaver in leavers {
      leaver.shut_out_on == change.day and leaver.problem is not none
    }
}

// ## Making one

pub fn calendar(db: State, today: time.Date) -> Calendar {
  claim result.today == today.day_number()
  claim every day: time.Date {
    planner.allows_change(result, day.day_number()) == (day >= today and not db.broadcasts.has(day))
  }

  // A proof doesn't know the order of a table's dates, so it couldn't follow `from(today)`.
  coming = db.broadcasts.all().keys().filter(day => day >= today)
  days = coming.map(day => Int(day.day_number()))
  Calendar { today: today.day_number(), broadcast_days: Set.of(days) }
}

pub fn availability(saved: Rota) -> Availability {
  claim every day: time.Date { result.is_off(day.day_number()) == saved.is_off(day) }

  var absent_days = Set<Int>()
  for at, absence in saved.absences {
    invariant every day: Int { absent_days.has(day) == is_absent(saved.absences[..at], day) }

    (first, last) = (Int(absence.first.day_number()), Int(absence.last.day_number()))
    for next in first..=last {
      invariant every day: Int {
        absent_days.has(day) == (is_absent(saved.absences[..at], day) or first <= day < next)
      }

      _ = absent_days.add(next)
    }
  }

  Availability {
    weekdays_off: Set.of(saved.weekdays_off.map(weekday => Int(weekday))),
    absent_days,
  }
}

spec fn is_absent(absences: [Absence], day: Int) -> Bool {
  any absence in absences {
    absence.first.day_number() <= day <= absence.last.day_number()
  }
}

// Those who are waiting can't get in, so they cause no change, but they need each new password.
pub fn Plan.new(
  calendar: Calendar,
  owner: Availability,
  days_allowed: DaysAllowed,
  holders: [Holder],
  waiting: [Waiter],
) -> Plan {
  claim lists_the_leavers(result.leavers, holders)
  claim every leaver in result.leavers { has_right_deadline(leaver, calendar, days_allowed) }
  claim every leaver in result.leavers {
    is_shut_out(leaver, result.changes, calendar, days_allowed)
  }

  claim every change in result.changes { is_allowed(change, calendar) }
  claim every change in result.changes { names_the_days_to_avoid(change, calendar) }
  claim every change in result.changes {
    names_the_right_people(change, result.leavers, holders, waiting)
  }

  claim every change in result.changes {
    keeps_off_days_off(change, result.leavers, calendar, owner, days_allowed)
  }

  claim result.cover_day == result.changes.first_where(change => change.needs_cover)?.day
  claim every i in 1..result.changes.size {
    result.changes[i - 1].latest_day < result.changes[i].day
  }

  // No plan with fewer changes would do.
  claim every days: List<Int> {
    if planner.would_do(calendar, owner, days, departures(holders, days_allowed)) {
      result.changes.size <= days.size
    }
  }

  leaving = holders.filter_map(holder => departure_of(holder, days_allowed))
  prove leaving == departures(holders, days_allowed)
  windows = planner.plan(calendar, owner, leaving)
  leavers = describe_leavers(calendar, windows, holders, days_allowed)
  changes =
    windows.map(window => describe_change(calendar, owner, window, leavers, holders, waiting))
  prove every window in windows {
    any change in changes {
      change.day.day_number() == window.first and change.latest_day.day_number() == window.last
    }
  }

  prove every leaver in leavers {
    departure = leaving_on(leaver.last_day, days_allowed)
    any window in windows {
      window.first == leaver.shut_out_on.day_number()
        and planner.serves(calendar, window.first, departure)
        and planner.serves(calendar, window.last, departure)
    }
  }

  prove every window in windows {
    if owner.is_off(window.first) {
      any leaver in leavers {
        window.first == leaver.shut_out_on.day_number()
          and planner.has_no_working_day(calendar, owner, leaving_on(leaver.last_day, days_allowed))
      }
    }
  }

  Plan { changes, leavers, cover_day: changes.first_where(change => change.needs_cover)?.day }
}

fn departure_of(holder: Holder, days_allowed: DaysAllowed) -> Departure? {
  last_day = Int((try holder.last_day).day_number())
  Departure { last_day, deadline: last_day + days_allowed }
}

fn describe_leavers(
  calendar: Calendar,
  windows: [Window],
  holders: [Holder],
  days_allowed: DaysAllowed,
) -> List<Leaver> {
  claim lists_the_leavers(result, holders)
  claim every leaver in result { has_right_deadline(leaver, calendar, days_allowed) }
  claim every leaver in result {
    departure = leaving_on(leaver.last_day, days_allowed)
    departures(holders, days_allowed).has(departure)
      and planner.change_for(windows, departure)?.first == Int(leaver.shut_out_on.day_number())
  }

  claim every departure in departures(holders, days_allowed) {
    any leaver in result { leaving_on(leaver.last_day, days_allowed) == departure }
  }

  holders.filter_map(holder => {
    describe_leaver(calendar, windows, holder, try departure_of(holder, days_allowed))
  })
}

fn describe_leaver(
  calendar: Calendar,
  windows: [Window],
  holder: Holder,
  departure: Departure,
) -> Leaver {
  claim result.id == holder.id and result.name == holder.name
  claim result.last_day.day_number() == departure.last_day
  claim result.deadline.day_number() == departure.deadline
  claim planner.change_for(windows, departure)?.first == Int(result.shut_out_on.day_number())
  claim result.problem == problem_with(calendar, departure)

  change = planner.change_for(windows, departure) else panic("a plan shuts everyone out")
  Leaver {
    id: holder.id,
    name: holder.name,
    last_day: date(departure.last_day),
    deadline: date(departure.deadline),
    shut_out_on: date(change.first),
    problem: problem_with(calendar, departure),
  }
}

fn problem_with(calendar: Calendar, departure: Departure) -> Problem? {
  if not planner.is_impossible(calendar, departure) { return none }
  if departure.deadline < calendar.today { :overdue } else { :blocked }
}

fn describe_change(
  calendar: Calendar,
  owner: Availability,
  window: Window,
  leavers: [Leaver],
  holders: [Holder],
  waiting: [Waiter],
) -> Change {
  claim result.day.day_number() == window.first and result.latest_day.day_number() == window.last
  claim result.needs_cover == owner.is_off(window.first)
  claim names_the_days_to_avoid(result, calendar)
  claim names_the_right_people(result, leavers, holders, waiting)

  day = date(window.first)
  shut_out = leavers.filter(leaver => leaver.shut_out_on == day)
  staying = holders.filter(holder => not has_left(holder.last_day, day))
  still_waiting = waiting.filter(waiter => not has_left(waiter.last_day, day))
  Change {
    day,
    latest_day: date(window.last),
    avoid: broadcast_runs(calendar, window.first + 1, window.last - 1),
    shuts_out: shut_out.map(leaver => leaver.name),
    needs_new: staying.map(holder => holder.name) + still_waiting.map(waiter => waiter.name),
    is_late: shut_out.any(leaver => leaver.problem is not none),
    needs_cover: owner.is_off(window.first),
  }
}

// The broadcast days from today to `last`, with consecutive ones as one run.
pub fn broadcasts_through(db: State, today: time.Date, last: time.Date) -> List<Run> {
  claim every day: time.Date {
    (any run in result { run.first <= day <= run.last })
      == (today <= day <= last and db.broadcasts.has(day))
  }

  broadcast_runs(calendar(db, today), today.day_number(), last.day_number())
}

// The broadcast days from `first` to `last`, both included, in as few runs as there can be.
fn broadcast_runs(calendar: Calendar, first: Int, last: Int) -> List<Run> {
  claim every day: time.Date {
    (any run in result { run.first <= day <= run.last })
      == (first <= day.day_number() <= last and calendar.broadcast_days.has(day.day_number()))
  }

  claim every i in 1..result.size {
    result[i - 1].last.day_number() + 1 < result[i].first.day_number()
  }

  var runs = List<Run>()
  for next in first..=last {
    invariant every day: time.Date {
      (any run in runs { run.first <= day <= run.last })
        == (first <= day.day_number() < next and calendar.broadcast_days.has(day.day_number()))
    }

    invariant every i in 1..runs.size {
      runs[i - 1].last.day_number() + 1 < runs[i].first.day_number()
    }

    invariant every run in runs { run.first <= run.last and run.last.day_number() < next }

    if not calendar.broadcast_days.has(next) { continue }
    if runs.last() is some(latest) and latest.last.day_number() == next - 1 {
      runs[runs.size - 1] = Run { first: latest.first, last: date(next) }
    } else {
      runs.push(Run { first: date(next), last: date(next) })
    }
  }

  runs
}

fn date(day_number: Int) -> time.Date {
  claim result.day_number() == day_number

  time.Date.from_day_number(day_number)
}
