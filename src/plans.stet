// A login's plan in names and dates. planner.stet chooses the days.
import time
import ../share/timing { has_left }
import ./passwords { Holder }
import ./planner { Calendar, Departure }
import ./state { State }
import ./windows { Window }

// Why a deadline can't be met: it has passed, or every day that's left before it has a broadcast.
pub type Problem = overdue | blocked

// Someone who knows the password and has a leaving date.
pub data Leaver {
  key id: Text,
  name: Text,
  last_day: time.Date,
  deadline: time.Date,
  shut_out_on: time.Date,
  problem: Problem?,
}

pub data Change {
  key day: time.Date,
  latest_day: time.Date,  // how far it can slip before a deadline suffers
  shuts_out: List<Text>,
  needs_new: List<Text>,
  is_late: Bool,  // for someone that it shuts out
}

pub data Plan { changes: List<Change>, leavers: List<Leaver> }

pub fn calendar(db: State, today: time.Date) -> Calendar {
  days = db.broadcasts.all().from(today).keys().map(day => Int(day.day_number()))
  Calendar { today: today.day_number(), broadcast_days: Set.of(days) }
}

pub fn Plan.new(calendar: Calendar, days_allowed: Int, holders: [Holder]) -> Plan {
  windows = planner.plan(calendar, holders.filter_map(holder => departure_of(holder, days_allowed)))
  leavers = holders.filter_map(holder => {
    describe_leaver(calendar, windows, holder, try departure_of(holder, days_allowed))
  })

  Plan { changes: windows.map(window => describe_change(window, leavers, holders)), leavers }
}

fn departure_of(holder: Holder, days_allowed: Int) -> Departure? {
  last_day = Int((try holder.last_day).day_number())
  Departure { last_day, deadline: last_day + days_allowed }
}

fn describe_leaver(
  calendar: Calendar,
  windows: [Window],
  holder: Holder,
  departure: Departure,
) -> Leaver {
  change = planner.change_for(windows, departure) else panic("a plan shuts everyone out")
  Leaver {
    id: holder.id,
    name: holder.name,
    last_day: date(departure.last_day),
    deadline: date(departure.deadline),
    shut_out_on: date(change.first),
    problem: problem_with(calendar, departure),
  }
}

fn problem_with(calendar: Calendar, departure: Departure) -> Problem? {
  if not planner.is_impossible(calendar, departure) { return none }
  if departure.deadline < calendar.today { :overdue } else { :blocked }
}

fn describe_change(window: Window, leavers: [Leaver], holders: [Holder]) -> Change {
  day = date(window.first)
  shut_out = leavers.filter(leaver => leaver.shut_out_on == day)
  staying = holders.filter(holder => not has_left(holder.last_day, day))
  Change {
    day,
    latest_day: date(window.last),
    shuts_out: shut_out.map(leaver => leaver.name),
    needs_new: staying.map(holder => holder.name),
    is_late: shut_out.any(leaver => leaver.problem is not none),
  }
}

fn date(day_number: Int) -> time.Date { time.Date.from_day_number(day_number) }
