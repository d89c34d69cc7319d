fn calendar_of(today: Int, broadcast_days: [Int]) -> Calendar {
  Calendar { today, broadcast_days: Set.of(broadcast_days) }
}

fn leaving(last_days: [Int], within: Int) -> List<Departure> {
  last_days.map(last_day => Departure { last_day, deadline: last_day + within })
}

fn absent_on(days: [Int]) -> Availability { Availability { absent_days: Set.of(days) } }

fn spans(
  calendar: Calendar,
  departures: [Departure],
  days_off: List<Int> = [],
) -> List<(Int, Int)> {
  plan(calendar, absent_on(days_off), departures).map(change => (change.first, change.last))
}

test "departures that are close together share a change, in whatever order they come" {
  expect spans(calendar_of(1, []), leaving([12, 3, 5, 3], 3)) == [(6, 6), (13, 15)]
  expect spans(calendar_of(1, []), []) == []
}

test "a change on someone's last day doesn't shut them out" {
  expect spans(calendar_of(1, []), leaving([3, 6], 3)) == [(4, 6), (7, 9)]
}

test "a broadcast on the only day that two could share costs a second change" {
  expect spans(calendar_of(1, [6]), leaving([3, 5], 3)) == [(4, 5), (7, 8)]
}

test "a deadline that broadcasts block is reported, and caught up on the first free day" {
  (calendar, departures) = (calendar_of(1, [4, 5, 6, 7]), leaving([3, 6], 3))
  expect departures.map(departure => is_impossible(calendar, departure)) == [true, false]
  expect spans(calendar, departures) == [(8, 8)]
}

test "a deadline can be met on its own day, and not after" {
  departure = Departure { last_day: 3, deadline: 6 }
  expect not is_impossible(calendar_of(6, []), departure)
  expect is_impossible(calendar_of(7, []), departure)
  expect spans(calendar_of(90, []), [departure]) == [(90, 90)]
}

test "a change slips across days off, but starts and ends on working days" {
  expect spans(calendar_of(1, []), leaving([3], 7), days_off: [4, 6, 7, 10]) == [(5, 9)]
}

test "a day off that one change needs isn't used by the next" {
  expect spans(calendar_of(1, []), leaving([7, 4, 5, 6], 2), days_off: [6, 7, 9])
    == [(6, 6), (8, 8)]
}

test "days off don't delay a catch-up" {
  expect spans(calendar_of(6, []), leaving([1, 5], 3), days_off: [6, 7]) == [(6, 6)]
}

test "a working day that's on air leaves only the days off" {
  expect spans(calendar_of(1, [5]), leaving([3], 3), days_off: [4, 6]) == [(4, 6)]
}

type Early = Int where 0 <= it <= 6
type Within = Int where 1 <= it <= 4
type AnyDay = Int where 0 <= it < horizon

// Every deadline above, and every first free day, is before this one.
const horizon = 11

// Tries every set of days, and goes only by the brief's and the ticket's words.
fn fewest_by_search(calendar: Calendar, days_off: [Int], departures: [Departure]) -> Int {
  free_days = List
    .filled_by(horizon, day => day)
    .filter(day => day >= calendar.today and not calendar.broadcast_days.has(day))
  serving = departures.map(departure => {
    afterward = free_days.filter(day => day > departure.last_day)
    on_time = afterward.filter(day => day <= departure.deadline)
    if on_time.is_empty() { afterward.filter(day => day == afterward[0]) } else { on_time }
  })

  usable = free_days.filter(day => {
    not days_off.has(day) or serving.any(days => days.has(day) and days.all(it => days_off.has(it)))
  })

  var fewest = horizon
  for choice in 0..(1 << horizon) {
    chosen = usable.filter(day => (choice >> day) & 1 == 1)
    is_enough = serving.all(days => days.any(day => chosen.has(day)))
    if is_enough { fewest = min(fewest, chosen.size) }
  }

  fewest
}

test "a search of every plan finds none that's shorter" (
  today: Early,
  broadcast_days: [Early; 3],
  days_off: List<AnyDay>,
  last_days: [Early; 4],
  within: Within,
) {
  (calendar, departures) = (calendar_of(today, broadcast_days), leaving(last_days, within))
  expect spans(calendar, departures).size == fewest_by_search(calendar, [], departures)
  expect spans(calendar, departures, days_off: days_off).size
    == fewest_by_search(calendar, days_off, departures)
}

// The plan is made afresh each day, so this checks that an owner isn't led to extra changes.
test "following the plan day by day takes as many changes as it first showed" (
  broadcast_days: List<Early>,
  days_off: List<AnyDay>,
  last_days: List<Early>,
  within: Within,
  leaves_it_late: Bool,
) {
  var left = leaving(last_days, within), made = 0
  owner = each(Availability {}, absent_on(days_off))
  promised = plan(calendar_of(0, broadcast_days), owner, left).size
  for today in 0..horizon {
    next = plan(calendar_of(today, broadcast_days), owner, left).first() else break
    if today == (if leaves_it_late { next.last } else { next.first }) {
      left.retain(departure => departure.last_day >= today)
      made += 1
    }
  }

  expect left.is_empty() and made == promised
}
