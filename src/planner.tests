fn calendar_of(today: Int, broadcast_days: [Int]) -> Calendar {
  Calendar { today, broadcast_days: Set.of(broadcast_days) }
}

fn leaving(last_days: [Int], within: Int) -> List<Departure> {
  last_days.map(last_day => Departure { last_day, deadline: last_day + within })
}

fn spans(calendar: Calendar, departures: [Departure]) -> List<(Int, Int)> {
  plan(calendar, departures).map(change => (change.first, change.last))
}

test "departures that are close together share a change, in whatever order they come" {
  expect spans(calendar_of(1, []), leaving([12, 3, 5, 3], 3)) == [(6, 6), (13, 15)]
  expect spans(calendar_of(1, []), []) == []
}

test "a change on someone's last day doesn't shut them out" {
  expect spans(calendar_of(1, []), leaving([3, 6], 3)) == [(4, 6), (7, 9)]
}

test "a broadcast on the only day that two could share costs a second change" {
  expect spans(calendar_of(1, [6]), leaving([3, 5], 3)) == [(4, 5), (7, 8)]
}

test "a deadline that broadcasts block is reported, and caught up on the first free day" {
  (calendar, departures) = (calendar_of(1, [4, 5, 6, 7]), leaving([3, 6], 3))
  expect departures.map(departure => is_impossible(calendar, departure)) == [true, false]
  expect spans(calendar, departures) == [(8, 8)]
}

test "a deadline can be met on its own day, and not after" {
  departure = Departure { last_day: 3, deadline: 6 }
  expect not is_impossible(calendar_of(6, []), departure)
  expect is_impossible(calendar_of(7, []), departure)
  expect spans(calendar_of(90, []), [departure]) == [(90, 90)]
}

type Early = Int where 0 <= it <= 6
type Within = Int where 1 <= it <= 4

// Every deadline above, and every first free day, is before this one.
const horizon = 11

// Tries every set of days, and goes only by the brief's words.
fn fewest_by_search(calendar: Calendar, departures: [Departure]) -> Int {
  free_days = List
    .filled_by(horizon, day => day)
    .filter(day => day >= calendar.today and not calendar.broadcast_days.has(day))
  var fewest = horizon
  for choice in 0..(1 << horizon) {
    chosen = free_days.filter(day => (choice >> day) & 1 == 1)
    is_enough = departures.all(departure => {
      afterward = free_days.filter(day => day > departure.last_day)
      on_time = afterward.filter(day => day <= departure.deadline)
      if on_time.is_empty() {
        chosen.has(afterward[0])
      } else {
        on_time.any(day => chosen.has(day))
      }
    })

    if is_enough { fewest = min(fewest, chosen.size) }
  }

  fewest
}

test "a search of every plan finds none that's shorter" (
  today: Early,
  broadcast_days: [Early; 3],
  last_days: [Early; 4],
  within: Within,
) {
  (calendar, departures) = (calendar_of(today, broadcast_days), leaving(last_days, within))
  expect plan(calendar, departures).size == fewest_by_search(calendar, departures)
}

// The plan is made afresh each day, so this checks that an owner isn't led to extra changes.
test "following the plan day by day takes as many changes as it first showed" (
  broadcast_days: List<Early>,
  last_days: List<Early>,
  within: Within,
  leaves_it_late: Bool,
) {
  var left = leaving(last_days, within), made = 0
  promised = plan(calendar_of(0, broadcast_days), left).size
  for today in 0..horizon {
    next = plan(calendar_of(today, broadcast_days), left).first() else break
    if today == (if leaves_it_late { next.last } else { next.first }) {
      left.retain(departure => departure.last_day >= today)
      made += 1
    }
  }

  expect left.is_empty() and made == promised
}
