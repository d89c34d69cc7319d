// Tests give their dates as days of March 2027, since a scene starts on Monday, March 1.
import time
import server/scenarios { checkpoint, wait }
import ../share/timing { Day }

// A day past the month's end, or before its start, is counted on from it.
pub fn march(day: Int) -> Day {
  time.Date.of(2027, 3, 1)?.plus_days(day - 1) else panic("that's in this century")
}

// The opposite of `march`.
pub fn day_of_march(date: time.Date) -> Int { time.days_between(march(1), date) + 1 }

// Waits until this time in UTC, on this day of March.
pub fn wait_until(day: Int, time_of_day: Duration) {
  wait(Duration.from_ms((march(day).start_of_day() + time_of_day).ms() - checkpoint().at))
}
