// What the server and the page both need to know about the order of events.
import time

// Whether a change that was made on `changed_on`, and is confirmed today, came after someone was
// told the password. If both were today, it's taken to have, and the owner ticks those who have the
// new one. On an earlier day that has both, it's safer to say that the change came first.
pub fn is_later_change(changed_on: time.Date, told_on: time.Date, today: time.Date) -> Bool {
  told_on < changed_on or told_on == changed_on == today
}

// A helper is still here on their last day.
pub fn has_left(last_day: time.Date?, day: time.Date) -> Bool {
  last_day is some(last) and last < day
}
