// What the server and the page both need to know about dates and the order of events.
import time

// The limits catch a year that's mistyped, which would otherwise put a change off for good.
pub type Day = time.Date where 2000 <= it.year <= 2099, "Enter a date in this century."

// Whether a change that was made on `changed_on`, and is confirmed today, came after someone was
// told the password. If both were today, it's taken to have, and the owner ticks those who have the
// new one. On an earlier day that has both, it's safer to say that the change came first.
pub fn is_later_change(changed_on: time.Date, told_on: time.Date, today: time.Date) -> Bool {
  told_on < changed_on or told_on == changed_on == today
}

// A helper is still here on their last day.
pub fn has_left(last_day: time.Date?, day: time.Date) -> Bool {
  last_day is some(last) and last < day
}
