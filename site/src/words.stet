// How days and other values are written.
import locale
import time
import ../../src/plans { Leaver, Plan }
import ../../src/state { Kind }
import ./lookups { needs_cover }

var this_year = time.date(Clock.now()).year

// Gives "Tue, Mar 9". The year is added if it isn't this one, so that a mistyped year stands out.
pub fn day_text(day: time.Date) -> Text {
  date = locale.date(day, if day.year == @this_year { :month_and_day } else { :medium })
  "{locale.date(day, :short_weekday)}, {date}"
}

pub table kind_text(kind: Kind) -> Str {
  :social    => "Social account"
  :donations => "Donation page"
  :other     => "Other account"
}

// For the middle of a sentence.
pub fn when(day: time.Date, today: time.Date) -> Text {
  match time.days_between(today, day) {
    0 => "today"
    1 => "tomorrow"
    else => day_text(day)
  }
}

// Follows the day of the change that shuts this leaver out.
pub fn cover_note(plan: Plan, leaver: Leaver) -> Str {
  if needs_cover(plan, leaver) { " (needs cover)" } else { "" }
}
