// The days on which someone on the team isn't working.
import bytes { Bytes }
import json { Json }
import time
import ./timing { Day }

pub type Weekday = Int where 1 <= it <= 7  // from Monday, as `time.Date.weekday` gives it

// Both ends are in it, and no reason is kept.
pub data Absence { key id: Text, first: Day, last: Day }

pub data Rota { weekdays_off: List<Weekday> = [], absences: List<Absence> = [] }

// The server saves it, and sends the whole of it to whoever may see those days off.
pub Rota is Bytes { weekdays_off as "weekdays" }
pub Rota is Json

pub fn Rota.is_off(self, day: time.Date) -> Bool {
  @weekdays_off.has(day.weekday()) or @absences.any(absence => absence.first <= day <= absence.last)
}

// What a screen or a mail says after the name of a login whose change needs cover.
pub fn cover_warning(day_text: Str, owner: Str) -> Text {
  "needs cover on {day_text}, when {owner} is off."
}
