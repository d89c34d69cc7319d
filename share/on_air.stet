// How a screen or a mail names the broadcast days that a change could wait across.
import time

// Consecutive broadcast days. Both ends are among them.
pub data Run { first: time.Date, last: time.Date }

// Returns none if there are no days to avoid.
pub fn warning(runs: [Run], day_text: fn(time.Date) -> Text) -> Text? {
  if runs.is_empty() { return none }
  phrases = runs.map(run => {
    if run.first == run.last { return Text("on {day_text(run.first)}") }
    Text("from {day_text(run.first)} to {day_text(run.last)}")
  })

  "Don't change it {phrases.join(" or ")}, when the telethon is on air."
}
