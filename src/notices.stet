// What an owner's mail says about each login, whether it's a reminder, a correction or both.
import time
import ../share/on_air { Run }
import ./plans { Change }
import ./team_mail { day_text }

// All that a mail is written from. Mail gets forwarded, so this has no helper's name.
pub data Notice {
  login_id: Text,
  name: Text,
  changes_so_far: Int,
  today: time.Date,
  next_change: Timing?,  // none if a correction says that no change is planned any more
  avoid: List<Run>,
  allowed_before: List<time.Date>,  // by the reminder that this one replaces
  is_correction: Bool,
}

pub data Timing { day: time.Date, latest_day: time.Date, is_late: Bool, needs_cover: Bool }

pub fn Timing.new(change: Change) -> Timing {
  Timing {
    day: change.day,
    latest_day: change.latest_day,
    is_late: change.is_late,
    needs_cover: change.needs_cover,
  }
}

pub fn Notice.says_today(self) -> Bool { @next_change?.day == @today }

pub fn Notice.says_to_avoid(self, day: time.Date) -> Bool {
  @avoid.any(run => run.first <= day <= run.last)
}

pub fn Notice.days_allowed(self) -> List<time.Date> {
  change = @next_change else return []
  change.day.through(change.latest_day).filter(day => not @says_to_avoid(day))
}

// ## Wording

pub fn subject(news: [Notice]) -> Text {
  count = news.count(notice => notice.says_today())
  if count == 0 { return "Correction to your reminder" }
  prefix = if news.any(notice => notice.is_correction) { "Correction: " } else { "" }
  "{prefix}{count.with_noun("password", "passwords")} to change today"
}

pub fn body(news: [Notice], site_url: Href) -> Text {
  "{news.map(line_for).join("\n")}\n\nOnce you've made a change, confirm it at {site_url}\n"
}

fn line_for(notice: Notice) -> Text {
  var line: Text = "{notice.name}: {when_to_change(notice)}"
  if on_air.warning(notice.avoid, day_text) is some(warning) { line.add(" {warning}") }
  if notice.next_change?.needs_cover == true { line.add(" It needs cover, as you're off.") }
  line
}

fn when_to_change(notice: Notice) -> Text {
  change = notice.next_change else return "no change is planned now."
  day: Text = if notice.says_today() { "today" } else { "on {day_text(change.day)}" }
  if change.is_late {
    problem = if notice.says_today() { "has been missed" } else { "can't be met" }
    return "change it {day}, as a deadline {problem}."
  }

  if change.latest_day == change.day { return "change it {day}." }
  "change it {day}, or by {day_text(change.latest_day)} at the latest."
}
