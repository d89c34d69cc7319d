// Five weeks as a grid, with their broadcasts, last days and changes, and the viewer's days off.
import icons { Icon }
import locale
import time
import ../../share/rota { Rota }
import ../../src/broadcasts { Schedule }
import ../../src/helpers { ListedHelper }
import ../../src/reports { Report }

const days_shown = 35

pub view Weeks(schedule: Schedule, reports: [Report], helpers: [ListedHelper], rota: Rota) {
  var page = 0  // counted from the one that starts with this week
  live first = schedule.today.monday().plus_days(@page * days_shown) else schedule.today
  live last = @first.plus_days(days_shown - 1) else @first
  live days = @first.through(@last)

  <header>
    <h2>"{locale.date(@first, :month_and_day)} to {locale.date(@last)}"</h2>
    <div class="row">
      if @page != 0 {
        <button class="ghost small" on.click={@page = 0}>"Back to today"</button>
      }
      <button class="ghost icon" aria-label="Earlier weeks" on.click={@page -= 1}>
        <Icon name={icons.chevron_left}/>
      </button>
      <button class="ghost icon" aria-label="Later weeks" on.click={@page += 1}>
        <Icon name={icons.chevron_right}/>
      </button>
    </div>
  </header>
  <div class="weeks">
    for day in @days.filter(it => it.monday() == @first) key day {
      <span class="weekday" aria-hidden="true">{locale.date(day, :short_weekday)}</span>
    }
    for day in @days key day {
      <DayCell day={day} is_off={rota.is_off(day)} schedule={schedule} reports={reports} helpers={helpers}/>
    }
  </div>
  <p class="key">
    <span class="entry planned"><Icon name={icons.key_round}/>"Planned change"</span>
    <span class="entry late"><Icon name={icons.triangle_alert}/>"Catching up"</span>
    <span class="entry cover"><Icon name={icons.life_buoy}/>"Needs cover"</span>
    <span class="entry done"><Icon name={icons.check}/>"Confirmed"</span>
    <span class="entry leaving"><Icon name={icons.log_out}/>"Last day"</span>
    <span class="entry broadcast"><Icon name={icons.radio_tower}/>"On air"</span>
    <span class="entry off"><Icon name={icons.coffee}/>"Your day off"</span>
  </p>
}

view DayCell(day: time.Date, is_off: Bool, schedule: Schedule, reports: [Report], helpers: [ListedHelper]) {
  on_air = schedule.broadcasts.first_where(broadcast => broadcast.day == day)
  leaving = helpers.filter(it => it.details.last_day == day).map(it => Text(it.details.name))

  <div
    class="day"
    class.past={day < schedule.today}
    class.day-off={is_off}
    class.on-air={on_air is not none}
    role="group"
    aria-label={locale.date(day, :full)}
    aria-current={if day == schedule.today { "date" }}
  >
    <span class="date">
      if day.day == 1 { {locale.date(day, :month_and_day)} } else { "{day.day}" }
    </span>
    if on_air is some(broadcast) {
      <span class="entry broadcast">
        <Label icon={icons.radio_tower} kind="On air" text={broadcast.title}/>
      </span>
    }
    if is_off {
      <span class="entry off"><Icon name={icons.coffee}/><span class="text">"You're off"</span></span>
    }
    for report in reports { <LoginEntries day={day} report={report}/> }
    if not leaving.is_empty() {
      <span class="entry leaving">
        <Label icon={icons.log_out} kind="Last day" text={leaving.join(", ")}/>
      </span>
    }
  </div>
}

view LoginEntries(day: time.Date, report: Report) {
  name = report.details.name

  if report.knowledge.changed_on.has(day) {
    <a class="entry done" href="/logins/{report.id}">
      <Label icon={icons.check} kind="Changed" text={name}/>
    </a>
  }

  change = report.plan.changes.first_where(it => it.day == day) else return

  if change.needs_cover {
    kind = if change.is_late { "Catch up, needs cover" } else { "Change, needs cover" }
    <a class="entry cover" class.behind={change.is_late} href="/logins/{report.id}">
      <Label icon={icons.life_buoy} kind={kind} text={name}/>
    </a>
  } else if change.is_late {
    <a class="entry late" href="/logins/{report.id}">
      <Label icon={icons.triangle_alert} kind="Catch up" text={name}/>
    </a>
  } else {
    <a class="entry planned" href="/logins/{report.id}">
      <Label icon={icons.key_round} kind="Change" text={name}/>
    </a>
  }
}

view Label(icon: icons.Drawing, kind: Str, text: Str) {
  <Icon name={icon}/>
  <span class="text"><span class="sr-only">"{kind}: "</span>{text}</span>
}
