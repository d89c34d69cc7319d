// Five weeks as a grid, with their broadcasts, last days and changes, and the viewer's days off.
import icons { Icon }
import locale
import time
import widgets/dialog
import ../../share/rota { Rota }
import ../../src/broadcasts { Schedule }
import ../../src/helpers { ListedHelper }
import ../../src/reports { Report }
import ./words { day_text }

const days_shown = 35

pub view Weeks(schedule: Schedule, reports: [Report], helpers: [ListedHelper], rota: Rota) {
  var page = 0  // counted from the one that starts with this week
  var tapped: time.Date? = none
  live first = schedule.today.monday().plus_days(@page * days_shown) else schedule.today
  live last = @first.plus_days(days_shown - 1) else @first
  live days = @first.through(@last)

  <header>
    <h2>"{locale.date(@first, :month_and_day)} to {locale.date(@last)}"</h2>
    <div class="row">
      if @page != 0 {
        <button class="ghost small" on.click={@page = 0}>"Back to today"</button>
      }
      <button class="ghost icon" aria-label="Earlier weeks" on.click={@page -= 1}>
        <Icon name={icons.chevron_left}/>
      </button>
      <button class="ghost icon" aria-label="Later weeks" on.click={@page += 1}>
        <Icon name={icons.chevron_right}/>
      </button>
    </div>
  </header>
  <div class="weeks">
    for day in @days.filter(it => it.monday() == @first) key day {
      <span class="weekday" aria-hidden="true">{locale.date(day, :short_weekday)}</span>
    }
    for day in @days key day {
      <DayCell day={day} schedule={schedule} rota={rota} on.tap={@tapped = day}>
        <DayEntries day={day} schedule={schedule} reports={reports} helpers={helpers} rota={rota}/>
      </DayCell>
    }
  </div>
  if @tapped is some(day) {
    <DaySheet day={day} on.close={@tapped = none}>
      <DayEntries day={day} schedule={schedule} reports={reports} helpers={helpers} rota={rota}/>
    </DaySheet>
  }
  <p class="muted tap-hint">"Tap a day to read its entries."</p>
  <p class="key">
    <span class="entry planned"><Icon name={icons.key_round}/>"Planned change"</span>
    <span class="entry late"><Icon name={icons.triangle_alert}/>"Catching up"</span>
    <span class="entry cover"><Icon name={icons.life_buoy}/>"Needs cover"</span>
    <span class="entry done"><Icon name={icons.check}/>"Confirmed"</span>
    <span class="entry leaving"><Icon name={icons.log_out}/>"Last day"</span>
    <span class="entry broadcast"><Icon name={icons.radio_tower}/>"On air"</span>
    <span class="entry off"><Icon name={icons.coffee}/>"Your day off"</span>
  </p>
}

view DayCell(day: time.Date, schedule: Schedule, rota: Rota, on.tap, children: view()) {
  <div
    class="day"
    class.past={day < schedule.today}
    class.day-off={rota.is_off(day)}
    class.on-air={schedule.broadcasts.any(broadcast => broadcast.day == day)}
    role="group"
    aria-label={locale.date(day, :full)}
    aria-current={if day == schedule.today { "date" }}
  >
    <span class="date">
      if day.day == 1 { {locale.date(day, :month_and_day)} } else { "{day.day}" }
    </span>
    children()

    // On a phone, where the entries are only icons, this covers the whole day.
    <button class="plain read-day" aria-label="Read {day_text(day)}" on.click={on.tap()}></button>
  </div>
}

view DaySheet(day: time.Date, on.close, children: view()) {
  <dialog.Sheet side={:bottom} aria-label={locale.date(day, :full)} on.close={on.close()}>
    <h2>{locale.date(day, :full)}</h2>
    <div class="stack tight day-entries">
      children()
      <p class="empty">"There's nothing on this day."</p>
    </div>
    <footer><button type="button" on.click={on.close()}>"Close"</button></footer>
  </dialog.Sheet>
}

view DayEntries(
  day: time.Date,
  schedule: Schedule,
  reports: [Report],
  helpers: [ListedHelper],
  rota: Rota,
) {
  leaving = helpers.filter(it => it.details.last_day == day).map(it => Text(it.details.name))

  if schedule.broadcasts.first_where(it => it.day == day) is some(broadcast) {
    <span class="entry broadcast">
      <Label icon={icons.radio_tower} kind="On air" text={broadcast.title}/>
    </span>
  }
  if rota.is_off(day) {
    <span class="entry off"><Icon name={icons.coffee}/><span class="text">"You're off"</span></span>
  }
  for report in reports { <LoginEntries day={day} report={report}/> }
  if not leaving.is_empty() {
    <span class="entry leaving">
      <Label icon={icons.log_out} kind="Last day" text={leaving.join(", ")}/>
    </span>
  }
}

view LoginEntries(day: time.Date, report: Report) {
  name = report.details.name

  if report.knowledge.changed_on.has(day) {
    <a class="entry done" href="/logins/{report.id}">
      <Label icon={icons.check} kind="Changed" text={name}/>
    </a>
  }

  change = report.plan.changes.first_where(it => it.day == day) else return

  if change.needs_cover {
    kind = if change.is_late { "Catch up, needs cover" } else { "Change, needs cover" }
    <a class="entry cover" class.behind={change.is_late} href="/logins/{report.id}">
      <Label icon={icons.life_buoy} kind={kind} text={name}/>
    </a>
  } else if change.is_late {
    <a class="entry late" href="/logins/{report.id}">
      <Label icon={icons.triangle_alert} kind="Catch up" text={name}/>
    </a>
  } else {
    <a class="entry planned" href="/logins/{report.id}">
      <Label icon={icons.key_round} kind="Change" text={name}/>
    </a>
  }
}

view Label(icon: icons.Drawing, kind: Str, text: Str) {
  <Icon name={icon}/>
  <span class="text"><span class="kind">"{kind}: "</span>{text}</span>
}
