// The parts of a plan that the calendar and a login's screen both show.
import icons { Icon }
import locale
import time
import ../../share/on_air
import ../../share/rota
import ../../src/broadcasts { Schedule }
import ../../src/plans { Change }
import ../../src/reports { Report }
import ./words
import ./words { day_text }

pub view OnAirNotice(schedule: Schedule) {
  broadcast = schedule.broadcasts.first_where(it => it.day == schedule.today) else return

  <p class="alert warning">"On air today: {broadcast.title}. No password may change."</p>
}

pub view OwnerNotice(report: Report) {
  if not report.is_owner_disabled and not report.is_owner_invited { return }
  <p class="alert warning ownerless">
    <span>
      <a href="/logins/{report.id}">{report.details.name}</a>
      if report.is_owner_disabled {
        " needs a new owner, since {report.owner} can no longer sign in."
      } else {
        " has nobody to confirm its changes, since {report.owner} hasn't accepted their invitation."
      }
    </span>
  </p>
}

pub view CoverNotice(report: Report) {
  day = report.plan.cover_day else return

  <p class="alert warning cover-flag">
    <span>
      <a href="/logins/{report.id}">{report.details.name}</a>
      " {rota.cover_warning(day_text(day), report.owner)}"
    </span>
  </p>
}

view CoverBadge() { <span class="badge warning cover">"Needs cover"</span> }

// A change's day, for a table. Without the span, Stet's look would take the badge to begin the
// cell, and pull it over the date.
pub view ChangeDay(day: time.Date, needs_cover: Bool) {
  <span>{day_text(day)}</span>
  if needs_cover { " " <CoverBadge/> }
}

// Reports each of this login's deadlines that can't be met.
pub view Problems(report: Report) {
  for leaver in report.plan.leavers {
    problem = leaver.problem else continue
    <li>
      <Icon name={icons.triangle_alert}/>
      <p>
        <a href="/logins/{report.id}">{report.details.name}</a>
        match problem {
          :overdue => " should have shut out {leaver.name} by {day_text(leaver.deadline)}."
          :blocked => " can't shut out {leaver.name} by {day_text(leaver.deadline)}, as broadcasts take every day that's left."
        }
        " The first chance is {words.when(leaver.shut_out_on, report.today)}{words.cover_note(report.plan, leaver)}."
      </p>
    </li>
  }
}

// A change's last day is only shown through this, so the days to avoid always come with it.
pub view ChangeItem(change: Change, today: time.Date, children: view()) {
  <li class.late={change.is_late}>
    <div class="row">
      children()
      if change.needs_cover { <CoverBadge/> }
      <ChangeBadge change={change} today={today}/>
    </div>
    if on_air.warning(change.avoid, day => day_text(day)) is some(warning) {
      <p class="alert warning avoid">{warning}</p>
    }
    <ChangeEffects change={change}/>
  </li>
}

view ChangeBadge(change: Change, today: time.Date) {
  if change.is_late {
    <span class="badge danger">"Catching up"</span>
  } else if change.latest_day == change.day {
    <span class="badge" class.primary={change.day == today}>"This day only"</span>
  } else {
    <span class="badge">"{day_text(change.latest_day)} at the latest"</span>
  }
}

view ChangeEffects(change: Change) {
  <dl class="effects">
    <dt>"Shuts out"</dt>
    <dd>{locale.list(change.shuts_out)}</dd>
    <dt>"New password for"</dt>
    <dd>
      if change.needs_new.is_empty() { "Nobody" } else { {locale.list(change.needs_new)} }
    </dd>
  </dl>
}
