// The first screen, which brings together the plans of every login that this person may see.
import icons { Icon }
import locale
import time
import ../../share/timing { has_left }
import ../../src/account
import ../../src/broadcasts
import ../../src/days_off
import ../../src/helpers
import ../../src/plans { Change, Leaver }
import ../../src/reports { Report }
import ./layout { Shell }
import ./lookups { still_waiting }
import ./plan_parts { ChangeItem, CoverNotice, OnAirNotice, OwnerNotice, Problems }
import ./weeks { Weeks }
import ./words

view CalendarScreen() at "/" in Shell {
  live me = await Server.account.me()
  live schedule = await Server.broadcasts.schedule()
  live reports = await Server.reports.all()
  live helpers = await Server.helpers.list()
  live days_off = await Server.days_off.mine()
  live today = @schedule.today

  <title>"Calendar"</title>
  <header>
    <hgroup>
      <h1>"Password changes"</h1>
      <p>
        "{locale.date(@today, :full)} · "
        if @me.is_coordinator { "Every login" } else { "Your logins" }
      </p>
    </hgroup>
  </header>
  <OnAirNotice schedule={@schedule}/>
  for report in @reports { <OwnerNotice report={report}/> }
  for report in @reports { <CoverNotice report={report}/> }
  if @reports.is_empty() {
    <FirstSteps is_coordinator={@me.is_coordinator}/>
  } else {
    <Figures reports={@reports} today={@today}/>
  }
  if leavers_of(@reports).any(leaver => leaver.problem is not none) {
    <ul class="problems">
      for report in @reports { <Problems report={report}/> }
    </ul>
  }
  <div class="overview">
    <section>
      <Weeks schedule={@schedule} reports={@reports} helpers={@helpers} rota={@days_off.rota}/>
    </section>
    <section><StillIn reports={@reports} today={@today}/></section>
  </div>
  <section><Agenda reports={@reports} today={@today}/></section>
}

fn leavers_of(reports: [Report]) -> List<Leaver> {
  claim every leaver: Leaver {
    result.has(leaver) == any report in reports { report.plan.leavers.has(leaver) }
  }

  reports.flat_map(report => report.plan.leavers)
}

fn changes_of(reports: [Report]) -> List<Change> { reports.flat_map(report => report.plan.changes) }

// Each person who has left and still knows a password, once, with the first to leave first.
fn still_in(reports: [Report], today: time.Date) -> List<Leaver> {
  claim every person in result { person.last_day < today and leavers_of(reports).has(person) }
  claim every leaver in leavers_of(reports) {
    if leaver.last_day < today {
      any person in result { person.id == leaver.id }
    }
  }

  claim result.all_distinct(person => person.id)

  gone = leavers_of(reports).filter(leaver => has_left(leaver.last_day, today))
  Map.of(gone, leaver => (leaver.id, leaver)).values().sorted_by(leaver => leaver.last_day)
}

view FirstSteps(is_coordinator: Bool) {
  <div class="card stack">
    <h2>"Nothing to plan yet"</h2>
    <ol>
      if is_coordinator {
        <li><a href="/helpers">"Add the helpers"</a> " and their last days."</li>
        <li><a href="/broadcasts">"Enter the broadcast days"</a> ", and set your time zone."</li>
        <li><a href="/team">"Invite the people"</a> " who look after the logins."</li>
      }
      <li><a href="/logins">"Add each login"</a> " that you look after."</li>
      <li>"Record who was told its password, and the changes will appear here."</li>
    </ol>
  </div>
}

view Figures(reports: [Report], today: time.Date) {
  (changes, leavers) = (changes_of(reports), leavers_of(reports))
  impossible = leavers.count(leaver => leaver.problem is not none)

  <dl class="stats">
    <div><dt>"Planned for today"</dt><dd>"{changes.count(change => change.day == today)}"</dd></div>
    <div>
      <dt>"Changes in all"</dt>
      <dd>"{changes.size}"</dd>
      <dd>"for {leavers.size.with_noun("deadline", "deadlines")}"</dd>
    </div>
    <div><dt>"Left, but could get in"</dt><dd>"{still_in(reports, today).size}"</dd></div>
    <div>
      <dt>"Impossible deadlines"</dt><dd class.danger={impossible > 0}>"{impossible}"</dd>
    </div>
  </dl>
}

view StillIn(reports: [Report], today: time.Date) {
  people = still_in(reports, today)

  <h2>"Who could still get in"</h2>
  if people.is_empty() {
    <p class="empty">"Nobody who has left knows any of these passwords."</p>
  }
  <ul class="list still-in">
    for person in people {
      <li>
        <div>{person.name} <small>"Left {words.day_text(person.last_day)}"</small></div>
        <span class="row">
          for report in reports {
            leaver = report.plan.leavers.first_where(it => it.id == person.id) else continue
            <a href="/logins/{report.id}" class="badge" class.danger={leaver.problem is not none}>
              <Icon name={icons.lock_open}/>
              "{report.details.name}: change {words.when(leaver.shut_out_on, today)}{words.cover_note(report.plan, leaver)}"
            </a>
          }
        </span>
      </li>
    }
  </ul>
}

view Agenda(reports: [Report], today: time.Date) {
  days = Map.of(changes_of(reports), change => (change.day, true)).keys().sorted()

  <h2>"Coming up"</h2>
  for report in reports {
    waiting = still_waiting(report)
    if waiting.is_empty() { continue }
    <p class="alert to-tell">
      <span>
        <a href="/logins/{report.id}">{report.details.name}</a>
        " has a new password, which hasn't reached {locale.list(waiting.map(it => it.name))}."
      </span>
    </p>
  }
  if days.is_empty() { <p class="empty">"No changes are needed."</p> }
  for day in days key day {
    <div class="agenda">
      <h3 class="agenda-day">
        if day == today { "Today" } else { {words.day_text(day)} }
      </h3>
      <ul class="changes">
        for report in reports {
          change = report.plan.changes.first_where(it => it.day == day) else continue
          <AgendaItem report={report} change={change}/>
        }
      </ul>
    </div>
  }
}

view AgendaItem(report: Report, change: Change) {
  <ChangeItem change={change} today={report.today}>
    <h4>
      <a href="/logins/{report.id}">{report.details.name}</a>
      if not report.is_mine { <small class="muted">{report.owner}</small> }
    </h4>
  </ChangeItem>
}
