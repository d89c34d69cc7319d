// Runs generated steps on the server and on a plain model, which is written from NOTES.md and calls
// none of the server's code. This covers what the proofs take as given: the time zone's dates, the
// mutations that set the plan's inputs, and the page.
import test_tabs { css }
import server/scenarios { TestClient, kill, start, wait }
import ../share/rota { Weekday }
import ./account { signed_in }
import ./broadcasts { Place, add_broadcast, remove_broadcast, set_zone }
import ./dates { day_of_march, march }
import ./days_off { enter_absence, set_weekly_off }
import ./helpers { add_helper, set_last_day }
import ./logins { add_login, set_days_allowed }
import ./main { play }
import ./owners { account_id, handing_over }
import ./passwords { confirming }
import ./people { new_owner }
import ./plans { Problem }
import ./reports { Report }
import ./state { Name }

table Who | title: Str {
  hal     | "Hal"
  ida     | "Ida"
  jo      | "Jo"
  kit     | "Kit"
}

type Near = Int where -3 <= it <= 4  // days from today
type Recent = Int where -2 <= it <= 1
type Within = Int where 1 <= it <= 4
type Hours = Int where 1 <= it <= 30

type Step =
  | tell(Who)
  | confirm(day: Recent, ticked: Who?)
  | set_last_day(Who, Near?)
  | allow(Within)
  | toggle_broadcast(Near)
  | toggle_weekday(Weekday)
  | be_absent(from: Near, days: Within)
  | cancel_absence
  | move_to(Place)
  | pass(Hours)
  | hand_over
  | crash

data Member { name: Text, weekdays_off: List<Weekday> = [], absences: List<(Int, Int)> = [] }

// Days are those of March, counted on past its ends, and hours are from its start in UTC.
data Model {
  hour: Int = 9,
  place: Place = :utc,
  days_allowed: Int = 3,
  last_days: Map<Who, Int> = Map(),
  broadcasts: Set<Int> = Set(),
  told_at: Map<Who, Int> = Map(),
  waiting: Set<Who> = Set(),
  changes: List<Int> = [],
  members: List<Member> = [Member { name: "ann" }, Member { name: "bo" }],  // the owner first
}

fn Model.day_of(self, hour: Int) -> Int { (hour + @place.hours_ahead).floor_div(24) + 1 }
fn Model.today(self) -> Int { @day_of(@hour) }
fn Model.is_free(self, day: Int) -> Bool { day >= @today() and not @broadcasts.has(day) }

// March begins on a Monday.
fn Model.is_off(self, day: Int) -> Bool {
  @members[0].weekdays_off.any(weekday => (day - weekday) % 7 == 0)
    or @members[0].absences.any(((first, last)) => first <= day <= last)
}

fn Model.is_here(self, who: Who, day: Int) -> Bool { day <= (@last_days.get(who) else day) }

fn Model.tell(edit self, who: Who, hour: Int) {
  @told_at[who] = hour
  _ = @waiting.swap_remove(who)
}

// Returns whether the change is accepted.
fn Model.confirm(edit self, day: Int, ticked: Who?) -> Bool {
  if day > @today() or @broadcasts.has(day) { return false }
  if day < @today() and @changes.any(earlier => earlier > day) { return false }
  for who in Who.all {
    if @told_at.get(who) is some(hour) and (day == @today() or @day_of(hour) < day) {
      _ = (@told_at.swap_remove(who), @waiting.add(who))
    }
  }

  @changes.push(day)
  if ticked is some(who) {
    last_hour = min(@hour, day * 24 - 1 - @place.hours_ahead)
    @tell(who, max(last_hour, @told_at.get(who) else last_hour))
  }

  true
}

// Those who use the login, whether or not the latest password has reached them.
fn Model.users_on(self, day: Int) -> List<Who> {
  Who.all.filter(who => (@told_at.has(who) or @waiting.has(who)) and @is_here(who, day))
}

fn Model.waiting_on(self, day: Int) -> List<Who> {
  Who.all.filter(who => @waiting.has(who) and @is_here(who, day))
}

fn Model.leavers(self) -> List<Who> {
  Who.all.filter(who => @told_at.has(who) and @last_days.has(who))
}

// The free days from their last to their deadline.
fn Model.days_in_time(self, who: Who) -> List<Int> {
  List.filled_by(@days_allowed, i => @last_days[who] + 1 + i).filter(day => @is_free(day))
}

fn Model.days_that_serve(self, who: Who) -> List<Int> {
  if not @days_in_time(who).is_empty() { return @days_in_time(who) }
  var day = @last_days[who] + 1
  while not @is_free(day) { day += 1 }
  [day]
}

fn Model.has_only_days_off(self, who: Who) -> Bool {
  @days_that_serve(who).all(day => @is_off(day))
}

fn Model.usable_days(self, who: Who) -> List<Int> {
  stuck = @leavers().filter(it => @has_only_days_off(it))
  @days_that_serve(who)
    .filter(day => not @is_off(day) or stuck.any(it => @days_that_serve(it).has(day)))
}

// Tries every day for every leaver.
fn Model.fewest_changes(self, leavers: [Who], chosen: List<Int> = []) -> Int {
  who = leavers.first() else return Set.of(chosen).size
  counts = @usable_days(who).map(day => @fewest_changes(leavers[1..], chosen + [day]))
  counts.min() else panic("some day serves everyone")
}

fn Model.problem(self, who: Who) -> Problem? {
  if not @days_in_time(who).is_empty() { return none }
  if @last_days[who] + @days_allowed < @today() { :overdue } else { :blocked }
}

fn titles(people: [Who]) -> List<Text> { people.map(who => Text(who.title)) }

fn check_knowledge(report: Report, model: Model) {
  expect day_of_march(report.today) == model.today()
  expect report.knowledge.changed_on.map(day => day_of_march(day)) == model.changes
  expect report.knowledge.holders.map(it => (it.name, day_of_march(it.told_on))).sorted()
    == Who.all.filter_map(who => (Text(who.title), model.day_of(try model.told_at.get(who))))
  since = min(model.changes.max() else model.today(), model.today())
  expect report.waiters.map(waiter => waiter.name) == titles(model.waiting_on(since))
}

fn check_plan(report: Report, model: Model) {
  (changes, leavers) = (report.plan.changes, model.leavers())
  expect changes.size == model.fewest_changes(leavers)
  expect report.plan.leavers.map(leaver => leaver.name).sorted() == titles(leavers)

  var remaining = copy leavers
  for change in changes {
    day = day_of_march(change.day)
    gone = remaining.filter(who => not model.is_here(who, day))

    // The most urgent leaver's change takes in everyone that it can.
    urgent = remaining.min_by(who => model.last_days[who]) else panic("a change is for someone")
    for other_day in model.usable_days(urgent) {
      expect remaining.all(who => gone.has(who) or not model.days_that_serve(who).has(other_day))
    }

    remaining.retain(who => model.is_here(who, day))
    expect change.shuts_out.sorted() == titles(gone) and not gone.is_empty()
    expect change.needs_new.sorted() == titles(model.users_on(day))
    expect change.is_late == gone.any(who => model.problem(who) is not none)

    // It's planned for the first working day that serves them all, and can slip to the last.
    shared = model.days_that_serve(gone[0])
      .filter(it => gone.all(who => model.days_that_serve(who).has(it)))
    working = shared.filter(it => not model.is_off(it))
    span = if working.is_empty() { shared } else { working }
    expect span.first() == day and span.last() == day_of_march(change.latest_day)
    expect change.needs_cover == working.is_empty()
    expect model.is_off(day) == gone.any(who => model.has_only_days_off(who))
    for who in gone {
      leaver = report.plan.leavers.first_where(it => it.name == who.title) else panic("not listed")
      expect day_of_march(leaver.deadline) == model.last_days[who] + model.days_allowed
      expect leaver.shut_out_on == change.day and leaver.problem == model.problem(who)
    }
  }

  expect remaining.is_empty()
}

fn check_calendar_screen(user: TestClient, model: Model) {
  tab = user.open_tab("/")
  leavers = model.leavers()
  still_in = leavers.filter(who => not model.is_here(who, model.today()))
  impossible = leavers.count(who => model.problem(who) is not none)
  figures = tab.texts(css(".stats dd"))
  expect figures[1] == "{model.fewest_changes(leavers)}"
  expect figures[3..] == ["{still_in.size}", "{impossible}"]
  expect tab.count(css(".problems li")) == impossible
  expect Who.all.filter(who => tab.texts(css(".still-in li")).any(it => it.contains(who.title)))
    == still_in
  expect Who.all.filter(who => tab.texts(css(".to-tell")).any(it => it.contains(who.title)))
    == model.waiting_on(model.today())
  tab.close()  // or it would poll for changes through every hour that passes
}

// There's a box for each helper who needs today's new password, or may have been told it.
fn check_confirm_dialog(owner: TestClient, login_id: Str, model: Model) {
  tab = owner.open_tab("/logins/{login_id}")
  today = model.today()
  expect tab.texts(css(".waiting .name")) == titles(model.waiting_on(today))
  tab.click("Confirm a change")
  offered = Who.all.filter(
    who => model.users_on(today).has(who)
      or model.told_at.get(who).map(hour => model.day_of(hour)) == today
  )

  expect tab.texts(css("dialog fieldset label")).sorted() == titles(offered)
  tab.close()
}

// `owners` has the login's owner first, and the other second.
data Team { admin: TestClient, owners: List<TestClient>, login: Text, helpers: List<Text> }

fn take_step(edit team: Team, edit model: Model, step: Step) {
  (admin, owner, login) = (copy team.admin, copy team.owners[0], copy team.login)
  match step {
    :tell(who) => {
      owner.send(Server.passwords.record_told(login, [team.helpers[Int(who)]]))
      model.tell(who, model.hour)
    }
    :confirm(offset, ticked) => {
      day = model.today() + offset
      ids = Who.all.filter(who => who == ticked).map(who => team.helpers[Int(who)])
      status = owner.post_call(confirming(owner, login, march(day), ids)).status()
      expect status == if model.confirm(day, ticked) { 200 } else { 400 }
    }
    :set_last_day(who, offset) => {
      day = offset.map(it => model.today() + it)
      set_last_day(admin, team.helpers[Int(who)], day.map(it => march(it)))
      _ = model.last_days.swap_remove(who)
      if day is some(it) { model.last_days[who] = it }
    }
    :allow(days) => {
      set_days_allowed(owner, login, days)
      model.days_allowed = days
    }
    :toggle_broadcast(offset) => {
      day = model.today() + offset.abs()
      if model.broadcasts.add(day) { return add_broadcast(admin, march(day)) }
      _ = model.broadcasts.swap_remove(day)
      remove_broadcast(admin, march(day))
    }
    :toggle_weekday(weekday) => {
      edit member = model.members[0]
      if member.weekdays_off.has(weekday) {
        member.weekdays_off.retain(it => it != weekday)
      } else {
        member.weekdays_off.push(weekday)
      }

      set_weekly_off(owner, member.name, member.weekdays_off)
    }
    :be_absent(offset, days) => {
      first = model.today() + offset.abs()
      enter_absence(admin, model.members[0].name, first, first + days - 1)
      model.members[0].absences.push((first, first + days - 1))
      model.members[0].absences.sort()
    }
    :cancel_absence => {
      _ = model.members[0].absences.pop() else return
      mine = owner.send(Server.days_off.mine())
      last = mine.rota.absences.last() else panic("not listed")
      owner.send(Server.days_off.remove_absence(mine.person_id, last.id))
    }
    :move_to(place) => {
      set_zone(admin, place.zone)
      model.place = place
    }
    :pass(hours) => {
      wait(1h * hours)
      model.hour += hours
    }
    :hand_over => {
      name = team.owners[1].send(Server.account.me()).name
      owner.send(handing_over(owner, login, account_id(owner, name)))
      team.owners.reverse()
      model.members.reverse()
    }
    :crash => {
      kill()
      start([])
    }
  }
}

test "the server and the calendar agree with a plain model" (
  last_days: [Near; 4],
  weekdays_off: [Weekday?; 4],
  steps: [Step; 30],
) with scenarios, test_tabs {
  set_time_limit(5m)
  play(() => {
    (admin, ann) = (signed_in("admin"), new_owner("ann"))
    var model = Model {}
    var team = Team {
      helpers: Who.all.map(who => add_helper(admin, Name.of(who.title) else panic("a name"), none)),
      login: add_login(ann, "TikTok"),
      owners: [ann, new_owner("bo")],
      admin,
    }

    // Everyone begins with the password and a leaving date, so that most steps matter.
    for who in Who.all {
      take_step(edit team, edit model, :set_last_day(who, last_days[Int(who)]))
      take_step(edit team, edit model, :tell(who))
    }

    for weekday in weekdays_off.filter_map(it => it) {
      take_step(edit team, edit model, :toggle_weekday(weekday))
    }

    for number, step in steps {
      take_step(edit team, edit model, step)
      report = team.owners[0].send(Server.reports.one(team.login))
      check_knowledge(report, model)
      check_plan(report, model)
      if number % 12 == 3 { check_calendar_screen(team.owners[0], model) }
      if number == 9 { check_confirm_dialog(team.owners[0], team.login, model) }
    }
  })
}
