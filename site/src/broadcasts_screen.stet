// The broadcast days, and the telethon's time zone.
import calls
import editing { Draft }
import text_search
import time
import widgets/combobox { Option, SelectField }
import widgets/dialog
import widgets/toasts
import ../../src/account
import ../../src/broadcasts { Broadcast }
import ./layout { Field, Shell }
import ./words { day_text }

view BroadcastsScreen() at "/broadcasts" in Shell {
  live me = await Server.account.me()
  live schedule = await Server.broadcasts.schedule()
  live coming = @schedule.broadcasts.filter(broadcast => broadcast.day >= @schedule.today)
  live past = @schedule.broadcasts.filter(broadcast => broadcast.day < @schedule.today)

  <title>"On air"</title>
  <header>
    <hgroup>
      <h1>"Broadcast days"</h1>
      <p>
        "No password may change on these days. Days begin at midnight, {@schedule.time_zone} time."
      </p>
    </hgroup>
  </header>
  <div class="columns">
    <section class="wide">
      <h2>"Coming up"</h2>
      if @coming.is_empty() { <p class="empty">"No broadcasts are coming up."</p> }
      <BroadcastList broadcasts={@coming} today={@schedule.today} may_edit={@me.is_coordinator}/>
      if not @past.is_empty() {
        <details>
          <summary>"Earlier broadcasts"</summary>
          <BroadcastList broadcasts={@past} today={@schedule.today} may_edit={@me.is_coordinator}/>
        </details>
      }
    </section>
    if @me.is_coordinator {
      <section>
        <h2>"Add a broadcast"</h2>
        <NewBroadcastForm/>
        <h2>"When days begin"</h2>
        <TimeZoneForm saved={@schedule.time_zone}/>
      </section>
    }
  </div>
}

view BroadcastList(broadcasts: [Broadcast], today: time.Date, may_edit: Bool) {
  <ul class="list broadcasts">
    for broadcast in broadcasts {
      <BroadcastRow broadcast={broadcast} is_today={broadcast.day == today} may_edit={may_edit}/>
    }
  </ul>
}

view BroadcastRow(broadcast: Broadcast, is_today: Bool, may_edit: Bool) {
  live decision = calls.deciding_on(broadcast)

  fn remove() {
    question = "Allow changes on {day_text(broadcast.day)}?"
    if await dialog.confirm(question, accept: "Allow changes") {
      await Server.broadcasts.remove(@decision.seen)
    }
  }

  <li>
    <div>{day_text(broadcast.day)} <small>{broadcast.title}</small></div>
    if is_today { <span class="badge warning">"On air today"</span> }
    if may_edit {
      <button
        class="ghost small"
        aria-label="Remove {day_text(broadcast.day)}"
        on.click={await remove()}
      >
        "Remove"
      </button>
    }
  </li>
}

view NewBroadcastForm() {
  <form
    on.submit={
      await Server.broadcasts.add(form)
      form.reset()
    }
  >
    <Field label="What's on" name="title" placeholder="Launch night" required/>
    <Field label="First day" name="first" type="date" required/>
    <Field label="Last day, if it runs on" name="last" type="date"/>
    <button class="primary">"Add"</button>
  </form>
}

view TimeZoneForm(saved: Text) {
  live zones = Server.broadcasts.time_zones()
  var draft = Draft.of(some(saved))
  var typed = ""
  live options = @zones.map(names => matching_zones(names, @typed))

  <form
    edits={edit @draft}
    key={1}
    on.submit={
      await Server.broadcasts.set_time_zone(form)
      toasts.show("The time zone is saved.", kind: :success)
    }
  >
    <div class="stack tight">
      <label for="zone">"Time zone"</label>
      <SelectField
        id="zone"
        value={edit @draft}
        options={@options}
        saved={zone_option(saved)}
        placeholder="Type a city"
        on.search={@typed = value}
      />
    </div>
    <button>"Set time zone"</button>
  </form>
}

fn zone_option(name: Str) -> Option { Option { value: name, label: name.replace("_", " ") } }

fn matching_zones(names: [Text], typed: Str) -> List<Option> {
  var found =
    names.map(name => zone_option(name)).filter(it => text_search.contains(it.label, typed))
  found.truncate(min(found.size, 50))
  found
}
