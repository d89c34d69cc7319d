// Who knows one login's password, and the form that records telling someone.
import avatar { Avatar }
import text_search
import time
import widgets/combobox { MultiSelect, Option }
import ../../share/timing { has_left }
import ../../src/helpers
import ../../src/passwords { Holder }
import ../../src/reports { Report }
import ./lookups { still_waiting }
import ./words { day_text }

pub view Holders(report: Report) {
  <h2>"Who knows the password"</h2>
  if report.knowledge.holders.is_empty() { <p class="empty">"No helper knows this password."</p> }
  <ul class="list holders">
    for holder in report.knowledge.holders { <HolderRow holder={holder} today={report.today}/> }
  </ul>
  if report.is_mine { <ToldForm login_id={report.id}/> }
}

pub view Waiting(report: Report) {
  <h2>"Still need the new password"</h2>
  <ul class="list waiting">
    for waiter in still_waiting(report) {
      <li>
        <Avatar name={waiter.name}/>
        <div class="name">{waiter.name}</div>
        if report.is_mine {
          <button
            class="small"
            aria-label="I've told {waiter.name}"
            on.click={await Server.passwords.record_told(report.id, [waiter.id])}
          >
            "I've told them"
          </button>
          <button
            class="ghost small"
            aria-label="{waiter.name} doesn't need it"
            on.click={await Server.passwords.stop_waiting(report.id, waiter.id)}
          >
            "Not needed"
          </button>
        }
      </li>
    }
  </ul>
}

view HolderRow(holder: Holder, today: time.Date) {
  <li>
    <Avatar name={holder.name}/>
    <div>
      <span class="name">{holder.name}</span>
      <small>
        "Told {day_text(holder.told_on)} · "
        if holder.last_day is some(day) { "Last day {day_text(day)}" } else { "No leaving date" }
      </small>
    </div>
    if has_left(holder.last_day, today) {
      <span class="badge danger">"Left, can still get in"</span>
    }
  </li>
}

view ToldForm(login_id: Text) {
  live everyone = Server.helpers.list()
  var typed = ""
  var chosen: List<Option> = []
  live options = @everyone.map(
    listed => listed
      .filter(helper => text_search.contains(helper.details.name, @typed))
      .map(helper => Option { value: helper.id, label: helper.details.name })
  )

  <form
    on.submit={
      // allow(unchecked-edit): This only adds to the record, and replaces nothing.
      await Server.passwords.record_told(login_id, form)
      @chosen = []
    }
  >
    <div class="stack tight">
      <label for="told">"Who have you told?"</label>
      <MultiSelect
        id="told"
        name="helper_ids"
        placeholder="Type a helper's name"
        no_options="No match. Add them under Helpers first."
        chosen={@chosen}
        options={@options}
        on.search={@typed = value}
        on.change={@chosen = value}
      />
      <small class="muted">"They'll count as knowing it until you confirm a later change."</small>
    </div>
    <button>"Record"</button>
  </form>
}
