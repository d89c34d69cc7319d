// One login.
import ../../src/broadcasts
import ../../src/history
import ../../src/reports { Report }
import ./confirm_dialog { ConfirmChangeDialog }
import ./hand_over_dialog { HandOverDialog }
import ./history_list { History }
import ./holders { Holders, Waiting }
import ./layout { Shell }
import ./login_forms { EditLoginDialog }
import ./lookups { still_waiting }
import ./plan_parts { ChangeItem, CoverNotice, OnAirNotice, OwnerNotice, Problems }
import ./timeline { Timeline }
import ./words

view LoginScreen(id: Text) at "/logins/{id}" in Shell {
  live report = await Server.reports.one(id)
  live schedule = await Server.broadcasts.schedule()
  live entries = await Server.history.of_login(id)
  live details = @report.details
  var is_editing = false
  var is_confirming = false
  var is_handing_over = false

  <title>{@details.name}</title>
  <header>
    <hgroup>
      <h1>{@details.name}</h1>
      <p>
        "{words.kind_text(@details.kind)} · Owned by {@report.owner} · "
        "Must change within {@details.days_allowed.with_noun("day", "days")} of a departure"
      </p>
    </hgroup>
    <button class="ghost" on.click={@is_handing_over = true}>"Hand over"</button>
    if @report.is_mine {
      <button class="ghost" on.click={@is_editing = true}>"Edit"</button>
      <button class="primary" on.click={@is_confirming = true}>"Confirm a change"</button>
    }
  </header>
  <OnAirNotice schedule={@schedule}/>
  <OwnerNotice report={@report}/>
  <CoverNotice report={@report}/>
  if @report.plan.leavers.any(leaver => leaver.problem is not none) {
    <ul class="problems"><Problems report={@report}/></ul>
  }
  if not still_waiting(@report).is_empty() { <section><Waiting report={@report}/></section> }
  if not @report.plan.leavers.is_empty() {
    <section>
      <h2>"Deadlines"</h2>
      <Timeline
        plan={@report.plan}
        broadcast_days={@schedule.broadcasts.map(broadcast => broadcast.day)}
        owner={@report.owner}
        owner_rota={@report.owner_rota}
        today={@report.today}
      />
    </section>
  }
  <div class="columns">
    <section><PlannedChanges report={@report}/></section>
    <section><Holders report={@report}/></section>
  </div>
  <section><History entries={@entries}/></section>
  if @is_confirming {
    <ConfirmChangeDialog
      name={@details.name}
      knowledge={@report.knowledge}
      waiters={@report.waiters}
      on.close={@is_confirming = false}
    />
  }
  if @is_handing_over {
    <HandOverDialog report={@report} on.close={@is_handing_over = false}/>
  }
  if @is_editing {
    <EditLoginDialog report={@report} on.close={@is_editing = false}/>
  }
}

view PlannedChanges(report: Report) {
  <h2>"Planned changes"</h2>
  if report.plan.changes.is_empty() {
    <p class="empty">"No changes are needed, since nobody who knows it has a leaving date."</p>
  }
  <ol class="changes">
    for change in report.plan.changes {
      <ChangeItem change={change} today={report.today}>
        <h3>
          if change.day == report.today { "Today" } else { {words.day_text(change.day)} }
        </h3>
      </ChangeItem>
    }
  </ol>
}
