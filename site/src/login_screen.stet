// One login.
import ../../src/reports
import ./confirm_dialog { ConfirmChangeDialog }
import ./holders { Holders }
import ./layout { Shell }
import ./login_forms { EditLoginDialog }
import ./words

view LoginScreen(id: Text) at "/logins/{id}" in Shell {
  live report = await Server.reports.one(id)
  live details = @report.details
  var is_editing = false
  var is_confirming = false

  <title>{@details.name}</title>
  <header>
    <hgroup>
      <h1>{@details.name}</h1>
      <p>
        "{words.kind_text(@details.kind)} · Owned by {@report.owner} · "
        "Must change within {@details.days_allowed.with_noun("day", "days")} of a departure"
      </p>
    </hgroup>
    if @report.is_mine {
      <button class="ghost" on.click={@is_editing = true}>"Edit"</button>
      <button class="primary" on.click={@is_confirming = true}>"Confirm a change"</button>
    }
  </header>
  <section><Holders report={@report}/></section>
  if @is_confirming {
    <ConfirmChangeDialog
      name={@details.name}
      knowledge={@report.knowledge}
      today={@report.today}
      on.close={@is_confirming = false}
    />
  }
  if @is_editing {
    <EditLoginDialog report={@report} on.close={@is_editing = false}/>
  }
}
