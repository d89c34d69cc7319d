// The list of logins: an owner's own, or everyone's for a coordinator.
import fields
import icons { Icon }
import time
import extra/data_table { DataTable }
import ../../share/timing { has_left }
import ../../src/logins
import ../../src/reports { Report }
import ./layout { Shell }
import ./login_forms { NewLoginDialog }
import ./plan_parts { ChangeDay }
import ./words

data Row {
  id: Text,
  name: Text,
  kind: Text,
  owner: Text,
  days_allowed: Int,
  holders: Int,
  still_in: Int,
  next_change: time.Date?,
  needs_cover: Bool,  // of the next change
  problems: Int,
}

Row is fields.Fields

fn Row.new(report: Report) -> Row {
  Row {
    id: report.id,
    name: report.details.name,
    kind: words.kind_text(report.details.kind),
    owner: report.owner,
    days_allowed: report.details.days_allowed,
    holders: report.knowledge.holders.size,
    still_in: report.plan.leavers.count(leaver => has_left(leaver.last_day, report.today)),
    next_change: report.plan.changes.first()?.day,
    needs_cover: report.plan.changes.first()?.needs_cover == true,
    problems: report.plan.leavers.count(leaver => leaver.problem is not none),
  }
}

view LoginsScreen() at "/logins" in Shell {
  live reports = await Server.reports.all()
  live repeated_ids = await Server.logins.repeated()
  live columns = [
    data_table.column("name", "Login"),
    data_table.column("kind", "Kind", filter: true),
    data_table.column("owner", "Owner", filter: true),
    data_table.column("days_allowed", "Days allowed"),
    data_table.column("holders", "Know it"),
    data_table.column("still_in", "Left, can get in"),
    data_table.column("next_change", "Next change"),
    data_table.column("problems", "Deadlines"),
  ]
  live rows = @reports.map(report => Row(report))
  live table = data_table.table(@rows, row => row.id, @columns, default_sort: "name")
  var is_adding = false

  <title>"Logins"</title>
  <header>
    <hgroup>
      <h1>"Logins"</h1>
      <p>"The accounts that helpers share. Their passwords are never entered here."</p>
    </hgroup>
    <button class="primary" on.click={@is_adding = true}>
      <Icon name={icons.plus}/>"Add a login"
    </button>
  </header>
  <DataTable table={@table} label="Logins" empty="Add the first login that you look after.">
    view cell(row, field) {
      match field {
        "name" => {
          <a class="row-link" href="/logins/{row.id}">{row.name}</a>
          if @repeated_ids.has(row.id) {
            " " <span class="badge warning repeated">"Repeated name"</span>
          }
        }
        "next_change" => if row.next_change is some(day) {
          <ChangeDay day={day} needs_cover={row.needs_cover}/>
        }
        "problems" => if row.problems > 0 {
          <span class="badge danger">"{row.problems} can't be met"</span>
        } else {
          <span class="badge success">"On track"</span>
        }
        else => "{@table.cell_text(row, field)}"
      }
    }
  </DataTable>
  if @is_adding { <NewLoginDialog on.close={@is_adding = false}/> }
}
