// The list of helpers, and what each can get into. For an owner, that covers only their own logins.
import fields
import icons { Icon }
import time
import extra/data_table { DataTable }
import ../../share/timing { has_left }
import ../../src/account
import ../../src/broadcasts
import ../../src/helpers { ListedHelper }
import ../../src/reports { Report }
import ./helper_forms { EditHelperDialog, NewHelperDialog }
import ./layout { Shell }
import ./lookups
import ./plan_parts { ChangeDay }
import ./words { day_text }

data Row {
  id: Text,
  name: Text,
  job: Text,
  last_day: time.Date?,
  status: Text,
  logins: Text,
  shut_out_by: time.Date?,
  needs_cover: Bool,  // of a change on that day that shuts them out
}

Row is fields.Fields

fn Row.new(helper: ListedHelper, reports: [Report], today: time.Date) -> Row {
  known = reports.filter(report => report.knowledge.holders.any(holder => holder.id == helper.id))
  changes = known.filter_map(report => {
    leaver = try report.plan.leavers.first_where(it => it.id == helper.id)
    (leaver.shut_out_on, lookups.needs_cover(report.plan, leaver))
  })

  // Of those on the last day, this is one that needs cover if any does.
  last_change = changes.max()
  Row {
    id: helper.id,
    name: helper.details.name,
    job: helper.details.job,
    last_day: helper.details.last_day,
    status: status(has_left(helper.details.last_day, today), not known.is_empty()),
    logins: known.map(report => Text(report.details.name)).join(", "),
    shut_out_by: last_change?.0,
    needs_cover: last_change?.1 == true,
  }
}

const still_in = "Left, can still get in"

table status(is_gone: Bool, knows_any: Bool) -> Str {
  false | _     => "Helping"
  true  | true  => still_in
  true  | false => "Left"
}

view HelpersScreen() at "/helpers" in Shell {
  live me = await Server.account.me()
  live everyone = await Server.helpers.list()
  live reports = await Server.reports.all()
  live schedule = await Server.broadcasts.schedule()
  live rows = @everyone.map(helper => Row(helper, @reports, @schedule.today))
  live columns = [
    data_table.column("name", "Helper"),
    data_table.column("job", "Job"),
    data_table.column("last_day", "Last day"),
    data_table.column("status", "Status", filter: true),
    data_table.column(
      "logins",
      if @me.is_coordinator { "Knows" } else { "Knows, of yours" },
      cell_class: "wrap",
    ),
    data_table.column("shut_out_by", "To be shut out by"),
    data_table.actions_column("Edit"),
  ]
  live table = data_table.table(@rows, row => row.id, @columns, default_sort: "last_day")
  var is_adding = false
  var edited_id: Text? = none

  <title>"Helpers"</title>
  <header>
    <hgroup>
      <h1>"Helpers"</h1>
      <p>"A login's deadline is counted from each helper's last day."</p>
    </hgroup>
    <button class="primary" on.click={@is_adding = true}>
      <Icon name={icons.plus}/>
      "Add a helper"
    </button>
  </header>
  <DataTable table={@table} label="Helpers" empty="No helpers have been added yet.">
    view cell(row, field) {
      match field {
        "last_day" => if row.last_day is some(day) { {day_text(day)} }
        "status" => <span class="badge" class.danger={row.status == still_in}>{row.status}</span>
        "shut_out_by" => if row.shut_out_by is some(day) {
          <ChangeDay day={day} needs_cover={row.needs_cover}/>
        }
        "actions" => if @me.is_coordinator {
          <button class="ghost icon" aria-label="Edit {row.name}" on.click={@edited_id = row.id}>
            <Icon name={icons.pencil}/>
          </button>
        }
        else => "{@table.cell_text(row, field)}"
      }
    }
  </DataTable>
  if @everyone.first_where(helper => helper.id == @edited_id) is some(edited) {
    <EditHelperDialog helper={edited} on.close={@edited_id = none}/>
  }
  if @is_adding {
    <NewHelperDialog may_set_date={@me.is_coordinator} on.close={@is_adding = false}/>
  }
}
