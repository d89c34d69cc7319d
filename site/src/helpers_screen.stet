// The list of helpers.
import fields
import icons { Icon }
import time
import extra/data_table { DataTable }
import ../../src/account
import ../../src/helpers
import ./helper_forms { EditHelperDialog, NewHelperDialog }
import ./layout { Shell }
import ./words { day_text }

data Row { id: Text, name: Text, job: Text, last_day: time.Date? }

Row is fields.Fields

view HelpersScreen() at "/helpers" in Shell {
  live me = await Server.account.me()
  live everyone = await Server.helpers.list()
  live rows = @everyone.map(helper => Row {
    id: helper.id,
    name: helper.details.name,
    job: helper.details.job,
    last_day: helper.details.last_day,
  })

  live columns = [
    data_table.column("name", "Helper"),
    data_table.column("job", "Job"),
    data_table.column("last_day", "Last day"),
    data_table.actions_column("Edit"),
  ]
  live table = data_table.table(@rows, row => row.id, @columns, default_sort: "last_day")
  var is_adding = false
  var edited_id: Text? = none

  <title>"Helpers"</title>
  <header>
    <hgroup>
      <h1>"Helpers"</h1>
      <p>"A login's deadline is counted from each helper's last day."</p>
    </hgroup>
    <button class="primary" on.click={@is_adding = true}>
      <Icon name={icons.plus}/>
      "Add a helper"
    </button>
  </header>
  <DataTable table={@table} label="Helpers" empty="No helpers have been added yet.">
    view cell(row, field) {
      match field {
        "last_day" => if row.last_day is some(day) { {day_text(day)} }
        "actions" => if @me.is_coordinator {
          <button class="ghost icon" aria-label="Edit {row.name}" on.click={@edited_id = row.id}>
            <Icon name={icons.pencil}/>
          </button>
        }
        else => "{@table.cell_text(row, field)}"
      }
    }
  </DataTable>
  if @everyone.first_where(helper => helper.id == @edited_id) is some(edited) {
    <EditHelperDialog helper={edited} on.close={@edited_id = none}/>
  }
  if @is_adding {
    <NewHelperDialog may_set_date={@me.is_coordinator} on.close={@is_adding = false}/>
  }
}
