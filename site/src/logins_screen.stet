// The list of logins: an owner's own, or everyone's for a coordinator.
import fields
import icons { Icon }
import extra/data_table { DataTable }
import ../../src/reports { Report }
import ./layout { Shell }
import ./login_forms { NewLoginDialog }
import ./words

data Row { id: Text, name: Text, kind: Text, owner: Text, days_allowed: Int }

Row is fields.Fields

fn Row.new(report: Report) -> Row {
  Row {
    id: report.id,
    name: report.details.name,
    kind: words.kind_text(report.details.kind),
    owner: report.owner,
    days_allowed: report.details.days_allowed,
  }
}

view LoginsScreen() at "/logins" in Shell {
  live reports = await Server.reports.all()
  live columns = [
    data_table.column("name", "Login"),
    data_table.column("kind", "Kind", filter: true),
    data_table.column("owner", "Owner", filter: true),
    data_table.column("days_allowed", "Days allowed"),
  ]
  live rows = @reports.map(report => Row(report))
  live table = data_table.table(@rows, row => row.id, @columns, default_sort: "name")
  var is_adding = false

  <title>"Logins"</title>
  <header>
    <hgroup>
      <h1>"Logins"</h1>
      <p>"The accounts that helpers share. Their passwords are never entered here."</p>
    </hgroup>
    <button class="primary" on.click={@is_adding = true}>
      <Icon name={icons.plus}/>"Add a login"
    </button>
  </header>
  <DataTable table={@table} label="Logins" empty="Add the first login that you look after.">
    view cell(row, field) {
      match field {
        "name" => <a class="row-link" href="/logins/{row.id}">{row.name}</a>
        else => "{@table.cell_text(row, field)}"
      }
    }
  </DataTable>
  if @is_adding { <NewLoginDialog on.close={@is_adding = false}/> }
}
