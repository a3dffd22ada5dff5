// Every workaround that has been recorded.
import icons { Icon }
import extra/data_table { DataTable }
import ../../src/workarounds { Listed }
import ./layout { Shell, TagLink, TwoLines }
import ../../src/account

view RegisterScreen() at "/workarounds" in Shell {
  live me = await Server.account.me()
  live listed = await Server.workarounds.list()
  live columns = [
    data_table.column("tag", "Equipment", cell_class: "wrap", also_shows: ["defect"]),
    data_table.column("task", "Temporary check", cell_class: "wrap", also_shows: ["location"]),
    data_table.column("timing", "Takes", sortable: false),
    data_table.column("work_order", "Work order"),
    data_table.column("status", "Status", filter: true),
  ]
  live table = data_table.table(@listed, row => "{row.id}", @columns)

  <title>"Workarounds"</title>
  <header>
    <hgroup>
      <h1>"Workarounds"</h1>
      <p>"Each defect, and the check that stands in for it until it's repaired."</p>
    </hgroup>
    if @me.allowed.has(:record) {
      <a class="button primary" href="/workarounds/new">
        <Icon name={icons.plus}/>"Record a workaround"
      </a>
    }
  </header>
  <DataTable table={@table} label="Workarounds" empty="No workarounds have been recorded.">
    view cell(row, field) {
      match field {
        "tag" => <TwoLines second={row.defect}>
          <TagLink class="row-link" id={row.id} tag={row.tag}/>
        </TwoLines>
        "task" => <TwoLines second={row.location}>{row.task}</TwoLines>
        "status" => <span
          class="status"
          class.warning={row.is_in_force}
          class.success={not row.is_in_force}
        >
          {row.status}
        </span>
        else => "{@table.cell_text(row, field)}"
      }
    }
  </DataTable>
}
