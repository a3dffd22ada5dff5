// A workaround's log, from which the check that was logged last can be struck out.
import extra/data_table { Query }
import widgets/dialog
import ../../src/history { Entry, History }
import ./entries { EntryCell }
import ../../src/checks

pub view HistoryTable(history: History, strikable: Text?, query: Query, on.query: Query) {
  live columns = [
    data_table.column("time", "When", sortable: false),
    data_table.column("kind", "What", sortable: false),
    data_table.column("who", "Who", sortable: false),
    data_table.column("note", "Reading or note", sortable: false, cell_class: "wrap"),
    data_table.column("minutes", "Minutes", sortable: false),
    data_table.column("serial", "Mistakes", sortable: false),
  ]
  live table = data_table.table(
    history.entries,
    entry => "{entry.position}",
    @columns,
    query,
    server_total: history.total,
    on.query: on.query(value),
  )

  <section class="stack">
    <h2>"History"</h2>
    <data_table.Table table={@table} label="History">
      view cell(entry, field) {
        if field != "serial" {
          <EntryCell entry={entry} field={field}/>
        } else if entry.serial is some(serial) and serial == strikable {
          <button class="small" on.click={strike(entry, serial)}>"Strike out"</button>
        }
      }
    </data_table.Table>
    <data_table.Footer table={@table}/>
  </section>
}

action strike(entry: Entry, serial: Text) {
  skip if running

  is_sure = await dialog.confirm(
    "Strike out {entry.who}'s check of {entry.time}?",
    detail: "It stays in the history but no longer counts. The next falls due as if this one had never been logged.",
    accept: "Strike it out",
    is_destructive: true,
  )
  if is_sure { await Server.checks.strike(entry.id, serial) }
}
