// A shift's report, to go through with the next crew or to look up afterward.
import icons { Icon }
import router
import time { Date }
import extra/data_table { DataTable }
import ../../share/wording
import ../../src/handover { Carried, Handover, ShiftLink }
import ../../src/history { Entry }
import ./entries { EntryCell }
import ./layout { Shell, Stat, TagLink, TwoLines }
import ./trend { Trend }

view HandoverScreen(day: Date? = none, shift: Int = 1) at "/handover" in Shell {
  live report = await Server.handover.report(day, shift)

  // An address with no day, or a later one, gives whichever shift is on. So the one that's shown is
  // put in the address, or it would change under the reader.
  task stay_on_this_shift {
    restart on day, shift, @report.shown

    shown = @report.shown
    if day != shown.day or shift != shown.number { router.replace(address_of(shown)) }
  }

  <title>"Handover"</title>
  <header>
    <hgroup>
      <h1>"{@report.name} shift handover"</h1>
      <p>
        {@report.hours}" "if @report.later is none { <span class="badge primary">"On now"</span> }
      </p>
    </hgroup>
    <ShiftPicker report={@report}/>
  </header>
  <Figures report={@report}/>
  <CarriedOver rows={@report.carried} is_over={@report.later is not none}/>
  <Trend totals={@report.trend} shown={@report.shown}/>
  <ShiftLog entries={@report.log}/>
}

pub fn address_of(link: ShiftLink) -> Href { "/handover?day={link.day}&shift={link.number}" }

view ShiftPicker(report: Handover) {
  <nav class="row" aria-label="Shifts">
    <a class="button icon" aria-label="Earlier shift" href={address_of(report.earlier)}>
      <Icon name={icons.chevron_left}/>
    </a>
    <input
      type="date"
      aria-label="Day"
      value={report.shown.day}
      on.change={router.replace(address_of(ShiftLink { day: value, number: report.shown.number }))}
    />
    if report.later is some(later) {
      <a class="button icon" aria-label="Later shift" href={address_of(later)}>
        <Icon name={icons.chevron_right}/>
      </a>
    } else {
      <button class="icon" aria-label="Later shift" disabled>
        <Icon name={icons.chevron_right}/>
      </button>
    }
  </nav>
}

view Figures(report: Handover) {
  burden = report.burden
  overdue_count = report.carried.count(row => row.minutes_left < 0)

  <dl class="stats">
    <Stat label="Spent on checks" value={wording.minutes(burden.done.minutes)}>
      {wording.checks(burden.done.checks)}
      if burden.to_come.checks > 0 { ", with {wording.minutes(burden.to_come.minutes)} to come" }
    </Stat>
    <Stat label="Done late" value="{report.late_count}">
      "of {wording.checks(burden.done.checks)}"
    </Stat>
    <Stat label="Abnormal findings" value="{report.abnormal_count}">"in checks and notes"</Stat>
    <Stat
      label={if report.later is none { "Overdue now" } else { "Left overdue" }}
      value="{overdue_count}"
    >
      "of {report.carried.size.with_noun("workaround", "workarounds")}"
    </Stat>
  </dl>
}

view CarriedOver(rows: List<Carried>, is_over: Bool) {
  live columns = [
    data_table.column("tag", "Workaround", cell_class: "wrap"),
    data_table.column("last_done", "Last done", sortable: false),
    data_table.column("due_at", "Next due", sortable: false),
    data_table.column("minutes_left", if is_over { "At the handover" } else { "From now" }),
  ]
  live table = data_table.table(rows, row => "{row.id}", @columns, default_sort: "minutes_left")

  <section class="stack" aria-label="Carried over">
    <h2>"Carried over to the next shift"</h2>
    <data_table.Table table={@table} label="Carried over" empty="No workarounds were in force.">
      view cell(row, field) {
        match field {
          "tag" => <TwoLines second={row.task}>
            <TagLink id={row.id} tag={row.tag}/>
          </TwoLines>
          "minutes_left" => <span class.danger={row.minutes_left < 0}>
            {wording.countdown(row.minutes_left)}
          </span>
          else => "{@table.cell_text(row, field)}"
        }
      }
    </data_table.Table>
    if @table.page_count > 1 { <data_table.Footer table={@table}/> }
  </section>
}

view ShiftLog(entries: List<Entry>) {
  live columns = [
    data_table.column("time", "Time", sortable: false),
    data_table.column("tag", "Equipment", filter: true),

    // A search of `kind` would go by its cases' names, such as "reworded", which no line shows.
    data_table.column("kind", "What", searchable: false, also_shows: ["title", "aside"]),
    data_table.column("who", "Who", filter: true),
    data_table.column("note", "Reading or note", sortable: false, cell_class: "wrap", also_shows: [
      "warning",
    ]),
    data_table.column("minutes", "Minutes"),
  ]
  live table = data_table.table(entries, entry => "{entry.position}", @columns)

  <section class="stack" aria-label="Log">
    <h2>"The shift's log"</h2>
    <DataTable table={@table} label="The shift's log" empty="Nothing was logged in this shift.">
      view cell(entry, field) { <EntryCell entry={entry} field={field}/> }
    </DataTable>
  </section>
}
