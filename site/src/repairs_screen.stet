// Which repairs would give operators the most time back.
import extra/data_table
import ../../share/saving { Saving }
import ../../share/wording
import ../../src/repairs { Repair, Repairs }
import ./layout { PastItsDate, Shell, Stat, WorkOrderLink }
import ./member_lines { MemberLines }

view RepairsScreen() at "/repairs" in Shell {
  live repairs = await Server.repairs.ranked()
  live columns = [
    data_table.column("rank", "Rank", cell_class: "card-top"),
    data_table.column("tag", "Repair", cell_class: "wrap"),
    data_table.column("work_order", "Work order", cell_class: "wrap"),
    data_table.column("per_shift", "Frees each shift", has_data: false),
    data_table.column("seconds_a_week", "Each week"),
    data_table.column("minutes_spent", "Spent so far"),
    data_table.column("days_waiting", "Days waiting"),
    data_table.column("estimate", "Estimate"),
    data_table.column("planned.date", "Planned for"),
    data_table.column("payback_days", "Pays back in"),
  ]
  live table = data_table.table(
    @repairs.waiting,
    repair => repair.id,
    @columns,
    default_sort: "rank",

    selectable: true,
  )

  <title>"Repairs"</title>
  <header>
    <hgroup>
      <h1>"Repairs"</h1>
      <p>
        "Ranked by the time that each would give back to operators. It doesn't weigh the risk to the plant."
      </p>
    </hgroup>
  </header>
  <Savings repairs={@repairs} ticked={@table.selected_rows()}/>
  <data_table.Table
    table={@table}
    class="ranking"
    label="Repairs"
    empty="Nothing is waiting to be repaired."
  >
    view cell(repair, field) {
      match field {
        "tag" => <div>
          for member in repair.workarounds { <MemberLines member={member}/> }
        </div>
        "work_order" => if repair.work_order is some(work_order) {
          <WorkOrderLink work_order={work_order}/>
        }
        "per_shift" => <SavingBar repair={repair} repairs={@repairs}/>
        "seconds_a_week" => "{wording.seconds(repair.seconds_a_week)}"
        "minutes_spent" => "{wording.minutes(repair.minutes_spent)}"
        "estimate" => if repair.estimate is some(hours) { "{wording.hours(hours)}" }
        "planned.date" => if repair.planned is some(planned) {
          <div class="planned">
            {planned.text}
            if planned.is_past { " "<PastItsDate/> }
          </div>
        }
        "payback_days" => if repair.payback_days is some(days) { "{wording.days(days)}" }
        else => "{@table.cell_text(repair, field)}"
      }
    }
  </data_table.Table>
  <data_table.Footer table={@table}/>
}

// Each repair's own figure has been rounded, so this goes back to the timings.
fn total(repairs: [Repair]) -> Int {
  timings = repairs.flat_map(repair => repair.workarounds.map(member => member.timing))
  Saving.of(timings).seconds_a_week()
}

view Savings(repairs: Repairs, ticked: List<Repair>) {
  (everything, chosen) = (total(repairs.waiting), total(ticked))
  ticked_ids = Set.of(ticked.map(repair => repair.id))
  rest = total(repairs.waiting.filter(repair => not ticked_ids.has(repair.id)))
  shifts = repairs.shifts_a_week

  <dl class="stats">
    <Stat
      label="Repairing everything frees"
      value="{wording.per_shift(everything, shifts)} a shift"
    >
      "{wording.seconds(everything)} a week"
    </Stat>
    if ticked.is_empty() {
      <Stat label="Ticked repairs free" value="–">
        "Tick some to see what they'd free together"
      </Stat>
    } else {
      <Stat label="Ticked repairs free" value="{wording.per_shift(chosen, shifts)} a shift">
        "{wording.seconds(chosen)} a week, leaving {wording.per_shift(rest, shifts)} a shift"
      </Stat>
    }
    <Stat
      label="Already given back"
      value="{wording.per_shift(repairs.seconds_freed, shifts)} a shift"
    >
      "by {repairs.repaired_count.with_noun("repair", "repairs")}"
    </Stat>
  </dl>
}

// The top repair's bar is full.
view SavingBar(repair: Repair, repairs: Repairs) {
  most = max(1, repairs.waiting.first()?.seconds_a_week else 0)

  <div class="saving">
    <strong>{wording.per_shift(repair.seconds_a_week, repairs.shifts_a_week)}</strong>
    <span class="bar" style.width="{100 * repair.seconds_a_week / most}%"></span>
  </div>
}
