// One work order's repair. The work order is in the query, since a path can't hold one such as
// "..".
import ../../share/wording
import ../../src/repairs { Repair }
import ../../src/work_orders { Label }
import ./layout { Shell, Stat }
import ./repairs_screen { MemberLines }

view WorkOrderScreen(number: Label = "") at "/repairs/work-order" in Shell {
  live overview = await Server.work_orders.one(number)

  <title>{@overview.work_order}</title>
  <header>
    <hgroup>
      <h1 class="tag">{@overview.work_order}</h1>
      <p>
        if @overview.repair is some(repair) {
          "Number {repair.rank} in "<a href="/repairs">"the ranking"</a>
        } else {
          "No workarounds are in force under this work order."
        }
      </p>
    </hgroup>
  </header>
  if @overview.repair is some(repair) {
    <Figures repair={repair} shifts_a_week={@overview.shifts_a_week}/>
    <section class="stack" aria-label="Workarounds">
      <h2>"Workarounds it would end"</h2>
      <ul class="list">
        for member in repair.workarounds {
          <li>
            <MemberLines member={member}/>
            <span class="weekly">"{wording.seconds(member.timing.seconds_a_week())} a week"</span>
          </li>
        }
      </ul>
    </section>
  }
}

view Figures(repair: Repair, shifts_a_week: Int) {
  <dl class="stats">
    <Stat
      label="This repair frees"
      value="{wording.share_of(repair.seconds_a_week, shifts_a_week)} a shift"
    >
      "{wording.seconds(repair.seconds_a_week)} a week"
    </Stat>
    <Stat label="Spent so far" value={wording.minutes(repair.minutes_spent)}>
      "in {repair.days_waiting.with_noun("day", "days")} of waiting"
    </Stat>
  </dl>
}
