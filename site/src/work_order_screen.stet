// One work order's repair. The work order is in the query, since a path can't hold one such as
// "..".
import icons { Icon }
import ../../share/wording
import ../../src/account
import ../../src/work_orders { Label, Overview }
import ./ending_dialogs { FinishDialog }
import ./layout { PastItsDate, Shell, Stat }
import ./member_lines { MemberLines }
import ./plan { PlanChanges, PlanForm }

view WorkOrderScreen(number: Label = "") at "/repairs/work-order" in Shell {
  live me = await Server.account.me()
  live overview = await Server.work_orders.one(number)
  live changes = await Server.work_orders.plan_changes(number)
  var is_finishing = false

  <title>{@overview.work_order}</title>
  <header>
    <hgroup>
      <h1 class="tag">{@overview.work_order}</h1>
      <p>
        if @overview.repair is some(repair) {
          "Number {repair.rank} in "<a href="/repairs">"the ranking"</a>
        } else {
          "No workarounds are in force under this work order."
        }
      </p>
    </hgroup>
    if @overview.repair is not none and @me.allowed.has(:end) {
      <button class="primary" on.click={@is_finishing = true}>
        <Icon name={icons.wrench}/>"Mark repaired"
      </button>
    }
  </header>
  <Figures overview={@overview}/>
  if @overview.repair is some(repair) {
    <section class="stack" aria-label="Workarounds">
      <h2>"Workarounds it would end"</h2>
      <ul class="list">
        for member in repair.workarounds {
          <li>
            <MemberLines member={member}/>
            <span class="weekly">"{wording.seconds(member.timing.seconds_a_week())} a week"</span>
          </li>
        }
      </ul>
    </section>
  }
  if @me.allowed.has(:plan) {
    <PlanForm work_order={number} planning={@overview.planning}/>
  }
  <PlanChanges changes={@changes}/>
  if @is_finishing {
    <FinishDialog work_order={number} overview={@overview} on.close={@is_finishing = false}/>
  }
}

view Figures(overview: Overview) {
  <dl class="stats">
    if overview.repair is some(repair) {
      <Stat
        label="This repair frees"
        value="{wording.per_shift(repair.seconds_a_week, overview.shifts_a_week)} a shift"
      >
        "{wording.seconds(repair.seconds_a_week)} a week"
      </Stat>
      <Stat label="Spent so far" value={wording.minutes(repair.minutes_spent)}>
        "in {wording.days(repair.days_waiting)} of waiting"
      </Stat>
    }
    if overview.planning.plan.hours is some(hours) {
      <Stat label="Estimate" value={wording.hours(hours)}>
        if overview.repair?.payback_days is some(days) {
          "Pays back in {wording.days(days)}"
        } else {
          "of work"
        }
      </Stat>
    } else {
      <Stat label="Estimate" value="–">"No estimate yet"</Stat>
    }
    if overview.planned is some(planned) {
      <Stat label="Planned for" value={planned.text}>
        if planned.is_past { <PastItsDate/> }
      </Stat>
    } else {
      <Stat label="Planned for" value="–">"No date yet"</Stat>
    }
  </dl>
}
