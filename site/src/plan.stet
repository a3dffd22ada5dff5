// A repair's plan: the form that changes it, and each change that has been made.
import editing { Draft }
import extra/data_table
import widgets/toasts
import ../../src/work_orders { Label, PlanChange, Planning }
import ./layout { Field }

pub view PlanForm(work_order: Label, planning: Planning) {
  var draft = Draft.of(planning)

  <form
    class="card sheet"
    edits={edit @draft}
    key={work_order}
    on.submit={
      await Server.work_orders.change_plan(work_order, form)
      toasts.show("The plan is saved.", kind: :success)
    }
  >
    <hgroup><h2>"Change the plan"</h2><p>"Either can be left empty."</p></hgroup>
    <div class="fields">
      <Field label="Hours of work" inputmode="numeric" value={edit @draft.plan.hours}/>
      <Field label="Planned date" type="date" value={edit @draft.plan.date}/>
    </div>
    <footer><button>"Save the plan"</button></footer>
  </form>
}

pub view PlanChanges(changes: List<PlanChange>) {
  live columns = [
    data_table.column("time", "When", sortable: false),
    data_table.column("who", "Who", sortable: false),
    data_table.column("estimate", "Estimate", sortable: false, cell_class: "wrap"),
    data_table.column("date", "Planned date", sortable: false, cell_class: "wrap"),
  ]
  live table = data_table.table(changes, change => "{change.revision}", @columns)

  <section class="stack">
    <h2>"Changes to the plan"</h2>
    <data_table.Table table={@table} label="Changes to the plan" empty="It has never had a plan."/>
    if @table.page_count > 1 { <data_table.Footer table={@table}/> }
  </section>
}
