// Where a supervisor records or edits a workaround.
import editing { Draft }
import router
import widgets/toasts
import ../../share/timing { Timing, Unit }
import ../../share/wording
import ../../src/work_orders { Label }
import ../../src/workarounds { Details }
import ./layout { Field, OnlyIfAllowed, Shell }
import ../../src/account

view RecordScreen() at "/workarounds/new" in Shell {
  live me = await Server.account.me()

  <title>"Record a workaround"</title>
  <header>
    <hgroup>
      <h1>"Record a workaround"</h1>
      <p>"Its first check falls due as soon as you save it."</p>
    </hgroup>
  </header>
  <OnlyIfAllowed me={@me} action={:record}><RecordForm/></OnlyIfAllowed>
}

view RecordForm() {
  var draft = Draft<Details>.blank()

  <form
    class="card sheet"
    edits={edit @draft}
    key={1}
    on.submit={
      id = await Server.workarounds.record(form)
      toasts.show("Recorded. Its first check is due now.", kind: :success)
      router.push("/workarounds/{id}")
    }
  >
    <DetailsFields id={none} details={edit @draft}/>
    <footer>
      <button type="button" on.click={router.push("/workarounds")}>"Cancel"</button>
      <button class="primary">"Record it"</button>
    </footer>
  </form>
}

view EditScreen(id: Int) at "/workarounds/{id}/edit" in Shell {
  live me = await Server.account.me()
  live overview = await Server.workarounds.one(id)

  <title>"Edit {@overview.details.tag}"</title>
  <header>
    <hgroup>
      <h1>"Edit "<span class="tag">{@overview.details.tag}</span></h1>
      <p>"A new interval runs from when the check was last done."</p>
    </hgroup>
  </header>
  <OnlyIfAllowed me={@me} action={:revise}>
    <EditForm id={id} details={@overview.details}/>
  </OnlyIfAllowed>
}

view EditForm(id: Int, details: Details) {
  var draft = Draft.of(details)

  <form
    class="card sheet"
    edits={edit @draft}
    key={id}
    on.submit={
      await Server.workarounds.revise(id, form)
      router.push("/workarounds/{id}")
    }
  >
    <DetailsFields id={id} details={edit @draft}/>
    <footer>
      <button type="button" on.click={router.push("/workarounds/{id}")}>"Cancel"</button>
      <button class="primary">"Save"</button>
    </footer>
  </form>
}

view DetailsFields(id: Int?, edit details: Draft<Details>) {
  <h2>"The defect"</h2>
  <div class="fields">
    <Field label="Equipment tag" placeholder="LT-2041" value={edit @details.tag} autofocus/>
    <Field label="Work order (optional)" value={edit @details.work_order}/>
  </div>
  <Joins id={id} work_order={@details.work_order.value() else ""}/>
  <Field
    label="What has failed"
    placeholder="Deaerator level transmitter reads erratically"
    value={edit @details.defect}
  />
  <h2>"The temporary check"</h2>
  <div>
    <label>
      "What to check"
      <textarea
        placeholder="Read the sight glass. Normal is 55 to 70%."
        value={edit @details.task}
      ></textarea>
    </label>
  </div>
  <Field
    label="Where (optional)"
    placeholder="Turbine hall, level 3"
    value={edit @details.location}
  />
  <TimingFields timing={edit @details.timing}/>
}

view Joins(id: Int?, work_order: Label) {
  live members = Server.work_orders.members(work_order)

  <p class="muted joins" role="status">
    if not work_order.is_blank() and @members is some(members) {
      tags = members.filter(member => member.id != id).map(member => member.tag)
      if tags.is_empty() {
        "No other workaround in force has this work order."
      } else {
        "It joins {wording.listed(tags)} as one repair."
      }
    }
  </p>
}

view TimingFields(edit timing: Draft<Timing>) {
  <div class="fields">
    <Field label="Due every" inputmode="numeric" value={edit @timing.every}/>
    <div>
      <label>
        "Unit"
        <select value={edit @timing.unit}>
          for unit in Unit.all { <option value={unit.name}>{unit.several}</option> }
        </select>
      </label>
    </div>
    <Field label="Minutes it takes" inputmode="numeric" value={edit @timing.minutes}/>
  </div>
  <p class="muted" role="status">
    if @timing.value() is some(typed) {
      "That's {wording.seconds(typed.seconds_a_week())} of operators' time a week."
    } else {
      "Count the walk there and back in the minutes."
    }
  </p>
}
