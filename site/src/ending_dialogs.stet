// Where a supervisor ends one workaround, or marks a whole repair as done.
import calls { Seen }
import widgets/dialog { AlertDialog }
import widgets/toasts
import ../../src/work_orders { Label, Lineup, MinutesAgo, Note, Overview }
import ../../src/workarounds { Details, Reason }
import ./layout { Field, TwoLines }
import ./timed_form { timed_entry, TimedForm }

table explanation(reason: Reason) -> Str {
  :repaired  => "It has been repaired"
  :withdrawn => "It's no longer needed, or was recorded by mistake"
}

pub view EndDialog(id: Int, details: Details, on.close) {
  live decision = calls.deciding_on(details)
  live entry = timed_entry(after_refusal: :start_afresh)

  fn end(seen: Seen<Details>, reason: Reason, note: Note, minutes_ago: MinutesAgo) {
    await @entry.send(
      pressed_at => await Server.workarounds.end(id, seen, reason, note, minutes_ago, pressed_at)
    )
    toasts.show("{details.tag} is off the shift list.", kind: :success)
    await on.close()
  }

  <AlertDialog class="entry" role="dialog" aria-label="End this workaround" on.close={on.close()}>
    <TimedForm
      entry={@entry}
      record="{id}"
      minutes_label="Minutes since it ended"
      on.submit={await end(@decision.seen, form)}
    >
      <hgroup>
        <h2>"End the workaround on "<span class="tag">{details.tag}</span>"?"</h2>
        <p>"Operators will stop doing this check. That can't be undone."</p>
      </hgroup>
      <div class="card"><TwoLines second={details.timing.summary()}>{details.task}</TwoLines></div>
      <fieldset name="reason" class="stack bare" aria-label="Why it's ending">
        for reason in Reason.all {
          <label>
            <input type="radio" name="reason" value={reason.name} required/>{explanation(reason)}
          </label>
        }
      </fieldset>
      <Field label="Note (optional)" name="note" autocomplete="off"/>
      view footer() {
        <DeliberateFooter confirm="End it" on.cancel={on.close()}/>
      }
    </TimedForm>
  </AlertDialog>
}

// The list follows other people's changes, and the next press after one is stopped.
pub view FinishDialog(work_order: Label, overview: Overview, on.close) {
  live decision = calls.deciding_on(overview.lineup)
  live members = overview.repair?.workarounds else []
  live entry = timed_entry(after_refusal: :start_afresh)
  var still_needed = Set<Int>()

  fn finish(seen: Seen<Lineup>, note: Note, minutes_ago: MinutesAgo) {
    ticked = @members.map(member => member.id).filter(id => not @still_needed.has(id))
    await @entry.send(
      pressed_at => await Server.work_orders.finish(
        work_order, seen, ticked, note, minutes_ago, pressed_at,
      )
    )
    toasts.show("Ended {ticked.size.with_noun("workaround", "workarounds")}.", kind: :success)
    await on.close()
  }

  <AlertDialog class="entry" role="dialog" aria-label="Mark repaired" on.close={on.close()}>
    <TimedForm
      entry={@entry}
      record={work_order}
      minutes_label="Minutes since it ended"
      on.submit={await finish(@decision.seen, form)}
    >
      <hgroup>
        <h2>"Mark "<span class="tag">{overview.work_order}</span>" repaired?"</h2>
        <p>
          "Operators will stop doing the ticked checks, which can't be undone. Untick any that are still needed."
        </p>
      </hgroup>
      <fieldset class="stack bare" aria-label="Workarounds to end">
        if @members.is_empty() { <p>"No workarounds are in force under it now."</p> }
        for member in @members {
          <label class="choice">
            <input
              type="checkbox"
              checked={not @still_needed.has(member.id)}
              on.change={
                if checked {
                  _ = @still_needed.swap_remove(member.id)
                } else {
                  _ = @still_needed.add(member.id)
                }
              }
            />
            <span class="what">
              <span><span class="tag">{member.tag}</span>" {member.defect}"</span>
              <small>{member.task}</small>
              <small>{member.timing.summary()}</small>
            </span>
          </label>
        }
      </fieldset>
      <Field label="Note (optional)" name="note" autocomplete="off"/>
      view footer() {
        <DeliberateFooter confirm="End the ticked ones" on.cancel={on.close()}/>
      }
    </TimedForm>
  </AlertDialog>
}

// The foot of a form that can't be undone, which only a press on its own button sends. Enter in a
// field presses a form's first submit button, so that's one that does nothing. It isn't disabled,
// since Chromium would then go on to the next.
view DeliberateFooter(confirm: Str, on.cancel) {
  <footer>
    <button hidden on.click={event.prevent_default()}>"Do nothing"</button>
    <button type="button" on.click={on.cancel()}>"Cancel"</button>
    <button class="primary">{confirm}</button>
  </footer>
}
