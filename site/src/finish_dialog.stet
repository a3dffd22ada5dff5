// Where a supervisor marks a repair as done.
import calls
import widgets/dialog { AlertDialog }
import widgets/toasts
import ../../src/work_orders { Label, Overview }
import ./layout { DeliberateFooter, Field }
import ./minutes_ago_field { Minutes, MinutesAgoField }

// The list follows other people's changes, and the next press after one is stopped.
pub view FinishDialog(work_order: Label, overview: Overview, on.close) {
  live decision = calls.deciding_on(overview.lineup)
  live members = overview.repair?.workarounds else []
  var still_needed = Set<Int>()
  var minutes = Minutes()

  <AlertDialog class="entry" role="dialog" aria-label="Mark repaired" on.close={on.close()}>
    <form
      key={work_order}
      on.submit={
        ticked = @members.map(member => member.id).filter(id => not @still_needed.has(id))
        press = @minutes.press()
        await Server.work_orders.finish(
          work_order,
          @decision.seen,
          ticked,
          form,
          pressed_at: press.time(),
        ) catch e {
          @minutes.hold_unless_refused(e)
          fail e
        }

        toasts.show("Ended {ticked.size.with_noun("workaround", "workarounds")}.", kind: :success)
        await on.close()
      }
    >
      <hgroup>
        <h2>"Mark "<span class="tag">{overview.work_order}</span>" repaired?"</h2>
        <p>
          "Operators will stop doing the ticked checks, which can't be undone. Untick any that are still needed."
        </p>
      </hgroup>
      <fieldset class="stack bare" aria-label="Workarounds to end">
        if @members.is_empty() { <p>"No workarounds are in force under it now."</p> }
        for member in @members {
          <label class="choice">
            <input
              type="checkbox"
              checked={not @still_needed.has(member.id)}
              on.change={
                if checked {
                  _ = @still_needed.swap_remove(member.id)
                } else {
                  _ = @still_needed.add(member.id)
                }
              }
            />
            <span class="what">
              <span><span class="tag">{member.tag}</span>" {member.defect}"</span>
              <small>{member.task}</small>
              <small>{member.timing.summary()}</small>
            </span>
          </label>
        }
      </fieldset>
      <Field label="Note (optional)" name="note" autocomplete="off"/>
      <MinutesAgoField label="Minutes since it ended" minutes={edit @minutes}/>
      <DeliberateFooter confirm="End the ticked ones" on.cancel={on.close()}/>
    </form>
  </AlertDialog>
}
