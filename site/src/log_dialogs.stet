// Where an operator logs a check, or adds a note that doesn't count as one.
import widgets/dialog { AlertDialog }
import widgets/toasts
import ../../src/board { Due }
import ../../src/checks { Finding, MinutesAgo, Receipt }
import ./layout { Field }
import ./timed_form { timed_entry, TimedForm }
import ./undo

// `latest` is the same workaround as the list has it now, which is none if it has ended.
pub view LogDialog(check: Due, latest: Due?, on.close) {
  live entry = timed_entry(after_refusal: :keep_first_press)

  fn log(finding: Finding, minutes_ago: MinutesAgo) {
    receipt = await @entry.send(
      pressed_at => await Server.checks.log(
        check.id, check.number, finding, minutes_ago, pressed_at,
      )
    )
    announce(check.id, check.tag, receipt)
    await on.close()
  }

  <AlertDialog class="entry" role="dialog" aria-label="Log a check" on.close={on.close()}>
    // allow(unchecked-edit): it only adds an entry, and its minutes start from 0
    <TimedForm
      entry={@entry}
      record="{check.id}/{check.number}"
      minutes_label="Minutes since you did it"
      on.submit={await log(form)}
    >
      <hgroup>
        <h2>"Log the check on "<span class="tag">{check.tag}</span></h2>
        <p>{check.task}</p>
      </hgroup>
      if latest is some(listed) {
        if @entry.minutes_ago is some(minutes_ago) {
          <Caution number={check.number} listed={listed} minutes_ago={minutes_ago}/>
        }
      } else {
        <p class="alert warning">
          "A supervisor has just ended this workaround. If you found something wrong, tell them."
        </p>
      }
      <FindingFields label="Reading or note (optional)"/>
      view footer() {
        <footer>
          <button type="button" on.click={on.close()}>"Cancel"</button>
          <button class="primary">"Log it"</button>
        </footer>
      }
    </TimedForm>
  </AlertDialog>
}

// `number` is the one that the dialog was opened with.
view Caution(number: Int, listed: Due, minutes_ago: MinutesAgo) {
  live outlook = Server.board.outlook(listed.id, number, minutes_ago)

  last = listed.last else return

  match @outlook {
    some(:repeat(other)) if other.number >= number => <p class="alert warning">
      "{other.done_by} has just logged this check. If you log it too, what you found is kept, and the check counts once."
    </p>
    some(:repeat(other)) => <p class="alert warning">
      "This would repeat {other.done_by}'s check of {other.done_at}, which counts once. What you found is kept. If yours was a different check, say how long ago you did it."
    </p>
    some(:out_of_order) => <p class="alert">
      "This was done before {last.done_by}'s check of {last.done_at}. It counts, and the next is still due {listed.due_at}."
    </p>
    some(:moves_clock) if listed.urgency is :later | :just_done => <p class="alert">
      "{last.done_by} did this at {last.done_at}, and it isn't due until {listed.due_at}. Doing it early restarts its clock."
    </p>
    else => {}
  }
}

action announce(id: Int, tag: Text, receipt: Receipt) {
  if not receipt.is_counted {
    toasts.show(
      "{receipt.done_by} had already logged {tag}, so it counts once. Your entry is kept. Next due {receipt.next_due}.",
      duration: 15s,
    )
    return
  }

  logged = "{tag} is logged. Next due {receipt.next_due}."
  if receipt.may_undo {
    undo.offer(id, receipt.serial, logged)
  } else {
    toasts.show(logged, kind: :success)
  }
}

pub view NoteDialog(id: Int, tag: Str, on.close) {
  <AlertDialog class="entry" role="dialog" aria-label="Add a note" on.close={on.close()}>
    <form
      key={id}
      on.submit={
        await Server.checks.add_note(id, form)
        toasts.show("Your note is saved.", kind: :success)
        await on.close()
      }
    >
      <hgroup>
        <h2>"Add a note on "<span class="tag">{tag}</span></h2>
        <p>"A note doesn't count as a check, or change when the next is due."</p>
      </hgroup>
      <FindingFields label="Note"/>
      <footer>
        <button type="button" on.click={on.close()}>"Cancel"</button>
        <button class="primary">"Save note"</button>
      </footer>
    </form>
  </AlertDialog>
}

view FindingFields(label: Str) {
  <fieldset name="finding" class="stack bare">
    <Field label={label} name="note" autocomplete="off" autofocus/>
    <label><input type="checkbox" name="is_abnormal"/>"Something was abnormal"</label>
  </fieldset>
}
