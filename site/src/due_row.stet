// One workaround's line on the shift list.
import ../../share/wording
import ../../src/board { Axis, Due, LastCheck, Urgency }
import ./layout { PastItsDate, TagLink }
import ./track { Track }

table button_label(urgency: Urgency) -> Str {
  :overdue or :due => "Log check"
  :later           => "Log early"
  :just_done       => "Log forgotten"
}

pub view DueRow(check: Due, axis: Axis, may_log: Bool, on.log, on.note) {
  <li class="due-row is-{check.urgency.name}">
    <div class="when">
      <strong>{check.due_at}</strong>
      <span>{wording.countdown(check.minutes_left)}</span>
    </div>
    <div class="what">
      <p><TagLink id={check.id} tag={check.tag}/>" "{check.task}</p>
      <small>
        {check.timing}
        if not check.location.is_blank() { " · {check.location}" }
      </small>
      if check.planned is some(planned) {
        <small class="planned">
          "Repair planned for {planned.text}"
          if planned.is_past { " "<PastItsDate/> }
        </small>
      }
      <LastDone last={check.last}/>
    </div>
    <div class="timeline"><Track axis={axis} check={check}/></div>
    if may_log {
      label = button_label(check.urgency)
      <div class="choices">
        if check.urgency is :just_done {
          <button aria-label="Add note: {check.tag}" on.click={on.note()}>"Add note"</button>
        }
        <button
          class.primary={check.urgency is :overdue | :due}
          class.link={check.urgency is :just_done}
          aria-label="{label}: {check.tag}"
          on.click={on.log()}
        >
          {label}
        </button>
      </div>
    }
  </li>
}

view LastDone(last: LastCheck?) {
  <small class="last">
    if last is some(done) {
      "Last done {done.done_at} by {done.done_by}"
      if done.is_abnormal { " "<span class="badge danger">"Abnormal"</span> }
      if not done.note.is_blank() { " “{done.note}”" }
    } else {
      "Not done yet"
    }
  </small>
}
