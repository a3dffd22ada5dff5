// The shift drawn as a line, with a dot for each check that's done and a ring for each to come.
import ../../src/board { Axis, Due }

fn percent(axis: Axis, offset: Int) -> F64 { (100.0 * F64(offset) / F64(axis.length)).round_to(1) }

pub view Ruler(axis: Axis) {
  <div class="ruler" aria-hidden="true">
    for tick in axis.ticks key tick.offset {
      <span style.left="{percent(axis, tick.offset)}%">{tick.time}</span>
    }
  </div>
}

pub view Track(axis: Axis, check: Due) {
  live done = check.marks.count(mark => mark.is_done)

  <div
    class="track"
    role="img"
    aria-label="This shift: {@done} done, {check.marks.size - @done} to do"
  >
    <span class="past" style.width="{percent(axis, axis.now)}%"></span>
    for tick in axis.ticks key tick.offset {
      <span class="tick" style.left="{percent(axis, tick.offset)}%"></span>
    }
    if check.urgency is :overdue {
      // A check may have been overdue since before this shift.
      since = max(0, axis.now + check.minutes_left)
      <span
        class="delay"
        style.left="{percent(axis, since)}%"
        style.width="{percent(axis, axis.now - since)}%"
      ></span>
    }
    for i, mark in check.marks key i {
      <span
        class="mark"
        class.done={mark.is_done}
        style.left="{percent(axis, mark.offset)}%"
        data-tip="{if mark.is_done { "Done" } else { "Expected" }} at {mark.time}"
      ></span>
    }
  </div>
}

pub view Legend() {
  <p class="legend wide-only" aria-hidden="true">
    <span><i class="mark done"></i>"Done"</span>
    <span><i class="mark"></i>"Expected, if each is done on time"</span>
    <span><i class="delay"></i>"Overdue"</span>
  </p>
}
