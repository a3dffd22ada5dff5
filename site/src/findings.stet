// Abnormal findings, which stay on the shift list so that the next crew sees them too.
import icons { Icon }
import ../../src/history { Entry }
import ./layout { TagLink }

const usually_shown = 3

pub view Findings(entries: List<Entry>) {
  var shows_all = false

  if entries.is_empty() { return }
  <aside class="findings" aria-label="Abnormal findings">
    <h2><Icon name={icons.triangle_alert}/>"Reported abnormal on this shift or the last"</h2>
    <ul>
      for entry in entries if @shows_all or entry.position < usually_shown {
        <li>
          <TagLink id={entry.id} tag={entry.tag}/>
          " {entry.note} "
          <small>"{entry.time}, {entry.who}"</small>
        </li>
      }
    </ul>
    if entries.size > usually_shown and not @shows_all {
      <button class="link" on.click={@shows_all = true}>"Show all {entries.size}"</button>
    }
  </aside>
}
