// The top of the ranking, under the shift list.
import ../../share/wording
import ../../src/repairs { Repairs }
import ./layout { TagLink, WorkOrderLink }

pub view BestRepairs(repairs: Repairs) {
  if repairs.waiting.is_empty() { return }
  <section class="stack" aria-label="Best repairs">
    <header>
      <h2>"Repairs that would give the most time back"</h2>
      <a href="/repairs">"See the whole ranking"</a>
    </header>
    <ol>
      for repair in repairs.waiting if repair.rank <= 3 {
        <li class="card">
          if repair.work_order is some(work_order) {
            <WorkOrderLink work_order={work_order}/>
          } else {
            <TagLink id={repair.workarounds[0].id} tag={repair.tag}/>
          }
          <strong>
            "{wording.per_shift(repair.seconds_a_week, repairs.shifts_a_week)} a shift"
          </strong>
          for member in repair.workarounds {
            <small>
              if repair.work_order is not none { <TagLink id={member.id} tag={member.tag}/>" " }
              {member.defect}
            </small>
          }
        </li>
      }
    </ol>
  </section>
}
