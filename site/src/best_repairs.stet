// The top of the ranking, under the shift list.
import ../../src/repairs { Member, Repairs }
import ./layout { WorkOrderLink }
import ./repairs_screen { per_shift }

pub view BestRepairs(repairs: Repairs) {
  if repairs.waiting.is_empty() { return }
  <section class="stack" aria-label="Best repairs">
    <header>
      <h2>"Repairs that would give the most time back"</h2>
      <a href="/repairs">"See the whole ranking"</a>
    </header>
    <ol>
      for repair in repairs.waiting if repair.rank <= 3 {
        <li class="card">
          if repair.work_order is some(work_order) {
            <WorkOrderLink work_order={work_order}/>
          } else {
            <TagLink member={repair.workarounds[0]}/>
          }
          <strong>"{per_shift(repairs, repair.seconds_a_week)} a shift"</strong>
          for member in repair.workarounds {
            <small>
              if repair.work_order is not none { <TagLink member={member}/>" " }
              {member.defect}
            </small>
          }
        </li>
      }
    </ol>
  </section>
}

view TagLink(member: Member) {
  <a class="tag" href="/workarounds/{member.id}">{member.tag}</a>
}
