// The top of the ranking, under the shift list.
import ../../src/repairs { Repairs }
import ./repairs_screen { per_shift }

pub view BestRepairs(repairs: Repairs) {
  if repairs.waiting.is_empty() { return }
  <section class="stack" aria-label="Best repairs">
    <header>
      <h2>"Repairs that would give the most time back"</h2>
      <a href="/repairs">"See the whole ranking"</a>
    </header>
    <ol>
      for repair in repairs.waiting if repair.rank <= 3 {
        <li class="card">
          <a class="tag" href="/workarounds/{repair.id}">{repair.tag}</a>
          <strong>"{per_shift(repairs, repair.seconds_a_week)} a shift"</strong>
          <small>{repair.defect}</small>
        </li>
      }
    </ol>
  </section>
}
