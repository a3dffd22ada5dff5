// The burden shift by shift, as columns that each open their own report.
import ../../share/wording
import ../../src/handover { ShiftLink, ShiftTotal }
import ./handover_screen { address_of }

pub view Trend(totals: List<ShiftTotal>, shown: ShiftLink) {
  live tallest = max(1, totals.map(total => total.done + total.to_come).max() else 0)
  live shown_index = totals.find_where(total => total.link == shown) else 0

  // A phone has room for only the half that has the shift that's open.
  half = max(1, totals.size / 2)

  <section class="stack" aria-label="Burden by shift">
    <h2>"Minutes of checks, shift by shift"</h2>
    <ol class="trend">
      for index, total in totals key total.link {
        <li class.wide-only={index / half != @shown_index / half}>
          <Column total={total} tallest={@tallest} is_shown={total.link == shown}/>
        </li>
      }
    </ol>
  </section>
}

view Column(total: ShiftTotal, tallest: Int, is_shown: Bool) {
  to_come = if total.to_come > 0 { " and {wording.minutes(total.to_come)} to come" } else { "" }
  summary = "{total.day}, {total.name} shift: {wording.minutes(total.done)} done{to_come}"

  <a
    href={address_of(total.link)}
    aria-label={summary}
    aria-current={if is_shown { "true" }}
    data-tip={summary}
  >
    <span class="plot">
      <span class="amount">{total.done + total.to_come}</span>
      if total.to_come > 0 {
        <span class="to-come" style.height="{80 * total.to_come / tallest}%"></span>
      }
      <span class="done" style.height="{80 * total.done / tallest}%"></span>
    </span>
    <span class="name">{total.name}</span>
    <span class="day">{total.day}</span>
  </a>
}
