// One workaround: what it is, what it has cost, and all that has been logged on it.
import icons { Icon }
import extra/data_table { Query }
import ../../share/wording
import ../../src/account
import ../../src/workarounds { Overview }
import ./ending_dialogs { EndDialog }
import ./history_table { HistoryTable }
import ./layout { Shell, Stat, WorkOrderLink }
import ./log_dialogs { NoteDialog }
import ../../src/history

type Asking = nothing | note | end

view WorkaroundScreen(
  id: Int,
  edit page: Int = 1,
  edit page_size: Int = 25,
) at "/workarounds/{id}" in Shell {
  live me = await Server.account.me()
  live overview = await Server.workarounds.one(id)
  live history = await Server.history.of(id, Query { page: @page, page_size: @page_size })
  live strikable = await Server.history.strikable(id)
  live details = @overview.details
  var asking = Asking.nothing

  <title>{@details.tag}</title>
  <header>
    <hgroup>
      <h1 class="tag">{@details.tag}</h1>
      <p>{@details.defect}</p>
    </hgroup>
    if @overview.standing is :in_force(..) {
      if @me.allowed.has(:log) { <button on.click={@asking = :note}>"Add note"</button> }
      if @me.allowed.has(:revise) { <a class="button" href="/workarounds/{id}/edit">"Edit"</a> }
      if @me.allowed.has(:end) {
        <button class="primary" on.click={@asking = :end}>
          <Icon name={icons.wrench}/>"End workaround"
        </button>
      }
    }
  </header>
  <Figures overview={@overview}/>
  <Facts overview={@overview}/>
  <HistoryTable
    history={@history}
    strikable={@strikable}
    query={Query { page: @page, page_size: @page_size }}
    on.query={(@page, @page_size) = (value.page, value.page_size)}
  />
  match @asking {
    :nothing => {}
    :note => <NoteDialog id={id} tag={@details.tag} on.close={@asking = :nothing}/>
    :end => <EndDialog id={id} details={@details} on.close={@asking = :nothing}/>
  }
}

view Figures(overview: Overview) {
  timing = overview.details.timing

  <dl class="stats">
    match overview.standing {
      :in_force(due_at, minutes_left) => {
        <Stat label="Next due" value={due_at}>
          <span class.danger={minutes_left < 0}>{wording.countdown(minutes_left)}</span>
        </Stat>
      }
      :ended(ending) => <Stat label="Status" value={ending.reason.title}>{ending.signed}</Stat>
    }
    <Stat
      label={
        if overview.standing is :ended(_) {
          "No longer needed each week"
        } else if overview.repair is not none {
          "Its own weekly saving"
        } else {
          "A repair would free each week"
        }
      }
      value={wording.seconds(timing.seconds_a_week())}
    >
      {timing.summary()}
    </Stat>
    if overview.repair is some(repair) {
      <Stat label="The whole repair frees" value={wording.seconds(repair.seconds_a_week)}>
        "a week, by ending {repair.workaround_count.with_noun("workaround", "workarounds")}"
      </Stat>
    }
    <Stat label="Spent on it so far" value={wording.minutes(overview.minutes_spent)}>
      {wording.checks(overview.check_count)}
    </Stat>
  </dl>
}

view Facts(overview: Overview) {
  details = overview.details

  <dl class="card facts">
    <Fact label="Temporary check" text={details.task}/>
    <Fact label="Where" text={details.location}/>
    if overview.has_work_order {
      <div><dt>"Work order"</dt><dd><WorkOrderLink work_order={details.work_order}/></dd></div>
    }
    <Fact label="Recorded" text={overview.recorded}/>
    if overview.standing is :ended(ending) { <Fact label="Why it ended" text={ending.note}/> }
  </dl>
}

view Fact(label: Str, text: Str) {
  if not text.is_blank() { <div><dt>{label}</dt><dd>{text}</dd></div> }
}
