// Who may see and do what. Queries get their rows from these functions, and nothing else tests who
// the caller is.
part of state

// ## Doing

pub table Action | refusal: Str {
  log            | "Only an operator or a supervisor can log a check."
  record         | "Only a supervisor can record a workaround."
  revise         | "Only a supervisor can edit a workaround."
  end            | "Only a supervisor can end a workaround."
  plan           | "Only a supervisor can change a repair's plan."
  set_up         | "Only a supervisor can change the station's settings."
  manage_people  | "Only a supervisor can manage people."
}

table may(role: Role, action: Action) -> Bool {
  :supervisor | _    => true
  :operator   | :log => true
  _           | _    => false
}

fn permit(tx: Tx, action: Action) {
  if not may(roles.with_rank(tx.role), action) { fail calls.forbidden(action.refusal) }
}

// The caller, in the present minute. The app keeps time to the minute, so that a due time is
// exactly what the screen shows.
fn signature(tx: Tx) -> Signature { Signature { user_id: tx.user_id, at: tx.now.round_down(1m) } }

fn may_strike(user_id: Str, rank: Int, check: Check, now: Moment) -> Bool {
  Report { logged, finding, .. } = check.report
  is_recent = now.round_down(1m) - logged.at <= 12h
  match roles.with_rank(rank) {
    :supervisor => true
    :operator => logged.user_id == user_id and is_recent and not finding.is_abnormal
    :viewer => false
  }
}

// The page asks this, so that it offers only what the server would allow.
pub fn allowed_actions(user: User) -> List<Action> {
  Action.all.filter(action => may(roles.with_rank(user.role), action))
}

// ## Seeing
// Everyone who is signed in may read all of these rows. Each function takes a User, which only a
// session can supply, so a query that's open to visitors has no way to reach them.

pub fn State.settings(self, _user: User) -> Station { @station }

pub fn State.all_workarounds(self, _user: User) -> List<(Int, Workaround)> {
  claim result == @saved_workarounds()

  @workarounds.all().to_list()
}

pub fn State.workaround(self, _user: User, id: Int) -> Workaround { @find_workaround(id) }

pub fn State.progress(self, _user: User, id: Int) -> Progress {
  claim succeeds == (@saved_workaround(id) is not none)
  claim if succeeds and @saved_workaround(id) is some(workaround) {
    result.next_due == @due_time(id, workaround) and result.next_number == @listed_number(id)
  }

  @progress_of(id, @find_workaround(id))
}

pub fn State.workarounds_in_force(self, user: User) -> List<(Int, Workaround)> {
  claim result == @saved_in_force()
  claim every row in result { @saved_workaround(row.0) == row.1 }

  @all_workarounds(user).filter(((_, workaround)) => workaround.ending is none)
}

pub fn State.workarounds_under(self, _user: User, work_order: Str) -> List<(Int, Workaround)> {
  order_key = rows.order_key(work_order) else return []
  @in_force_under(order_key)
}

pub fn State.lineup(self, _user: User, work_order: Str) -> Lineup {
  @lineup_of(find_order_key(work_order))
}

pub fn State.planning(self, _user: User, work_order: Str) -> Planning {
  order_key = rows.order_key(work_order) else return Planning {}
  @planning_of(order_key)
}

// The earliest is first.
pub fn State.replannings_of(self, _user: User, work_order: Str) -> List<Replanning> {
  @replannings.all().under(find_order_key(work_order)).values()
}

// Each comes with its workaround's number and its position, and the earliest is first.
pub fn State.checks_done(
  self,
  _user: User,
  from: Moment,
  until: Moment,
) -> List<((Int, Int), Check)> {
  claim is_permutation(result, @saved_checks().filter(row => from <= row.1.report.done_at < until))

  found = @checks.all_by(it => it.done_at).from(from).before(until).to_list()

  // The store doesn't claim that an index gives each row just once, so that's tested here.
  if not is_ascending(found) { panic("the index gave a check twice, or out of order") }

  spec wanted = @saved_checks().filter(row => from <= row.1.report.done_at < until)
  prove every row in found {
    @checks.row(row.0) == row.1 and from <= row.1.report.done_at < until
  }

  prove every key: (Int, Int) {
    if @checks.row(key) is some(check) and from <= check.report.done_at < until {
      any row in found { row.0 == key }
    }
  }

  prove every row in wanted { found.has(row) }
  prove every row in found { wanted.has(row) }
  prove wanted.all_distinct(row => row)
  proof same_members(found, wanted)
  found
}

fn is_ascending(found: [((Int, Int), Check)]) -> Bool {
  claim if result { found.all_distinct(row => row) }

  for i in 1..found.size {
    invariant every j in 0..i {
      every k in 0..j { place_in_index(found[k]) < place_in_index(found[j]) }
    }

    if place_in_index(found[i - 1]) >= place_in_index(found[i]) { return false }
  }

  true
}

fn place_in_index(row: ((Int, Int), Check)) -> (Moment, Int, Int) {
  (row.1.report.done_at, row.0.0, row.0.1)
}

pub fn State.remarks_made(self, _user: User, from: Moment, until: Moment) -> List<(Int, Remark)> {
  @remarks.all_by(it => it.done_at).from(from).before(until).map(row => (row.key().0, row.value()))
}

pub fn State.rewordings_made(
  self,
  _user: User,
  from: Moment,
  until: Moment,
) -> List<(Int, Rewording)> {
  made = @rewordings.all_by(it => it.made_at).from(from).before(until)
  made.map(row => (row.key().0, row.value()))
}

pub fn State.last_done_before(self, _user: User, id: Int, until: Moment) -> Moment? {
  earlier = @checks.all_by(it => it.workaround_and_time).under(id).before((id, until))
  earlier.reversed().limit(1).values().first()?.report.done_at
}

pub fn State.check_repeated(self, _user: User, id: Int, number: Int, done_at: Moment) -> Check? {
  @repeated_by(id, @find_workaround(id), number, done_at)
}

pub fn State.minutes_spent(self, _user: User, id: Int) -> Int {
  @checks.sum_by(it => it.minutes, id)
}

// The one that was done earliest is first.
pub fn State.checks_of(self, _user: User, id: Int) -> List<Check> {
  var checks = @checks.all().under(id).values()
  checks.sort_by(check => check.report.done_at)
  checks
}

pub fn State.remarks_of(self, _user: User, id: Int) -> List<Remark> {
  @remarks.all().under(id).values()
}

pub fn State.rewordings_of(self, _user: User, id: Int) -> List<Rewording> {
  @rewordings.all().under(id).values()
}

// Returns the serial of the check that was logged last, if this user may strike it out.
pub fn State.strikable_check(self, user: User, id: Int, now: Moment) -> Text? {
  claim if succeeds { result == @serial_to_strike(id, user.id, user.role, now) }

  is_in_force = @workaround(user, id).ending is none
  check = @last_logged(id) else return none
  if is_in_force and may_strike(user.id, user.role, check, now) { check.serial } else { none }
}
