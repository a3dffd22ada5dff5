// Where someone says how long ago a check was done, or a workaround ended.
import calls { CallError }
import ../../share/timing { too_long_ago }
import ../../src/checks { MinutesAgo }
import ./layout { Field }
import ./station_clock { Instant }

// The press that an entry's minutes count back from. `typed` is none if they weren't valid, and
// `at` is if the page hadn't yet had the server's time.
pub type Press { typed: MinutesAgo?, instant: Instant, at: Moment? }

fn Press.known_time(self) -> Moment? { @at else (try station_clock.now()) - @instant.age() }

pub fn Press.time(self) -> Moment { @known_time() else fail calls.refusal(:unreachable) }

// What would have to be typed now, to give the same minute.
fn Press.minutes_now(self) -> Int? {
  passed = (try station_clock.now()).round_down(1m) - (try @known_time()).round_down(1m)
  (try @typed) + passed / 1m
}

// The next press starts afresh after `typed` or `sent`. When the page itself refuses a form, no
// `catch` runs, so it's left as `sent`. Only `held_up` counts up.
type Stage = typed | sent(Press) | held_up(Press) | too_old(Press)

// `shown` may count up past the limit.
pub type Minutes { shown: Int? = 0, stage: Stage = :typed }

pub fn Minutes.new() -> Minutes { Minutes {} }

pub fn Minutes.valid(self) -> MinutesAgo? { MinutesAgo.of(try @shown) }

fn Minutes.held(self) -> Press? {
  if @stage is :held_up(press) | :too_old(press) { press } else { none }
}

// What was typed, if the field has counted on from it.
fn Minutes.counted_from(self) -> MinutesAgo? {
  typed = try @held()?.typed
  if typed == @shown { none } else { typed }
}

pub fn Minutes.press(edit self) -> Press {
  press = @held() else Press { typed: @valid(), instant: Instant.now(), at: station_clock.now() }
  @stage = :sent(press)
  press
}

// Makes the next press another try at the last one, unless a number has been typed since.
pub fn Minutes.hold(edit self) {
  if copy @stage is :sent(press) and press.typed is not none { @stage = :held_up(press) }
}

// An ending that didn't get through is held, and one that's refused starts afresh. But one that has
// grown too old stays so, or the next press could save it as a later time.
pub fn Minutes.hold_unless_refused(edit self, error: CallError) {
  if error.kind is not :invalid | :forbidden | :not_found {
    @hold()
  } else if error.code == too_long_ago and copy @stage is :sent(press) {
    // The field is behind if the device has just woken.
    if @valid() is not none { @shown = press.minutes_now() }
    @stage = :too_old(press)
  }
}

// Each try sends the minutes that were typed. Once the field has counted on from those, a hidden
// one takes its place in the form.
pub view MinutesAgoField(label: Str, edit minutes: Minutes) {
  live counted_from = @minutes.counted_from()

  task count_up {
    loop {
      await until @minutes.stage is :held_up(_)
      if @minutes.held()?.minutes_now() is some(count) { @minutes.shown = count }
      await sleep(1s)
    }
  }

  <Field
    label={label}
    name={if @counted_from is none { "minutes_ago" }}
    inputmode="numeric"
    required
    value={edit @minutes.shown}
    on.input={@minutes.stage = :typed}
  />
  if @counted_from is some(typed) { <input type="hidden" name="minutes_ago" value="{typed}"/> }
}
