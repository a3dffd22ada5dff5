// A form in which someone says how long ago a check was done, or a workaround ended. Those minutes
// count back from the first press, however often the entry has to be sent. A dialog does three
// things, and the rest is done here:
// 1. It declares a `timed_entry`.
// 2. It draws a `TimedForm` for that, which has the minutes' field and notes each press.
// 3. It makes its call inside the entry's `send`, which gives it `pressed_at` and sees how it went.
//
// The mutation hands `minutes_ago` and `pressed_at` on to `presses.minutes_ago`.
import calls { CallError }
import ../../share/timing { too_long_ago }
import ../../src/checks { MinutesAgo }
import ./layout { Field }
import ./station_clock { Instant }

// The press that an entry's minutes count back from. `typed` is none if they weren't valid, and
// `at` is if the page hadn't yet had the server's time.
type Press { typed: MinutesAgo?, instant: Instant, at: Moment? }

fn Press.time(self) -> Moment? { @at else (try station_clock.now()) - @instant.age() }

// What would have to be typed now, to give the same minute.
fn Press.minutes_now(self) -> Int? {
  passed = (try station_clock.now()).round_down(1m) - (try @time()).round_down(1m)
  (try @typed) + passed / 1m
}

// A check was done when it was, even if it's refused, so it keeps its first press. An ending may be
// refused for its time, so its supervisor starts afresh.
pub type AfterRefusal = keep_first_press | start_afresh

// How an entry moves. Typing in its minutes always takes it back to `typed`.
//
//     Stage          It gets there when                   The minutes   The next press
//     typed          the dialog opens                     stay          starts afresh
//     sent           the button is pressed                stay          starts afresh
//     held_up        the call doesn't get through         count up      tries the same minute
//     too_long_ago   it's refused as over 12 hours old    stay          tries the same minute
//
// Each press makes it `sent` again, and any other refusal, by the page or the server, leaves it
// there. An entry that keeps its first press goes straight on to `held_up`, and stays there
// whatever the answer. Minutes that aren't valid are never held up.
type Stage = typed | sent(Press) | held_up(Press) | too_long_ago(Press)

pub helper timed_entry(after_refusal: AfterRefusal) {
  // This may count up past the limit.
  pub var shown: Int? = 0
  var stage = Stage.typed

  pub live minutes_ago: MinutesAgo? = MinutesAgo.of(try @shown)
  live held: Press? = if @stage is :held_up(press) | :too_long_ago(press) { press } else { none }

  // What was typed, if the field has counted on from it.
  pub live counted_from: MinutesAgo? = if @held?.typed == @shown { none } else { @held?.typed }

  // This comes before the form is read, since nothing runs after the page has refused a form.
  pub fn press() {
    pressed = @held
      else Press { typed: @minutes_ago, instant: Instant.now(), at: station_clock.now() }
    @stage = :sent(pressed)
    if after_refusal is :keep_first_press { hold() }
  }

  // Makes one try. `call` is given the time that the minutes count back from.
  pub fn send<T>(call: fn(Moment) -> T fails CallError) -> T {
    :sent(pressed) | :held_up(pressed) = copy @stage else panic("only a TimedForm sends an entry")
    await call(pressed.time() else fail calls.refusal(:unreachable)) catch error {
      if error.kind is not :invalid | :forbidden | :not_found {
        hold()
      } else if error.code == too_long_ago {
        stop_counting()
      }

      fail error
    }
  }

  // This and the next only move it on from `sent`, so a number that has been typed since is kept.
  fn hold() {
    if copy @stage is :sent(press) and press.typed is not none { @stage = :held_up(press) }
  }

  // Its press is kept, or the next one could save it as a later time.
  fn stop_counting() {
    :sent(press) = copy @stage else return

    // The field is behind if the device has just woken.
    if @minutes_ago is not none { @shown = press.minutes_now() }
    @stage = :too_long_ago(press)
  }

  pub fn retype(minutes: Int?) { (@shown, @stage) = (minutes, :typed) }

  task count_up {
    loop {
      await until @stage is :held_up(_)
      if @held?.minutes_now() is some(count) { @shown = count }
      await sleep(1s)
    }
  }
}

// `record` says what the form is about. The minutes go between `children` and `footer`.
pub view TimedForm(
  entry: timed_entry,
  record: Text,
  minutes_label: Str,
  children: view(),
  footer: view(),
  ...form,
) {
  <form key={record} on.submit={entry.press()} ...>
    children()
    <MinutesAgoField label={minutes_label} entry={entry}/>
    footer()
  </form>
}

// Each try sends the minutes that were typed. Once the field has counted on from those, a hidden
// one takes its place in the form.
view MinutesAgoField(label: Str, entry: timed_entry) {
  // A field can't be tied to a helper's var, so it's tied to this copy.
  var minutes = entry.shown

  task follow_the_entry {
    restart on entry.shown

    @minutes = entry.shown
  }

  <Field
    label={label}
    name={if entry.counted_from is none { "minutes_ago" }}
    inputmode="numeric"
    required
    value={edit @minutes}
    on.input={entry.retype(@minutes)}
  />
  if entry.counted_from is some(typed) { <input type="hidden" name="minutes_ago" value="{typed}"/> }
}
