// Where someone says how long ago a check was done, or a workaround ended.
import ../../src/checks { MinutesAgo }
import ./layout { Field }

// The server counts these minutes back from when the entry arrives. So once someone has tried to
// send it, they go on counting up, and a later try still gives the same time.
pub view MinutesAgoField(label: Str, edit minutes_ago: MinutesAgo?, is_counting: Bool) {
  task count_up {
    run while is_counting

    var counted_to = Clock.monotonic()
    loop {
      await sleep(counted_to + 1m - Clock.monotonic())
      passed = (Clock.monotonic() - counted_to) / 1m
      counted_to += 1m * passed
      if @minutes_ago is some(minutes) { @minutes_ago = MinutesAgo.of(minutes + passed) }
    }
  }

  <Field label={label} name="minutes_ago" inputmode="numeric" required value={edit @minutes_ago}/>
}
