// The server's time, as the page reckons it. The device's clocks only say how long it's been since
// the server last gave the time, so it doesn't matter what they're set to.
import ../../src/presses

// A moment on the device.
pub type Instant { wall: Moment, steady: MonotonicTime }

pub fn Instant.now() -> Instant { Instant { wall: Clock.now(), steady: Clock.monotonic() } }

// The steady clock may stop while the device sleeps, and the wall clock may be put back.
pub fn Instant.age(self) -> Duration { max(Clock.now() - @wall, Clock.monotonic() - @steady) }

data Reading { time: Moment, taken: Instant }

var last: Reading? = none

// This is none until the server has first answered.
pub fn now() -> Moment? { @last.map(reading => reading.time + reading.taken.age()) }

pub view FollowStationClock() {
  task follow {
    loop {
      await take_reading() catch _ {}  // The last one serves until the network is back.
      await sleep(if @last is none { 1s } else { 10s })
    }
  }
}

// The server read its clock at some point between the question and the answer. That may be a long
// while, as when the device fell asleep, so the reckoning is only moved as far as it's shown to be
// wrong.
fn take_reading() {
  asked = Instant.now()
  earliest = await Server.presses.time()
  latest = earliest + asked.age()
  @last = Reading { time: max(earliest, min(now() else latest, latest)), taken: Instant.now() }
}
