// A check or an ending may arrive long after its button was pressed, and its minutes count back
// from that press.
import calls
import server/backend { Now, User }
import ../share/timing { too_long_ago }
import ./rows { MinutesAgo }

// The page asks this now and then, so that it can time a press while the network is down.
export query time(_user: User, now: Now) -> Moment { now }

// The minute that was given. A press can't come after its arrival, so that's used if the page's
// reckoning is later, or if the caller has none.
pub spec fn minute_given(now: Moment, pressed_at: Moment?, typed: MinutesAgo) -> Moment {
  if pressed_at is some(at) and at < now {
    at.round_down(1m) - 1m * typed
  } else {
    now.round_down(1m) - 1m * typed
  }
}

// How long before `now` that minute was.
pub fn minutes_ago(now: Now, pressed_at: Moment?, typed: MinutesAgo) -> MinutesAgo {
  spec given = minute_given(now, pressed_at, typed)
  claim succeeds == (now.round_down(1m) - given <= 12h)
  claim if succeeds { now.round_down(1m) - 1m * result == given }

  held_up = now.round_down(1m) - min(pressed_at else now, now).round_down(1m)
  MinutesAgo.of(typed + held_up / 1m) else {
    message = "That time is now more than 12 hours ago, so nothing was saved."
    fail calls.invalid(message).with_code(too_long_ago)
  }
}
