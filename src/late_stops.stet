// Stops that staff report afterwards, with the time when the belt really stopped.
import error
import ./belt { Belt, Motion }
import ./belt_changes { carried, change_belt }
import ./state { State }
import ./strays
import ./timeline { max_clock_lead }

const max_stop_delay = 30m

// Stops a belt from the time when it's said to have really stopped. A plate that has been placed
// since then stays put, as its estimate never runs backward. Strays that were forgotten since come
// back.
pub fn stop_belt_at(edit state: State, name: Str, claimed: Moment, now: Moment) {
  spec old_belt = (old state).belts.row(name)
  spec since = min(claimed.round_down(1ms), now)
  spec is_running = old_belt?.motion.is_running == true

  claim succeeds
    == (now - 30m <= since
      and claimed <= now + 5s
      and old_belt is some(was)
      and not (is_running and since < was.changed_at))
  claim if fails or not is_running { identical(state, old state) }

  // The belt is stopped from that time, and its plates go back to then. So may a stray that was
  // forgotten since.
  claim if succeeds and is_running and old_belt is some(was) {
    state.belts.row(name) is some(belt)
      and belt
        == Belt { ..was, motion: Motion { ..was.motion, is_running: false }, changed_at: since }
      and every tag: Text {
        state.plates.row(tag) == carried((old state).plates.row(tag), name, was, belt, since < now)
          or state.plates.row(tag)
            == carried(strays.recalled(old state, tag, name, since), name, was, belt, since < now)
      }
  }

  // These don't go by that rule. However long the belt stands, no estimate has any of its travel
  // since then, and no plate is off the lists for a miss since then.
  claim if succeeds
      and is_running
      and old_belt is some(was)
      and state.belts.row(name) is some(belt) {
    every tag: Text {
      if (old state).plates.row(tag)?.track is some(before) and before.belt == name {
        state.plates.row(tag)?.track is some(track)
          and not (track.presence is :presumed_taken(taken_at) and since < taken_at <= now)
          and every time: Moment {
            track.position_at(belt, time) == before.position_at(was, since)
          }
      }
    }
  }

  // Nothing that a serving's age or expiry goes by is changed.
  claim every tag: Text {
    state.plates.row(tag)?.serving == (old state).plates.row(tag)?.serving
  }

  claim identical(state.dishes, (old state).dishes) and state.timeline == (old state).timeline

  error.check(claimed <= now + max_clock_lead, "The stop is in the future.", code: "clock_ahead")
  at = min(claimed.round_down(1ms), now)
  error.check(now - at <= max_stop_delay, "The stop is over 30 minutes ago.", code: "too_old")
  was = error.found(state.belts.get(name))
  if not was.motion.is_running { return }

  // The belt's earlier motion isn't kept, so its plates can't be taken back any further.
  if at < was.changed_at {
    fail error.conflict("The belt has changed since that time.", code: "belt_changed")
  }

  // This never panics, since `State.rules` lets only a sound belt be stored. It's here for the
  // proof that a stop keeps that rule, which can't assume that the stored belt already did.
  if was.layout.flaw(was.motion.closed) is not none { panic("a stored belt is sound") }

  motion = Motion { ..was.motion, is_running: false }
  strays.recall(edit state, name, at)
  change_belt(edit state, name, Belt { ..was, motion, changed_at: at }, is_backdated: at < now)
}
