// How servings begin and end.
import error
import server/saved_state { Tx }
import ./course { Position }
import ./plate { Ending, Outcome, Plate, Serving, Track }
import ./state { State }

// Puts a new serving on the belt. If its tag still has an earlier one, that ends.
pub fn begin(edit state: State, tag: Str, serving: Serving, belt: Str, position: Position) {
  if not state.dishes.has(serving.dish) {
    fail error.bad_request("The manager hasn't set a limit for that dish.", code: "unknown_dish")
  }

  course = state.belts.get(belt)?.course()
    else fail error.bad_request("There's no such belt.", code: "unknown_belt")
  if not course.is_open(position) {
    fail error.conflict("That position isn't on the open part of the belt.", code: "not_open")
  }

  was_missing = state.plates.get(tag)?.track.presence is some(:presumed_taken(_))
  take_off(edit state, tag, if was_missing { :presumed_taken } else { :replaced }, serving.made_at)
  if state.endings.has(serving.id) { panic("a serving's id is never used again") }
  track = Track { belt, position, as_of: serving.made_at, seen_at: serving.made_at }
  state.plates.insert(tag, Plate { serving, track })
}

// This goes by the serving's id, so that a late request can't end the next serving on its tag.
pub fn end(edit state: State, id: Str, outcome: Outcome, now: Moment) {
  if state.endings.has(id) {
    fail error.conflict("That serving has already ended.", code: "already_ended")
  }

  (tag, _) = error.found(state.plates.find(it => it.serving, id))
  take_off(edit state, tag, outcome, now)
}

// The step for a plate that has been presumed taken for too long to come back.
pub fn give_up(edit state: State, edit tx: Tx, tag: Str) {
  take_off(edit state, tag, :presumed_taken, tx.now)
}

pub fn remove_stray(edit state: State, tag: Str) {
  if error.found(state.plates.get(tag)).serving is not none {
    fail error.conflict("That tag has a serving.", code: "not_a_stray")
  }

  state.plates.remove(tag)
}

// Stops tracking the tag's plate, and ends its serving if it has one.
fn take_off(edit state: State, tag: Str, outcome: Outcome, now: Moment) {
  plate = state.plates.get(tag) else return
  state.plates.remove(tag)
  if plate.serving is some(serving) {
    state.endings.insert(serving.id, Ending { serving, tag, outcome, ended_at: now })
  }
}
