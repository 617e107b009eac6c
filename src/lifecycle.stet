// How servings begin and end.
import error
import server/saved_state { Tx }
import ./course { Position }
import ./plate { Ending, Outcome, Plate, Serving, Track }
import ./reads
import ./state { State }

// Puts a new serving on the belt. If its tag still has an earlier one, that ends.
pub fn begin(edit state: State, tag: Str, serving: Serving, belt: Str, position: Position) {
  // Only an unknown dish or belt, or a position that isn't open, is refused. A tag in use isn't.
  claim succeeds
    == ((old state).dishes.row(serving.dish) is not none
      and (old state).belts.row(belt) is some(found)
      and found.course().is_open(position))

  // The tag carries the new serving, which inherits nothing from its last one.
  claim if succeeds {
    state.plates.row(tag) == Plate {
      serving,
      track: Track {
        belt,
        position,
        as_of: serving.made_at,
        seen_at: serving.made_at,
        presence: :seen,
        max_lag: 0,
      },
    }
  }

  claim if succeeds and (old state).plates.row(tag) is some(was) and was.serving is some(earlier) {
    earlier.id != serving.id
      and state.endings.row(earlier.id) == Ending {
        serving: earlier,
        tag,
        outcome: if was.track.presence is :presumed_taken(_) { :presumed_taken } else { :replaced },
        ended_at: serving.made_at,
      }
  }

  claim state.plates.differs_only_at((old state).plates, tag)

  if not state.dishes.has(serving.dish) {
    fail error.bad_request("The manager hasn't set a limit for that dish.", code: "unknown_dish")
  }

  course = state.belts.get(belt)?.course()
    else fail error.bad_request("There's no such belt.", code: "unknown_belt")
  if not course.is_open(position) {
    fail error.conflict("That position isn't on the open part of the belt.", code: "not_open")
  }

  was_missing = state.plates.get(tag)?.track.presence is some(:presumed_taken(_))
  take_off(edit state, tag, if was_missing { :presumed_taken } else { :replaced }, serving.made_at)
  if state.endings.has(serving.id) { panic("a serving's id is never used again") }
  track = Track { belt, position, as_of: serving.made_at, seen_at: serving.made_at }
  state.plates.insert(tag, Plate { serving, track })
  _ = state.gone_strays.update(tag, stray => stray.track = none)
}

// This goes by the serving's id, so that a late request can't end the next serving on its tag.
pub fn end(edit state: State, id: Str, outcome: Outcome, now: Moment) {
  // It ends that serving as it's told, and leaves every other plate alone.
  claim if succeeds {
    state.endings.row(id) is some(ending)
      and ending.outcome == outcome
      and ending.ended_at == now
      and (old state).plates.row(ending.tag)?.serving?.id == id
      and state.plates.row(ending.tag) is none
      and state.plates.differs_only_at((old state).plates, ending.tag)
  }

  // It's refused only if the serving has ended or never began.
  claim if fails {
    (old state).endings.row(id) is not none
      or every tag: Text { (old state).plates.row(tag)?.serving?.id != id }
  }

  if state.endings.has(id) {
    fail error.conflict("That serving has already ended.", code: "already_ended")
  }

  (tag, _) = error.found(state.plates.find(it => it.serving, id))
  take_off(edit state, tag, outcome, now)
}

// The step for a plate that has been presumed taken for too long to come back.
pub fn give_up(edit state: State, edit tx: Tx, tag: Str) {
  take_off(edit state, tag, :presumed_taken, tx.now)
}

// Stops tracking the tag's plate, and ends its serving if it has one.
fn take_off(edit state: State, tag: Str, outcome: Outcome, now: Moment) {
  plate = state.plates.get(tag) else return
  state.plates.remove(tag)
  reads.overtake(edit state, tag)
  if plate.serving is some(serving) {
    state.endings.insert(serving.id, Ending { serving, tag, outcome, ended_at: now })
  }
}
