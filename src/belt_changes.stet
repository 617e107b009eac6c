// Carries a belt's plates through a stop, a start, or a new speed, section or layout.
import error
import ./belt { Belt }
import ./plate { Plate, Track }
import ./state { State }

// Gives a belt a new layout or motion. Each plate is first brought to where the old one had taken
// it, so that an estimate never has to look back past the belt's last change. If the change
// `is_backdated`, the misses that were counted since then went by the wrong estimates, and are
// taken back.
pub fn change_belt(edit state: State, name: Str, belt: Belt, is_backdated: Bool = false) {
  spec old_belt = (old state).belts.row(name)

  // Only a new length is refused, and only while the belt has plates.
  claim fails
    == (old_belt is some(was)
      and was.layout.length_mm != belt.layout.length_mm
      and any tag: Text { (old state).plates.row(tag)?.track.belt == name })
  claim if succeeds { state.belts.row(name) == belt }

  // Each of the belt's plates goes on from where it was at that moment. It may still be behind that
  // only after a stop or a start. Nothing else about any plate changes, but for those misses, and
  // how far it's excused from more.
  claim if succeeds and old_belt is some(was) {
    every tag: Text {
      state.plates.row(tag) == carried((old state).plates.row(tag), name, was, belt, is_backdated)
    }
  }

  if state.belts.get(name) is some(was) {
    tags = state.plates.all_with_key(it => it.belt, name).keys()
    prove every tag in tags { (old state).plates.row(tag)?.track.belt == name }
    prove if tags.size > 0 { (old state).plates.row(tags[0])?.track.belt == name }
    if belt.layout.length_mm != was.layout.length_mm and not tags.is_empty() {
      fail error.conflict("Clear the belt before changing its length.", code: "belt_in_use")
    }

    // A reader that has been moved can't vouch for its new position yet.
    if belt.layout.readers != was.layout.readers { _ = state.watches.remove_range(:under(name)) }

    prove every tag: Text {
      tags.has(tag) == ((old state).plates.row(tag)?.track.belt == name)
    }

    prove every i in 0..tags.size {
      every j in 0..i { tags[i] != tags[j] }
    }

    keeps_lag = belt.has_shape_of(was)
    for done, tag in tags {
      invariant every other: Text {
        if not tags[..done].has(other) { state.plates.row(other) == (old state).plates.row(other) }
      }

      invariant every other in tags[..done] {
        state.plates.row(other)
          == carried((old state).plates.row(other), name, was, belt, is_backdated)
      }

      _ = state.plates.update(tag, plate => {
        plate.track.position = plate.track.position_at(was, belt.changed_at)
        plate.track.max_lag = if keeps_lag {
          plate.track.max_lag_at(was, belt.changed_at)
        } else {
          0
        }

        plate.track.excused = plate.track.excused_after(was, belt)
        plate.track.as_of = belt.changed_at
        if is_backdated {
          plate.track = plate.track.without_misses_after(belt.changed_at)
        }
      })
    }
  }

  state.belts.put(name, belt)
}

// A plate once the belt with this name has changed from `was`.
pub spec fn carried(row: Plate?, name: Str, was: Belt, belt: Belt, is_backdated: Bool) -> Plate? {
  plate = try row
  if plate.track.belt != name { return plate }
  as_of = belt.changed_at
  position = plate.track.position_at(was, as_of)
  is_reshaped = belt.layout != was.layout or belt.motion.closed != was.motion.closed
  max_lag = if is_reshaped { 0 } else { plate.track.max_lag_at(was, as_of) }
  track = if is_backdated { plate.track.without_misses_after(as_of) } else { plate.track }
  excused = plate.track.excused_after(was, belt)
  Plate { ..plate, track: Track { ..track, position, as_of, max_lag, excused } }
}
