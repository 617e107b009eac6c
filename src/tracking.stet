// Keeps each plate's estimated position up to date.
import error
import ./belt { Belt }
import ./plate { Track }
import ./state { State }

// Gives a belt a new layout or motion. Each plate is first brought to where the old one had taken
// it, so that an estimate never has to look back past the belt's last change.
pub fn change_belt(edit state: State, name: Str, belt: Belt) {
  if state.belts.get(name) is some(was) {
    tags = state.plates.all_with_key(it => it.belt, name).keys()
    if belt.layout.length_mm != was.layout.length_mm and not tags.is_empty() {
      fail error.conflict("Clear the belt before changing its length.", code: "belt_in_use")
    }

    for tag in tags {
      _ = state.plates.update(tag, plate => {
        plate.track.position = plate.track.position_at(was, belt.changed_at)
        plate.track.as_of = belt.changed_at
      })
    }
  }

  state.belts.put(name, belt)
}
