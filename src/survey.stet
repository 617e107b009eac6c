// What's on a belt at one moment, as far as the service can tell.
import ./belt { Belt }
import ./course { Position }
import ./plate { Plate }
import ./state { State }

// `expires_at` is none if the plate has no serving.
pub data Estimate { tag: Text, plate: Plate, position: Position, expires_at: Moment? }

// The belt's plates, in the order of their tags.
pub fn estimates(state: State, name: Str, belt: Belt, now: Moment) -> List<Estimate> {
  state.plates.all_with_key(it => it.belt, name).to_list().map(((tag, plate)) => Estimate {
    tag,
    plate,
    position: plate.track.position_at(belt, now),
    expires_at: expiry(state, plate),
  })
}

// It's given no belt, since food ages the same whatever the belt does.
fn expiry(state: State, plate: Plate) -> Moment? {
  claim if plate.serving is some(serving) {
    state.dishes.row(serving.dish) is some(dish)
      and result == serving.made_at + Duration.from_seconds(dish.limit_seconds)
  } else {
    result is none
  }

  serving = try plate.serving
  dish = state.dishes.get(serving.dish) else panic("a dish is never removed")
  serving.made_at + dish.limit_seconds * 1s
}
