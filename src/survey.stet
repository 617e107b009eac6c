// What's on a belt at one moment, as far as the service can tell.
import ./belt { Belt, Fixture }
import ./course { Distance, Position }
import ./plate { Plate }
import ./pulling { Verdict }
import ./state { State }

pub data Estimate {
  tag: Text,
  plate: Plate,
  position: Position,
  expires_at: Moment?,  // none if the plate has no serving
  verdict: Verdict,
}

// The belt's plates, apart from those presumed taken, in the order of their tags.
pub fn estimates(state: State, name: Str, belt: Belt, now: Moment) -> List<Estimate> {
  state.plates.all_with_key(it => it.belt, name).to_list().filter_map(((tag, plate)) => {
    if plate.track.presence is :presumed_taken(_) { return none }

    position = plate.track.position_at(belt, now)
    expires_at = expiry(state, plate)
    Estimate {
      tag,
      plate,
      position,
      expires_at,
      verdict: pulling.decide(belt, position, expires_at, now),
    }
  })
}

// It's given no belt, since food ages the same whatever the belt does.
fn expiry(state: State, plate: Plate) -> Moment? {
  claim if plate.serving is some(serving) {
    state.dishes.row(serving.dish) is some(dish)
      and result == serving.made_at + Duration.from_seconds(dish.limit_seconds)
  } else {
    result is none
  }

  serving = try plate.serving
  dish = state.dishes.get(serving.dish) else panic("a dish is never removed")
  serving.made_at + dish.limit_seconds * 1s
}

// `arrives_at` is none while the belt is stopped.
pub data Pull { estimate: Estimate, arrives_at: Moment?, is_late: Bool }

// What to pull at one station, in the order that the plates arrive.
pub fn pulls_at(station: Fixture, plates: [Estimate], belt: Belt, now: Moment) -> List<Pull> {
  var due = List<(Distance, Pull)>()
  for estimate in plates {
    (stop, is_late) = match estimate.verdict {
      :pull_at(stop) => (stop, false)
      :pull_late(stop) => (stop, true)
      :leave_on(_) | :pull_by_hand => continue
    }

    if stop.position != station.position() { continue }
    arrives_at = if belt.motion.is_running {
      some(now + belt.time_to_move(stop.distance))
    } else {
      none
    }

    due.push((stop.distance, Pull { estimate, arrives_at, is_late }))
  }

  due.sort_by(((distance, _)) => distance)
  due.map(((_, pull)) => copy pull)
}

// What to pull where it stands, in the order of a walk along the belt.
pub fn pulls_by_hand(plates: [Estimate]) -> List<Estimate> {
  plates
    .filter(estimate => estimate.verdict is :pull_by_hand)
    .sorted_by(estimate => estimate.position)
}
