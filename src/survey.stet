// What's on a belt at one moment, as far as the service can tell.
import ./belt { Belt, Fixture, are_apart }
import ./course { Position }
import ./plate { Plate }
import ./pulling { Verdict }
import ./state { State }

pub data Estimate {
  tag: Text,
  plate: Plate,
  position: Position,
  expires_at: Moment?,  // none if the plate has no serving, or its age is unknown
  verdict: Verdict,
}

// The belt's plates, apart from those presumed taken, in the order of their tags.
pub fn estimates(state: State, name: Str, belt: Belt, now: Moment) -> List<Estimate> {
  claim every tag: Text {
    result.count(estimate => estimate.tag == tag) == Int(is_circling(state.plates.row(tag), name))
  }

  claim every estimate in result { is_right(estimate, state, name, belt, now) }
  claim every estimate in result { is_listed_or_lasts(estimate, state, belt, now) }
  claim every estimate in result { is_pulled_in_time(estimate, state, belt, now) }

  rows = state.plates.all_with_key(it => it.belt, name).to_list()
  spec tags = rows.map(row => row.0)
  prove every tag: Text { tags.has(tag) == (state.plates.row(tag)?.track.belt == name) }
  prove every i in 0..tags.size {
    every j in 0..i { tags[i] != tags[j] }
  }

  prove every (tag, plate) in rows { state.plates.row(tag) == plate }
  prove every tag: Text { rows.count(row => row.0 == tag) == Int(tags.has(tag)) }
  prove every tag: Text {
    rows.count(row => row.0 == tag and is_circling(row.1, name))
      == Int(is_circling(state.plates.row(tag), name))
  }

  var found = List<Estimate>()
  for done, (tag, plate) in rows {
    invariant every estimate in found { is_right(estimate, state, name, belt, now) }
    invariant every estimate in found { is_listed_or_lasts(estimate, state, belt, now) }
    invariant every estimate in found { is_pulled_in_time(estimate, state, belt, now) }
    invariant every other: Text {
      found.count(estimate => estimate.tag == other)
        == rows[..done].count(row => row.0 == other and is_circling(row.1, name))
    }

    if plate.track.presence is :presumed_taken(_) { continue }

    position = plate.track.position_at(belt, now)
    expires_at = expiry(state, plate)
    verdict = pulling.decide(belt, position, plate.track.max_lag_at(belt, now), expires_at, now)
    found.push(Estimate { tag, plate, position, expires_at, verdict })
  }

  found
}

pub spec fn is_right(estimate: Estimate, state: State, name: Str, belt: Belt, now: Moment) -> Bool {
  state.plates.row(estimate.tag) == estimate.plate
    and is_circling(estimate.plate, name)
    and estimate.position == estimate.plate.track.position_at(belt, now)
    and estimate.expires_at == expiry(state, estimate.plate)
    and verdict_on(estimate.plate, state, name, belt, now) == estimate.verdict
}

// The plate is only left on if it will last the lap, and is only sent to a station that the belt
// has.
pub spec fn is_listed_or_lasts(estimate: Estimate, state: State, belt: Belt, now: Moment) -> Bool {
  match estimate.verdict {
    :leave_on(_) => lasts_a_lap(estimate.plate, state, belt, now)
    :pull_at(_) | :pull_next(_) => any station in belt.layout.stations {
      is_due_at(estimate.verdict, station)
    }
    :pull_by_hand => true
  }
}

pub spec fn is_pulled_in_time(estimate: Estimate, state: State, belt: Belt, now: Moment) -> Bool {
  if estimate.verdict is :leave_on(arrival) | :pull_at(arrival) {
    arrival.distance <= belt.layout.speed_mm_per_second * ms_left(estimate.plate, state, now)
  }
}

pub spec fn lasts_a_lap(plate: Plate, state: State, belt: Belt, now: Moment) -> Bool {
  closed_mm = if belt.motion.closed is some(closed) { closed.to_mm - closed.from_mm } else { 0 }
  belt.layout.speed_mm_per_second * ms_left(plate, state, now)
    >= (belt.layout.length_mm - closed_mm) * 1_000
}

// How long the plate has until its limit. Food of unknown age is always past it.
pub spec fn ms_left(plate: Plate, state: State, now: Moment) -> Int {
  serving = plate.serving else return -1
  if serving.era != state.timeline.era { return -1 }
  dish = state.dishes.row(serving.dish) else return -1
  (serving.made_at + Duration.from_seconds(dish.limit_seconds)).ms() - now.ms()
}

// The verdict on a stored plate, or none if it isn't thought to be on this belt.
pub spec fn verdict_on(row: Plate?, state: State, name: Str, belt: Belt, now: Moment) -> Verdict? {
  plate = try row
  if not is_circling(plate, name) { return none }
  pulling.decide(
    belt,
    plate.track.position_at(belt, now),
    plate.track.max_lag_at(belt, now),
    expiry(state, plate),
    now,
  )
}

// Whether the plate is thought to be on the belt with this name.
pub spec fn is_circling(row: Plate?, name: Str) -> Bool {
  row is some(plate) and plate.track.belt == name and plate.track.presence is not :presumed_taken(_)
}

// It's given no belt, since food ages the same whatever the belt does.
fn expiry(state: State, plate: Plate) -> Moment? {
  claim if plate.serving is some(serving) and serving.era == state.timeline.era {
    state.dishes.row(serving.dish) is some(dish)
      and result == serving.made_at + Duration.from_seconds(dish.limit_seconds)
  } else {
    result is none
  }

  serving = try plate.serving
  if serving.era != state.timeline.era { return none }
  dish = state.dishes.get(serving.dish) else panic("a dish is never removed")
  serving.made_at + dish.limit_seconds * 1s
}

// `arrives_at` is none while the belt is stopped.
pub data Pull { estimate: Estimate, arrives_at: Moment?, is_late: Bool, is_overdue: Bool }

// What to pull at one station, in the order that the plates' estimates get there.
pub fn pulls_at(station: Fixture, plates: [Estimate], belt: Belt, now: Moment) -> List<Pull> {
  claim every tag: Text {
    result.count(pull => pull.estimate.tag == tag)
      == plates.count(estimate => estimate.tag == tag and is_due_at(estimate.verdict, station))
  }

  claim every pull in result {
    plates.has(pull.estimate)
      and pull.estimate.verdict is :pull_at(arrival) | :pull_next(arrival)
      and pull.is_late == arrival.is_past_limit(belt, pull.estimate.expires_at, now)
      and pull.is_overdue == (arrival.distance < 0)
  }

  var due = List<(Int, Pull)>()
  for estimate in plates {
    arrival = match estimate.verdict {
      :pull_at(arrival) | :pull_next(arrival) => arrival
      :leave_on(_) | :pull_by_hand => continue
    }

    if arrival.position != station.position() { continue }
    arrives_at = if belt.motion.is_running { some(arrival.time(belt, now)) } else { none }
    is_late = arrival.is_past_limit(belt, estimate.expires_at, now)
    due.push(
      (arrival.distance, Pull { estimate, arrives_at, is_late, is_overdue: arrival.is_overdue() })
    )
  }

  due.sort_by(((distance, _)) => distance)
  due.map(((_, pull)) => copy pull)
}

pub spec fn is_due_at(verdict: Verdict, station: Fixture) -> Bool {
  verdict is :pull_at(arrival) | :pull_next(arrival)
    and arrival.position == station.position_mm * 1_000
}

pub proof fn is_due_at_most_once(verdict: Verdict, stations: [Fixture]) {
  require are_apart(stations)
  claim stations.count(station => is_due_at(verdict, station))
    == Int(any station in stations { is_due_at(verdict, station) })
}

// What to pull where it stands, in the order of a walk along the belt.
pub fn pulls_by_hand(plates: [Estimate]) -> List<Estimate> {
  claim is_permutation(result, plates.filter(estimate => estimate.verdict is :pull_by_hand))

  plates
    .filter(estimate => estimate.verdict is :pull_by_hand)
    .sorted_by(estimate => estimate.position)
}
