// Decides where a plate comes off its belt.
import ./belt { Belt }
import ./course { Course, Distance, Position, Span }
import ./plate { Track }

// A plate's arrival at the station at `position`, once the belt has moved by `distance`. That's
// negative if the plate's estimate is past the station, though the plate itself may not be.
pub data Arrival { position: Position, distance: Int }

pub fn Arrival.is_overdue(self) -> Bool { @distance < 0 }

// An arrival is ahead unless the plate must have made it. It's safe if the plate would be within
// its limit there even if it came the belt's whole slack late.
pub type Verdict =
  | leave_on(Arrival)   // It'll be pulled at this arrival, but may pass that station once before.
  | pull_at(Arrival)    // This is its last safe arrival ahead.
  | pull_next(Arrival)  // It has no safe arrival ahead, and this is its first.
  | pull_by_hand        // It has no safe arrival ahead, and it isn't moving.

// The plate is at `start`, or up to `max_lag` behind it. Nobody knows when a stopped belt will
// restart, so its plates are judged as if that were now. `expires_at` is none for food whose age is
// unknown, which is never in time.
pub fn decide(
  belt: Belt,
  start: Position,
  max_lag: Span,
  expires_at: Moment?,
  now: Moment,
) -> Verdict {
  require max_lag <= belt.slack()
  spec reach = reach_of(belt, expires_at, now)
  spec safe_reach = reach - belt.slack()
  spec lap = belt.course().lap()
  spec is_stranded = not belt.course().is_open(start)

  // A plate is listed at its last safe arrival ahead, once the one a lap earlier isn't ahead.
  claim match result {
    :leave_on(arrival) =>
      is_last_arrival(belt, start, safe_reach, arrival) and arrival.distance - lap >= -max_lag
    :pull_at(arrival) => is_last_arrival(belt, start, safe_reach, arrival)
      and -max_lag <= arrival.distance < lap - max_lag
    :pull_next(arrival) => belt.motion.is_running
      and is_next_arrival(belt, start, -max_lag, arrival)
      and arrival.distance > safe_reach
    :pull_by_hand => is_stranded
      or (not belt.motion.is_running and has_no_arrival(belt, start, -max_lag, safe_reach))
  }

  // Nothing stays off the lists if another lap would take it past its limit, or if it's stranded.
  claim if reach < lap { result is not :leave_on(_) }
  claim if is_stranded { result is :pull_by_hand }

  // Fresh food isn't thrown away: a plate with two laps and the slack left in it stays on.
  claim if not is_stranded and safe_reach >= 2 * lap { result is :leave_on(_) }

  course = belt.course()
  if not course.is_open(start) { return :pull_by_hand }

  stations = belt.layout.stations.map(station => station.position())
  next =
    next_arrival(course, stations, start, max_lag) else panic("a belt always has an open station")
  if expires_at is some(expiry) {
    range = range_until(belt, expiry, now) - belt.slack()
    if last_arrival(course, stations, start, max_lag, range) is some(last) {
      return if last.distance < course.lap() - max_lag { :pull_at(last) } else { :leave_on(last) }
    }
  }

  if belt.motion.is_running { :pull_next(next) } else { :pull_by_hand }
}

// When the plate's estimate gets to this arrival, or now if it's past it.
pub fn Arrival.time(self, belt: Belt, now: Moment) -> Moment {
  if @is_overdue() { now } else { now + belt.time_to_move(@distance) }
}

// Whether the plate has no known age, is past its limit, or will be when its estimate gets there.
pub fn Arrival.is_past_limit(self, belt: Belt, expires_at: Moment?, now: Moment) -> Bool {
  spec reach = reach_of(belt, expires_at, now)
  claim result == (reach < 0 or reach < @distance)

  expiry = expires_at else return true
  range_until(belt, expiry, now) < max(@distance, 0)
}

// How far the belt would carry a plate by `expiry`, if it ran from now.
fn range_until(belt: Belt, expiry: Moment, now: Moment) -> Int {
  belt.layout.speed_mm_per_second * (expiry.ms() - now.ms())
}

// When the plate is due to come off, or none if it has no safe arrival ahead or is overdue.
pub fn Verdict.pull_time(self, belt: Belt, now: Moment) -> Moment? {
  claim if self is :leave_on(arrival) | :pull_at(arrival) and arrival.distance >= 0 {
    result == now + belt.time_to_move(arrival.distance)
  } else {
    result is none
  }

  match self {
    :leave_on(arrival) | :pull_at(arrival) if arrival.distance >= 0 =>
      now + belt.time_to_move(arrival.distance)
    else => none
  }
}

// So a dish that's made ahead of its last pull is also made ahead of its last expiry.
pub proof fn is_pulled_by_its_expiry(
  belt: Belt,
  start: Position,
  max_lag: Span,
  expiry: Moment,
  now: Moment,
) {
  require max_lag <= belt.slack()
  claim if decide(belt, start, max_lag, expiry, now).pull_time(belt, now) is some(time) {
    time.ms() <= expiry.ms()
  }
}

// While the belt runs and nothing corrects the track, a plate keeps its arrival until its estimate
// is more than the slack past it. So one that's steadily up to the slack behind is listed there
// when it really arrives, and isn't listed at all when it passes a lap earlier.
pub proof fn keeps_its_arrival(
  belt: Belt,
  track: Track,
  expires_at: Moment?,
  now: Moment,
  later: Moment,
  first: Verdict,
  second: Verdict,
) {
  require belt.motion.is_running, track.as_of <= now <= later
  require first
    == decide(belt, track.position_at(belt, now), track.max_lag_at(belt, now), expires_at, now)
  require second == decide(
    belt,
    track.position_at(belt, later),
    track.max_lag_at(belt, later),
    expires_at,
    later,
  )

  spec moved = belt.travel(now, later)

  claim if first is :leave_on(arrival) | :pull_at(arrival)
      and -belt.slack() <= arrival.distance - moved <= 0 {
    second is :pull_at(same)
      and same.position == arrival.position
      and same.distance == arrival.distance - moved
  }

  claim if first is :leave_on(arrival)
      and arrival.distance - moved >= belt.course().lap() - belt.slack() {
    second is :leave_on(_)
  }

  claim if first is :pull_next(arrival) and -belt.slack() <= arrival.distance - moved {
    second is :pull_next(same)
      and same.position == arrival.position
      and same.distance == arrival.distance - moved
  }

  course = belt.course()
  (start, end) = (track.position_at(belt, now), track.position_at(belt, later))
  prove belt.travel(track.as_of, later) == belt.travel(track.as_of, now) + moved
  course.moves_add_up(track.position, belt.travel(track.as_of, now), moved)
  prove end == course.advance(start, moved)
  prove track.max_lag_at(belt, later) == min(belt.slack(), track.max_lag_at(belt, now) + moved)
  prove if expires_at is not none {
    reach_of(belt, expires_at, later) == reach_of(belt, expires_at, now) - moved
  }

  if first is :leave_on(arrival) | :pull_at(arrival) | :pull_next(arrival)
      and -belt.slack() <= arrival.distance - moved {
    nearer = Arrival { position: arrival.position, distance: arrival.distance - moved }
    comes_nearer(course, start, moved, arrival, nearer)
    prove is_arrival(belt, end, nearer)
    if second is :leave_on(other) | :pull_at(other) | :pull_next(other) {
      farther = Arrival { position: other.position, distance: other.distance + moved }
      comes_nearer(course, start, moved, farther, other)
      if other.distance < 0 {
        course.keeps_plates_apart(other.position, nearer.position, -other.distance)
      }
    }
  }
}

proof fn comes_nearer(
  course: Course,
  start: Position,
  moved: Distance,
  far: Arrival,
  near: Arrival,
) {
  require course.is_open(start), near.distance >= -course.lap()
  require near.position == far.position, near.distance == far.distance - moved
  claim leads_to(course, start, far) == leads_to(course, course.advance(start, moved), near)

  end = course.advance(start, moved)

  // The estimate is short of the station at both times, at the first alone, or at neither.
  if near.distance >= 0 {
    course.moves_add_up(start, moved, near.distance)
  } else if far.distance >= 0 {
    course.moves_add_up(start, far.distance, -near.distance)
    course.keeps_plates_apart(course.advance(start, far.distance), far.position, -near.distance)
  } else {
    course.moves_add_up(far.position, -far.distance, moved)
    course.keeps_plates_apart(course.advance(far.position, -far.distance), start, moved)
  }
}

fn next_arrival(course: Course, stations: [Position], start: Position, max_lag: Span) -> Arrival? {
  require course.is_open(start), max_lag < course.lap()
  claim if result is some(arrival) {
    stations.has(arrival.position)
      and leads_to(course, start, arrival)
      and -max_lag <= arrival.distance
  }

  claim every other: Arrival {
    if -max_lag <= other.distance
        and stations.has(other.position)
        and leads_to(course, start, other) {
      result is some(arrival) and arrival.distance <= other.distance
    }
  }

  stations
    .filter_map(position => first_pass(course, start, max_lag, position))
    .min_by(arrival => arrival.distance)
}

fn last_arrival(
  course: Course,
  stations: [Position],
  start: Position,
  max_lag: Span,
  range: Int,
) -> Arrival? {
  require course.is_open(start), max_lag < course.lap()
  claim if result is some(arrival) {
    stations.has(arrival.position)
      and leads_to(course, start, arrival)
      and -max_lag <= arrival.distance
      and range - course.lap() < arrival.distance <= range
  }

  claim every other: Arrival {
    if -max_lag <= other.distance <= range
        and stations.has(other.position)
        and leads_to(course, start, other) {
      result is some(arrival) and other.distance <= arrival.distance
    }
  }

  stations
    .filter_map(position => last_pass(course, start, max_lag, position, range))
    .max_by(arrival => arrival.distance)
}

// The first time that the plate may yet pass one station.
fn first_pass(course: Course, start: Position, max_lag: Span, position: Position) -> Arrival? {
  require course.is_open(start), max_lag < course.lap()
  claim if result is some(arrival) {
    arrival.position == position
      and leads_to(course, start, arrival)
      and -max_lag <= arrival.distance < course.lap() - max_lag
  }

  claim every other: Arrival {
    if -max_lag <= other.distance
        and other.position == position
        and leads_to(course, start, other) {
      result is some(arrival) and arrival.distance <= other.distance
    }
  }

  if not course.is_open(position) { return none }
  ahead = course.distance(start, position)
  Arrival {
    position,
    distance: if ahead < course.lap() - max_lag { ahead } else { ahead - course.lap() },
  }
}

// The last time that the plate passes one station within `range`.
fn last_pass(
  course: Course,
  start: Position,
  max_lag: Span,
  position: Position,
  range: Int,
) -> Arrival? {
  require course.is_open(start), max_lag < course.lap()
  claim if result is some(arrival) {
    arrival.position == position
      and leads_to(course, start, arrival)
      and -max_lag <= arrival.distance
      and range - course.lap() < arrival.distance <= range
  }

  claim every other: Arrival {
    if -max_lag <= other.distance <= range
        and other.position == position
        and leads_to(course, start, other) {
      result is some(arrival) and other.distance <= arrival.distance
    }
  }

  first = (try first_pass(course, start, max_lag, position)).distance
  if first > range { return none }
  Arrival { position, distance: range - (range - first) % course.lap() }
}

// How far the belt can carry the plate before it's past its limit. It's negative once it is.
spec fn reach_of(belt: Belt, expires_at: Moment?, now: Moment) -> Int {
  expiry = expires_at else return -1
  belt.layout.speed_mm_per_second * (expiry.ms() - now.ms())
}

// Whether the belt carries a plate from `start` to the arrival, or has carried it from there.
spec fn leads_to(course: Course, start: Position, arrival: Arrival) -> Bool {
  if arrival.distance >= 0 {
    course.advance(start, arrival.distance) == arrival.position
  } else {
    arrival.distance >= -course.lap()
      and course.advance(arrival.position, -arrival.distance) == start
  }
}

spec fn is_arrival(belt: Belt, start: Position, arrival: Arrival) -> Bool {
  leads_to(belt.course(), start, arrival)
    and any station in belt.layout.stations { station.position_mm * 1_000 == arrival.position }
}

spec fn has_no_arrival(belt: Belt, start: Position, nearest: Int, farthest: Int) -> Bool {
  every arrival: Arrival {
    if nearest <= arrival.distance <= farthest { not is_arrival(belt, start, arrival) }
  }
}

spec fn is_last_arrival(belt: Belt, start: Position, reach: Int, arrival: Arrival) -> Bool {
  is_arrival(belt, start, arrival)
    and arrival.distance <= reach
    and has_no_arrival(belt, start, arrival.distance + 1, reach)
}

spec fn is_next_arrival(belt: Belt, start: Position, nearest: Int, arrival: Arrival) -> Bool {
  is_arrival(belt, start, arrival)
    and nearest <= arrival.distance
    and has_no_arrival(belt, start, nearest, arrival.distance - 1)
}
