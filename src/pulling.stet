// Decides where a plate comes off its belt.
import ./belt { Belt }
import ./course { Course, Distance, Position }
import ./plate { Track }

// A plate's arrival at the station at `position`, once the belt has moved by `distance`. That's
// negative if the plate's estimate is past the station, though the plate itself may not be.
pub data Stop { position: Position, distance: Int }

pub fn Stop.is_overdue(self) -> Bool { @distance < 0 }

// A stop is ahead unless the plate must have made it. It's safe if the plate would be within its
// limit there even if it came the belt's whole slack late.
pub type Verdict =
  | leave_on(Stop)   // It'll be pulled at this stop, but may pass that station once before.
  | pull_at(Stop)    // This is its last safe stop ahead.
  | pull_next(Stop)  // It has no safe stop ahead, and this is its first.
  | pull_by_hand     // It has no safe stop ahead, and it isn't moving.

// The plate is at `start`, or up to `max_lag` behind it. Nobody knows when a stopped belt will
// restart, so its plates are judged as if that were now. `expires_at` is none for food whose age is
// unknown, which is never in time.
pub fn decide(
  belt: Belt,
  start: Position,
  max_lag: Position,
  expires_at: Moment?,
  now: Moment,
) -> Verdict {
  require max_lag <= belt.slack()
  spec reach = reach_of(belt, expires_at, now)
  spec safe_reach = reach - belt.slack()
  spec lap = belt.course().lap()
  spec is_stranded = not belt.course().is_open(start)

  // A plate is listed at its last safe stop ahead, once the one a lap earlier isn't ahead.
  claim match result {
    :leave_on(stop) =>
      is_last_stop(belt, start, safe_reach, stop) and stop.distance - lap >= -max_lag
    :pull_at(stop) =>
      is_last_stop(belt, start, safe_reach, stop) and -max_lag <= stop.distance < lap - max_lag
    :pull_next(stop) => belt.motion.is_running
      and is_next_stop(belt, start, -max_lag, stop)
      and stop.distance > safe_reach
    :pull_by_hand => is_stranded
      or (not belt.motion.is_running and makes_no_stop(belt, start, -max_lag, safe_reach))
  }

  // Nothing stays off the lists if another lap would take it past its limit, or if it's stranded.
  claim if reach < lap { result is not :leave_on(_) }
  claim if is_stranded { result is :pull_by_hand }

  // Fresh food isn't thrown away: a plate with two laps and the slack left in it stays on.
  claim if not is_stranded and safe_reach >= 2 * lap { result is :leave_on(_) }

  course = belt.course()
  if not course.is_open(start) { return :pull_by_hand }

  stations = belt.layout.stations.map(station => station.position())
  next = next_stop(course, stations, start, max_lag) else panic("a belt always has an open station")
  if expires_at is some(expiry) {
    range = range_until(belt, expiry, now) - belt.slack()
    if last_stop(course, stations, start, max_lag, range) is some(last) {
      return if last.distance < course.lap() - max_lag { :pull_at(last) } else { :leave_on(last) }
    }
  }

  if belt.motion.is_running { :pull_next(next) } else { :pull_by_hand }
}

// When the plate's estimate gets to this stop, or now if it's past it.
pub fn Stop.arrival(self, belt: Belt, now: Moment) -> Moment {
  if @is_overdue() { now } else { now + belt.time_to_move(@distance) }
}

// Whether the plate has no known age, is past its limit, or will be when its estimate gets there.
pub fn Stop.is_late(self, belt: Belt, expires_at: Moment?, now: Moment) -> Bool {
  spec reach = reach_of(belt, expires_at, now)
  claim result == (reach < 0 or reach < @distance)

  expiry = expires_at else return true
  range_until(belt, expiry, now) < max(@distance, 0)
}

// How far the belt would carry a plate by `expiry`, if it ran from now.
fn range_until(belt: Belt, expiry: Moment, now: Moment) -> Int {
  belt.layout.speed_mm_per_second * (expiry.ms() - now.ms())
}

// When the plate is due to come off, or none if it has no safe stop ahead or is overdue.
pub fn Verdict.pull_time(self, belt: Belt, now: Moment) -> Moment? {
  claim if self is :leave_on(stop) | :pull_at(stop) and stop.distance >= 0 {
    result == now + belt.time_to_move(stop.distance)
  } else {
    result is none
  }

  match self {
    :leave_on(stop) | :pull_at(stop) if stop.distance >= 0 => now + belt.time_to_move(stop.distance)
    else => none
  }
}

// So a dish that's made ahead of its last pull is also made ahead of its last expiry.
pub proof fn is_pulled_by_its_expiry(
  belt: Belt,
  start: Position,
  max_lag: Position,
  expiry: Moment,
  now: Moment,
) {
  require max_lag <= belt.slack()
  claim if decide(belt, start, max_lag, expiry, now).pull_time(belt, now) is some(time) {
    time.ms() <= expiry.ms()
  }
}

// While the belt runs and nothing corrects the track, a plate keeps its stop until its estimate is
// more than the slack past it. So one that's steadily up to the slack behind is listed there when
// it really arrives, and isn't listed at all when it passes a lap earlier.
pub proof fn keeps_its_stop(
  belt: Belt,
  track: Track,
  expires_at: Moment?,
  now: Moment,
  later: Moment,
  first: Verdict,
  second: Verdict,
) {
  require belt.motion.is_running, track.as_of <= now <= later
  require first
    == decide(belt, track.position_at(belt, now), track.max_lag_at(belt, now), expires_at, now)
  require second == decide(
    belt,
    track.position_at(belt, later),
    track.max_lag_at(belt, later),
    expires_at,
    later,
  )

  spec moved = belt.travel(now, later)

  claim if first is :leave_on(stop) | :pull_at(stop)
      and -belt.slack() <= stop.distance - moved <= 0 {
    second is :pull_at(same)
      and same.position == stop.position
      and same.distance == stop.distance - moved
  }

  claim if first is :leave_on(stop)
      and stop.distance - moved >= belt.course().lap() - belt.slack() {
    second is :leave_on(_)
  }

  claim if first is :pull_next(stop) and -belt.slack() <= stop.distance - moved {
    second is :pull_next(same)
      and same.position == stop.position
      and same.distance == stop.distance - moved
  }

  course = belt.course()
  (start, end) = (track.position_at(belt, now), track.position_at(belt, later))
  prove belt.travel(track.as_of, later) == belt.travel(track.as_of, now) + moved
  course.moves_add_up(track.position, belt.travel(track.as_of, now), moved)
  prove end == course.advance(start, moved)
  prove track.max_lag_at(belt, later) == min(belt.slack(), track.max_lag_at(belt, now) + moved)
  prove if expires_at is not none {
    reach_of(belt, expires_at, later) == reach_of(belt, expires_at, now) - moved
  }

  if first is :leave_on(stop) | :pull_at(stop) | :pull_next(stop)
      and -belt.slack() <= stop.distance - moved {
    nearer = Stop { position: stop.position, distance: stop.distance - moved }
    comes_nearer(course, start, moved, stop, nearer)
    prove is_stop(belt, end, nearer)
    if second is :leave_on(other) | :pull_at(other) | :pull_next(other) {
      farther = Stop { position: other.position, distance: other.distance + moved }
      comes_nearer(course, start, moved, farther, other)
      if other.distance < 0 {
        course.keeps_plates_apart(other.position, nearer.position, -other.distance)
      }
    }
  }
}

proof fn comes_nearer(course: Course, start: Position, moved: Distance, far: Stop, near: Stop) {
  require course.is_open(start), near.distance >= -course.lap()
  require near.position == far.position, near.distance == far.distance - moved
  claim leads_to(course, start, far) == leads_to(course, course.advance(start, moved), near)

  end = course.advance(start, moved)

  // The estimate is short of the station at both times, at the first alone, or at neither.
  if near.distance >= 0 {
    course.moves_add_up(start, moved, near.distance)
  } else if far.distance >= 0 {
    course.moves_add_up(start, far.distance, -near.distance)
    course.keeps_plates_apart(course.advance(start, far.distance), far.position, -near.distance)
  } else {
    course.moves_add_up(far.position, -far.distance, moved)
    course.keeps_plates_apart(course.advance(far.position, -far.distance), start, moved)
  }
}

fn next_stop(course: Course, stations: [Position], start: Position, max_lag: Position) -> Stop? {
  require course.is_open(start), max_lag < course.lap()
  claim if result is some(stop) {
    stations.has(stop.position) and leads_to(course, start, stop) and -max_lag <= stop.distance
  }

  claim every other: Stop {
    if -max_lag <= other.distance
        and stations.has(other.position)
        and leads_to(course, start, other) {
      result is some(stop) and stop.distance <= other.distance
    }
  }

  stations
    .filter_map(position => first_pass(course, start, max_lag, position))
    .min_by(stop => stop.distance)
}

fn last_stop(
  course: Course,
  stations: [Position],
  start: Position,
  max_lag: Position,
  range: Int,
) -> Stop? {
  require course.is_open(start), max_lag < course.lap()
  claim if result is some(stop) {
    stations.has(stop.position)
      and leads_to(course, start, stop)
      and -max_lag <= stop.distance
      and range - course.lap() < stop.distance <= range
  }

  claim every other: Stop {
    if -max_lag <= other.distance <= range
        and stations.has(other.position)
        and leads_to(course, start, other) {
      result is some(stop) and other.distance <= stop.distance
    }
  }

  stations
    .filter_map(position => last_pass(course, start, max_lag, position, range))
    .max_by(stop => stop.distance)
}

// The first time that the plate may yet pass one station.
fn first_pass(course: Course, start: Position, max_lag: Position, position: Position) -> Stop? {
  require course.is_open(start), max_lag < course.lap()
  claim if result is some(stop) {
    stop.position == position
      and leads_to(course, start, stop)
      and -max_lag <= stop.distance < course.lap() - max_lag
  }

  claim every other: Stop {
    if -max_lag <= other.distance
        and other.position == position
        and leads_to(course, start, other) {
      result is some(stop) and stop.distance <= other.distance
    }
  }

  if not course.is_open(position) { return none }
  ahead = course.distance(start, position)
  Stop {
    position,
    distance: if ahead < course.lap() - max_lag { ahead } else { ahead - course.lap() },
  }
}

// The last time that the plate passes one station within `range`.
fn last_pass(
  course: Course,
  start: Position,
  max_lag: Position,
  position: Position,
  range: Int,
) -> Stop? {
  require course.is_open(start), max_lag < course.lap()
  claim if result is some(stop) {
    stop.position == position
      and leads_to(course, start, stop)
      and -max_lag <= stop.distance
      and range - course.lap() < stop.distance <= range
  }

  claim every other: Stop {
    if -max_lag <= other.distance <= range
        and other.position == position
        and leads_to(course, start, other) {
      result is some(stop) and other.distance <= stop.distance
    }
  }

  first = (try first_pass(course, start, max_lag, position)).distance
  if first > range { return none }
  Stop { position, distance: range - (range - first) % course.lap() }
}

// How far the belt can carry the plate before it's past its limit. It's negative once it is.
spec fn reach_of(belt: Belt, expires_at: Moment?, now: Moment) -> Int {
  expiry = expires_at else return -1
  belt.layout.speed_mm_per_second * (expiry.ms() - now.ms())
}

// Whether the belt carries a plate from `start` to the stop, or has carried it from there.
spec fn leads_to(course: Course, start: Position, stop: Stop) -> Bool {
  if stop.distance >= 0 {
    course.advance(start, stop.distance) == stop.position
  } else {
    stop.distance >= -course.lap() and course.advance(stop.position, -stop.distance) == start
  }
}

spec fn is_stop(belt: Belt, start: Position, stop: Stop) -> Bool {
  leads_to(belt.course(), start, stop)
    and any station in belt.layout.stations { station.position_mm * 1_000 == stop.position }
}

spec fn makes_no_stop(belt: Belt, start: Position, nearest: Int, farthest: Int) -> Bool {
  every stop: Stop {
    if nearest <= stop.distance <= farthest { not is_stop(belt, start, stop) }
  }
}

spec fn is_last_stop(belt: Belt, start: Position, reach: Int, stop: Stop) -> Bool {
  is_stop(belt, start, stop)
    and stop.distance <= reach
    and makes_no_stop(belt, start, stop.distance + 1, reach)
}

spec fn is_next_stop(belt: Belt, start: Position, nearest: Int, stop: Stop) -> Bool {
  is_stop(belt, start, stop)
    and nearest <= stop.distance
    and makes_no_stop(belt, start, nearest, stop.distance - 1)
}
