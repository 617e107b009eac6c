// Decides where a plate comes off its belt.
import ./belt { Belt }
import ./course { Course, Distance, Position }

// A plate's arrival at the station at `position`, once the belt has moved by `distance`.
pub data Stop { position: Position, distance: Distance }

pub type Verdict =
  | leave_on(Stop)   // It'll be pulled at this stop, but that's a lap or more away.
  | pull_at(Stop)    // This is the last stop that it makes in time.
  | pull_late(Stop)  // It makes no stop in time, and this is its next.
  | pull_by_hand     // It makes no stop in time, and it isn't moving.

// Nobody knows when a stopped belt will restart, so its plates are judged as if that were now.
// `expires_at` is none for food whose age is unknown, which is never in time.
pub fn decide(belt: Belt, start: Position, expires_at: Moment?, now: Moment) -> Verdict {
  spec reach = reach_of(belt, expires_at, now)
  spec lap = belt.course().lap()
  spec is_stranded = not belt.course().is_open(start)

  // A plate is listed at the last station that it's expected to reach in time, on its last lap.
  claim match result {
    :leave_on(stop) => is_last_stop(belt, start, reach, stop) and stop.distance >= lap
    :pull_at(stop) => is_last_stop(belt, start, reach, stop) and stop.distance < lap
    :pull_late(stop) =>
      belt.motion.is_running and is_next_stop(belt, start, stop) and stop.distance > reach
    :pull_by_hand =>
      is_stranded or (not belt.motion.is_running and makes_no_stop(belt, start, 0, reach))
  }

  // Nothing stays off the lists if another lap would take it past its limit, or if it's stranded.
  claim if reach < lap { result is not :leave_on(_) }
  claim if is_stranded { result is :pull_by_hand }

  // Fresh food isn't thrown away: a plate with two laps left in it stays on.
  claim if not is_stranded and reach >= 2 * lap { result is :leave_on(_) }

  course = belt.course()
  if not course.is_open(start) { return :pull_by_hand }

  stations = belt.layout.stations.map(station => station.position())
  next = next_stop(course, stations, start) else panic("a belt always has an open station")
  if expires_at is some(expiry) {
    range = belt.layout.speed_mm_per_second * (expiry.ms() - now.ms())
    if last_stop(course, stations, start, range) is some(last) {
      return if last.distance < course.lap() { :pull_at(last) } else { :leave_on(last) }
    }
  }

  if belt.motion.is_running { :pull_late(next) } else { :pull_by_hand }
}

// When the plate is due to come off, or none if it won't come off in time.
pub fn Verdict.pull_time(self, belt: Belt, now: Moment) -> Moment? {
  claim if self is :leave_on(stop) | :pull_at(stop) {
    result == now + belt.time_to_move(stop.distance)
  } else {
    result is none
  }

  match self {
    :leave_on(stop) | :pull_at(stop) => now + belt.time_to_move(stop.distance)
    :pull_late(_) | :pull_by_hand => none
  }
}

// So a dish that's made ahead of its last pull is also made ahead of its last expiry.
pub proof fn is_pulled_by_its_expiry(belt: Belt, start: Position, expiry: Moment, now: Moment) {
  claim if decide(belt, start, expiry, now).pull_time(belt, now) is some(time) {
    time.ms() <= expiry.ms()
  }
}

fn next_stop(course: Course, stations: [Position], start: Position) -> Stop? {
  require course.is_open(start)
  claim if result is some(stop) {
    stations.has(stop.position) and course.advance(start, stop.distance) == stop.position
  }

  claim every distance: Distance {
    if stations.has(course.advance(start, distance)) {
      result is some(stop) and stop.distance <= distance
    }
  }

  stations
    .filter(position => course.is_open(position))
    .map(position => Stop { position, distance: course.distance(start, position) })
    .min_by(stop => stop.distance)
}

fn last_stop(course: Course, stations: [Position], start: Position, range: Int) -> Stop? {
  require course.is_open(start)
  claim if result is some(stop) {
    stations.has(stop.position)
      and course.advance(start, stop.distance) == stop.position
      and range - course.lap() < stop.distance <= range
  }

  claim every distance: Distance {
    if distance <= range and stations.has(course.advance(start, distance)) {
      result is some(stop) and distance <= stop.distance
    }
  }

  stations
    .filter_map(position => last_pass(course, start, position, range))
    .max_by(stop => stop.distance)
}

// The last time that the plate passes one station within `range`.
fn last_pass(course: Course, start: Position, position: Position, range: Int) -> Stop? {
  require course.is_open(start)
  claim if result is some(stop) {
    stop.position == position
      and course.advance(start, stop.distance) == position
      and range - course.lap() < stop.distance <= range
  }

  claim every distance: Distance {
    if distance <= range and course.advance(start, distance) == position {
      result is some(stop) and distance <= stop.distance
    }
  }

  if not course.is_open(position) { return none }
  first = course.distance(start, position)
  if first > range { return none }
  Stop { position, distance: range - (range - first) % course.lap() }
}

// How far the belt can carry the plate before it's past its limit. It's negative once it is.
spec fn reach_of(belt: Belt, expires_at: Moment?, now: Moment) -> Int {
  expiry = expires_at else return -1
  belt.layout.speed_mm_per_second * (expiry.ms() - now.ms())
}

spec fn is_stop(belt: Belt, start: Position, stop: Stop) -> Bool {
  belt.course().advance(start, stop.distance) == stop.position
    and any station in belt.layout.stations { station.position_mm * 1_000 == stop.position }
}

spec fn makes_no_stop(belt: Belt, start: Position, nearest: Int, farthest: Int) -> Bool {
  every stop: Stop {
    if nearest <= stop.distance <= farthest { not is_stop(belt, start, stop) }
  }
}

spec fn is_last_stop(belt: Belt, start: Position, reach: Int, stop: Stop) -> Bool {
  is_stop(belt, start, stop)
    and stop.distance <= reach
    and makes_no_stop(belt, start, stop.distance + 1, reach)
}

spec fn is_next_stop(belt: Belt, start: Position, stop: Stop) -> Bool {
  is_stop(belt, start, stop) and makes_no_stop(belt, start, 0, stop.distance - 1)
}
