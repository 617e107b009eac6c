// A belt's layout, which the manager surveys, and its motion, which staff report.
import json { Json }
import ./course { Course, Distance, Position, Span }
import ./name { Name }

pub type Millimeters = Int where 0 <= it <= 1_000_000
pub type Speed = Int where 1 <= it <= 2_000  // in mm/s, which is the same as micrometers per ms
pub type Slack = Int where 0 <= it <= 600

pub fn micrometers(length: Millimeters) -> Position { length * 1_000 }

// A removal station or a reader. Positions count from the kitchen, in the way that the belt runs.
pub data Fixture is Json { name: Name, position_mm: Millimeters }

pub fn Fixture.position(self) -> Position { micrometers(@position_mm) }

pub type Fixtures = List<Fixture>
  where it.size <= 64 and Set.of(it.map(fixture => copy fixture.name)).size == it.size,
    "must be at most 64, each with its own name"

pub data Layout is Json {
  length_mm: Millimeters,
  speed_mm_per_second: Speed,
  stations: Fixtures,
  readers: Fixtures,
  slack_seconds: Slack = 0,
}

// It includes its start, and not its end.
pub data Section is Json { from_mm: Millimeters, to_mm: Millimeters }

pub type Flaw = off_the_belt | stations_coincide | bad_section | no_open_station

// Why a belt can't have this layout with this section closed.
pub fn Layout.flaw(self, closed: Section?) -> Flaw? {
  claim if result is none { are_apart(@stations) }

  if (@stations + @readers).any(fixture => fixture.position_mm >= @length_mm) {
    return :off_the_belt
  }

  if Set.of(@stations.map(station => station.position_mm)).size < @stations.size {
    return :stations_coincide
  }

  if closed is some(section) and not (section.from_mm < section.to_mm <= @length_mm) {
    return :bad_section
  }

  if @stations.all(station => is_inside(station, closed)) { :no_open_station } else { none }
}

pub spec fn are_apart(stations: [Fixture]) -> Bool {
  every j in 0..stations.size {
    every i in 0..j { stations[i].position_mm != stations[j].position_mm }
  }
}

fn is_inside(fixture: Fixture, closed: Section?) -> Bool {
  closed is some(section) and section.from_mm <= fixture.position_mm < section.to_mm
}

pub data Motion { is_running: Bool, closed: Section? }

// The belt has had this layout and motion ever since `changed_at`.
pub data Belt { layout: Layout, motion: Motion, changed_at: Moment }

// Whether the two differ by no more than a stop or a start.
pub fn Belt.has_shape_of(self, other: Belt) -> Bool {
  @layout == other.layout and @motion.closed == other.motion.closed
}

pub fn Belt.course(self) -> Course {
  claim result.length == @layout.length_mm * 1_000
  claim if @motion.closed is some(closed) {
    result.closed_from == closed.from_mm * 1_000 and result.closed_to == closed.to_mm * 1_000
  } else {
    result.closed_from == result.closed_to
  }

  section = @motion.closed else Section { from_mm: 0, to_mm: 0 }
  Course {
    length: micrometers(@layout.length_mm),
    closed_from: micrometers(section.from_mm),
    closed_to: micrometers(section.to_mm),
  }
}

// How far a plate may be from its estimate, since no belt runs exactly at its speed.
pub fn Belt.slack(self) -> Span {
  spec setting = @layout.speed_mm_per_second * @layout.slack_seconds * 1_000
  claim 2 * result == min(2 * setting, @course().lap())

  min(@layout.speed_mm_per_second * @layout.slack_seconds * 1_000, @course().lap() / 2)
}

pub fn Belt.slack_time(self) -> Duration {
  claim if 2 * @layout.speed_mm_per_second * @layout.slack_seconds * 1_000 <= @course().lap() {
    result == Duration.from_seconds(@layout.slack_seconds)
  } else {
    result == @time_to_move(@course().lap() / 2)
  }

  @time_to_move(@slack())
}

// How far the belt moves between two times, neither of which is before `changed_at`. If the clock
// has been set back, so that `to` is the earlier, it isn't taken to have run backward.
pub fn Belt.travel(self, from: Moment, to: Moment) -> Distance {
  claim if @motion.is_running and from <= to {
    result == @layout.speed_mm_per_second * (to.ms() - from.ms())
  } else {
    result == 0
  }

  if not @motion.is_running or to < from { return 0 }
  @layout.speed_mm_per_second * (to.ms() - from.ms())
}

// How long the belt has to run to move by `distance`.
pub fn Belt.time_to_move(self, distance: Distance) -> Duration {
  spec speed = @layout.speed_mm_per_second
  claim result == Duration.from_ms((distance + speed - 1) / speed)

  Duration.from_ms(distance.ceil_div(@layout.speed_mm_per_second))
}
