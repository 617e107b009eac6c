// The path that plates follow round a belt. Distances are in micrometers, because a speed in mm/s
// times a time in ms is a whole number of them, so an estimate never gathers rounding errors.

// A place on a belt, which is at most 1 km long.
pub type Position = Int where 0 <= it <= 1_000_000_000

// How far a belt moves, which may be many laps.
pub type Distance = Int where it >= 0

// A distance that fits on a belt.
pub type Span = Int where 0 <= it <= 1_000_000_000

// Positions run from 0 up to `length`, which is 0 again. Those from `closed_from` up to `closed_to`
// are closed, and a plate that gets to the first goes straight on from the second. The two are
// equal if the whole belt is in use.
pub data Course { length: Span, closed_from: Position, closed_to: Position }
  where closed_from <= closed_to <= length and closed_to - closed_from < length

pub fn Course.is_open(self, position: Position) -> Bool {
  position < @closed_from or @closed_to <= position < @length
}

pub fn Course.lap(self) -> Span {
  claim result > 0

  @length - @closed_length()
}

// Where a plate at `start` is once the belt has moved by `distance`.
pub fn Course.advance(self, start: Position, distance: Distance) -> Position {
  claim if @is_open(start) { @is_open(result) } else { result == start }

  if not @is_open(start) { return start }
  @position_at((@offset_of(start) + distance % @lap()) % @lap())
}

// How far the belt has to move to bring a plate from `start` to `end`.
pub fn Course.distance(self, start: Position, end: Position) -> Distance {
  require @is_open(start), @is_open(end)
  claim result < @lap() and @advance(start, result) == end
  claim every other: Distance {
    if @advance(start, other) == end { result <= other }
  }

  ahead = @offset_of(end) - @offset_of(start)
  if ahead >= 0 { ahead } else { ahead + @lap() }
}

fn Course.closed_length(self) -> Span { @closed_to - @closed_from }

// An offset measures from position 0 along just the open part of the belt.
fn Course.offset_of(self, position: Position) -> Int {
  if position < @closed_from { position } else { position - @closed_length() }
}

fn Course.position_at(self, offset: Int) -> Position {
  if offset < @closed_from { offset } else { offset + @closed_length() }
}

// These two lemmas pin `advance` down: a plate moves a micrometer at a time, and skips what's
// closed.
pub proof fn stays_put_until_moved(course: Course, start: Position) {
  claim course.advance(start, 0) == start
}

pub proof fn moves_step_by_step(course: Course, start: Position, distance: Distance) {
  require course.is_open(start), distance < Int.max_value()
  claim course.advance(start, distance + 1) == next_open(course, course.advance(start, distance))
}

// So an estimate comes out the same however often it's brought up to date.
pub proof fn Course.moves_add_up(self, start: Position, first: Distance, second: Distance) {
  require first + second <= Int.max_value()
  claim @advance(@advance(start, first), second) == @advance(start, first + second)
}

pub proof fn Course.keeps_plates_apart(self, one: Position, other: Position, distance: Distance) {
  claim if one != other { @advance(one, distance) != @advance(other, distance) }
}

spec fn next_open(course: Course, position: Int) -> Int {
  ahead = if position + 1 == course.closed_from { course.closed_to } else { position + 1 }
  if ahead < course.length { ahead } else if course.closed_from == 0 { course.closed_to } else { 0 }
}
