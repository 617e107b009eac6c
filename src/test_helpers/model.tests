// A slow model of what the service should believe, written from README.md and NOTES.md.
// src/agrees_with_model.tests compares the two, which share no code. A belt is a ring of cells, and
// the model finds each answer by walking a plate forward cell by cell. Times are in milliseconds.

// A station or a reader.
pub data Spot { name: Text, cell: Int }

pub data Plan { cells: Int, stations: List<Spot>, readers: List<Spot> }

pub data Ring {
  plan: Plan,
  ms_per_cell: Int,
  is_running: Bool = true,
  closed: (Int, Int)? = none,
  changed: Int = 0,
  slack: Int = 0,
}

pub fn Ring.is_open(self, cell: Int) -> Bool {
  cell < @plan.cells and not (@closed is some((from, to)) and from <= cell < to)
}

pub fn Ring.is_sound(self) -> Bool {
  @plan.stations.any(station => @is_open(station.cell))
    and not (@closed is some((_, to)) and to > @plan.cells)
}

fn Ring.lap(self) -> Int {
  (from, to) = @closed else (0, 0)
  (@plan.cells - (to - from)) * @ms_per_cell
}

fn Ring.counted_slack(self) -> Int { min(@slack, @lap() / 2) }

fn Ring.grace(self) -> Int { max(@counted_slack(), 10_000) }

pub fn Ring.next_cell(self, cell: Int) -> Int {
  var next = (cell + 1) % @plan.cells
  while not @is_open(next) { next = (next + 1) % @plan.cells }
  next
}

// Whether a plate that's in this cell moves on at this time.
pub fn Ring.moves(self, cell: Int, time: Int) -> Bool {
  @is_running and @is_open(cell) and time % @ms_per_cell == 0
}

data Visit { station: Text, wait: Int }

// Each station that a piece may yet get to, until the belt has run for this long. It walks from
// the earliest cell that it may still be in, so the wait for a station that it has passed is
// negative.
fn Ring.visits(self, piece: Piece, duration: Int) -> List<Visit> {
  behind = piece.trail.last_items(@counted_slack() / @ms_per_cell)
  var cell = behind.first() else piece.cell, wait = -behind.size * @ms_per_cell
  var found = List<Visit>()
  while @is_open(cell) and wait <= duration {
    for station in @plan.stations {
      if station.cell == cell { found.push(Visit { station: station.name, wait }) }
    }

    cell = @next_cell(cell)
    wait += @ms_per_cell
  }

  found
}

pub data Recipe { limit: Int, notice: Int, on_menu: Bool = true }

// A plate as the service should see it. A stray has no dish.
pub data Piece {
  tag: Text,
  dish: Text?,
  made: Int,
  seen: Int,
  belt: Text,
  cell: Int,
  passes: List<(Text, Int)> = [],  // the readers that it should have passed, and when
  trail: List<Int> = [],           // the cells that it has left since it was last placed
  misses: List<Int> = [],          // when each was counted
  has_age: Bool = true,
  is_excused: Bool = false,  // from misses, for the first lap of its trail
}

pub fn Piece.is_presumed_taken(self) -> Bool { @misses.size >= 2 }

fn Piece.move_on(edit self, ring: Ring, time: Int) {
  if not ring.moves(@cell, time) { return }
  @trail.push(@cell)
  @cell = ring.next_cell(@cell)
  if @is_excused and @trail.size * ring.ms_per_cell <= ring.lap() { return }
  for reader in ring.plan.readers {
    if reader.cell == @cell { @passes.push((reader.name, time)) }
  }
}

// A reader's first and last unbroken reports, and the last one's number.
pub data Run { first: Int, last: Int, number: Int? }

pub data Room {
  now: Int = 0,
  belts: Map<Text, Ring> = Map(),
  dishes: Map<Text, Recipe> = Map(),
  pieces: Map<Text, Piece> = Map(),  // by tag
  forgotten: Map<Text, Piece> = Map(),  // strays, until their tags are used again
  ended: Map<Text, Int> = Map(),  // the time before which reads don't bring each tag back
  heard: Set<(Text, Text, Int, Text)> = Set(),  // every read's belt, reader, time and tag
  runs: Map<(Text, Text), Run> = Map(),  // by belt and reader
}

// Every belt takes a whole number of these to move by a cell.
const beat = 250

pub fn Room.tick(edit self) {
  @now += beat
  for tag in @pieces.keys() {
    edit piece = @pieces[tag]
    piece.move_on(@belts[piece.belt], @now)
  }

  for tag in @forgotten.keys() {
    edit piece = @forgotten[tag]
    piece.move_on(@belts[piece.belt], @now)
  }
}

pub fn Room.change_belt(edit self, name: Str, ring: Ring) {
  if @belts.get(name)?.plan.readers != ring.plan.readers { @runs.retain((key, _) => key.0 != name) }

  was = copy (@belts.get(name) else ring)
  only_stops_or_starts = was == Ring { ..ring, is_running: not ring.is_running }
  @belts[name] = Ring { ..ring, changed: @now }
  @forgotten.retain((_, piece) => piece.belt != name)
  for tag in @pieces.keys() {
    edit piece = @pieces[tag]
    if piece.belt != name { continue }
    piece.passes.clear()
    if only_stops_or_starts { continue }
    piece.is_excused =
      was.slack > 0 or (piece.is_excused and piece.trail.size * was.ms_per_cell < was.lap())
    piece.trail.clear()
  }
}

// Staff say that the belt stopped at an earlier time. Returns false if that's refused.
pub fn Room.stop_late(edit self, name: Str, at: Int) -> Bool {
  ring = @belts[name]
  if not ring.is_running { return true }
  if at < ring.changed { return false }

  for tag, piece in @forgotten {
    if piece.belt == name and piece.misses[1] > at { @pieces[tag] = piece }
  }

  @forgotten.retain((_, piece) => piece.belt != name)

  // Each piece walks back a cell for each move since then, as far as where it was last placed.
  for tag in @pieces.keys() {
    edit piece = @pieces[tag]
    if piece.belt != name { continue }
    piece.misses.retain(time => time <= at)
    piece.passes.clear()
    for time in at + beat..=@now by beat {
      if ring.moves(piece.cell, time) { piece.cell = piece.trail.pop() else break }
    }
  }

  @belts[name] = Ring { ..ring, is_running: false, changed: at }
  true
}

pub fn Room.end(edit self, tag: Str) {
  _ = @forgotten.swap_remove(tag)
  if @pieces.swap_remove(tag) is none { return }
  @ended[tag] = @now
}

// The clock is found to have been set back, and is put right at once.
pub fn Room.lose_ages(edit self) {
  for tag in @pieces.keys() { @pieces[tag].has_age = false }
}

// A reader's report.
pub data Message { belt: Text, reader: Text, tags: List<Text>, at: Int, number: Int? = none }

// Returns false if the belt no longer has that reader.
pub fn Room.receive(edit self, message: Message) -> Bool {
  reader = @belts[message.belt].plan.readers.first_where(spot => spot.name == message.reader)?.cell
    else return false
  for tag in message.tags {
    key = (copy message.belt, copy message.reader, message.at, copy tag)
    if @heard.add(key) { @read(tag, message.belt, reader, message.at) }
  }

  @count_misses(message)
  true
}

fn Room.read(edit self, tag: Str, belt: Str, reader: Int, at: Int) {
  if at < (@pieces.get(tag)?.seen else @ended.get(tag) else 0) { return }

  _ = @forgotten.swap_remove(tag)
  ring = @belts[belt]
  is_known_here = @pieces.get(tag)?.belt == belt
  stray = Piece { tag, dish: none, made: at, seen: at, belt, cell: reader }
  edit piece = @pieces.get_or_insert(tag, stray)
  if at == piece.seen and piece.misses.size > 0 { return }
  (piece.seen, piece.misses) = (at, [])
  piece.passes.retain(((_, time)) => time > at)
  if is_known_here and (at < ring.changed or @now - at > 60_000) { return }

  (piece.belt, piece.cell, piece.passes, piece.trail) = (belt, reader, [], [])
  piece.is_excused = false
  for time in max(at, ring.changed) + beat..=@now by beat { piece.move_on(ring, time) }
}

// Whether the message's reader named the tag near enough to when it was due. A read from before the
// belt last changed counts from then.
fn has_named(
  heard: Set<(Text, Text, Int, Text)>,
  message: Message,
  tag: Str,
  ring: Ring,
  due: Int,
) -> Bool {
  heard.any(
    ((belt, reader, at, named)) => (belt, reader) == (message.belt, message.reader)
      and named == tag
      and (max(at, ring.changed) - due).abs() <= ring.grace()
  )
}

fn Room.count_misses(edit self, message: Message) {
  key = (message.belt, message.reader)
  if @now - message.at > 60_000 {
    if @runs.get(key) is some(run) and message.at > run.last { _ = @runs.swap_remove(key) }
    return
  }

  new_run = Run { first: message.at, last: message.at, number: message.number }
  Run { first, last, number } = @runs.get_or_insert(key, new_run)
  is_next = message.number == number.map(it => it + 1) and message.at >= first
  if not is_next or message.at - last > 60_000 {
    if message.at > last { @runs[key] = new_run }
    return
  }

  @runs[key] = Run { first, last: max(last, message.at), number: message.number }
  ring = @belts[message.belt]
  slack = ring.counted_slack()
  for tag in @pieces.keys() {
    edit piece = @pieces[tag]
    is_missed = piece.belt == message.belt
      and piece.passes.any(
        ((reader, time)) => reader == message.reader
          and time > max(first, ring.changed) + slack
          and last < time + ring.grace() <= message.at
          and not has_named(@heard, message, tag, ring, time)
      )
    if is_missed and not piece.is_presumed_taken() { piece.misses.push(@now) }
  }

  for stray in @pieces.values().filter(piece => piece.dish is none and piece.is_presumed_taken()) {
    _ = @pieces.swap_remove(stray.tag)
    @ended[stray.tag] = stray.seen + 1
    @forgotten[stray.tag] = stray
  }
}

fn Room.on_belts(self, belts: [Text]) -> List<Piece> {
  @pieces.values().filter(piece => belts.has(piece.belt) and not piece.is_presumed_taken())
}

fn Room.time_left(self, piece: Piece) -> Int? {
  if piece.has_age { piece.made + @dishes[try piece.dish].limit - @now } else { none }
}

fn Room.safe_visits(self, piece: Piece) -> List<Visit> {
  ring = @belts[piece.belt]
  ring.visits(piece, (@time_left(piece) else return []) - ring.counted_slack())
}

// A line of a pull list. `station` is none for a plate to pull by hand, and `arrives` is none then
// or while the belt is stopped.
pub data Line {
  station: Text?,
  tag: Text,
  cell: Int,
  arrives: Int? = none,
  is_late: Bool = false,
  is_overdue: Bool = false,
}

// The piece's line, if it has one, and a number that's lower for the lines above it on its list.
fn Room.line(self, piece: Piece) -> (Int, Line)? {
  ring = @belts[piece.belt]
  safe = @safe_visits(piece)
  by_hand = Line { station: none, tag: piece.tag, cell: piece.cell }
  if safe.is_empty() and not (ring.is_running and ring.is_open(piece.cell)) {
    return (piece.cell, by_hand)
  }

  visit = safe.last() else ring.visits(piece, ring.lap())[0]
  if safe.count(other => other.station == visit.station) > 1 { return none }
  is_overdue = visit.wait < 0
  arrives: Int? = if not ring.is_running {
    none
  } else if is_overdue {
    @now
  } else {
    @now + visit.wait
  }

  is_late = not (@time_left(piece) is some(left) and left >= 0 and left >= visit.wait)
  (visit.wait, Line { ..by_hand, station: visit.station, arrives, is_late, is_overdue })
}

// Each of the belt's station lists in turn, and then the plates to pull by hand.
pub fn Room.pull_lists(self, belt: Str) -> List<Line> {
  lines = @on_belts([Text(belt)])
    .filter_map(piece => @line(piece))
    .sorted_by(((order, line)) => (order, copy line.tag))
    .map(((_, line)) => copy line)
  @belts[belt].plan.stations.flat_map(spot => lines.filter(line => line.station == spot.name))
    + lines.filter(line => line.station is none)
}

pub data Shortage { dish: Text, plates_left: Int, runs_out: Int? }

pub fn Room.to_make(self, belts: [Text]) -> List<Shortage> {
  var found = List<Shortage>()
  for dish, recipe in @dishes {
    pulls = @on_belts(belts)
      .filter(piece => piece.dish == dish)
      .filter_map(piece => @safe_visits(piece).last().map(visit => @now + visit.wait))
      .filter(pull => pull >= @now)
    if recipe.on_menu and pulls.all(pull => pull <= @now + recipe.notice) {
      found.push(Shortage { dish, plates_left: pulls.size, runs_out: pulls.max() })
    }
  }

  found.sorted_by(shortage => (shortage.runs_out else -1, copy shortage.dish))
}
