// A slow model of the dining room, written from NOTES.md, which survey.tests compares with the
// service. It shares no code with it. A belt is a ring of cells, and the model finds each answer by
// walking a plate forward cell by cell. Times are in milliseconds.

// A station or a reader.
pub data Spot { name: Text, cell: Int }

pub data Plan { cells: Int, stations: List<Spot>, readers: List<Spot> }

pub data Ring { plan: Plan, ms_per_cell: Int, is_running: Bool = true, closed: (Int, Int)? = none }

pub fn Ring.is_open(self, cell: Int) -> Bool {
  cell < @plan.cells and not (@closed is some((from, to)) and from <= cell < to)
}

pub fn Ring.is_sound(self) -> Bool {
  @plan.stations.any(station => @is_open(station.cell))
    and not (@closed is some((_, to)) and to > @plan.cells)
}

fn Ring.next_cell(self, cell: Int) -> Int {
  var next = (cell + 1) % @plan.cells
  while not @is_open(next) { next = (next + 1) % @plan.cells }
  next
}

// Whether a plate that's in this cell moves on at this time.
fn Ring.moves(self, cell: Int, time: Int) -> Bool {
  @is_running and @is_open(cell) and time % @ms_per_cell == 0
}

data Visit { station: Text, wait: Int }

// Each station that a plate gets to if the belt runs for this long.
fn Ring.visits(self, start: Int, duration: Int) -> List<Visit> {
  var cell = start, wait = 0, found = List<Visit>()
  while @is_open(cell) and wait <= duration {
    for station in @plan.stations {
      if station.cell == cell { found.push(Visit { station: station.name, wait }) }
    }

    cell = @next_cell(cell)
    wait += @ms_per_cell
  }

  found
}

pub data Recipe { limit: Int, notice: Int, on_menu: Bool = true }

// A plate that a diner took goes on moving here, since the service can't know yet.
pub data Piece {
  tag: Text,
  dish: Text,
  made: Int,
  belt: Text,
  cell: Int,
  is_taken: Bool = false,
  readers_passed: Int = 0,
}

pub data Room {
  now: Int = 0,
  belts: Map<Text, Ring>,
  dishes: Map<Text, Recipe>,
  pieces: List<Piece> = [],
}

// A reader's report.
pub data Message { belt: Text, reader: Text, tags: List<Text>, at: Int }

// Every belt's speed is a whole number of these for each cell.
const beat = 250

// Lets one beat pass, and returns what the readers report. Each does so at least once a second.
pub fn Room.tick(edit self) -> List<Message> {
  @now += beat
  var sent = List<Message>()
  for name, ring in @belts {
    var arrivals = List<(Int, Text)>()
    for edit piece in @pieces {
      if piece.belt != name or not ring.moves(piece.cell, @now) { continue }
      piece.cell = ring.next_cell(piece.cell)
      if not piece.is_taken {
        arrivals.push((piece.cell, piece.tag))
      } else if ring.plan.readers.any(reader => reader.cell == piece.cell) {
        piece.readers_passed += 1
      }
    }

    for reader in ring.plan.readers {
      tags = arrivals.filter(arrival => arrival.0 == reader.cell).map(arrival => copy arrival.1)
      if not tags.is_empty() or @now % 1_000 == 0 {
        sent.push(Message { belt: name, reader: reader.name, tags, at: @now })
      }
    }
  }

  sent
}

fn Room.visits_in_time(self, piece: Piece) -> List<Visit> {
  @belts[piece.belt].visits(piece.cell, piece.made + @dishes[piece.dish].limit - @now)
}

// A line of a pull list. `station` is none for a plate to pull by hand, and `arrives` is none then
// or while the belt is stopped.
pub data Line { station: Text?, tag: Text, cell: Int, arrives: Int?, is_late: Bool }

// The piece's line, if it has one, and a number that's lower for the lines above it on its list.
fn Room.line(self, piece: Piece) -> (Int, Line)? {
  ring = @belts[piece.belt]
  in_time = @visits_in_time(piece)
  by_hand = Line { station: none, tag: piece.tag, cell: piece.cell, arrives: none, is_late: false }
  if in_time.is_empty() and not (ring.is_running and ring.is_open(piece.cell)) {
    return (piece.cell, by_hand)
  }

  visit = in_time.last() else ring.visits(piece.cell, ring.plan.cells * ring.ms_per_cell)[0]
  if in_time.count(other => other.station == visit.station) > 1 { return none }
  arrives: Int? = if ring.is_running { @now + visit.wait } else { none }
  (visit.wait, Line { ..by_hand, station: visit.station, arrives, is_late: in_time.is_empty() })
}

// Each of the belt's station lists in turn, and then the plates to pull by hand.
pub fn Room.pull_lists(self, belt: Str) -> List<Line> {
  lines = @pieces
    .filter(piece => piece.belt == belt)
    .filter_map(piece => @line(piece))
    .sorted_by(((order, line)) => (order, copy line.tag))
    .map(((_, line)) => copy line)
  @belts[belt].plan.stations.flat_map(spot => lines.filter(line => line.station == spot.name))
    + lines.filter(line => line.station is none)
}

pub data Shortage { dish: Text, plates_left: Int, runs_out: Int? }

pub fn Room.to_make(self, belts: [Text]) -> List<Shortage> {
  var found = List<Shortage>()
  for dish, recipe in @dishes {
    pulls = @pieces
      .filter(piece => piece.dish == dish and belts.has(piece.belt))
      .filter_map(piece => @visits_in_time(piece).last().map(visit => @now + visit.wait))
    if recipe.on_menu and pulls.all(pull => pull <= @now + recipe.notice) {
      found.push(Shortage { dish, plates_left: pulls.size, runs_out: pulls.max() })
    }
  }

  found.sorted_by(shortage => (shortage.runs_out else -1, copy shortage.dish))
}
