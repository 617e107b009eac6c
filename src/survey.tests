// Compares the service with a model of the dining room, in which the sample belt is 100 cells and a
// plate moves one cell a second. The model finds its answers by walking forward cell by cell.
import ./belt { Motion, Section }
import ./dish { Dish }
import ./restock
import ./samples { at, main_belt, open_restaurant, report, running, serve, switch_to }

const station_cells = [40, 90]
const reader_cells: List<(Text, Int)> = [("gate", 10), ("window", 60)]

// A plate that a diner took goes on moving here, since the service can't know yet.
data Piece { tag: Text, cell: Int, made: Int, is_taken: Bool = false, readers_passed: Int = 0 }

data Room {
  second: Int = 0,
  limit: Int = 250,
  is_running: Bool = true,
  closed: (Int, Int)? = none,
  pieces: List<Piece> = [],
}

fn Room.is_closed(self, cell: Int) -> Bool { @closed is some((from, to)) and from <= cell < to }

fn Room.next_cell(self, cell: Int) -> Int {
  var next = (cell + 1) % 100
  while @is_closed(next) { next = (next + 1) % 100 }
  next
}

// Each station that the piece gets to in the next `seconds`, with how long that takes.
fn Room.visits(self, piece: Piece, seconds: Int) -> List<(Int, Int)> {
  var cell = piece.cell, found = List<(Int, Int)>()
  if @is_closed(cell) { return found }
  for wait in 0..=seconds {
    if station_cells.has(cell) { found.push((cell, wait)) }
    cell = @next_cell(cell)
  }

  found
}

fn Room.visits_in_time(self, piece: Piece) -> List<(Int, Int)> {
  @visits(piece, piece.made + @limit - @second)
}

fn Room.listing(self, piece: Piece) -> Text? {
  in_time = @visits_in_time(piece)
  if in_time.last() is some((cell, _)) {
    if in_time.count(((other, _)) => other == cell) > 1 { return none }
    return "{piece.tag} at {cell}"
  }

  if @is_closed(piece.cell) or not @is_running { return "{piece.tag} by hand" }
  "{piece.tag} late at {@visits(piece, 100)[0].0}"
}

fn listings(state: State, second: Int) -> List<Text> {
  (belt, now) = (main_belt(state), at(second * 1s))
  plates = estimates(state, "main", belt, now)
  var found = pulls_by_hand(plates).map(estimate => "{estimate.tag} by hand")
  for station in belt.layout.stations {
    for pull in pulls_at(station, plates, belt, now) {
      found.push(
        "{pull.estimate.tag} {if pull.is_late { "late at" } else { "at" }} {station.position_mm / 100}"
      )
    }
  }

  found.sorted()
}

fn Room.tick(edit self, edit state: State) {
  @second += 1
  var passing = List<(Int, Text)>()
  for index in 0..@pieces.size {
    if not @is_running or @is_closed(@pieces[index].cell) { continue }
    cell = @next_cell(@pieces[index].cell)
    edit piece = @pieces[index]
    piece.cell = cell
    if not piece.is_taken {
      passing.push((cell, piece.tag))
    } else if reader_cells.any(((_, reader)) => reader == cell) {
      piece.readers_passed += 1
    }
  }

  for (reader, cell) in reader_cells {
    report(
      edit state,
      reader,
      passing.filter(pass => pass.0 == cell).map(pass => copy pass.1),
      @second * 1s,
    )
  }
}

fn Room.check(self, state: State) {
  var tracked = List<Piece>()
  for piece in @pieces {
    if state.plates.get(piece.tag)?.track.presence is some(:presumed_taken(_)) {
      expect piece.is_taken and piece.readers_passed >= 2
    } else {
      tracked.push(piece)
    }
  }

  expect listings(state, @second) == tracked.filter_map(piece => @listing(piece)).sorted()

  will_last = tracked.any(piece => @visits_in_time(piece).any(((_, wait)) => wait > 60))
  expect restock.needs(state, state.belts.all().to_list(), at(@second * 1s)).is_empty() == will_last
}

type Tag = a | b | c
type Seconds = Int where 1 <= it <= 300

table Shortcut  | from: Int | to: Int {
  past_the_door | 30        | 70
  to_the_window | 20        | 60
  at_the_end    | 85        | 100
  to_the_door   | 5         | 40
}

type Step =
  | wait(Seconds)
  | serve(Tag)
  | eat(Tag)
  | set_running(Bool)
  | close(Shortcut?)
  | set_limit(Seconds)

type Steps = List<Step> where it.size <= 12

fn Room.apply(edit self, edit state: State, step: Step) {
  match step {
    :wait(seconds) => for _ in 0..seconds {
      @tick(edit state)
      @check(state)
    }
    :serve(tag) => {
      @tick(edit state)  // A sample serving's id has its time in it.
      @pieces.retain(piece => piece.tag != tag.name)
      @pieces.push(Piece { tag: tag.name, cell: 0, made: @second })
      serve(edit state, tag.name, @second * 1s)
    }
    :eat(tag) => for edit piece in @pieces {
      if piece.tag == tag.name { piece.is_taken = true }
    }
    :set_running(is_running) => @is_running = is_running
    :close(shortcut) => @closed = shortcut.map(it => (it.from, it.to))
    :set_limit(limit) => {
      @limit = limit
      state.dishes.put("tuna", Dish { limit_seconds: limit, notice_seconds: 60, on_menu: true })
    }
  }

  closed = @closed.map(((from, to)) => Section { from_mm: from * 100, to_mm: to * 100 })
  motion = Motion { is_running: @is_running, closed }
  if motion != main_belt(state).motion {
    switch_to(edit state, Belt { ..running(), motion }, @second * 1s)
  }
}

test "the lists agree with the model at every second" (steps: Steps) {
  set_time_limit(120s)
  var state = open_restaurant(), room = Room {}
  for step in [Step.serve(:a)] + steps {
    room.apply(edit state, step)
    room.check(state)
  }
}

// This doesn't use the model's rule. It asks what happens to diners if staff follow the lists.
test "staff who follow the lists pull a plate in time, and within a lap of its limit" {
  var state = open_restaurant(), room = Room {}
  room.apply(edit state, :set_limit(each(50, 90, 139, 140, 141, 300)))
  room.apply(
    edit state,
    :close(each(none, some(Shortcut.past_the_door), some(Shortcut.to_the_door))),
  )
  room.apply(edit state, :serve(:a))
  loop {
    piece = room.pieces[0]
    age = room.second - piece.made
    expect age <= room.limit
    if listings(state, room.second) == ["a at {piece.cell}"] {
      expect age > room.limit - 100
      return
    }

    room.tick(edit state)
  }
}
