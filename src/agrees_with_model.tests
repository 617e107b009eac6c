// Takes the same steps in the service and in its model, and compares the two every second.
import error
import ./belt { Belt, Fixture, Layout, Motion, Section }
import ./belt_changes
import ./dish { Dish }
import ./late_stops
import ./lifecycle
import ./plate { Serving }
import ./reports { Number, Report }
import ./restock
import ./state { State }
import ./strays
import ./survey { Estimate, estimates, pulls_at, pulls_by_hand }
import ./test_helpers/model { Line, Piece, Plan, Recipe, Ring, Room, Shortage, Spot }
import ./test_helpers/real_world { RealWorld, Link, RealPlate }
import ./tracking

const cell_mm = 100

type Tag = a | b | c | d
type BeltName = main | side
type ReaderName = gate | window
type DishName = tuna | eel
type Seconds = Int where 1 <= it <= 300
type Cell = Int where 0 <= it < 100

table Pace | ms_per_cell: Int {
  slow     | 1_000
  brisk    | 500
  fast     | 250
}

table Allowance | ms: Int {
  no_slack      | 0
  a_little      | 3_000
  usual         | 20_000
  most          | 600_000
}

table Shortcut  | from: Int | to: Int {
  past_the_door | 30        | 70
  to_the_window | 20        | 60
  at_the_end    | 85        | 100
  to_the_door   | 5         | 40
  at_the_start  | 0         | 15
}

type Floor = usual | more_stations | moved_readers | small

fn Floor.plan(self) -> Plan {
  match self {
    :usual => plan_of(100, [("door", 40), ("sink", 90)], [("gate", 10), ("window", 60)])
    :more_stations =>
      plan_of(100, [("sink", 99), ("door", 60), ("hatch", 0)], [("gate", 10), ("window", 60)])
    :moved_readers => plan_of(100, [("door", 25)], [("gate", 0), ("window", 4)])
    :small => plan_of(40, [("door", 10), ("sink", 35)], [("gate", 20)])
  }
}

fn plan_of(cells: Int, stations: List<(Text, Int)>, readers: List<(Text, Int)>) -> Plan {
  Plan {
    cells,
    stations: stations.map(((name, cell)) => Spot { name, cell }),
    readers: readers.map(((name, cell)) => Spot { name, cell }),
  }
}

fn fixture_of(spot: Spot) -> Fixture {
  Fixture { name: spot.name, position_mm: spot.cell * cell_mm }
}

fn belt_of(ring: Ring, changed_at: Moment) -> Belt {
  layout = Layout {
    length_mm: ring.plan.cells * cell_mm,
    speed_mm_per_second: cell_mm * 1_000 / ring.ms_per_cell,
    stations: ring.plan.stations.map(fixture_of),
    readers: ring.plan.readers.map(fixture_of),
    slack_seconds: ring.slack / 1_000,
  }

  closed = ring.closed.map(((from, to)) => Section { from_mm: from * cell_mm, to_mm: to * cell_mm })
  Belt { layout, motion: Motion { is_running: ring.is_running, closed }, changed_at }
}

fn line_of(estimate: Estimate, station: Text?) -> Line {
  expect estimate.position % (cell_mm * 1_000) == 0
  cell = estimate.position / (cell_mm * 1_000)
  Line { station, tag: estimate.tag, cell }
}

type Trial {
  world: RealWorld = RealWorld(),
  room: Room = Room {},
  state: State = State {},
  strayed: Set<Text> = Set(),  // the tags that have been away from their estimates
  jammed: Text? = none,        // a belt that has stopped, though the service hasn't been told
}

fn Trial.new() -> Trial {
  var trial = Trial {}
  trial.set_dish("tuna", Recipe { limit: 250_000, notice: 60_000 })
  trial.set_dish("eel", Recipe { limit: 90_000, notice: 20_000 })
  trial.set_belt("main", Ring { plan: Floor.usual.plan(), ms_per_cell: 1_000 })
  trial.set_belt("side", Ring { plan: Floor.small.plan(), ms_per_cell: 500 })
  trial
}

fn Trial.now(self) -> Moment { Moment.from_ms(@room.now) }

fn Trial.set_dish(edit self, name: Str, recipe: Recipe) {
  Recipe { limit, notice, on_menu } = recipe
  @room.dishes[name] = recipe
  @state.dishes.put(name, Dish {
    limit_seconds: limit / 1_000,
    notice_seconds: notice / 1_000,
    on_menu,
  })
}

fn Trial.set_belt(edit self, name: Str, take ring: Ring) {
  belt = belt_of(ring, @now())
  expect (belt.layout.flaw(belt.motion.closed) is none) == ring.is_sound()
  if not ring.is_sound() or @room.belts.get(name) == ring { return }

  if @room.pieces.any((_, piece) => piece.belt == name)
      and @room.belts[name].plan.cells != ring.plan.cells {
    expect belt_changes.change_belt(edit @state, name, belt) fails error.Error { status: 409, .. }
  } else {
    belt_changes.change_belt(edit @state, name, belt)
    @room.change_belt(name, ring)
  }
}

fn Trial.stop_late(edit self, name: Str, seconds_ago: Int) {
  at = @room.now - seconds_ago * 1_000
  if @room.stop_late(name, at) {
    late_stops.stop_belt_at(edit @state, name, Moment.from_ms(at), @now())
  } else {
    expect late_stops.stop_belt_at(
      edit @state,
      name,
      Moment.from_ms(at),
      @now(),
    ) fails error.Error { status: 409, .. }
  }
}

// The belt really stops, and staff say so afterwards.
fn Trial.jam(edit self, name: Str, seconds: Int) {
  @note_strayed()
  in_place = @room.pieces.values()
    .filter(piece => not @strayed.has(piece.tag))
    .map(piece => (copy piece.tag, copy piece.belt))
  @jammed = name
  @wait(seconds)
  @jammed = none
  @stop_late(name, seconds)

  // This doesn't use the model's rule. An estimate that was right before the jam is right again,
  // and so `check` allows that plate no miss. Only a stray on the other belt may have been
  // forgotten.
  for (tag, was_on) in in_place {
    expect @state.plates.has(tag) or was_on != name
    track = @state.plates.get(tag)?.track else continue
    belt = @state.belts.get(track.belt) else panic("a belt is never removed")
    expect track.position_at(belt, @now()) == @world.plates[tag].cell * cell_mm * 1_000
    _ = @strayed.swap_remove(tag)
  }
}

fn Trial.serve(edit self, tag: Str, dish: Str, belt: Str, cell: Cell) {
  @wait(1)  // A serving's id has its time in it.
  serving = Serving { id: "{tag} at {@room.now}", dish, made_at: @now(), era: @state.timeline.era }
  position = cell * cell_mm * 1_000
  if @room.belts[belt].is_open(cell) {
    lifecycle.begin(edit @state, tag, serving, belt, position)
    @room.end(tag)
    @room.pieces[tag] = Piece { tag, dish, made: @room.now, seen: @room.now, belt, cell }
    @world.plates[tag] = RealPlate { belt, cell }
    _ = @strayed.swap_remove(tag)
    _ = @world.slighted.swap_remove(tag)
  } else {
    expect lifecycle.begin(edit @state, tag, serving, belt, position) fails error.Error {
      status: 409,
      ..,
    }
  }
}

fn Trial.pull(edit self, tag: Str) {
  piece = @room.pieces.get(tag) else return
  if piece.dish is none {
    strays.pull(edit @state, tag, @now())
  } else {
    lifecycle.end(edit @state, "{tag} at {piece.made}", :pulled, @now())
  }

  @room.end(tag)
  _ = @world.plates.swap_remove(tag)
}

fn Trial.tick(edit self) {
  @note_strayed()
  @room.tick()
  var real_belts = copy @room.belts
  if @jammed is some(name) { real_belts[name].is_running = false }
  for message in @world.tick(real_belts, @room.now) {
    report = Report {
      belt: message.belt,
      reader: message.reader,
      tags: message.tags,
      dated: Moment.from_ms(message.at),
      number: message.number.map(it => Number(it)),
    }

    if @room.receive(message) {
      expect tracking.record(edit @state, report, Moment.epoch(), @now()).is_empty()
    } else {
      expect tracking.record(edit @state, report, Moment.epoch(), @now()) fails error.Error {
        status: 404,
        ..,
      }
    }

    @note_strayed()
  }
}

fn Trial.note_strayed(edit self) {
  for tag, piece in @room.pieces {
    if @world.plates.get(tag) != RealPlate { belt: piece.belt, cell: piece.cell } {
      @strayed.add(tag)
    }
  }
}

fn Trial.wait(edit self, seconds: Int) {
  end = @room.now + seconds * 1_000
  while @room.now < end {
    @tick()
    if @room.now % 1_000 == 0 { @check() }
  }
}

fn Trial.pull_lists(self, name: Str) -> List<Line> {
  belt = @state.belts.get(name) else panic("a belt is never removed")
  plates = estimates(@state, name, belt, @now())
  var lines = List<Line>()
  for station in belt.layout.stations {
    for pull in pulls_at(station, plates, belt, @now()) {
      lines.push(Line {
        ..line_of(pull.estimate, Text(station.name)),
        arrives: pull.arrives_at.map(at => Int(at.ms())),
        is_late: pull.is_late,
        is_overdue: pull.is_overdue,
      })
    }
  }

  lines + pulls_by_hand(plates).map(estimate => line_of(estimate, none))
}

fn Trial.to_make(self, only: Text?) -> List<Shortage> {
  restock.needs(@state, only, @now()).map(need => Shortage {
    dish: need.dish,
    plates_left: need.plates_left,
    runs_out: need.runs_out_at.map(at => Int(at.ms())),
  })
}

fn Trial.check(self) {
  expect @state.plates.size() == @room.pieces.size
  for tag, piece in @room.pieces {
    plate = @state.plates.get(tag) else panic("the service has lost a plate")
    expect plate.serving?.id == piece.dish.map(_ => "{tag} at {piece.made}")
    expect piece.misses.size == match plate.track.presence {
      :seen => 0
      :missed_once => 1
      :presumed_taken(_) => 2
    }

    // This doesn't use the model's rule. A plate that's where it should be is never missed,
    // whatever the belt does, and however long its readers are down or behind.
    if not @strayed.has(tag) and not @world.slighted.has(tag) {
      expect plate.track.presence == :seen
    }
  }

  names = @room.belts.keys()
  expect @to_make(none) == @room.to_make(names)
  for name in names {
    expect @pull_lists(name) == @room.pull_lists(name)
    expect @to_make(name) == @room.to_make([name])
  }
}

table Gap    | ms: Int {
  a_second   | 1_000
  the_grace  | 10_000
  past_grace | 11_000
  a_minute   | 60_000
  longer     | 61_000
  two_laps   | 200_000
}

type Trouble =
  | mended
  | sparse(Gap)
  | behind(Gap)
  | reads_late(Gap)
  | repeats(Gap)
  | down(Gap)
  | counts_from_zero
  | stops_counting

fn Trouble.applied_to(self, link: Link, now: Int) -> Link {
  match self {
    :mended => Link { outage: link.outage, next_number: link.next_number }
    :counts_from_zero => Link { ..link, next_number: 0 }
    :stops_counting => Link { ..link, next_number: none }
    :sparse(gap) => Link { ..link, heartbeat: gap.ms }
    :behind(gap) => Link { ..link, delay: gap.ms }
    :reads_late(gap) => Link { ..link, read_delay: gap.ms }
    :repeats(gap) => Link { ..link, repeat_after: gap.ms }
    :down(gap) => if now < link.outage.1 {
      link
    } else {
      Link { ..link, outage: (now, now + gap.ms) }
    }
  }
}

type Step =
  | wait(Seconds)
  | serve(Tag, DishName, BeltName, Cell)
  | eat(Tag)
  | pull(Tag)
  | put_down(Tag, BeltName, Cell)  // a diner moves a plate or puts one back, and tells nobody
  | trouble(BeltName, ReaderName, Trouble)
  | set_running(BeltName, Bool)
  | jam(BeltName, Seconds)
  | stop_late(BeltName, Seconds)  // whether or not the belt really stopped that long ago
  | close(BeltName, Shortcut?)
  | set_pace(BeltName, Pace)
  | lay_out(BeltName, Floor)
  | set_slack(BeltName, Allowance)
  | set_limit(DishName, Seconds)
  | set_notice(DishName, Seconds?)  // none takes the dish off the menu
  | set_clock_back

fn Trial.apply(edit self, step: Step) {
  match step {
    :wait(seconds) => @wait(seconds)
    :serve(tag, dish, belt, cell) => @serve(tag.name, dish.name, belt.name, cell)
    :eat(tag) => _ = @world.plates.swap_remove(tag.name)
    :put_down(tag, belt, cell) => @world.plates[tag.name] = RealPlate { belt: belt.name, cell }
    :trouble(belt, reader, trouble) => {
      edit link = @world.links.get_or_insert((belt.name, reader.name), Link {})
      link = trouble.applied_to(link, @room.now)
    }
    :pull(tag) => @pull(tag.name)
    :set_clock_back => {
      @state.timeline.era += 1
      @room.lose_ages()
    }
    :set_running(belt, is_running) =>
      @set_belt(belt.name, Ring { ..@room.belts[belt.name], is_running })
    :jam(belt, seconds) => @jam(belt.name, seconds)
    :stop_late(belt, seconds) => @stop_late(belt.name, seconds)
    :close(belt, shortcut) => {
      closed = shortcut.map(it => (it.from, it.to))
      @set_belt(belt.name, Ring { ..@room.belts[belt.name], closed })
    }
    :set_pace(belt, pace) =>
      @set_belt(belt.name, Ring { ..@room.belts[belt.name], ms_per_cell: pace.ms_per_cell })
    :lay_out(belt, floor) =>
      @set_belt(belt.name, Ring { ..@room.belts[belt.name], plan: floor.plan() })
    :set_slack(belt, slack) =>
      @set_belt(belt.name, Ring { ..@room.belts[belt.name], slack: slack.ms })
    :set_limit(dish, seconds) =>
      @set_dish(dish.name, Recipe { ..@room.dishes[dish.name], limit: seconds * 1_000 })
    :set_notice(dish, seconds) => @set_dish(dish.name, Recipe {
      ..@room.dishes[dish.name],
      notice: (seconds else 0) * 1_000,
      on_menu: seconds is not none,
    })
  }

  @check()
}

type Steps = List<Step> where it.size <= 12

test "the lists agree with the model at every second" (slack: Allowance, steps: Steps) {
  set_time_limit(120s)
  var trial = Trial()
  trial.apply(:set_slack(:main, slack))
  for step in [Step.serve(:a, :tuna, :main, 0)] + steps { trial.apply(step) }
}

type Pause = Int where 0 <= it <= 30

// A generated list tends to be short, and to leave the belts empty.
test "the lists agree with the model through a busy shift" (
  slack: Allowance,
  steps: [(Step, Pause); 40],
) {
  set_time_limit(120s)
  var trial = Trial()
  for belt in BeltName.all { trial.apply(:set_slack(belt, slack)) }
  for tag in Tag.all {
    trial.apply(:serve(tag, DishName.all[Int(tag) % 2], BeltName.all[Int(tag) / 2], 0))
  }

  for (step, pause) in steps {
    trial.apply(step)
    trial.wait(pause)
  }
}

test "the lists agree with the model when a plate goes while its readers are in trouble" {
  set_time_limit(120s)
  var trial = Trial()
  gap = each(Gap.all)
  trouble = each(Trouble.sparse(gap), :behind(gap), :reads_late(gap), :repeats(gap), :down(gap))
  numbering = each(Trouble.stops_counting, :counts_from_zero)
  for reader in ReaderName.all {
    for change in [numbering, trouble] { trial.apply(:trouble(:main, reader, change)) }
  }

  trial.apply(:serve(:a, :tuna, :main, 0))
  trial.wait(each(15, 65))
  trial.apply(each(Step.eat(:a), :put_down(:a, :main, 30), :put_down(:a, :side, 30)))
  trial.wait(400)
}

test "the lists agree with the model when a belt changes while reports are on their way" {
  var trial = Trial()
  trial.apply(:set_slack(:main, each(Allowance.no_slack, :usual)))
  gap = each(Gap.past_grace, :a_minute)
  trouble = each(Trouble.sparse(gap), :behind(gap), :reads_late(gap), :repeats(gap))
  for reader in ReaderName.all { trial.apply(:trouble(:main, reader, trouble)) }
  trial.apply(:serve(:a, :tuna, :main, 85))
  trial.apply(:serve(:b, :eel, :side, 0))
  trial.apply(:put_down(:b, :main, 5))
  trial.apply(:put_down(:c, :main, 55))  // a stray
  trial.apply(:eat(:a))
  trial.wait(each(8, 20))
  trial.apply(
    each(
      Step.set_running(:main, false),
      :set_pace(:main, :fast),
      :close(:main, Shortcut.to_the_door),
      :lay_out(:main, :moved_readers),
    )
  )
  trial.wait(150)
}

// This doesn't use the model's rule. It asks what happens to diners if staff follow the lists.
test "staff who follow the lists pull a plate in time, and within a lap of its limit" {
  var trial = Trial()
  limit = each(50, 90, 139, 140, 141, 300)
  pace = each(Pace.all)
  trial.apply(:set_limit(:tuna, limit))
  trial.apply(:set_pace(:main, pace))
  trial.apply(:close(:main, each(none, some(Shortcut.past_the_door), some(Shortcut.to_the_door))))
  trial.apply(:serve(:a, :tuna, :main, 0))
  loop {
    piece = trial.room.pieces["a"]
    time_left = piece.made + limit * 1_000 - trial.room.now
    expect time_left >= 0
    if Floor.usual.plan().stations.first_where(spot => spot.cell == piece.cell) is some(station)
        and trial.pull_lists("main") is [line]
        and line.station == station.name
        and not line.is_late {
      expect time_left < 100 * pace.ms_per_cell
      return
    }

    while trial.room.pieces["a"].cell == piece.cell { trial.tick() }
  }
}

test "the lists agree with the model when a stray goes while its reads are on their way" {
  var trial = Trial()
  gap = each(Gap.past_grace, :two_laps)
  trial.apply(:trouble(:main, :gate, each(Trouble.reads_late(gap), :repeats(gap))))
  trial.apply(:put_down(:c, :main, 5))
  trial.wait(each(5, 6, 60))
  trial.apply(each(Step.pull(:c), :eat(:c)))
  trial.wait(250)
}

test "the lists agree with the model when a stop is reported late" {
  set_time_limit(120s)
  var trial = Trial()
  trial.apply(:set_slack(:main, each(Allowance.no_slack, :usual)))
  trouble = each(Trouble.mended, :behind(:past_grace), :reads_late(:a_minute), :repeats(:a_minute))
  for reader in ReaderName.all { trial.apply(:trouble(:main, reader, trouble)) }
  trial.apply(:serve(:a, :tuna, :main, 0))
  trial.apply(:serve(:b, :tuna, :main, 85))
  trial.apply(:eat(:b))
  trial.apply(:put_down(:c, :main, 55))  // a stray
  trial.wait(each(12, 50, 110))
  trial.apply(each(Step.jam(:main, 15), :jam(:main, 130), :stop_late(:main, 45)))
  trial.wait(10)
  trial.apply(:set_running(:main, true))
  trial.wait(120)
}
