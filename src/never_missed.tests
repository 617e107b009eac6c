// Sends a real plate round past readers that number their reports and name it as it passes, and
// expects that none of them ever misses it. This doesn't use the service's rules, or the model's.
import ./belt { Belt, Fixture, Layout, Motion, Section, Slack }
import ./lifecycle
import ./reports { Number, Report }
import ./state { State }
import ./test_helpers/samples { at, layout, main_belt, open_restaurant, running, serve, switch_to }
import ./tracking

// The readers are close together, a little after `Circuit.start_mm`. `lead` is how far one's clock
// is ahead.
type Decimeters = Int where 1 <= it <= 12
type Lead = Int where -4 <= it <= 2
data Post { position: Decimeters, lead: Lead }

type Network = up | holding | losing

type Circuit {
  state: State,
  posts: [Post; 3],
  start_mm: Int,
  second: Int = 0,
  network: Network = :up,
  mended_at: Int = 0,  // when the network is up again
  held: List<Report> = [],
  plate_mm: Int? = none,  // where the plate with tag "a" really is
}

fn Circuit.new(slack_seconds: Slack, posts: [Post; 3], start_mm: Int = 0) -> Circuit {
  readers = List.filled_by(3, index => Fixture {
    name: "{index}",
    position_mm: start_mm + posts[index].position * 100,
  })

  var state = open_restaurant()
  belt = Belt { ..running(), layout: Layout { ..layout, readers, slack_seconds } }
  switch_to(edit state, belt, 0s)
  Circuit { state, posts, start_mm }
}

fn Circuit.time(self) -> Duration { @second * 1s }

// Runs the belt for a second, and returns each position that the plate comes to.
fn Circuit.move_plate(edit self) -> List<Int> {
  belt = main_belt(@state)
  var passed = List<Int>()
  if not belt.motion.is_running { return passed }
  for _ in 0..belt.layout.speed_mm_per_second / 20 {
    var next = ((@plate_mm else break) + 20) % 10_000
    if belt.motion.closed is some(closed) and next == closed.from_mm { next = closed.to_mm }
    @plate_mm = next
    passed.push(next)
  }

  passed
}

fn Circuit.wait(edit self, seconds: Int) {
  for _ in 0..seconds {
    @second += 1
    now = at(@time())
    passed = @move_plate()
    if @second >= @mended_at { @network = :up }
    if @network is :losing { continue }
    for index, post in @posts {
      @held.push(Report {
        belt: "main",
        reader: "{index}",
        tags: if passed.has(@start_mm + post.position * 100) { ["a"] } else { [] },
        dated: now + post.lead * 1s,
        number: Number(@second),
      })
    }

    if @network is :up {
      for report in replace(edit @held, []) { @deliver(report) }
    }
  }
}

fn Circuit.deliver(edit self, report: Report) {
  _ = tracking.record(edit @state, report, at(0s), at(@time()))
  if @state.plates.get("a") is some(plate) { expect plate.track.presence == :seen }
}

fn Circuit.change_belt(edit self, change: fn(edit Belt)) {
  var belt = main_belt(@state)
  change(edit belt)
  switch_to(edit @state, belt, @time())
}

fn Circuit.stand(edit self, seconds: Int) {
  @change_belt(belt => belt.motion.is_running = false)
  @wait(seconds)
  @change_belt(belt => belt.motion.is_running = true)
}

// What had become of the tag's last serving when the plate was registered.
type History = never_used | still_out | just_ended

// The plate is put down at 30 s, and registered `delay` seconds later. So it's that much early.
fn Circuit.put_down(edit self, delay: Int, history: History = :never_used) {
  @wait(30)
  @plate_mm = 0
  if history is not :never_used { serve(edit @state, "a", 30s) }
  @wait(delay)
  if history is :just_ended { lifecycle.end(edit @state, "a at 30s", :taken, at(@time())) }
  serve(edit @state, "a", @time())
}

type Delay = Int where 1 <= it <= 6
type Running = Int where 0 <= it <= 8
type Standing = Int where 1 <= it <= 40

// The delay and the clocks put each read within 10 s of when the plate is due.
test "a reader that names a plate on time never misses it, whatever comes of the read" (
  has_slack: Bool,
  posts: [Post; 3],
  delay: Delay,
  history: History,
  stops: [(Running, Standing?); 2],
) {
  var circuit = Circuit(if has_slack { 20 } else { 0 }, posts)
  circuit.put_down(delay, history)
  for (running_for, stop) in stops {
    circuit.wait(running_for)
    if stop is some(seconds) { circuit.stand(seconds) }
  }

  circuit.wait(150)
}

type Change = stop(Standing) | slow_down | drop_slack | move_shortcut | restore

fn Circuit.apply(edit self, change: Change) {
  match change {
    :stop(seconds) => @stand(seconds)
    :slow_down => @change_belt(belt => belt.layout.speed_mm_per_second = 20)
    :drop_slack => @change_belt(belt => belt.layout.slack_seconds = 0)
    :move_shortcut =>
      @change_belt(belt => belt.motion.closed = Section { from_mm: 7_000, to_mm: 8_000 })
    :restore => @change_belt(belt => belt.motion.closed = none)
  }
}

// The plate is within the slack when its reports go astray. A shortcut leads to the readers.
test "whatever the belt does while reports are held up or lost, an early plate isn't missed" (
  posts: [Post; 3],
  delay: Delay,
  is_lost: Bool,
  trouble_lasts: Standing,
  changes: [(Running, Change); 3],
) {
  // With no slack left, a wrong clock misplaces the plate, and slowing down makes that over 10 s.
  kinds = changes.map(((_, change)) => change)
  var readers = posts
  if kinds.find(:drop_slack) is some(turn) and kinds[turn..].has(:slow_down) {
    for edit reader in readers { reader.lead = 0 }
  }

  var circuit = Circuit(20, readers, start_mm: 4_000)
  circuit.change_belt(belt => belt.motion.closed = Section { from_mm: 1_000, to_mm: 4_000 })
  circuit.put_down(delay)
  circuit.network = if is_lost { :losing } else { :holding }
  circuit.mended_at = circuit.second + trouble_lasts
  for (running_for, change) in changes {
    circuit.wait(running_for)
    circuit.apply(change)
  }

  circuit.wait(300)
}
