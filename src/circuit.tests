// Sends a real plate round past readers that number their reports and name it as it passes, and
// expects that none of them ever misses it. This doesn't use the service's rules, or the model's.
import ./belt { Belt, Fixture, Layout, Motion, Slack }
import ./lifecycle
import ./samples { at, layout, main_belt, open_restaurant, running, serve, switch_to }
import ./state { State }
import ./tracking { Report }
import ./watch { Number }

// The readers are close together, and to the kitchen. `lead` is how far one's clock is ahead.
type Decimeters = Int where 1 <= it <= 12
type Lead = Int where -4 <= it <= 2
data Post { position: Decimeters, lead: Lead }

type Circuit {
  state: State,
  posts: [Post; 3],
  second: Int = 0,
  plate_mm: Int? = none,  // where the plate with tag "a" really is
}

fn Circuit.new(slack_seconds: Slack, posts: [Post; 3]) -> Circuit {
  readers = List.filled_by(3, index => Fixture {
    name: "{index}",
    position_mm: posts[index].position * 100,
  })

  var state = open_restaurant()
  belt = Belt { ..running(), layout: Layout { ..layout, readers, slack_seconds } }
  switch_to(edit state, belt, 0s)
  Circuit { state, posts }
}

fn Circuit.time(self) -> Duration { @second * 1s }

// Runs the belt for a second, and returns each position that the plate comes to.
fn Circuit.move_plate(edit self) -> List<Int> {
  belt = main_belt(@state)
  var passed = List<Int>()
  if not belt.motion.is_running { return passed }
  for _ in 0..belt.layout.speed_mm_per_second / 20 {
    next = ((@plate_mm else break) + 20) % 10_000
    @plate_mm = next
    passed.push(next)
  }

  passed
}

fn Circuit.wait(edit self, seconds: Int) {
  for _ in 0..seconds {
    @second += 1
    now = at(@time())
    passed = @move_plate()
    for index, post in copy @posts {
      dated = now + post.lead * 1s
      @deliver(Report {
        belt: "main",
        reader: "{index}",
        tags: if passed.has(post.position * 100) { ["a"] } else { [] },
        at: min(dated, now),
        dated_ahead: if dated > now { dated } else { none },
        number: Number(@second),
      })
    }
  }
}

fn Circuit.deliver(edit self, report: Report) {
  _ = tracking.record(edit @state, report, at(0s), at(@time()))
  if @state.plates.get("a") is some(plate) { expect plate.track.presence == :seen }
}

fn Circuit.set_running(edit self, is_running: Bool) {
  belt = main_belt(@state)
  switch_to(edit @state, Belt { ..belt, motion: Motion { ..belt.motion, is_running } }, @time())
}

// What had become of the tag's last serving when the plate was registered.
type History = never_used | still_out | just_ended

// The plate is put down at 30 s, and registered `delay` seconds later. So it's that much early.
fn Circuit.put_down(edit self, delay: Int, history: History = :never_used) {
  @wait(30)
  @plate_mm = 0
  if history is not :never_used { serve(edit @state, "a", 30s) }
  @wait(delay)
  if history is :just_ended { lifecycle.end(edit @state, "a at 30s", :taken, at(@time())) }
  serve(edit @state, "a", @time())
}

type Delay = Int where 1 <= it <= 6
type Running = Int where 0 <= it <= 8
type Standing = Int where 1 <= it <= 40

// The delay and the clocks put each read within 10 s of when the plate is due.
test "a reader that names a plate on time never misses it, whatever comes of the read" (
  has_slack: Bool,
  posts: [Post; 3],
  delay: Delay,
  history: History,
  stops: [(Running, Standing?); 2],
) {
  var circuit = Circuit(if has_slack { 20 } else { 0 }, posts)
  circuit.put_down(delay, history)
  for (running_for, stop) in stops {
    circuit.wait(running_for)
    standing_for = stop else continue
    circuit.set_running(false)
    circuit.wait(standing_for)
    circuit.set_running(true)
  }

  circuit.wait(150)
}
