// For scenes in which a real plate goes round, past readers that each send a dated report every
// second. The belt is the sample one, and is started at 0 s.
import json
import server/scenarios { main_host }
import ../belt { Fixture, Layout, Millimeters, Slack }
import ../name { Name }
import ./api { manager, moment_at, presumed_taken, reader, serve, set_dish, staff, with_server }
import ./samples
import ./stopwatch { Stopwatch }

// A reader, and how many seconds its clock is ahead.
pub data Post { name: Name, position_mm: Millimeters, lead: Int = 0 }

// What becomes of the reports that are sent now.
pub type Network = up | holding | losing

pub data Shift {
  clock: Stopwatch,
  posts: List<Post>,
  second: Int = -1,  // that of the last reports
  is_running: Bool = true,
  is_numbered: Bool = true,
  network: Network = :up,
  held: List<(Text, Text)> = [],
  plate_mm: Int? = none,  // where the plate with tag "a" really is
  taken_at: Int? = none,  // the first second at which it was presumed taken
}

pub fn during_shift(slack_seconds: Slack, limit: Int, posts: List<Post>, scene: fn(edit Shift)) {
  with_server(() => {
    main_host().set_clock_speed(0)
    set_dish("tuna", limit)
    readers = posts.map(post => Fixture { name: post.name, position_mm: post.position_mm })
    layout = Layout { ..samples.layout, readers, slack_seconds }
    expect manager().put("/belts/main", json.encode(layout)).status() == 200
    zero = moment_at(staff().post("/belts/main/start", ""), "since")
    var shift = Shift { clock: Stopwatch { zero }, posts }
    scene(edit shift)
  })
}

// Registers the plate at the kitchen at that second, and puts it on the belt.
pub fn Shift.serve(edit self, second: Int = 0, seconds_early: Int = 0) {
  @run_to(second)
  @plate_mm = seconds_early * 100
  _ = serve("a")
}

pub fn Shift.run_to(edit self, second: Int) {
  while @second < second {
    @second += 1
    @clock.go_to(@second)
    if @is_running { @plate_mm = @plate_mm.map(mm => (mm + 100) % 10_000) }
    @report()
    if @taken_at is none and not presumed_taken().is_empty() { @taken_at = @second }
  }
}

// Stops or starts the belt at that second, and says so at once.
pub fn Shift.set_running(edit self, second: Int, is_running: Bool) {
  @run_to(second)
  @is_running = is_running
  action = if is_running { "start" } else { "stop" }
  expect staff().post("/belts/main/{action}", "").status() == 200
}

// The network is in this state for the reports of that second on.
pub fn Shift.set_network(edit self, second: Int, network: Network) {
  @run_to(second - 1)
  @network = network
}

// Runs on to that second, and returns the lines of the pull lists.
pub fn Shift.pulls_at(edit self, second: Int) -> List<Text> {
  @run_to(second)
  @clock.pulls_at(second)
}

// The report that the reader makes at that second.
pub fn Shift.body(self, post: Post, second: Int, tags: List<Text>) -> Text {
  var body = json.object().put("tags", tags).put("at", @clock.zero + (second + post.lead) * 1s)
  if @is_numbered { body = body.put("number", second) }
  body.finish()
}

fn Shift.report(edit self) {
  for post in @posts {
    tags: List<Text> = if @is_running and @plate_mm == post.position_mm { ["a"] } else { [] }
    if @network is not :losing { @held.push((post.name, @body(post, @second, tags))) }
  }

  if @network is :up {
    for (name, body) in replace(edit @held, []) { send(name, body) }
  }
}

pub fn send(name: Str, body: Str) {
  expect reader().post("/belts/main/readers/{name}/reports", body).status() == 200
}
