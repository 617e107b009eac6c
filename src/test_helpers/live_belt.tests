// For scenes in which a real plate goes round, past readers that each send a dated report every
// second. The belt is the sample one, and is started at 0 s.
import ../belt { Fixture, Millimeters, Slack }
import ../name { Name }
import ./api { Setup, presumed_taken, report, serve, staff }
import ./stopwatch { Stopwatch, with_stopwatch }

// A reader, and how many seconds its clock is ahead.
pub data Post { name: Name, position_mm: Millimeters, lead: Int = 0 }

// A plate that's 8 s early passes these at 42 s and 47 s.
pub const midway: List<Post> = [
  Post { name: "gate", position_mm: 5_000 },
  Post { name: "bar", position_mm: 5_500 },
]

// What becomes of the reports that are sent now.
pub type Network = up | holding | losing

pub data LiveBelt {
  clock: Stopwatch,
  posts: List<Post>,
  second: Int = -1,  // that of the last reports
  is_running: Bool = true,
  is_numbered: Bool = true,
  network: Network = :up,
  held: List<(Post, Int, List<Text>)> = [],  // each report's reader, second and tags
  plate_mm: Int? = none,                     // where the plate with tag "a" really is
  taken_at: Int? = none,                     // the first second at which it was presumed taken
}

pub fn with_live_belt(
  slack_seconds: Slack,
  limit_seconds: Int,
  posts: List<Post>,
  scene: fn(edit LiveBelt),
) {
  readers = posts.map(post => Fixture { name: post.name, position_mm: post.position_mm })
  with_stopwatch(Setup { limit_seconds, readers, slack_seconds }, clock => {
    var belt = LiveBelt { clock, posts }
    scene(edit belt)
  })
}

// Registers the plate at the kitchen at that second, and puts it on the belt.
pub fn LiveBelt.serve(edit self, second: Int = 0, seconds_early: Int = 0) {
  @run_to(second)
  @plate_mm = seconds_early * 100
  _ = serve("a")
}

pub fn LiveBelt.run_to(edit self, second: Int) {
  while @second < second {
    @second += 1
    @clock.go_to(@second)
    if @is_running { @plate_mm = @plate_mm.map(mm => (mm + 100) % 10_000) }
    @run_readers()
    if @taken_at is none and not presumed_taken().is_empty() { @taken_at = @second }
  }
}

// Stops or starts the belt at that second, and says so at once.
pub fn LiveBelt.set_running(edit self, second: Int, is_running: Bool) {
  @run_to(second)
  @is_running = is_running
  action = if is_running { "start" } else { "stop" }
  expect staff().post("/belts/main/{action}", "").status() == 200
}

// The network is in this state for the reports of that second on.
pub fn LiveBelt.set_network(edit self, second: Int, network: Network) {
  @run_to(second - 1)
  @network = network
}

// Runs on to that second, and returns the lines of the pull lists.
pub fn LiveBelt.pulls_at(edit self, second: Int) -> List<Text> {
  @run_to(second)
  @clock.pulls_at(second)
}

fn LiveBelt.run_readers(edit self) {
  for post in @posts {
    tags: List<Text> = if @is_running and @plate_mm == post.position_mm { ["a"] } else { [] }
    if @network is not :losing { @held.push((post, @second, tags)) }
  }

  if @network is :up {
    for (post, second, tags) in replace(edit @held, []) { @deliver(post, second, tags) }
  }
}

// Sends now the report that the reader made at that second.
pub fn LiveBelt.deliver(self, post: Post, second: Int, tags: List<Text>) {
  number: Int? = if @is_numbered { second } else { none }
  report(post.name, tags, @clock.zero + (second + post.lead) * 1s, number)
}
