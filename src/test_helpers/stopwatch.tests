// For scenes that are exact to the second, with the server's clock held still between steps.
import server/scenarios { move_clock }
import ./api { now, pull_lines }

// Counts the scene's seconds from `zero`.
pub data Stopwatch { zero: Moment }

pub fn Stopwatch.go_to(self, second: Int) {
  move_clock(@zero + second * 1s - now())
  expect now() == @zero + second * 1s
}

pub fn Stopwatch.pulls_at(self, second: Int) -> List<Text> {
  @go_to(second)
  pull_lines(timed_from: @zero)
}
