// For scenes that are exact to the second, with the server's clock held still between steps.
import json
import server/scenarios { move_clock }
import ./api { moment_at, staff }

// Counts the scene's seconds from `zero`.
pub data Stopwatch { zero: Moment }

pub fn now() -> Moment { moment_at(staff().get("/to-make"), "at") }

pub fn Stopwatch.go_to(self, second: Int) {
  move_clock(@zero + second * 1s - now())
  expect now() == @zero + second * 1s
}

// Each line of the pull lists at that second, such as "a at door by 141, overdue" or "a by hand".
pub fn Stopwatch.pulls_at(self, second: Int) -> List<Text> {
  @go_to(second)
  lists = json.parse(staff().get("/belts/main/pulls").body)
  var lines = List<Text>()
  for list in lists.at("stations").items() {
    for pull in list.at("pulls").items() {
      var line = "{pull.at("plate").at("tag").text()} at {list.at("station").text()}"
      if pull.at("arrives_at").decode<Moment?>() is some(time) {
        line.add(" by {(time - @zero).float_seconds()}")
      }

      for mark in ["late", "overdue"] {
        if pull.at(mark).bool() { line.add(", {mark}") }
      }

      lines.push(line)
    }
  }

  for plate in lists.at("by_hand").items() { lines.push("{plate.at("tag").text()} by hand") }
  lines
}
