// Runs the real server on a simulated network, disk and clock, and calls its routes. A helper that
// isn't given a belt uses the one named "main".
import json
import time
import server/scenarios { Reply, TestClient, as_user }
import ../belt { Fixture, Layout, Millimeters, Slack }
import ../main
import ./samples

const tokens: List<Str> = [
  "MANAGER_TOKENS=manager:manager-token-for-tests",
  "STAFF_TOKENS=staff:staff-token-for-tests",
  "READER_TOKENS=reader:reader-token-for-tests",
]

pub fn with_server(scene: fn()) { scenarios.run(main.main, settings: tokens, scene) }

fn client(name: Str) -> TestClient {
  as_user(name).with_header("authorization", "Bearer {name}-token-for-tests")
}

pub fn manager() -> TestClient { client("manager") }
pub fn staff() -> TestClient { client("staff") }
pub fn reader() -> TestClient { client("reader") }

// What a scene begins with: the dish "tuna", and the sample belt running as "main".
pub data Setup {
  limit_seconds: Int = 250,
  notice_seconds: Int = 60,
  readers: List<Fixture> = samples.layout.readers,
  slack_seconds: Slack = 0,
}

// A plate from the kitchen passes this reader at 10 s.
pub const gate: Fixture = samples.layout.readers[0]

pub fn gate_and_bar(bar_mm: Millimeters) -> List<Fixture> {
  [gate, Fixture { name: "bar", position_mm: bar_mm }]
}

// A plate from the kitchen passes the bar at 20 s, and is due to be pulled at the sink at 90 s.
pub const with_bar = Setup { limit_seconds: 120, readers: gate_and_bar(2_000) }

pub const with_gate_alone = Setup { limit_seconds: 900, readers: [gate] }

pub fn Setup.layout_json(self) -> Text {
  json.encode(Layout { ..samples.layout, readers: @readers, slack_seconds: @slack_seconds })
}

pub fn Setup.apply(self) {
  set_dish("tuna", @limit_seconds, @notice_seconds)
  expect manager().put("/belts/main", @layout_json()).status() == 200
  expect staff().post("/belts/main/start", "").status() == 200
}

pub fn when_open(setup: Setup = Setup {}, scene: fn()) {
  with_server(() => {
    setup.apply()
    scene()
  })
}

pub fn set_dish(name: Str, limit_seconds: Int, notice_seconds: Int = 10) {
  body = json.object().put("limit_seconds", limit_seconds).put("notice_seconds", notice_seconds)
  expect manager().put("/dishes/{name}", body.finish()).status() == 200
}

// Puts a plate on the main belt at the kitchen, and returns its serving's id.
pub fn serve(tag: Str, dish: Str = "tuna") -> Text {
  body = json.object().put("tag", tag).put("dish", dish).put("belt", "main").finish()
  staff().post("/servings", body).text_at("id")
}

pub fn reports_path(reader_name: Str, belt: Str = "main") -> Text {
  "/belts/{belt}/readers/{reader_name}/reports"
}

// Sends a report, and expects that it's accepted with just the `untracked` tags handed back.
pub fn report(
  reader_name: Str,
  tags: List<Text>,
  at: Moment? = none,
  number: Int? = none,
  belt: Str = "main",
  untracked: List<Text> = [],
) {
  var body = json.object().put("tags", tags)
  if at is some(date) { body = body.put("at", date) }
  if number is some(given) { body = body.put("number", given) }
  receipt = reader().post(reports_path(reader_name, belt), body.finish())
  expect receipt.status() == 200
  expect json.decode<List<Text>>(receipt.json_at("untracked")) == untracked
}

// Lays out a second belt, "side", which stays stopped, and has its gate name strays from "0" up.
pub fn Setup.add_side_belt(self, strays: Size) {
  expect manager().put("/belts/side", @layout_json()).status() == 200
  for tags in List.filled_by(strays, number => "{number}").chunks(500) {
    report("gate", copy tags, belt: "side")
  }
}

pub fn is_out(id: Str) -> Bool { staff().get("/servings/{id}").json_at("ended") == "null" }
pub fn outcome_of(id: Str) -> Text { staff().get("/servings/{id}").text_at("ended.outcome") }

pub fn moment_at(reply: Reply, path: Str) -> Moment {
  time.parse(reply.text_at(path)) else panic("not a time")
}

// The server's time.
pub fn now() -> Moment { moment_at(staff().get("/to-make"), "at") }

pub fn plates() -> Reply { staff().get("/belts/main/plates") }

// Each plate's estimate in millimeters, in the order of their tags.
pub fn positions() -> List<Int> {
  json.parse(plates().body).at("plates").items().map(plate => plate.at("position_mm").int())
}

// The ids of the servings that are presumed taken.
pub fn presumed_taken() -> List<Text> {
  listed = json.parse(staff().get("/belts/main/presumed-taken").body)
  listed.at("plates").items().map(plate => Text(plate.at("serving_id").text()))
}

pub fn pulls() -> Reply { staff().get("/belts/main/pulls") }
pub fn pulls_for(station: Str) -> Reply { staff().get("/belts/main/pulls?station={station}") }

// Each line of the pull lists, such as "a at sink", "a at door, late" or "a by hand". If they're
// `timed_from` some moment, they give the second of each arrival too, as in "a at door by 141".
pub fn pull_lines(timed_from: Moment? = none) -> List<Text> {
  lists = json.parse(pulls().body)
  var lines = List<Text>()
  for list in lists.at("stations").items() {
    for pull in list.at("pulls").items() {
      var line = "{pull.at("plate").at("tag").text()} at {list.at("station").text()}"
      if timed_from is some(zero) and pull.at("arrives_at").decode<Moment?>() is some(arrival) {
        line.add(" by {(arrival - zero).float_seconds()}")
      }

      for mark in ["late", "overdue"] {
        if pull.at(mark).bool() { line.add(", {mark}") }
      }

      lines.push(line)
    }
  }

  for plate in lists.at("by_hand").items() { lines.push("{plate.at("tag").text()} by hand") }
  lines
}
