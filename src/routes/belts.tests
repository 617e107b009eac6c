import server/scenarios { kill, wait }
import ../test_helpers/api {
  manager, moment_at, plates, positions, report, serve, staff, when_open, with_gate_alone,
  with_server,
}
import ../test_helpers/samples { layout }
import ../test_helpers/stopwatch { when_plate_is_out }

with scenarios

test "only a manager lays out a belt, and it begins stopped" {
  with_server(() => {
    expect staff().put("/belts/main", json.encode(layout)).status() == 403
    expect staff().post("/belts/main/start", "").status() == 404
    expect manager().put("/belts/main", json.encode(layout)).json_at("running") == "false"
    expect staff().get("/belts").json_at("belts.0.layout") == json.encode(layout)
  })
}

test "stopping and shortening are apart, and survive a crash" {
  when_open(() => {
    section = `{"from_mm":3000,"to_mm":7000}`
    expect staff().post("/belts/main/shorten", section).json_at("running") == "true"
    expect staff().post("/belts/main/stop", "").json_at("closed") == section
    kill()
    scenarios.start([])
    expect staff().get("/belts").json_at("belts.0.closed") == section
    restored = staff().post("/belts/main/restore", "")
    expect restored.json_at("closed") == "null" and restored.json_at("running") == "false"
  })
}

test "a new speed counts from when it's set, on a belt that stays running and shortened" {
  when_open(() => {
    section = `{"from_mm":3000,"to_mm":7000}`
    _ = staff().post("/belts/main/shorten", section)
    _ = staff().post("/belts/main/stop", "")
    expect staff().post("/belts/main/start", "").json_at("closed") == section

    made_at = moment_at(staff().get("/servings/{serve("a")}"), "made_at")
    wait(20s)
    faster =
      manager().put("/belts/main", json.encode(Layout { ..layout, speed_mm_per_second: 200 }))
    expect faster.json_at("running") == "true" and faster.json_at("closed") == section

    wait(10s)
    listed = plates()
    changed_at = moment_at(faster, "since")
    moved = (changed_at - made_at).ms() * 100 + (moment_at(listed, "at") - changed_at).ms() * 200
    expect listed.int_at("plates.0.position_mm") == moved / 1_000 + 4_000
  })
}

test "repeating a belt's state changes nothing" {
  when_open(() => {
    since = staff().get("/belts").text_at("belts.0.since")
    wait(5s)
    expect staff().post("/belts/main/start", "").text_at("since") == since
  })
}

test "a belt can't be left without an open station" {
  when_open(() => {
    refused = staff().post("/belts/main/shorten", `{"from_mm":3000,"to_mm":9500}`)
    expect refused.status() == 400 and refused.text_at("error") == "no_open_station"

    expect staff().post("/belts/main/shorten", `{"from_mm":5000,"to_mm":9500}`).status() == 200
    only_sink = json.encode(Layout { ..layout, stations: [layout.stations[1]] })
    expect manager().put("/belts/main", only_sink).text_at("error") == "no_open_station"
  })
}

test "two stations can't share a name" {
  with_server(() => {
    expect manager().put("/belts/main", json.encode(layout).replace("door", "sink")).status() == 400
  })
}

// The sample layout, with this JSON as its slack.
fn layout_with(slack: Str) -> Text {
  json.encode(layout).replace(`"slack_seconds":0`, `"slack_seconds":` + slack)
}

test "a belt's slack is a whole number from 0 to 600, and 0 if it's left out" {
  when_open(() => {
    for slack in ["0", "600", "20"] {
      expect manager().put("/belts/main", layout_with(slack)).json_at("layout.slack_seconds")
        == slack
    }

    before = staff().get("/belts").body
    for slack in ["-1", "601", "1.5", `"20"`, "null", "true"] {
      expect manager().put("/belts/main", layout_with(slack)).status() == 400
    }

    kill()
    scenarios.start([])
    expect staff().get("/belts").body == before

    left_out = json.encode(layout).replace(`,"slack_seconds":0`, "")
    expect not left_out.contains("slack")
    expect manager().put("/belts/main", left_out).int_at("layout.slack_seconds") == 0
  })
}

test "a start can't be dated, and counts from now" {
  when_plate_is_out(with_gate_alone, clock => {
    clock.go_to(5)
    _ = staff().post("/belts/main/stop", "")
    clock.go_to(70)
    started = staff().post("/belts/main/start", json.object().put("at", clock.zero + 10s).finish())
    expect started.status() == 200 and moment_at(started, "since") == clock.zero + 70s
    clock.go_to(80)
    expect positions() == [1_500]
  })
}

test "a read at the very start of a closed section strands a plate until the section is opened" {
  when_plate_is_out(with_gate_alone, clock => {
    clock.go_to(1)
    _ = staff().post("/belts/main/shorten", `{"from_mm":1000,"to_mm":3000}`)
    clock.go_to(10)
    report("gate", ["a"])
    expect clock.pulls_at(15) == ["a by hand"] and positions() == [1_000]

    clock.go_to(20)
    _ = staff().post("/belts/main/restore", "")
    expect clock.pulls_at(30).is_empty() and positions() == [2_000]
  })
}
