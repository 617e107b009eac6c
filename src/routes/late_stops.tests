// Stops that say when the belt really stopped. The belt is started at 0 s, and plate "a" is tuna,
// registered at the kitchen then.
import json
import tasks
import server/scenarios { Reply, kill, start }
import ../belt
import ../test_helpers/api {
  Setup, gate, gate_and_bar, moment_at, now, plates, positions, presumed_taken, reader, report,
  reports_path, serve, set_dish, staff,
}
import ../test_helpers/live_belt { Post, with_live_belt }
import ../test_helpers/stopwatch { Stopwatch, when_plate_is_out, with_stopwatch }

with scenarios

const setup = Setup { limit_seconds: 200, readers: [gate] }

// Sends a request with no body, such as "start", at that second.
fn Stopwatch.send(self, second: Int, action: Str) -> Reply {
  @go_to(second)
  staff().post("/belts/main/{action}", "")
}

fn Stopwatch.stop_body(self, at: Int) -> Text { json.object().put("at", @zero + at * 1s).finish() }

fn Stopwatch.stop(self, second: Int, at: Int) -> Reply {
  @go_to(second)
  staff().post("/belts/main/stop", @stop_body(at))
}

fn Stopwatch.is_stopped_since(self, reply: Reply, second: Int) -> Bool {
  reply.status() == 200
    and reply.json_at("running") == "false"
    and moment_at(reply, "since") == @zero + second * 1s
}

fn Stopwatch.register(self, second: Int, tag: Str, dish: Str, position_mm: Int) {
  @go_to(second)
  body = json.object().put("tag", tag).put("dish", dish).put("belt", "main")
  expect staff().post("/servings", body.put("position_mm", position_mm).finish()).status() == 201
}

fn everything() -> Text { staff().get("/belts").body + plates().body }

test "a late stop takes a plate back, leaves its age alone, and outlasts a restart" {
  when_plate_is_out(setup, clock => {
    expect clock.is_stopped_since(clock.stop(50, at: 30), 30) and positions() == [3_000]
    kill()
    start([])
    clock.go_to(60)
    expect positions() == [3_000] and plates().int_at("plates.0.serving.age_seconds") == 60
    expect moment_at(plates(), "plates.0.serving.expires_at") == clock.zero + 200s

    _ = clock.send(70, "start")
    clock.go_to(80)
    expect positions() == [4_000]
  })
}

test "a late stop moves a plate to the right station's list" {
  when_plate_is_out(setup, clock => {
    expect clock.pulls_at(150) == ["a at sink by 190"]
    _ = clock.stop(150, at: 130)
    expect clock.pulls_at(150) == ["a at door"]
    _ = clock.send(160, "start")
    expect clock.pulls_at(160) == ["a at door by 170"]
  })
}

test "plates that were registered or read since the belt stopped stay where they were put" {
  when_plate_is_out(setup, clock => {
    clock.register(35, "b", "tuna", 6_000)
    clock.go_to(40)
    report("gate", ["s"])
    _ = clock.stop(50, at: 30)
    expect positions() == [3_000, 6_000, 1_000] and clock.pulls_at(50).has("s by hand")
  })
}

test "after a late stop, a plate may be as far behind as it could be then" {
  when_plate_is_out(Setup { ..setup, slack_seconds: 20 }, clock => {
    set_dish("egg", 60)
    clock.register(140, "b", "egg", 4_100)
    _ = clock.stop(170, at: 145)
    expect positions() == [4_500, 4_600]
    expect clock.pulls_at(170) == ["a at door, overdue", "b by hand"]
  })
}

test "a stop goes back as far as the belt's last change, and no further" {
  (at, position) = each((20, 2_000), (55, 8_500))
  when_plate_is_out(setup, clock => {
    clock.go_to(20)
    expect staff().post("/belts/main/shorten", `{"from_mm":5000,"to_mm":8000}`).status() == 200
    clock.go_to(70)
    before = everything()
    expect clock.stop(70, at: 19).status() == 409 and everything() == before
    expect clock.is_stopped_since(clock.stop(70, at), at) and positions() == [position]
  })
}

test "a stop's time is at most 30 minutes ago, and counts as now if it's up to 5 s ahead" {
  (at, since) = each((210, 210), (2_015, 2_010))
  when_plate_is_out(setup, clock => {
    clock.go_to(2_010)
    before = everything()
    for body in [clock.stop_body(209), clock.stop_body(2_016), `{"at":"noon"}`] {
      expect staff().post("/belts/main/stop", body).status() == 400 and everything() == before
    }

    expect clock.is_stopped_since(clock.stop(2_010, at), since)
  })
}

test "a stop that's sent again changes nothing, even once the belt has been started" {
  when_plate_is_out(setup, clock => {
    _ = clock.stop(50, at: 30)
    expect clock.is_stopped_since(clock.stop(55, at: 10), 30) and positions() == [3_000]
    _ = clock.send(70, "start")
    expect clock.stop(75, at: 30).status() == 409
    expect clock.is_stopped_since(clock.send(80, "stop"), 80) and positions() == [4_000]
  })
}

test "a time that can't be read gets 400, whether or not the belt is running" {
  is_running = each(true, false)
  when_plate_is_out(setup, clock => {
    _ = clock.send(50, if is_running { "start" } else { "stop" })
    before = everything()
    cut_off = clock.stop_body(30).trim_suffix("}")
    for body in [
      `{"at":30}`,
      `{"at":""}`,
      `{"at":[]}`,
      `{"at":"2027-03-01"}`,
      `{"at":noon}`,
      cut_off,
    ] {
      expect staff().post("/belts/main/stop", body).status() == 400 and everything() == before
    }
  })
}

test "a stop with no time counts from now, whatever else its body has" {
  body = each("", " ", `{}`, `{"at":null}`, `{"reason":"jam"}`, "null", `["at"]`, "jam", `{"jam`)
  body_type = each(scenarios.BodyType.json, :text)
  when_plate_is_out(setup, clock => {
    clock.go_to(50)
    expect clock.is_stopped_since(staff().post("/belts/main/stop", body, body_type), 50)
    expect positions() == [5_000]
  })
}

test "only staff may stop a belt late, and only one that exists" {
  when_plate_is_out(setup, clock => {
    expect reader().post("/belts/main/stop", clock.stop_body(0)).status() == 403
    expect staff().post("/belts/side/stop", clock.stop_body(0)).status() == 404
  })
}

test "when late stops and a read race, the belt and its plates go by the same stop" {
  when_plate_is_out(setup, clock => {
    clock.go_to(50)
    read = json.object().put("tags", ["s"]).put("at", clock.zero + 45s).finish()
    replies = simulate(only: [], () => tasks.map_index(3, turn => match turn {
      0 => staff().post("/belts/main/stop", clock.stop_body(20))
      1 => staff().post("/belts/main/stop", clock.stop_body(30))
      else => reader().post(reports_path("gate"), read)
    }))

    since = (moment_at(replies[0], "since") - clock.zero).seconds()
    expect since is 20 | 30 and clock.is_stopped_since(replies[1], since)
    expect positions() == [since * 100, 1_000]
  })
}

// The gate reports every 10 s that nothing has passed.
fn Stopwatch.hear_nothing(self, from: Int, to: Int) {
  for second in from..=to by 10 {
    @go_to(second)
    report("gate", [])
  }
}

test "a plate that a jam kept from its reader is back on the lists once the stop is reported" {
  when_plate_is_out(setup, clock => {
    id = serve("a")
    clock.hear_nothing(0, 120)
    expect presumed_taken() == [id] and clock.pulls_at(120).is_empty()
    kill()
    start([])
    _ = clock.stop(130, at: 5)
    expect presumed_taken().is_empty() and positions() == [500]
    expect clock.pulls_at(130) == ["a at door"]

    clock.go_to(7_200)
    scenarios.wait(1m)
    expect api.is_out(id) and clock.pulls_at(7_200) == ["a by hand"]
  })
}

test "a stop with no time, or one that's refused or repeated, takes back no miss" {
  when_plate_is_out(setup, clock => {
    clock.hear_nothing(0, 120)
    expect clock.stop(130, at: -1).status() == 409 and presumed_taken().size == 1
    _ = clock.send(each(130, 110), "stop")  // The clock may have been set back.
    expect clock.stop(130, at: 5).status() == 200 and presumed_taken().size == 1
  })
}

type Meanwhile = nothing | restart | pull

test "a stray that's forgotten during a jam is back after the late stop, unless it was pulled" {
  set_time_limit(120s)
  posts: List<Post> = [
    Post { name: "gate", position_mm: 1_000 },
    Post { name: "bar", position_mm: 5_000 },
  ]

  meanwhile = each(Meanwhile.all)
  with_live_belt(0, 300, posts, belt => {
    belt.run_to(59)
    belt.plate_mm = 900
    belt.run_to(65)
    belt.is_running = false
    belt.run_to(100)
    if meanwhile is :pull { expect staff().delete("/strays/a").status() == 204 }

    expect belt.pulls_at(172).is_empty()
    if meanwhile is :restart {
      kill()
      start([])
    }

    belt.run_to(175)
    expect belt.clock.stop(175, at: 65).status() == 200
    if meanwhile is :pull {
      expect belt.pulls_at(175).is_empty()
    } else {
      expect belt.pulls_at(175) == ["a by hand"] and positions() == [1_500]
    }
  })
}

const with_far_bar = Setup { readers: gate_and_bar(5_000) }

// The gate names stray "t" at 60 s and stray "s" at 63 s, and the belt jams at 65 s. The scene
// begins at 175 s.
fn when_jam_hides_strays(scene: fn(Stopwatch)) {
  with_stopwatch(with_far_bar, clock => {
    for second in 0..=175 {
      clock.go_to(second)
      tags: List<Text> = if second == 60 { ["t"] } else if second == 63 { ["s"] } else { [] }
      report("gate", tags, now(), second)
      report("bar", [], now(), second)
      expect positions().size == Int(60 <= second < 170) + Int(63 <= second < 173)
    }

    scene(clock)
  })
}

test "a forgotten stray can't be marked as pulled until a late stop has brought it back" {
  set_time_limit(120s)
  when_jam_hides_strays(clock => {
    expect staff().delete("/strays/t").status() == 404
    expect clock.is_stopped_since(clock.stop(176, at: 65), 65)
    expect clock.pulls_at(176) == ["s by hand", "t by hand"] and positions() == [1_200, 1_500]
    expect staff().delete("/strays/t").status() == 204 and clock.pulls_at(176) == ["s by hand"]
  })
}

test "if the quota has room for one stray, a late stop brings back the first that was forgotten" {
  set_time_limit(120s)
  when_jam_hides_strays(clock => {
    with_far_bar.add_side_belt(strays: 999)
    expect clock.is_stopped_since(clock.stop(176, at: 65), 65)
    expect clock.pulls_at(176) == ["t by hand"] and positions() == [1_500]
  })
}
