// When readers' misses have a plate presumed taken, and what then becomes of it.
import server/scenarios { kill, move_clock, start, wait }
import ../belt
import ../test_helpers/api {
  is_out, moment_at, outcome_of, presumed_taken, pulls, pulls_for, report, serve, staff, when_open,
}
import ../test_helpers/live_belt { Post, midway, with_live_belt }

with scenarios

// Serves tag "a", which both readers then miss. Returns the serving's id, 90 s later.
fn serve_and_lose() -> Text {
  id = serve("a")
  for turn in 0..4 {
    if turn > 0 { wait(30s) }
    for name in ["gate", "window"] { report(name, []) }
  }

  id
}

test "a plate that's presumed taken leaves the pull lists until it's read again" {
  when_open(() => {
    id = serve_and_lose()
    missing = staff().get("/belts/main/presumed-taken")
    expect missing.text_at("plates.0.serving_id") == id
    expect missing.text_at("plates.0.dish") == "tuna"
    made_at = moment_at(staff().get("/servings/{id}"), "made_at")
    expect moment_at(missing, "plates.0.last_seen_at") == made_at
    expect (moment_at(missing, "plates.0.since") - made_at).seconds() == 90

    wait(200s)
    expect not pulls().contains(id)

    report("window", ["a"])
    expect presumed_taken().is_empty()
    expect pulls_for("sink").text_at("stations.0.pulls.0.plate.serving.id") == id
  })
}

test "a serving ends an hour after it's presumed taken, even across a crash" {
  when_open(() => {
    id = serve_and_lose()
    move_clock(59m)
    wait(5s)
    expect is_out(id)

    kill()
    move_clock(1m)
    start([])
    wait(5s)
    expect outcome_of(id) == "presumed_taken"
    expect presumed_taken().is_empty()

    report("window", ["a"])
    expect pulls_for("sink").json_at("stations.0.pulls.0.plate.serving") == "null"
    expect outcome_of(id) == "presumed_taken"
  })
}

test "a serving that's read again isn't given up" {
  when_open(() => {
    id = serve_and_lose()
    report("window", ["a"])
    move_clock(2h)
    wait(5s)
    expect is_out(id)
  })
}

test "reusing a missing plate's tag ends its serving as presumed taken, and not the next one" {
  when_open(() => {
    first = serve_and_lose()
    second = serve("a")
    expect outcome_of(first) == "presumed_taken"
    move_clock(2h)
    wait(5s)
    expect is_out(second)
  })
}

test "an eaten plate is presumed taken at most a lap later for a stop" {
  set_time_limit(120s)
  is_stopped = each(false, true)
  with_live_belt(20, 900, midway, belt => {
    belt.serve()
    belt.run_to(5)
    belt.plate_mm = none
    if is_stopped {
      belt.set_running(48, false)
      belt.set_running(60, true)
    }

    belt.run_to(187)
    expect belt.taken_at is some(second) and if is_stopped { second <= 187 } else { second == 75 }
  })
}

test "a new closed section puts off misses for a lap, and opening it within that lap begins another" {
  set_time_limit(120s)
  (is_opened, taken_at) = each((false, 165), (true, 265))
  with_live_belt(20, 900, midway, belt => {
    belt.serve()
    belt.run_to(5)
    belt.plate_mm = none
    belt.run_to(30)
    expect staff().post("/belts/main/shorten", `{"from_mm":7000,"to_mm":8000}`).status() == 200
    belt.run_to(100)
    if is_opened {
      expect staff().post("/belts/main/restore", "").status() == 200
    }

    belt.run_to(taken_at)
    expect belt.taken_at == taken_at
  })
}

test "readers whose clocks are a little behind don't miss a plate that they named" {
  set_time_limit(120s)
  posts: List<Post> = [
    Post { name: "gate", position_mm: 1_000 },
    Post { name: "bar", position_mm: 1_100, lead: -3 },
    Post { name: "hatch", position_mm: 1_200, lead: -3 },
  ]

  with_live_belt(each(20, 0), 260, posts, belt => {
    belt.serve(30)
    expect belt.pulls_at(269) == ["a at door by 270"] and belt.taken_at is none
  })
}

const by_the_kitchen: List<Post> = [
  Post { name: "gate", position_mm: 100 },
  Post { name: "bar", position_mm: 200 },
]

test "readers don't miss a plate that they named just before it was registered" {
  set_time_limit(120s)
  with_live_belt(20, 200, by_the_kitchen, belt => {
    belt.run_to(30)
    belt.plate_mm = 0
    belt.run_to(33)
    _ = serve("a")
    expect belt.pulls_at(170) == ["a at door by 170"] and belt.taken_at is none
  })
}

test "a read still counts for its reader after the belt has stood for hours, and a restart" {
  with_live_belt(0, 86_400, by_the_kitchen, belt => {
    belt.run_to(0)
    belt.plate_mm = 0
    belt.run_to(3)
    _ = serve("a")
    belt.set_running(3, false)
    kill()
    start([])
    for _ in 0..3 {
      belt.second += 3_700
      belt.clock.go_to(belt.second)
      wait(1m)
    }

    belt.set_running(belt.second + 5, true)
    belt.run_to(belt.second + 20)
    expect belt.taken_at is none
  })
}
