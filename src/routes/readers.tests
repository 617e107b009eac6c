import tasks
import server/scenarios { anonymous, kill, move_clock, power_loss, send_sigterm, start, wait }
import ../belt { Fixture, Layout }
import ../test_helpers/api {
  is_out, manager, moment_at, now, outcome_of, plates, positions, presumed_taken, pull_lines, pulls,
  pulls_for, reader, report, reports_path, serve, staff, when_open, with_bar,
}
import ../test_helpers/samples { layout }

with scenarios

test "a report needs a token, a known reader and a time that has come" {
  when_open(() => {
    body = `{"tags":["x"]}`
    expect anonymous().post(reports_path("window"), body).status() == 401
    expect reader().post(reports_path("roof"), body).status() == 404
    expect reader().post(reports_path("window", "side"), body).status() == 404
    expect reader()
        .post(reports_path("window"), `{"tags":["x"],"at":"2027-03-01T09:00:10Z"}`)
        .text_at("error")
      == "clock_ahead"
    expect plates().int_at("plates.size") == 0

    expect reader()
        .post(reports_path("window"), `{"tags":["x"],"at":"2027-03-01T18:00:03+09:00"}`)
        .status()
      == 200
    expect plates().int_at("plates.0.position_mm") / 100 == 60
  })
}

test "a read counts from its own time, or from now if it's a little ahead" {
  when_open(() => {
    _ = serve("a")
    wait(30s)
    lead = each(-20s, 4s)
    report("window", ["a"], now() + lead)
    wait(5s)
    expect positions()[0] / 100 == if lead < 0s { 85 } else { 65 }
  })
}

test "when a read races a stop and a shortening, the plate ends up at the reader" {
  when_open(() => {
    _ = serve("a")
    wait(5s)
    statuses = simulate(only: [], () => tasks.map_index(3, turn => match turn {
      0 => reader().post(reports_path("window"), `{"tags":["a"]}`).status()
      1 => staff().post("/belts/main/stop", "").status()
      else => staff().post("/belts/main/shorten", `{"from_mm":2000,"to_mm":5000}`).status()
    }))

    expect statuses == [200, 200, 200]
    belts = staff().get("/belts")
    expect belts.json_at("belts.0.running") == "false"
      and belts.int_at("belts.0.closed.to_mm") == 5_000
    wait(30s)
    expect positions()[0] / 100 == 60
  })
}

// Serves tag "a", which both readers then miss. Returns the serving's id, 90 s later.
fn serve_and_lose() -> Text {
  id = serve("a")
  for turn in 0..4 {
    if turn > 0 { wait(30s) }
    for name in ["gate", "window"] { report(name, []) }
  }

  id
}

test "a plate that's presumed taken leaves the pull lists until it's read again" {
  when_open(() => {
    id = serve_and_lose()
    missing = staff().get("/belts/main/presumed-taken")
    expect missing.text_at("plates.0.serving_id") == id
    expect missing.text_at("plates.0.dish") == "tuna"
    made_at = moment_at(staff().get("/servings/{id}"), "made_at")
    expect moment_at(missing, "plates.0.last_seen_at") == made_at
    expect (moment_at(missing, "plates.0.since") - made_at).seconds() == 90

    wait(200s)
    expect not pulls().contains(id)

    report("window", ["a"])
    expect presumed_taken().is_empty()
    expect pulls_for("sink").text_at("stations.0.pulls.0.plate.serving.id") == id
  })
}

test "a serving ends an hour after it's presumed taken, even across a crash" {
  when_open(() => {
    id = serve_and_lose()
    move_clock(59m)
    wait(5s)
    expect is_out(id)

    kill()
    move_clock(1m)
    start([])
    wait(5s)
    expect outcome_of(id) == "presumed_taken"
    expect presumed_taken().is_empty()

    report("window", ["a"])
    expect pulls_for("sink").json_at("stations.0.pulls.0.plate.serving") == "null"
    expect outcome_of(id) == "presumed_taken"
  })
}

test "a serving that's read again isn't given up" {
  when_open(() => {
    id = serve_and_lose()
    report("window", ["a"])
    move_clock(2h)
    wait(5s)
    expect is_out(id)
  })
}

test "reusing a missing plate's tag ends its serving as presumed taken, and not the next one" {
  when_open(() => {
    first = serve_and_lose()
    second = serve("a")
    expect outcome_of(first) == "presumed_taken"
    move_clock(2h)
    wait(5s)
    expect is_out(second)
  })
}

test "a plate isn't presumed taken for going round beside a tag that can't be a name" {
  when_open(() => {
    _ = serve("a")
    for (pause, name, tags) in [
      (0s, "gate", `[]`),
      (0s, "window", `[]`),
      (10s, "gate", `["a","04/A2"]`),
      (20s, "gate", `[]`),
      (0s, "window", `[]`),
      (30s, "window", `["a","04/A2"]`),
      (15s, "window", `[]`),
    ] {
      wait(pause)
      _ = reader().post(reports_path(name), "\{\"tags\":{tags}}")
    }

    expect presumed_taken().is_empty()
  })
}

fn tags_at_window() -> List<Text> {
  listed = plates()
  List
    .filled_by(listed.int_at("plates.size"), index => index)
    .filter(index => listed.int_at("plates.{index}.position_mm") / 100 == 60)
    .map(index => listed.text_at("plates.{index}.tag"))
}

type Noise = List<Text> where it.size <= 8

test "whatever else a report names, each tag in it is either read or handed back" (
  before: Noise,
  after: Noise,
) {
  when_open(() => {
    _ = serve("a")
    tags = before + ["a"] + after
    untracked = tags.filter(tag => Name.of(tag) is none)
    report("window", tags, untracked: untracked)
    expect Set.of(tags_at_window()) == Set.of(tags.filter(tag => not untracked.has(tag)))
  })
}

test "a plate isn't presumed taken for passing its readers while the service restarts" {
  when_open(() => {
    _ = serve("a")
    wait(5s)
    for name in ["gate", "window"] { report(name, []) }
    kill()
    wait(57s)
    start([])
    for _ in 0..2 {
      for name in ["gate", "window"] { report(name, []) }
      wait(10s)
    }

    expect presumed_taken().is_empty()
  })
}

type Outage = crash | power_cut | upgrade

// The readers, and the second of each lap at which a plate from the kitchen passes them.
const passes: List<(Text, Int)> = [("first", 20), ("second", 30), ("third", 45)]

// Each reader says what passed it at that second of the plate's life.
fn play_second(made_at: Moment, second: Int, is_on_belt: Bool) {
  for (name, due) in passes {
    tags: List<Text> = if is_on_belt and second % 100 == due { ["a"] } else { [] }
    report(name, tags, made_at + second * 1s)
  }
}

test "however the service goes down, a plate is presumed taken only if it has been" {
  set_time_limit(120s)
  outage = each(Outage.all)
  (down_at, up_at) = each((5, 15), (15, 35), (25, 50), (5, 55), (15, 90))
  (is_retried, is_eaten) = (each(false, true), each(false, true))
  when_open(() => {
    readers = passes.map(((name, due)) => Fixture { name, position_mm: due * 100 })
    _ = manager().put("/belts/main", json.encode(Layout { ..layout, readers }))
    id = serve("a")
    made_at = moment_at(staff().get("/servings/{id}"), "made_at")
    for second in 0..down_at by 5 {
      play_second(made_at, second, true)
      wait(5s)
    }

    match outage {
      :crash => kill()
      :power_cut => power_loss()
      :upgrade => send_sigterm()
    }

    wait((up_at - down_at) * 1s)
    start([])

    // A reader may try its first failed report again, and drop those that came after it.
    if is_retried { play_second(made_at, down_at, true) }
    for second in up_at..=140 by 5 {
      play_second(made_at, second, not is_eaten)
      if not is_eaten { expect not presumed_taken().has(id) }

      wait(5s)
    }

    expect presumed_taken().has(id) == is_eaten
  })
}

test "a plate stays listed if its readers' numbers show that reports were lost" {
  (first, second, is_missed) = each<(Int?, Int?, Bool)>(
    (1, 3, false),
    (1, 0, false),
    (1, none, false),
    (none, 1, false),
    (1, 2, true),
    (none, none, true),
  )

  when_open(with_bar, () => {
    id = serve("a")
    for name in ["gate", "bar"] { report(name, [], now(), first) }
    wait(41s)
    for name in ["gate", "bar"] { report(name, [], now(), second) }
    expect presumed_taken().has(id) == is_missed
    expect pull_lines() == if is_missed { [] } else { ["a at sink"] }
  })
}

test "misses count again in the run that follows a lost report" {
  when_open(with_bar, () => {
    id = serve("a")
    for (pause, number) in [(0s, 1), (41s, 3), (30s, 4), (30s, 5), (30s, 6)] {
      wait(pause)
      expect not presumed_taken().has(id)
      for name in ["gate", "bar"] { report(name, [], now(), number) }
    }

    expect presumed_taken().has(id)
  })
}

test "a report's number is a whole number from 0" {
  when_open(() => {
    for number in ["-1", "1.5", `"7"`, "null", "true", "9223372036854775808"] {
      expect reader().post(reports_path("gate"), `{"tags":["x"],"number":` + number + "}").status()
        == 400
    }

    expect pull_lines().is_empty()
    for number in ["0", "9223372036854775807", "0"] {
      expect reader()
          .post(reports_path("gate"), `{"tags":["x"],"at":null,"number":` + number + "}")
          .status()
        == 200
    }
  })
}

test "a repeat from a reader whose clock is ahead doesn't break its numbered run" {
  when_open(with_bar, () => {
    id = serve("a")
    dated = now() + 4s
    for pause in [15s, 26s] {
      for name in ["gate", "bar"] { report(name, [], dated, 1) }
      wait(pause)
    }

    for name in ["gate", "bar"] { report(name, [], now(), 2) }
    expect presumed_taken().has(id)
  })
}

// What the network does to a report. One that's late or repeated comes after the reader's next.
type Fate = delivered | lost | late | repeated
type Lead = Int where -2 <= it <= 5

// Each reader reports every 10 s. The plate is eaten at 140 s, just as the network is mended.
test "whatever becomes of numbered reports, a plate is presumed taken only if it has been" (
  fates: [[Fate; 2]; 14],
  lead_seconds: Lead,
) {
  set_time_limit(120s)
  when_open(with_bar, () => {
    id = serve("a")
    var held = List<(Text, List<Text>, Moment, Int)>()
    for turn in 0..=23 {
      overtaken = replace(edit held, [])
      for index, name in ["gate", "bar"] {
        tags: List<Text> = if turn < 14 and turn % 10 == index + 1 { ["a"] } else { [] }
        at = now() + lead_seconds * 1s
        fate = if turn < 14 { fates[turn][index] } else { Fate.delivered }
        if fate is :delivered | :repeated { report(name, tags, at, turn) }
        if fate is :late | :repeated { held.push((name, tags, at, turn)) }
      }

      if turn <= 21 { expect not presumed_taken().has(id) }
      wait(6s)
      for (name, tags, at, number) in overtaken { report(name, tags, at, number) }
      wait(4s)
    }

    for name in ["gate", "bar"] { report(name, [], now(), 24) }
    expect presumed_taken().has(id)
  })
}
