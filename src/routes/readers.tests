import tasks
import server/scenarios { anonymous, kill, move_clock, power_loss, send_sigterm, start, wait }
import ../belt { Fixture, Layout }
import ../test_helpers/api {
  is_out, manager, moment_at, now, outcome_of, plates, positions, presumed_taken, pull_lines, pulls,
  pulls_for, reader, report, reports_path, serve, staff, when_open, with_bar,
}
import ../test_helpers/samples { layout }

with scenarios

test "an unknown tag is listed at the next station until it's pulled" {
  when_open(() => {
    report("window", ["x"])
    expect pulls_for("sink").text_at("stations.0.pulls.0.plate.tag") == "x"
    expect pulls_for("sink").json_at("stations.0.pulls.0.plate.serving") == "null"

    expect staff().delete("/strays/x").status() == 204
    expect pulls_for("sink").int_at("stations.0.pulls.size") == 0
  })
}

test "a stray that's registered is a serving, which can't be removed as a stray" {
  when_open(() => {
    report("window", ["x"])
    id = serve("x")
    expect staff().delete("/strays/x").text_at("error") == "not_a_stray"
    expect plates().text_at("plates.0.serving.id") == id
  })
}

test "a report needs a token, a known reader and a time that has come" {
  when_open(() => {
    body = `{"tags":["x"]}`
    expect anonymous().post(reports_path("window"), body).status() == 401
    expect reader().post(reports_path("roof"), body).status() == 404
    expect reader().post(reports_path("window", "side"), body).status() == 404
    expect reader()
        .post(reports_path("window"), `{"tags":["x"],"at":"2027-03-01T09:00:10Z"}`)
        .text_at("error")
      == "clock_ahead"
    expect plates().int_at("plates.size") == 0

    expect reader()
        .post(reports_path("window"), `{"tags":["x"],"at":"2027-03-01T18:00:03+09:00"}`)
        .status()
      == 200
    expect plates().int_at("plates.0.position_mm") / 100 == 60
  })
}

test "a read counts from its own time, or from now if it's a little ahead" {
  when_open(() => {
    _ = serve("a")
    wait(30s)
    lead = each(-20s, 4s)
    report("window", ["a"], now() + lead)
    wait(5s)
    expect positions()[0] / 100 == if lead < 0s { 85 } else { 65 }
  })
}

test "when a read races a stop and a shortening, the plate ends up at the reader" {
  when_open(() => {
    _ = serve("a")
    wait(5s)
    statuses = simulate(only: [], () => tasks.map_index(3, turn => match turn {
      0 => reader().post(reports_path("window"), `{"tags":["a"]}`).status()
      1 => staff().post("/belts/main/stop", "").status()
      else => staff().post("/belts/main/shorten", `{"from_mm":2000,"to_mm":5000}`).status()
    }))

    expect statuses == [200, 200, 200]
    belts = staff().get("/belts")
    expect belts.json_at("belts.0.running") == "false"
      and belts.int_at("belts.0.closed.to_mm") == 5_000
    wait(30s)
    expect positions()[0] / 100 == 60
  })
}

// Serves tag "a", which both readers then miss. Returns the serving's id, 90 s later.
fn serve_and_lose() -> Text {
  id = serve("a")
  for turn in 0..4 {
    if turn > 0 { wait(30s) }
    for name in ["gate", "window"] { report(name, []) }
  }

  id
}

test "a plate that's presumed taken leaves the pull lists until it's read again" {
  when_open(() => {
    id = serve_and_lose()
    missing = staff().get("/belts/main/presumed-taken")
    expect missing.text_at("plates.0.serving_id") == id
    expect missing.text_at("plates.0.dish") == "tuna"
    made_at = moment_at(staff().get("/servings/{id}"), "made_at")
    expect moment_at(missing, "plates.0.last_seen_at") == made_at
    expect (moment_at(missing, "plates.0.since") - made_at).seconds() == 90

    wait(200s)
    expect not pulls().contains(id)

    report("window", ["a"])
    expect presumed_taken().is_empty()
    expect pulls_for("sink").text_at("stations.0.pulls.0.plate.serving.id") == id
  })
}

test "a serving ends an hour after it's presumed taken, even across a crash" {
  when_open(() => {
    id = serve_and_lose()
    move_clock(59m)
    wait(5s)
    expect is_out(id)

    kill()
    move_clock(1m)
    start([])
    wait(5s)
    expect outcome_of(id) == "presumed_taken"
    expect presumed_taken().is_empty()

    report("window", ["a"])
    expect pulls_for("sink").json_at("stations.0.pulls.0.plate.serving") == "null"
    expect outcome_of(id) == "presumed_taken"
  })
}

test "a serving that's read again isn't given up" {
  when_open(() => {
    id = serve_and_lose()
    report("window", ["a"])
    move_clock(2h)
    wait(5s)
    expect is_out(id)
  })
}

test "reusing a missing plate's tag ends its serving as presumed taken, and not the next one" {
  when_open(() => {
    first = serve_and_lose()
    second = serve("a")
    expect outcome_of(first) == "presumed_taken"
    move_clock(2h)
    wait(5s)
    expect is_out(second)
  })
}

test "a plate isn't presumed taken for going round beside a tag that can't be a name" {
  when_open(() => {
    _ = serve("a")
    for (pause, name, tags) in [
      (0s, "gate", `[]`),
      (0s, "window", `[]`),
      (10s, "gate", `["a","04/A2"]`),
      (20s, "gate", `[]`),
      (0s, "window", `[]`),
      (30s, "window", `["a","04/A2"]`),
      (15s, "window", `[]`),
    ] {
      wait(pause)
      _ = reader().post(reports_path(name), "\{\"tags\":{tags}}")
    }

    expect presumed_taken().is_empty()
  })
}

fn tags_at_window() -> List<Text> {
  listed = plates()
  List
    .filled_by(listed.int_at("plates.size"), index => index)
    .filter(index => listed.int_at("plates.{index}.position_mm") / 100 == 60)
    .map(index => listed.text_at("plates.{index}.tag"))
}

type Noise = List<Text> where it.size <= 8

test "whatever else a report names, each tag in it is either read or handed back" (
  before: Noise,
  after: Noise,
) {
  when_open(() => {
    _ = serve("a")
    tags = before + ["a"] + after
    untracked = tags.filter(tag => Name.of(tag) is none)
    report("window", tags, untracked: untracked)
    expect Set.of(tags_at_window()) == Set.of(tags.filter(tag => not untracked.has(tag)))
  })
}

test "a plate isn't presumed taken for passing its readers while the service restarts" {
  when_open(() => {
    _ = serve("a")
    wait(5s)
    for name in ["gate", "window"] { report(name, []) }
    kill()
    wait(57s)
    start([])
    for _ in 0..2 {
      for name in ["gate", "window"] { report(name, []) }
      wait(10s)
    }

    expect presumed_taken().is_empty()
  })
}

type Outage = crash | power_cut | upgrade

// The readers, and the second of each lap at which a plate from the kitchen passes them.
const passes: List<(Text, Int)> = [("first", 20), ("second", 30), ("third", 45)]

// Each reader says what passed it at that second of the plate's life.
fn play_second(made_at: Moment, second: Int, is_on_belt: Bool) {
  for (name, due) in passes {
    tags: List<Text> = if is_on_belt and second % 100 == due { ["a"] } else { [] }
    report(name, tags, made_at + second * 1s)
  }
}

test "however the service goes down, a plate is presumed taken only if it has been" {
  set_time_limit(120s)
  outage = each(Outage.all)
  (down_at, up_at) = each((5, 15), (15, 35), (25, 50), (5, 55), (15, 90))
  (is_retried, is_eaten) = (each(false, true), each(false, true))
  when_open(() => {
    readers = passes.map(((name, due)) => Fixture { name, position_mm: due * 100 })
    _ = manager().put("/belts/main", json.encode(Layout { ..layout, readers }))
    id = serve("a")
    made_at = moment_at(staff().get("/servings/{id}"), "made_at")
    for second in 0..down_at by 5 {
      play_second(made_at, second, true)
      wait(5s)
    }

    match outage {
      :crash => kill()
      :power_cut => power_loss()
      :upgrade => send_sigterm()
    }

    wait((up_at - down_at) * 1s)
    start([])

    // A reader may try its first failed report again, and drop those that came after it.
    if is_retried { play_second(made_at, down_at, true) }
    for second in up_at..=140 by 5 {
      play_second(made_at, second, not is_eaten)
      if not is_eaten { expect not presumed_taken().has(id) }

      wait(5s)
    }

    expect presumed_taken().has(id) == is_eaten
  })
}

test "a repeat from a reader whose clock is ahead doesn't bring back a plate that has gone" {
  when_open(() => {
    id = serve("a")
    wait(10s)
    dated = now() + 1s
    report("gate", ["a"], dated)
    for _ in 0..5 {
      for name in ["gate", "window"] { report(name, []) }
      wait(30s)
    }

    expect presumed_taken().has(id)
    report("gate", ["a"], dated)
    expect presumed_taken().has(id)
  })
}

// The plate is read at 10 s and 12 s, and then eaten. So it's missed at 70 s and at 120 s.
test "whatever the readers' clocks say, repeats neither hide a plate's going nor hasten it" {
  set_time_limit(120s)
  (gate_lead, hatch_lead) = (each(-2s, 0s, 1s, 5s), each(0s, 4s))
  first_repeat = each(15, 70, 135)
  when_open(() => {
    readers = layout.readers + [Fixture { name: "hatch", position_mm: 1_200 }]
    _ = manager().put("/belts/main", json.encode(Layout { ..layout, readers }))
    id = serve("a")
    var reads = List<(Text, Moment)>()
    for (name, pause, lead) in [("gate", 10s, gate_lead), ("hatch", 2s, hatch_lead)] {
      wait(pause)
      dated = now() + lead
      report(name, ["a"], dated)
      reads.push((name, dated))
    }

    wait(3s)
    for second in 15..=140 by 5 {
      for name in ["gate", "window"] { report(name, []) }
      if second >= first_repeat {
        for (name, dated) in reads { report(name, ["a"], dated) }
      }

      // The clocks leave the time of the second miss in doubt by up to 5 s.
      is_missing = presumed_taken().has(id)
      if second != 120 { expect is_missing == (second > 120) }
      wait(5s)
    }
  })
}

test "a plate stays listed if its readers' numbers show that reports were lost" {
  (first, second, is_missed) = each<(Int?, Int?, Bool)>(
    (1, 3, false),
    (1, 0, false),
    (1, none, false),
    (none, 1, false),
    (1, 2, true),
    (none, none, true),
  )

  when_open(with_bar, () => {
    id = serve("a")
    for name in ["gate", "bar"] { report(name, [], now(), first) }
    wait(41s)
    for name in ["gate", "bar"] { report(name, [], now(), second) }
    expect presumed_taken().has(id) == is_missed
    expect pull_lines() == if is_missed { [] } else { ["a at sink"] }
  })
}

test "misses count again in the run that follows a lost report" {
  when_open(with_bar, () => {
    id = serve("a")
    for (pause, number) in [(0s, 1), (41s, 3), (30s, 4), (30s, 5), (30s, 6)] {
      wait(pause)
      expect not presumed_taken().has(id)
      for name in ["gate", "bar"] { report(name, [], now(), number) }
    }

    expect presumed_taken().has(id)
  })
}

test "a report's number is a whole number from 0" {
  when_open(() => {
    for number in ["-1", "1.5", `"7"`, "null", "true", "9223372036854775808"] {
      expect reader().post(reports_path("gate"), `{"tags":["x"],"number":` + number + "}").status()
        == 400
    }

    expect pull_lines().is_empty()
    for number in ["0", "9223372036854775807", "0"] {
      expect reader()
          .post(reports_path("gate"), `{"tags":["x"],"at":null,"number":` + number + "}")
          .status()
        == 200
    }
  })
}

test "a repeat from a reader whose clock is ahead doesn't break its numbered run" {
  when_open(with_bar, () => {
    id = serve("a")
    dated = now() + 4s
    for pause in [15s, 26s] {
      for name in ["gate", "bar"] { report(name, [], dated, 1) }
      wait(pause)
    }

    for name in ["gate", "bar"] { report(name, [], now(), 2) }
    expect presumed_taken().has(id)
  })
}

// What the network does to a report. One that's late or repeated comes after the reader's next.
type Fate = delivered | lost | late | repeated
type Lead = Int where -2 <= it <= 5

// Each reader reports every 10 s. The plate is eaten at 140 s, just as the network is mended.
test "whatever becomes of numbered reports, a plate is presumed taken only if it has been" (
  fates: [[Fate; 2]; 14],
  lead_seconds: Lead,
) {
  set_time_limit(120s)
  when_open(with_bar, () => {
    id = serve("a")
    var held = List<(Text, List<Text>, Moment, Int)>()
    for turn in 0..=23 {
      overtaken = replace(edit held, [])
      for index, name in ["gate", "bar"] {
        tags: List<Text> = if turn < 14 and turn % 10 == index + 1 { ["a"] } else { [] }
        at = now() + lead_seconds * 1s
        fate = if turn < 14 { fates[turn][index] } else { Fate.delivered }
        if fate is :delivered | :repeated { report(name, tags, at, turn) }
        if fate is :late | :repeated { held.push((name, tags, at, turn)) }
      }

      if turn <= 21 { expect not presumed_taken().has(id) }
      wait(6s)
      for (name, tags, at, number) in overtaken { report(name, tags, at, number) }
      wait(4s)
    }

    for name in ["gate", "bar"] { report(name, [], now(), 24) }
    expect presumed_taken().has(id)
  })
}

test "a stray that's pulled stays off the lists until it's read anew, even across a restart" {
  when_open(with_bar, () => {
    first = now()
    report("gate", ["s"], first)
    wait(5s)
    expect staff().delete("/strays/s").status() == 204
    kill()
    start([])
    wait(5s)
    for dated in [first, first + 3s] { report("gate", ["s"], dated) }
    expect pull_lines().is_empty() and staff().delete("/strays/s").status() == 404

    wait(2s)
    report("gate", ["s"], now())
    expect pull_lines() == ["s at door, late"]
  })
}

test "a stray that's forgotten isn't brought back by its last read" {
  when_open(with_bar, () => {
    first = now() + each(0s, 4s)
    report("gate", ["s"], first)
    report("bar", [], now())
    for _ in 0..4 {
      wait(30s)
      expect pull_lines().size == 1
      for name in ["gate", "bar"] { report(name, [], now()) }
    }

    wait(5s)
    for dated in [first, first - 1s] { report("gate", ["s"], dated) }
    expect pull_lines().is_empty()

    report("gate", ["s"], first + 1ms)
    expect pull_lines().size == 1
  })
}

test "a repeat from a reader whose clock is ahead doesn't list a pulled serving as a stray" {
  when_open(with_bar, () => {
    id = serve("a")
    wait(10s)
    dated = now() + 4s
    report("gate", ["a"], dated)
    wait(1s)
    expect staff().post("/servings/{id}/pulled", "").status() == 200
    wait(5s)
    report("gate", ["a"], dated)
    expect pull_lines().is_empty()

    wait(1s)
    report("gate", ["a"], now())
    expect pull_lines() == ["a at door, late"]
    expect plates().json_at("plates.0.serving") == "null"
  })
}

fn serve_midway() -> Text {
  body = `{"tag":"a","dish":"tuna","belt":"main","position_mm":5000}`
  staff().post("/servings", body).text_at("id")
}

test "a repeat from a reader whose clock is ahead doesn't move the tag's next serving" {
  when_open(with_bar, () => {
    _ = serve("a")
    wait(10s)
    dated = now() + 4s
    report("gate", ["a"], dated)
    wait(1s)
    id = serve_midway()
    wait(5s)
    report("gate", ["a"], dated)

    listed = plates()
    expect positions()[0] / 10 == 550 and listed.text_at("plates.0.serving.id") == id
    expect listed.int_at("plates.0.serving.age_seconds") == 5
  })
}

test "a stray is remembered for an hour, and a serving's overtaken read for good" {
  when_open(with_bar, () => {
    id = serve("a")
    (older, ahead) = (now(), now() + 4s)
    report("gate", ["s"], older)
    report("gate", ["a"], ahead)
    wait(1s)
    _ = staff().delete("/strays/s")
    _ = staff().post("/servings/{id}/taken", "")
    for (pause, is_listed) in [(59m + 50s, false), (5s, true)] {
      move_clock(pause)
      wait(5s)
      for dated in [older, older - 1s] { report("gate", ["s"], dated) }
      report("gate", ["a"], ahead)
      tags = pull_lines().map(line => Text(line.cut(' ').0))
      expect tags == if is_listed { ["s"] } else { [] }
    }
  })
}

test "a read that staff overtook hides no other, even with the same date" {
  when_open(with_bar, () => {
    dated = now() + 4s
    report("gate", ["s"], dated)
    expect staff().delete("/strays/s").status() == 204
    report("gate", ["s", "t"], dated)
    expect pull_lines() == ["t at door, late"]

    report("bar", ["s"], dated)
    expect pull_lines() == ["s at door, late", "t at door, late"]
  })
}

type Pause = Int where 0 <= it <= 6
type Happening = gate_read(Lead) | bar_read(Lead) | pull | registration | pause(Pause) | restart

// Where tag "a" is, and its serving's id, or none if it's on no list.
fn whereabouts() -> (Int, Text?)? {
  listed = json.parse(plates().body)
  plate = listed.at("plates").item(0)
  (try plate.at("position_mm").as_int(), plate.at("serving").at("id").as_text().map(id => Text(id)))
}

// The belt is stopped, so only a read or a registration moves the plate.
test "no repeat undoes what staff did after it was first sent, and a new read always counts" (
  happenings: [Happening; 12],
) {
  set_time_limit(120s)
  when_open(with_bar, () => {
    _ = staff().post("/belts/main/stop", "")
    wait(5s)
    var sent = List<(Text, Moment)>(), overtaken = List<(Text, Moment)>()
    for happening in happenings {
      match happening {
        :gate_read(lead) | :bar_read(lead) => {
          (name, position) = if happening is :gate_read(_) {
            ("gate", 1_000)
          } else {
            ("bar", 2_000)
          }

          dated = now() + lead * 1s
          report(name, ["a"], dated)
          if lead >= 0 and not sent.has((Text(name), dated)) { expect whereabouts()?.0 == position }
          sent.push((name, dated))
        }
        :pull => if whereabouts() is some((_, serving)) {
          _ = match serving {
            some(id) => staff().post("/servings/{id}/pulled", "")
            none => staff().delete("/strays/a")
          }

          expect whereabouts() is none
          overtaken = sent
        }
        :registration => {
          _ = serve_midway()
          overtaken = sent
        }
        :pause(seconds) => wait(seconds * 1s)
        :restart => {
          power_loss()
          start([])
        }
      }

      before = whereabouts()
      for (name, dated) in overtaken {
        report(name, ["a"], dated)
        expect whereabouts() == before
      }
    }
  })
}
