// Numbers on reports, which show when one has been lost.
import server/scenarios { wait }
import ../test_helpers/api {
  now, presumed_taken, pull_lines, reader, report, reports_path, serve, when_open, with_bar,
}

with scenarios

test "a report's number is a whole number from 0" {
  when_open(() => {
    for number in ["-1", "1.5", `"7"`, "null", "true", "9223372036854775808"] {
      expect reader().post(reports_path("gate"), `{"tags":["x"],"number":` + number + "}").status()
        == 400
    }

    expect pull_lines().is_empty()
    for number in ["0", "9223372036854775807", "0"] {
      expect reader()
          .post(reports_path("gate"), `{"tags":["x"],"at":null,"number":` + number + "}")
          .status()
        == 200
    }
  })
}

test "a plate stays listed if its readers' numbers show that reports were lost" {
  (first, second, is_missed) = each<(Int?, Int?, Bool)>(
    (1, 3, false),
    (1, 0, false),
    (1, none, false),
    (none, 1, false),
    (1, 2, true),
    (none, none, true),
  )

  when_open(with_bar, () => {
    id = serve("a")
    for name in ["gate", "bar"] { report(name, [], now(), first) }
    wait(41s)
    for name in ["gate", "bar"] { report(name, [], now(), second) }
    expect presumed_taken().has(id) == is_missed
    expect pull_lines() == if is_missed { [] } else { ["a at sink"] }
  })
}

test "misses count again in the run that follows a lost report" {
  when_open(with_bar, () => {
    id = serve("a")
    for (pause, number) in [(0s, 1), (41s, 3), (30s, 4), (30s, 5), (30s, 6)] {
      wait(pause)
      expect not presumed_taken().has(id)
      for name in ["gate", "bar"] { report(name, [], now(), number) }
    }

    expect presumed_taken().has(id)
  })
}

test "a repeat from a reader whose clock is ahead doesn't break its numbered run" {
  when_open(with_bar, () => {
    id = serve("a")
    dated = now() + 4s
    for pause in [15s, 26s] {
      for name in ["gate", "bar"] { report(name, [], dated, 1) }
      wait(pause)
    }

    for name in ["gate", "bar"] { report(name, [], now(), 2) }
    expect presumed_taken().has(id)
  })
}

// What the network does to a report. One that's late or repeated comes after the reader's next.
type Fate = delivered | lost | late | repeated
type Lead = Int where -2 <= it <= 5

// Each reader reports every 10 s. The plate is eaten at 140 s, just as the network is mended.
test "whatever becomes of numbered reports, a plate is presumed taken only if it has been" (
  fates: [[Fate; 2]; 14],
  lead_seconds: Lead,
) {
  set_time_limit(120s)
  when_open(with_bar, () => {
    id = serve("a")
    var held = List<(Text, List<Text>, Moment, Int)>()
    for turn in 0..=23 {
      overtaken = replace(edit held, [])
      for index, name in ["gate", "bar"] {
        tags: List<Text> = if turn < 14 and turn % 10 == index + 1 { ["a"] } else { [] }
        at = now() + lead_seconds * 1s
        fate = if turn < 14 { fates[turn][index] } else { Fate.delivered }
        if fate is :delivered | :repeated { report(name, tags, at, turn) }
        if fate is :late | :repeated { held.push((name, tags, at, turn)) }
      }

      if turn <= 21 { expect not presumed_taken().has(id) }
      wait(6s)
      for (name, tags, at, number) in overtaken { report(name, tags, at, number) }
      wait(4s)
    }

    for name in ["gate", "bar"] { report(name, [], now(), 24) }
    expect presumed_taken().has(id)
  })
}
