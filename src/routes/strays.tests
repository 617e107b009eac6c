// Strays, which are tags that a reader names though they have no serving.
import server/scenarios { kill, move_clock, start, wait }
import ../test_helpers/api {
  now, plates, positions, pull_lines, pulls_for, report, serve, staff, when_open, with_bar,
  with_gate_alone,
}
import ../test_helpers/stopwatch { with_stopwatch }

with scenarios

test "an unknown tag is listed at the next station until it's pulled" {
  when_open(() => {
    report("window", ["x"])
    expect pulls_for("sink").text_at("stations.0.pulls.0.plate.tag") == "x"
    expect pulls_for("sink").json_at("stations.0.pulls.0.plate.serving") == "null"

    expect staff().delete("/strays/x").status() == 204
    expect pulls_for("sink").int_at("stations.0.pulls.size") == 0
  })
}

test "a stray that's registered is a serving, which can't be removed as a stray" {
  when_open(() => {
    report("window", ["x"])
    id = serve("x")
    expect staff().delete("/strays/x").text_at("error") == "not_a_stray"
    expect plates().text_at("plates.0.serving.id") == id
  })
}

test "a stray that's pulled stays off the lists until it's read anew, even across a restart" {
  when_open(with_bar, () => {
    first = now()
    report("gate", ["s"], first)
    wait(5s)
    expect staff().delete("/strays/s").status() == 204
    kill()
    start([])
    wait(5s)
    for dated in [first, first + 3s] { report("gate", ["s"], dated) }
    expect pull_lines().is_empty() and staff().delete("/strays/s").status() == 404

    wait(2s)
    report("gate", ["s"], now())
    expect pull_lines() == ["s at door, late"]
  })
}

test "a stray that's forgotten isn't brought back by its last read" {
  when_open(with_bar, () => {
    first = now() + each(0s, 4s)
    report("gate", ["s"], first)
    report("bar", [], now())
    for _ in 0..4 {
      wait(30s)
      expect pull_lines().size == 1
      for name in ["gate", "bar"] { report(name, [], now()) }
    }

    wait(5s)
    for dated in [first, first - 1s] { report("gate", ["s"], dated) }
    expect pull_lines().is_empty()

    report("gate", ["s"], first + 1ms)
    expect pull_lines().size == 1
  })
}

test "a stray is remembered for an hour, and a serving's overtaken read for good" {
  when_open(with_bar, () => {
    id = serve("a")
    (older, ahead) = (now(), now() + 4s)
    report("gate", ["s"], older)
    report("gate", ["a"], ahead)
    wait(1s)
    _ = staff().delete("/strays/s")
    _ = staff().post("/servings/{id}/taken", "")
    for (pause, is_listed) in [(59m + 50s, false), (5s, true)] {
      move_clock(pause)
      wait(5s)
      for dated in [older, older - 1s] { report("gate", ["s"], dated) }
      report("gate", ["a"], ahead)
      tags = pull_lines().map(line => Text(line.cut(' ').0))
      expect tags == if is_listed { ["s"] } else { [] }
    }
  })
}

test "all belts share the quota of strays, and a read that was handed back is new when it's resent" {
  with_stopwatch(with_gate_alone, clock => {
    clock.go_to(5)
    with_gate_alone.add_side_belt(strays: 1_000)
    clock.go_to(10)
    report("gate", ["s"], clock.zero + 10s, untracked: ["s"])
    clock.go_to(12)
    expect staff().delete("/strays/0").status() == 204

    clock.go_to(15)
    report("gate", ["s"], clock.zero + 10s, untracked: [])
    expect positions() == [1_500] and clock.pulls_at(15) == ["s at door by 40, late"]
  })
}
