// What staff see on a belt with slack. Plate "a" is tuna, and its estimate reaches the door at 40,
// 140 and 240 s, and the sink at 90 and 190 s.
import server/scenarios { kill, start }
import ../test_helpers/api {
  Setup, gate_and_bar, manager, presumed_taken, report, serve, set_dish, staff,
}
import ../test_helpers/stopwatch { Stopwatch, when_plate_is_out, with_stopwatch }

with scenarios

// A plate from the kitchen passes the gate at 10 s, and the bar at 50 s.
const setup = Setup {
  limit_seconds: 200,
  notice_seconds: 10,
  readers: gate_and_bar(5_000),
  slack_seconds: 20,
}

test "a plate joins a list, and leaves it, the slack after its estimate has passed the station" {
  when_plate_is_out(setup, clock => {
    expect clock.pulls_at(60).is_empty()
    for second in [61, 140] { expect clock.pulls_at(second) == ["a at door by 140"] }
    for second in [141, 160] {
      expect clock.pulls_at(second) == ["a at door by {second}, overdue"]
    }

    expect clock.pulls_at(161) == ["a at sink by 190"]
    expect clock.pulls_at(200) == ["a at sink by 200, overdue"]
    expect clock.pulls_at(201) == ["a at sink by 201, late, overdue"]
    expect clock.pulls_at(211) == ["a at door by 240, late"]
  })
}

test "an arrival that's the slack before the limit is safe" {
  when_plate_is_out(setup, clock => {
    set_dish("tuna", 210)
    expect clock.pulls_at(110).is_empty()
    expect clock.pulls_at(111) == ["a at sink by 190"]
  })
}

test "a read past the station takes an overdue plate off its list at once" {
  when_plate_is_out(setup, clock => {
    clock.go_to(145)
    report("bar", ["a"])
    expect clock.pulls_at(145) == ["a at sink by 185"]
  })
}

test "a read before the station shows that a slow plate isn't overdue" {
  when_plate_is_out(setup, clock => {
    clock.go_to(125)
    report("gate", ["a"])
    expect clock.pulls_at(150) == ["a at door by 155"]
  })
}

test "a plate stays overdue through a stop and a restart, until it can't be safe" {
  when_plate_is_out(setup, clock => {
    clock.go_to(145)
    _ = staff().post("/belts/main/stop", "")
    kill()
    start([])
    expect clock.pulls_at(185) == ["a at door, overdue"]
    expect clock.pulls_at(186) == ["a by hand"]
  })
}

test "slack counts in the belt's running time" {
  when_plate_is_out(setup, clock => {
    clock.go_to(145)
    _ = staff().post("/belts/main/stop", "")
    kill()
    start([])
    clock.go_to(155)
    _ = staff().post("/belts/main/start", "")
    expect clock.pulls_at(170) == ["a at door by 170, overdue"]
    expect clock.pulls_at(171) == ["a at sink by 200"]
  })
}

fn Stopwatch.to_make_at(self, second: Int) -> Text {
  @go_to(second)
  staff().get("/to-make").json_at("dishes")
}

test "a plate counts toward its dish until its estimate reaches its last safe arrival" {
  when_plate_is_out(setup, clock => {
    expect clock.to_make_at(129) == "[]"
    for second in [130, 140] {
      expect clock.to_make_at(second)
        == `[{"dish":"tuna","plates_left":1,"runs_out_at":"` + "{clock.zero + 140s}" + `"}]`
    }

    for second in [145, 161] {
      expect clock.to_make_at(second) == `[{"dish":"tuna","plates_left":0,"runs_out_at":null}]`
    }
  })
}

test "slack counts as half a lap at most, and a shortening leaves no plate behind its estimate" {
  with_stopwatch(Setup { ..setup, slack_seconds: 600 }, clock => {
    _ = serve("a")
    expect clock.pulls_at(90).is_empty()
    expect clock.pulls_at(91) == ["a at door by 140"]
    expect clock.pulls_at(144) == ["a at door by 144, overdue"]
    clock.go_to(145)
    _ = staff().post("/belts/main/shorten", `{"from_mm":5000,"to_mm":8000}`)
    expect clock.pulls_at(145) == ["a at sink by 160"]
  })
}

test "a stray has slack too, and a plate isn't behind where it was registered" {
  with_stopwatch(setup, clock => {
    set_dish("egg", 30)
    report("gate", ["s"])
    expect clock.pulls_at(50) == ["s at door by 50, late, overdue"]
    expect clock.pulls_at(51) == ["s at sink by 80, late"]
    _ = staff().post("/servings", `{"tag":"b","dish":"egg","belt":"main","position_mm":4100}`)
    expect clock.pulls_at(51) == ["s at sink by 80, late", "b at sink by 100, late"]
  })
}

test "a request that's refused or changes nothing leaves a plate overdue, and a new slack doesn't" {
  when_plate_is_out(setup, clock => {
    clock.go_to(145)
    expect manager().put("/belts/main", setup.layout_json().replace(":20}", ":601}")).status()
      == 400
    expect manager().put("/belts/main", setup.layout_json()).status() == 200
    for action in ["start", "restore"] { _ = staff().post("/belts/main/{action}", "") }
    expect clock.pulls_at(145) == ["a at door by 145, overdue"]

    clock.go_to(146)
    left_out = setup.layout_json().replace(`,"slack_seconds":20`, "")
    expect manager().put("/belts/main", left_out).int_at("layout.slack_seconds") == 0
    expect clock.pulls_at(146) == ["a at sink by 190"]
  })
}

test "overdue plates come first, furthest past first" {
  with_stopwatch(setup, clock => {
    for (second, tag) in [(0, "c"), (5, "b"), (15, "a")] {
      clock.go_to(second)
      _ = serve(tag)
    }

    expect clock.pulls_at(150)
      == ["c at door by 150, overdue", "b at door by 150, overdue", "a at door by 155"]
  })
}

test "readers wait for the slack, and miss no plate that was due within it of their first reports" {
  set_time_limit(120s)
  (first, taken_at) = each((-30, 70), (0, 130))
  with_stopwatch(setup, began => {
    clock = Stopwatch { zero: began.zero + 30s }
    for second in first..=taken_at {
      clock.go_to(second)
      if second == 0 { _ = serve("a") }
      for name in ["gate", "bar"] { report(name, [], number: second - first) }

      expect presumed_taken().size == Int(second == taken_at)
    }
  })
}
