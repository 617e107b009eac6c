// A plate that's still on the belt stays on its list.
import json
import server/scenarios
import ../test_helpers/api { positions }
import ../test_helpers/live_belt { Post, midway, with_live_belt }

with scenarios

test "readers whose clocks are a little behind don't miss a plate that they named" {
  set_time_limit(120s)
  posts: List<Post> = [
    Post { name: "gate", position_mm: 1_000 },
    Post { name: "bar", position_mm: 1_100, lead: -3 },
    Post { name: "hatch", position_mm: 1_200, lead: -3 },
  ]

  with_live_belt(each(20, 0), 260, posts, belt => {
    belt.serve(30)
    expect belt.pulls_at(269) == ["a at door by 270"] and belt.taken_at is none
  })
}

const by_the_kitchen: List<Post> = [
  Post { name: "gate", position_mm: 100 },
  Post { name: "bar", position_mm: 200 },
]

test "readers don't miss a plate that they named just before it was registered" {
  set_time_limit(120s)
  with_live_belt(20, 200, by_the_kitchen, belt => {
    belt.run_to(30)
    belt.plate_mm = 0
    belt.run_to(33)
    _ = api.serve("a")
    expect belt.pulls_at(170) == ["a at door by 170"] and belt.taken_at is none
  })
}

test "a read still counts for its reader after the belt has stood for hours, and a restart" {
  with_live_belt(0, 86_400, by_the_kitchen, belt => {
    belt.run_to(0)
    belt.plate_mm = 0
    belt.run_to(3)
    _ = api.serve("a")
    belt.set_running(3, false)
    scenarios.kill()
    scenarios.start([])
    for _ in 0..3 {
      belt.second += 3_700
      belt.clock.go_to(belt.second)
      scenarios.wait(1m)
    }

    belt.set_running(belt.second + 5, true)
    belt.run_to(belt.second + 20)
    expect belt.taken_at is none
  })
}

test "an eaten plate is presumed taken at most a lap later for a stop" {
  set_time_limit(120s)
  is_stopped = each(false, true)
  with_live_belt(20, 900, midway, belt => {
    belt.serve()
    belt.run_to(5)
    belt.plate_mm = none
    if is_stopped {
      belt.set_running(48, false)
      belt.set_running(60, true)
    }

    belt.run_to(187)
    expect belt.taken_at is some(second) and if is_stopped { second <= 187 } else { second == 75 }
  })
}

test "readers whose clocks are far behind neither move a plate nor miss it" {
  set_time_limit(120s)
  posts: List<Post> = [
    Post { name: "gate", position_mm: 1_000, lead: -130 },
    Post { name: "bar", position_mm: 2_000, lead: -130 },
  ]

  with_live_belt(0, 300, posts, belt => {
    belt.serve()
    belt.run_to(225)
    expect belt.taken_at is none and positions() == [2_500]
    expect belt.pulls_at(289) == ["a at sink by 290"] and belt.taken_at is none
  })
}

test "a read moves a plate if it comes within 60 s of its date, and not if it's later" {
  gate = Post { name: "gate", position_mm: 1_000 }
  (arrives, position_mm) = each((80, 7_000), (81, 8_100))
  with_live_belt(0, 300, [gate], belt => {
    belt.network = :losing
    belt.serve()
    belt.clock.go_to(arrives)
    belt.deliver(gate, 20, ["a"])
    expect positions() == [position_mm]
  })
}

type Meanwhile = nothing | restart | pull

test "a stray that's forgotten during a jam is back after the late stop, unless it was pulled" {
  set_time_limit(120s)
  posts: List<Post> = [
    Post { name: "gate", position_mm: 1_000 },
    Post { name: "bar", position_mm: 5_000 },
  ]

  meanwhile = each(Meanwhile.all)
  with_live_belt(0, 300, posts, belt => {
    belt.run_to(59)
    belt.plate_mm = 900
    belt.run_to(65)
    belt.is_running = false
    belt.run_to(100)
    if meanwhile is :pull { expect api.staff().delete("/strays/a").status() == 204 }

    expect belt.pulls_at(172).is_empty()
    if meanwhile is :restart {
      scenarios.kill()
      scenarios.start([])
    }

    belt.run_to(175)
    body = json.object().put("at", belt.clock.zero + 65s).finish()
    expect api.staff().post("/belts/main/stop", body).status() == 200
    if meanwhile is :pull {
      expect belt.pulls_at(175).is_empty()
    } else {
      expect belt.pulls_at(175) == ["a by hand"] and positions() == [1_500]
    }
  })
}
