// A plate that's still on the belt stays on its list.
import server/scenarios
import ./shift { Post, during_shift }
import ./restaurant

with scenarios

test "readers whose clocks are a little behind don't miss a plate that they named" {
  set_time_limit(120s)
  posts: List<Post> = [
    Post { name: "gate", position_mm: 1_000 },
    Post { name: "bar", position_mm: 1_100, lead: -3 },
    Post { name: "hatch", position_mm: 1_200, lead: -3 },
  ]

  during_shift(each(20, 0), 260, posts, shift => {
    shift.run_to(30)
    shift.serve()
    expect shift.pulls_at(269) == ["a at door by 270"] and shift.taken_at is none
  })
}

const by_the_kitchen: List<Post> = [
  Post { name: "gate", position_mm: 100 },
  Post { name: "bar", position_mm: 200 },
]

test "readers don't miss a plate that they named just before it was registered" {
  set_time_limit(120s)
  during_shift(20, 200, by_the_kitchen, shift => {
    shift.run_to(30)
    shift.plate_mm = 0
    shift.run_to(33)
    _ = restaurant.serve("a")
    expect shift.pulls_at(170) == ["a at door by 170"] and shift.taken_at is none
  })
}

test "a read still counts for its reader after the belt has stood for hours, and a restart" {
  during_shift(0, 86_400, by_the_kitchen, shift => {
    shift.plate_mm = 0
    shift.run_to(3)
    _ = restaurant.serve("a")
    shift.set_running(3, false)
    scenarios.kill()
    scenarios.start([])
    for _ in 0..3 {
      shift.second += 3_700
      shift.clock.go_to(shift.second)
      scenarios.wait(1m)
    }

    shift.set_running(shift.second + 5, true)
    shift.run_to(shift.second + 20)
    expect shift.taken_at is none
  })
}
