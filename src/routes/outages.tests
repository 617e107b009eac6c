// A plate isn't presumed taken because the service, the network or a reader was down.
import json
import server/scenarios { kill, move_clock, power_loss, send_sigterm, start, wait }
import ../belt { Fixture, Layout }
import ../test_helpers/api { manager, moment_at, presumed_taken, report, serve, staff, when_open }
import ../test_helpers/live_belt { midway, with_live_belt }
import ../test_helpers/samples { layout }

with scenarios

test "a plate isn't presumed taken for passing its readers while the service restarts" {
  when_open(() => {
    _ = serve("a")
    wait(5s)
    for name in ["gate", "window"] { report(name, []) }
    kill()
    wait(57s)
    start([])
    for _ in 0..2 {
      for name in ["gate", "window"] { report(name, []) }
      wait(10s)
    }

    expect presumed_taken().is_empty()
  })
}

type Outage = crash | power_cut | upgrade

// The readers, and the second of each lap at which a plate from the kitchen passes them.
const passes: List<(Text, Int)> = [("first", 20), ("second", 30), ("third", 45)]

// Each reader says what passed it at that second of the plate's life.
fn play_second(made_at: Moment, second: Int, is_on_belt: Bool) {
  for (name, due) in passes {
    tags: List<Text> = if is_on_belt and second % 100 == due { ["a"] } else { [] }
    report(name, tags, made_at + second * 1s)
  }
}

test "however the service goes down, a plate is presumed taken only if it has been" {
  set_time_limit(120s)
  outage = each(Outage.all)
  (down_at, up_at) = each((5, 15), (15, 35), (25, 50), (5, 55), (15, 90))
  (is_retried, is_eaten) = (each(false, true), each(false, true))
  when_open(() => {
    readers = passes.map(((name, due)) => Fixture { name, position_mm: due * 100 })
    _ = manager().put("/belts/main", json.encode(Layout { ..layout, readers }))
    id = serve("a")
    made_at = moment_at(staff().get("/servings/{id}"), "made_at")
    for second in 0..down_at by 5 {
      play_second(made_at, second, true)
      wait(5s)
    }

    match outage {
      :crash => kill()
      :power_cut => power_loss()
      :upgrade => send_sigterm()
    }

    wait((up_at - down_at) * 1s)
    start([])

    // A reader may try its first failed report again, and drop those that came after it.
    if is_retried { play_second(made_at, down_at, true) }
    for second in up_at..=140 by 5 {
      play_second(made_at, second, not is_eaten)
      if not is_eaten { expect not presumed_taken().has(id) }

      wait(5s)
    }

    expect presumed_taken().has(id) == is_eaten
  })
}

test "an early plate stays listed if its reads are held up until the belt has stopped" {
  set_time_limit(120s)
  with_live_belt(20, 150, midway, belt => {
    belt.serve(seconds_early: 8)
    belt.set_network(41, :holding)
    belt.set_running(48, false)
    belt.set_network(50, :up)
    belt.set_running(60, true)
    expect belt.pulls_at(94) == ["a at sink by 102"]
    belt.run_to(200)
    expect belt.taken_at is none
  })
}

test "an early plate stays listed if its reads are lost just before a stop" {
  set_time_limit(120s)
  is_numbered = each(true, false)
  with_live_belt(20, 200, midway, belt => {
    belt.is_numbered = is_numbered
    belt.serve(seconds_early: 8)
    if is_numbered {
      belt.set_network(42, :losing)
      belt.set_network(43, :up)
      belt.set_network(47, :losing)
    } else {
      belt.run_to(40)
      kill()
      belt.second = 47
      belt.plate_mm = 5_500
      move_clock(7s)
      start([])
    }

    belt.set_network(48, :up)
    belt.set_running(48, false)
    belt.set_running(88, true)
    expect belt.pulls_at(172) == ["a at door by 180"] and belt.taken_at is none
  })
}

test "an early plate stays listed if its readers are quiet from before a stop" {
  set_time_limit(120s)
  with_live_belt(20, 200, midway, belt => {
    belt.is_numbered = false
    belt.serve(seconds_early: 8)
    belt.set_network(10, :losing)
    belt.set_running(48, false)
    belt.set_network(76, :up)
    belt.set_running(128, true)
    belt.run_to(250)
    expect belt.taken_at is none
  })
}
