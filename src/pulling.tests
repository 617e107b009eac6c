import ./belt { Millimeters, micrometers }
import ./test_helpers/samples { at, running, shortened, stopped, with_slack }

// The plate may be the belt's whole slack behind.
fn verdict(belt: Belt, position_mm: Millimeters, time_left: Duration) -> Verdict {
  decide(belt, micrometers(position_mm), belt.slack(), at(time_left), at(0s))
}

fn door(away_mm: Int) -> Arrival { Arrival { position: 4_000_000, distance: away_mm * 1_000 } }
fn sink(away_mm: Int) -> Arrival { Arrival { position: 9_000_000, distance: away_mm * 1_000 } }

test "a plate is listed at the last station that it reaches in time" {
  expect verdict(running(), 0, 250s) == :leave_on(door(24_000))
  expect verdict(running(), 0, 139s) == :pull_at(sink(9_000))
  expect verdict(running(), 0, 89s) == :pull_at(door(4_000))
}

test "arriving exactly at the limit is in time" {
  expect verdict(running(), 0, 90s) == :pull_at(sink(9_000))
  expect verdict(running(), 0, 90s - 1ms) == :pull_at(door(4_000))
  expect verdict(running(), 4_000, 0s) == :pull_at(door(0))
}

test "a plate isn't listed while it still has to pass its station once" {
  expect verdict(running(), 4_000, 110s) == :leave_on(door(10_000))
  expect verdict(running(), 4_001, 110s) == :pull_at(door(9_999))
}

test "a plate that can't make it, or whose age is unknown, is late at the next station" {
  expect verdict(running(), 4_100, each(48s, 0s, -1h)) == :pull_next(sink(4_900))
  expect decide(running(), 0, 0, none, at(0s)) == :pull_next(door(4_000))
  expect sink(4_900).is_past_limit(running(), each(none, some(at(49s - 1ms))), at(0s))
}

test "on a stopped belt, a plate falls back to nearer stations, and then is pulled by hand" {
  expect verdict(stopped(), 0, 90s) == :pull_at(sink(9_000))
  expect verdict(stopped(), 0, 40s) == :pull_at(door(4_000))
  expect verdict(stopped(), 0, 39s) == :pull_by_hand
}

test "a shortened belt has a shorter lap, and no use of its closed stations" {
  belt = shortened(3_000, 7_000)
  expect verdict(belt, 0, 110s) == :leave_on(sink(11_000))
  expect verdict(belt, 0, 109s) == :pull_at(sink(5_000))
  expect verdict(belt, 0, 49s) == :pull_next(sink(5_000))
  expect verdict(belt, 4_000, 1h) == :pull_by_hand
}

test "an arrival is safe if the plate would be exactly at its limit when it came the whole slack late" {
  belt = with_slack(running())
  expect verdict(belt, 2_000, 90s) == :pull_at(sink(7_000))
  expect verdict(belt, 2_000, 90s - 1ms) == :pull_at(door(2_000))
  expect verdict(belt, 2_000, 40s - 1ms) == :pull_next(door(2_000))
  expect not door(2_000).is_past_limit(belt, at(20s), at(0s))
}

test "an arrival is ahead until the estimate is more than the slack past it, over any closed section" {
  expect verdict(with_slack(running()), 1_000, 0s) == :pull_at(sink(-2_000))
  expect verdict(with_slack(running()), 1_001, 0s) == :pull_next(door(2_999))

  belt = with_slack(shortened(5_000, 7_500))
  expect verdict(belt, 8_500, 0s) == :pull_at(door(-2_000))
  expect verdict(belt, 8_501, 0s) == :pull_next(sink(499))
}

test "an overdue plate is late only once it's past its limit" {
  expect not door(-500).is_past_limit(running(), at(0s), at(0s))
  expect door(-500).is_past_limit(running(), at(-1ms), at(0s))
}
