import ./belt { Slack }
import ./lifecycle
import ./plate { Presence, Serving }
import ./reports { Number, Report }
import ./state { State }
import ./test_helpers/samples {
  at, open_restaurant, report, running, serve, shortened, stopped, switch_to, with_slack,
}
import ./tracking

fn presence(state: State) -> Presence? { state.plates.get("a")?.track.presence }

fn with_plate() -> State {
  var state = open_restaurant()
  serve(edit state, "a", 0s)
  state
}

// Each of these readers reports nothing once a second.
fn see_nothing(edit state: State, readers: [Str], from_second: Int, to_second: Int) {
  for second in from_second..=to_second {
    for reader in readers { report(edit state, reader, [], second * 1s) }
  }
}

test "a plate is presumed taken at its second miss, and is back once it's read" {
  var state = with_plate()
  for (from, to, expected) in [
    (0, 19, Presence.seen),
    (20, 20, :missed_once),
    (21, 69, :missed_once),
    (70, 109, :presumed_taken(at(70s))),
  ] {
    see_nothing(edit state, ["gate", "window"], from, to)
    expect presence(state) == expected
  }

  report(edit state, "gate", ["a"], 110s)
  expect presence(state) == :seen and state.plates.get("a")?.serving?.id == "a at 0s"
}

test "one reader has to miss a plate on two laps" {
  var state = with_plate()
  see_nothing(edit state, ["gate"], 0, 119)
  expect presence(state) == :missed_once
  see_nothing(edit state, ["gate"], 120, 120)
  expect presence(state) == :presumed_taken(at(120s))
}

test "a reader doesn't miss a plate that it has just read" {
  var state = with_plate()
  second = each(5, 10, 19)
  see_nothing(edit state, ["gate"], 0, second - 1)
  report(edit state, "gate", ["a"], second * 1s)
  see_nothing(edit state, ["gate"], second, 100)
  expect presence(state) == :seen
}

test "a reader misses nothing while it's down" {
  var state = with_plate()
  see_nothing(edit state, ["gate", "window"], 0, 0)
  see_nothing(edit state, ["gate", "window"], 61, 110)
  expect presence(state) == :seen
}

test "reports that are sent again don't count a miss twice" {
  var state = with_plate()
  see_nothing(edit state, ["gate"], 0, 30)
  for second in 0..=30 {
    report(edit state, "gate", [], second * 1s, delay: (31 - second) * 1s)
  }

  see_nothing(edit state, ["gate"], 31, 40)
  expect presence(state) == :missed_once
}

test "a read that's sent again doesn't bring back a plate that has gone since" {
  var state = with_plate()
  report(edit state, "gate", ["a"], 10s)
  see_nothing(edit state, ["gate", "window"], 10, 120)
  report(edit state, "gate", ["a"], 10s, delay: 115s)
  expect presence(state) == :presumed_taken(at(120s))
}

test "a plate that's stopped or stranded isn't missed" {
  var state = with_plate()
  switch_to(edit state, if each(true, false) { stopped() } else { shortened(200, 800) }, 5s)
  see_nothing(edit state, ["gate", "window"], 5, 400)
  switch_to(edit state, running(), 400s)
  see_nothing(edit state, ["gate", "window"], 401, 414)
  expect presence(state) == :seen
}

test "a reader in the closed section misses nothing" {
  var state = with_plate()
  switch_to(edit state, shortened(3_000, 7_000), 0s)
  see_nothing(edit state, ["window"], 0, 400)
  expect presence(state) == :seen
}

test "a stray that's missed twice is forgotten" {
  var state = open_restaurant()
  report(edit state, "gate", ["a"], 10s)
  see_nothing(edit state, ["gate", "window"], 10, 119)
  expect presence(state) == :missed_once
  see_nothing(edit state, ["gate"], 120, 120)
  expect not state.plates.has("a")
}

test "misses still count once the clock has been set back to before the service started" {
  var state = open_restaurant()
  serve(edit state, "a", -1h)
  see_nothing(edit state, ["gate", "window"], -3_600, -3_530)
  expect presence(state) == :presumed_taken(at(-1h + 70s))
}

// Each of these is an empty report's number, its date and when it arrives. The plate is due at the
// gate at 10 s.
test "a run goes on through consecutive numbers, and other reports break it only if they're later" {
  (reports, is_missed) = each<(List<(Number?, Int, Int)>, Bool)>(
    ([(1, 0, 0), (2, 15, 15), (3, 15, 15), (4, 30, 30)], true),
    ([(1, 0, 0), (2, 15, 15), (4, 15, 15), (5, 30, 30)], false),
    ([(1, 0, 0), (2, 15, 15), (4, 15, 15), (3, 15, 16), (4, 15, 17), (5, 30, 30)], true),
    ([(1, 0, 0), (2, 15, 15), (3, 14, 16), (4, 30, 30)], true),
    ([(1, 0, 0), (2, 15, 15), (1, 0, 16), (none, 15, 17), (3, 30, 30)], true),
    ([(none, 0, 0), (none, 15, 15), (7, 15, 16), (none, 30, 30)], true),
    ([(1, 0, 0), (1, 15, 15), (2, 30, 30)], false),
    ([(1, 0, 0), (2, 61, 61)], false),
    // The reader starts again from 0. Its old 1 comes late, and its new 1 is lost.
    ([(0, 5, 5), (1, 0, 6), (2, 30, 30)], false),
  )

  var state = with_plate()
  for (number, dated, arrives) in reports {
    report(edit state, "gate", [], dated * 1s, (arrives - dated) * 1s, number)
  }

  expect presence(state) == if is_missed { :missed_once } else { :seen }
}

test "a report's tags count, whatever its number" {
  var state = with_plate()
  for number in 1..=3 {
    report(edit state, "gate", [], (number - 1) * 15s, number: number)
  }

  expect presence(state) == :missed_once
  report(edit state, "gate", ["a"], each(25s, 35s), delay: 10s, number: each(0, 3, 4, 9))
  expect presence(state) == :seen
}

// The plate is due at the gate at 110 s, well after the service started.
fn with_later_plate(slack: Slack) -> State {
  var state = open_restaurant()
  switch_to(edit state, with_slack(running(), slack), 0s)
  serve(edit state, "a", 100s)
  state
}

test "a reader waits for the slack or 10 s, whichever is longer, and at most half a lap" {
  (slack, missed_at) = each((3, 120), (10, 120), (11, 121), (600, 160))
  var state = with_later_plate(slack)
  see_nothing(edit state, ["gate"], 0, missed_at - 1)
  expect presence(state) == :seen
  see_nothing(edit state, ["gate"], missed_at, missed_at)
  expect presence(state) == :missed_once
}

test "a plate that was due no more than the slack after a run began isn't missed" {
  slack = each(3, 20)
  began = 110 - slack - each(0, 1)
  var state = with_later_plate(slack)
  see_nothing(edit state, ["gate"], began, 160)
  expect presence(state) == if began + slack == 110 { :seen } else { :missed_once }
}

// The plate is due at the window at 60 s.
test "a plate may have come early while the service was down, unless numbers show that it didn't" {
  (up_at, is_numbered, is_missed) =
    each((40, false, false), (39, false, true), (60, true, false), (59, true, true))

  var state = with_plate()
  switch_to(edit state, with_slack(running()), 0s)
  for number, (second, up_since) in [(0, 0), (30, 0), (80, up_at)] {
    sent = Report {
      belt: "main",
      reader: "window",
      tags: [],
      dated: at(second * 1s),
      number: if is_numbered { Number(number) } else { none },
    }

    _ = tracking.record(edit state, sent, at(up_since * 1s), at(second * 1s))
  }

  expect presence(state) == if is_missed { :missed_once } else { :seen }
}

// The plate is due at the gate at 110 s. The read comes too late to move it.
test "a read that doesn't move a plate excuses its reader for the slack or 10 s, and no other" {
  (slack, earliest) = each((0, 100s), (20, 90s))
  (reader, too_early_by) = each(("gate", 0s), ("gate", 1ms), ("window", 0s))
  var state = open_restaurant()
  switch_to(edit state, with_slack(running(), slack), 0s)
  lifecycle.begin(
    edit state,
    "a",
    Serving { id: "1", dish: "tuna", made_at: at(105s) },
    "main",
    500_000,
  )
  see_nothing(edit state, ["gate"], 60, 105)
  for named in [earliest - too_early_by, 70s] {
    report(edit state, reader, ["a"], named, 105s - named)
  }

  see_nothing(edit state, ["gate"], 106, 140)
  expect presence(state)
    == if reader == "gate" and too_early_by == 0s { :seen } else { :missed_once }
}

test "a reader doesn't miss a plate that it named when there was no room for a stray" {
  var state = open_restaurant()
  report(edit state, "window", List.filled_by(1_000, number => "{number}"), 0s)
  named = Report { belt: "main", reader: "gate", tags: ["a"], dated: at(1s) }
  expect tracking.record(edit state, named, at(0s), at(1s)) == ["a"]
  serve(edit state, "a", 1s)
  report(edit state, "gate", [], 30s)
  expect presence(state) == :seen
}

test "a read from before the clock was set back excuses nothing" {
  var state = open_restaurant()
  report(edit state, "gate", ["a"], 0s)
  serve(edit state, "a", -1h)
  see_nothing(edit state, ["gate"], -3_600, -3_580)
  expect presence(state) == :missed_once
}

// The plate is due at the gate at 110 s, or 30 s later for the stop.
test "a plate that was due no more than the slack after a start isn't missed" {
  (stopped_at, expected) = each((105, Presence.seen), (104, Presence.missed_once))
  var state = with_later_plate(5)
  see_nothing(edit state, ["gate"], 0, stopped_at)
  switch_to(edit state, with_slack(stopped(), 5), stopped_at * 1s)
  switch_to(edit state, with_slack(running(), 5), (stopped_at + 30) * 1s)
  see_nothing(edit state, ["gate"], stopped_at + 30, 200)
  expect presence(state) == expected
}

// Once shortened, a lap takes 90 s, and the plate is due at the gate at 110 s and 200 s.
test "a plate isn't missed for a lap after a shortening, if the belt has slack" {
  (slack, missed_at) = each((0, 120), (3, 210))
  var state = with_later_plate(slack)
  switch_to(edit state, with_slack(shortened(7_000, 8_000), slack), 101s)
  see_nothing(edit state, ["gate"], 101, missed_at - 1)
  expect presence(state) == :seen
  see_nothing(edit state, ["gate"], missed_at, missed_at)
  expect presence(state) == :missed_once
}

// The plate is due at the gate at 10 s, and the reports from 1 s on all arrive together.
test "a report that's over 60 s late counts no miss, and nor does a later one on its word" {
  (is_numbered, arrives) = (each(true, false), each(61s, 61s + 1ms, 75s, 100s))
  var state = with_plate()
  for second in 0..=60 {
    delay = if second == 0 { 0s } else { arrives - second * 1s }
    report(
      edit state,
      "gate",
      [],
      second * 1s,
      delay,
      if is_numbered { Number(second) } else { none },
    )
  }

  // The first that's in time begins a new run, and one from before 10 s still sees the plate due.
  expect presence(state) == if arrives < 70s { :missed_once } else { :seen }
}

test "a repeat that's over 60 s late doesn't break its reader's run" {
  var state = with_later_plate(0)
  for second in 0..=120 by 5 {
    report(edit state, "gate", [], second * 1s, number: Number(second / 5))
    if second == 110 { report(edit state, "gate", [], 5s, delay: 105s, number: 1) }
  }

  expect presence(state) == :missed_once
}

// The plate is due at the window at 60 s, and the gate names it at 65 s.
test "a read that's over 60 s late clears misses, even those that are yet to be counted" {
  var state = with_plate()
  see_nothing(edit state, ["gate"], 0, 20)
  see_nothing(edit state, ["window"], 0, 69)
  expect presence(state) == :missed_once
  report(edit state, "gate", ["a"], 65s, delay: 61s)
  report(edit state, "window", [], 127s)
  expect presence(state) == :seen
}
