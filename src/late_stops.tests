import error
import ./belt { Belt }
import ./lifecycle
import ./plate { Presence }
import ./state { State }
import ./strays
import ./test_helpers/samples {
  at, estimate_mm, layout, main_belt, max_lag_mm, open_restaurant, report, running, serve,
  shortened, stopped, switch_to, with_slack, with_slack_and_plate,
}

fn stop_late(edit state: State, stopped_at: Duration, time: Duration) {
  stop_belt_at(edit state, "main", at(stopped_at), at(time))
}

test "a late stop puts a plate where it was then, and as far behind as it could be then" {
  var state = with_slack_and_plate()
  second = each(0, 5, 20, 130)
  stop_late(edit state, second * 1s, 150s)
  expect main_belt(state).changed_at == at(second * 1s)
  expect estimate_mm(state, "a", 160s) == second * 100 % 10_000
  expect max_lag_mm(state, 160s) == min(second, 20) * 100
}

test "a late stop goes by a read's date, and a plate that was read since stays at the reader" {
  var state = with_slack_and_plate()
  (read_at, moved_mm) = each((25s, 500), (30s, 0), (40s, 0))
  report(edit state, "window", ["a"], read_at, delay: 5s)
  stop_late(edit state, 30s, 50s)
  expect estimate_mm(state, "a", 50s) == 6_000 + moved_mm and max_lag_mm(state, 50s) == moved_mm

  switch_to(edit state, with_slack(running()), 70s)
  expect estimate_mm(state, "a", 71s) == 6_100 + moved_mm
}

test "a read that comes after a late stop moves the plate only if it's dated since" {
  var state = with_slack_and_plate()
  stop_late(edit state, 30s, 50s)
  (read_at, position_mm) = each((29s, 3_000), (30s, 6_000), (40s, 6_000))
  report(edit state, "window", ["a"], read_at, delay: 25s)
  expect estimate_mm(state, "a", 70s) == position_mm
}

test "a stop may be dated from 30 minutes ago to 5 s ahead, whether or not the belt is running" {
  var state = open_restaurant()
  is_running = each(true, false)
  if not is_running { switch_to(edit state, stopped(), 0s) }
  for refused in [30m - 1ms, 1h + 5s + 1ms] {
    expect stop_late(edit state, refused, 1h) fails error.Error { status: 400, .. }
  }

  (claimed, since) = each((30m, 30m), (45m + 999us, 45m), (1h + 5s, 1h))
  stop_late(edit state, claimed, 1h)
  expect main_belt(state)
    == Belt { ..stopped(), changed_at: at(if is_running { since } else { 0s }) }
}

test "a stop can't be dated before the belt's last change, even if the clock has been set back" {
  var state = open_restaurant()
  switch_to(edit state, shortened(5_000, 8_000), 20s)
  (claimed, time) = each((20s - 1ms, 70s), (10s, 10s), (21s, 19s))
  expect stop_late(edit state, claimed, time) fails error.Error { status: 409, .. }
  expect main_belt(state).motion.is_running
}

// Nothing passes the readers for 100 s, so a plate from 0 s is missed at 20 s and at 70 s.
fn hear_nothing(edit state: State) {
  for second in 0..=100 by 10 {
    for reader in layout.readers { report(edit state, reader.name, [], second * 1s) }
  }
}

test "a late stop takes back the misses that were counted since, and no others" {
  var state = open_restaurant()
  serve(edit state, "a", 0s)
  hear_nothing(edit state)
  (stopped_at, presence) = each(
    (20s - 1ms, Presence.seen),
    (20s, Presence.missed_once),
    (70s - 1ms, Presence.missed_once),
    (70s, Presence.presumed_taken(at(70s))),
  )

  stop_late(edit state, stopped_at, 100s)
  expect state.plates.get("a")?.track.presence == presence
}

test "a late stop takes back just the second miss of a plate from old data" {
  var state = open_restaurant()
  serve(edit state, "a", 0s)
  hear_nothing(edit state)
  _ = state.plates.update("a", plate => plate.track.missed_at = none)
  stop_late(edit state, 5s, 100s)
  expect state.plates.get("a")?.track.presence == :missed_once
}

// By 110 s, one stray has been missed once. The other was missed at 60 s, and is forgotten then.
fn with_forgotten_stray() -> State {
  var state = open_restaurant()
  report(edit state, "gate", ["missed"], 0s)
  report(edit state, "window", ["forgotten"], 0s)
  hear_nothing(edit state)
  report(edit state, "window", [], 110s)
  expect state.plates.get("missed")?.track.presence == :missed_once
  expect not state.plates.has("forgotten")
  state
}

test "a late stop takes back a stray's misses, and brings back one that was forgotten since" {
  var state = with_forgotten_stray()
  (stopped_at, missed, forgotten) = each<(Duration, Presence, Presence?)>(
    (5s, :seen, Presence.seen),
    (110s - 1ms, :missed_once, Presence.missed_once),
    (110s, :missed_once, none),
  )

  stop_late(edit state, stopped_at, 115s)
  expect state.plates.get("missed")?.track.presence == missed
  expect state.plates.get("forgotten")?.track.presence == forgotten
}

test "a late stop leaves a forgotten stray's tag as a read or a registration has left it" {
  var state = with_forgotten_stray()
  (is_registered, is_pulled) = (each(false, true), each(false, true))
  if is_registered {
    serve(edit state, "forgotten", 112s)
    if is_pulled {
      lifecycle.end(edit state, "forgotten at {112s}", :pulled, at(113s))
    }
  } else {
    report(edit state, "gate", ["forgotten"], 112s)
    if is_pulled { strays.pull(edit state, "forgotten", at(113s)) }
  }

  stop_late(edit state, 5s, 115s)
  position_mm: Int? = if is_pulled { none } else if is_registered { 0 } else { 1_000 }
  expect state.plates.get("forgotten")?.track.position == position_mm.map(mm => mm * 1_000)
}

test "a late stop brings back as many strays as there's room for, and only its own belt's" {
  var state = open_restaurant()
  state.belts.put("side", running())
  report(edit state, "window", List.filled_by(strays.quota, number => "{number}"), 0s)
  hear_nothing(edit state)
  report(edit state, "window", [], 110s)
  stop_belt_at(edit state, "side", at(5s), at(110s))
  expect state.plates.size() == 0

  // Some of them are read again, and new ones take up more of the quota.
  (read_again, others) = (each(0, 600), each(0, 399, 400))
  report(edit state, "gate", List.filled_by(read_again, number => "{number}"), 112s)
  report(edit state, "gate", List.filled_by(others, number => "other {number}"), 112s)
  stop_late(edit state, 5s, 115s)
  expect state.plates.size() == strays.quota
  expect state.plates.all().keys().count(tag => tag.starts_with("other")) == others
}

type Second = Int where 0 <= it <= 250
type Entrance = served | seen_at_gate | seen_at_window

// Every plate is eaten at once, so it may have any number of misses when the belt jams.
test "a stop that's reported late leaves the same plates as one that's reported at once" (
  entrances: [(Entrance, Second); 6],
  jams_at: Second,
  jam_lasts: Second,
) {
  var state = open_restaurant()
  for second in 0..=jams_at {
    for tag, (entrance, enters_at) in entrances {
      if enters_at != second { continue }
      match entrance {
        :served => serve(edit state, "{tag}", second * 1s)
        :seen_at_gate => report(edit state, "gate", ["{tag}"], second * 1s)
        :seen_at_window => report(edit state, "window", ["{tag}"], second * 1s)
      }
    }

    for reader in layout.readers { report(edit state, reader.name, [], second * 1s) }
  }

  var at_once = copy state
  switch_to(edit at_once, stopped(), jams_at * 1s)
  for second in jams_at..=jams_at + jam_lasts {
    for reader in layout.readers { report(edit state, reader.name, [], second * 1s) }
  }

  stop_late(edit state, jams_at * 1s, (jams_at + jam_lasts) * 1s)
  expect state.plates.all().to_list() == at_once.plates.all().to_list()
}
