import ./lifecycle
import ./plate { Serving }
import ./test_helpers/samples {
  at, estimate, estimate_mm, layout, main_belt, max_lag_mm, open_restaurant, report, running, serve,
  shortened, stopped, switch_to, with_slack, with_slack_and_plate,
}

test "a read corrects the estimate, unless there's been a later one" {
  var state = open_restaurant()
  serve(edit state, "a", 0s)
  report(edit state, "window", ["a"], 65s, delay: 3s)
  expect estimate_mm(state, "a", 70s) == 6_500

  report(edit state, "gate", ["a"], 12s, delay: 58s)
  expect estimate_mm(state, "a", 70s) == 6_500
}

test "a late read of a tag's last serving doesn't move its next" {
  var state = open_restaurant()
  serve(edit state, "a", 0s)
  serve(edit state, "a", 90s)
  report(edit state, "window", ["a"], 60s, delay: 35s)
  expect estimate_mm(state, "a", 95s) == 500
}

test "a read from before a stop doesn't put the plate back at the reader" {
  var state = open_restaurant()
  serve(edit state, "a", 0s)
  switch_to(edit state, stopped(), 30s)
  report(edit state, "gate", ["a"], 10s, delay: 25s)
  expect estimate_mm(state, "a", 40s) == 3_000
}

test "reads still count once the clock has been set back" {
  var state = open_restaurant()
  serve(edit state, "a", 0s)
  report(edit state, "window", ["a"], -1h)
  expect estimate_mm(state, "a", -1h + 5s) == 6_500
}

test "a plate that's carried to another belt keeps its serving" {
  var state = open_restaurant()
  state.belts.put("side", running())
  serve(edit state, "a", 0s)
  _ = record(
    edit state,
    Report { belt: "side", reader: "gate", tags: ["a"], dated: at(5s) },
    at(0s),
    at(5s),
  )
  expect state.plates.get("a") is some(plate)
    and plate.track.belt == "side"
    and plate.serving?.made_at == at(0s)
}

test "a plate that's read after its serving ended is a stray, but not one that was read before" {
  var state = open_restaurant()
  serve(edit state, "a", 0s)
  lifecycle.end(edit state, "a at 0s", :pulled, at(40s))
  report(edit state, "gate", ["a"], 10s, delay: 35s)
  expect not state.plates.has("a")

  report(edit state, "window", ["a"], 60s)
  expect estimate(state, "a", 60s).verdict is :pull_next(_)
  expect state.endings.get("a at 0s")?.outcome == :pulled
}

test "too many strays don't crowd out a serving's read" {
  var state = open_restaurant()
  serve(edit state, "a", 0s)
  report(edit state, "gate", List.filled_by(strays.quota, number => "{number}"), 1s)
  crowded = Report { belt: "main", reader: "window", tags: ["extra", "a"], dated: at(2s) }
  expect record(edit state, crowded, at(0s), at(2s)) == ["extra"]
  expect estimate_mm(state, "a", 2s) == 6_000
}

test "in the instant of a pull, a repeat is ignored, and a read with no date is new" {
  var state = open_restaurant()
  report(edit state, "gate", ["s"], 5s)
  strays.pull(edit state, "s", at(5s))
  report(edit state, "gate", ["s"], 5s)
  expect not state.plates.has("s") and not state.recent_stamps.has("s")

  undated = Report { belt: "main", reader: "gate", tags: ["s"], dated: none }
  expect record(edit state, undated, at(0s), at(5s)).is_empty() and state.plates.has("s")
}

test "a plate's last read, from before the clock was set back, doesn't undo its pull" {
  var state = open_restaurant()
  report(edit state, "gate", ["s"], 20m)
  if each(false, true) { report(edit state, "window", ["s"], 10m) }
  strays.pull(edit state, "s", at(11m))
  report(edit state, "gate", ["s"], 20m, delay: 1m)
  expect not state.plates.has("s")
}

test "a plate's reads aren't kept once their dates are past" {
  var state = open_restaurant()
  for second in [1, 2, 3, 2] { report(edit state, "gate", ["s"], second * 1s, delay: 5s) }
  expect state.recent_stamps.get("s")
    == [reads.Stamp { dated: at(3s), belt: "main", reader: "gate" }]
}

test "a plate isn't behind where a read put it, but one from before a stop doesn't put it anywhere" {
  var state = with_slack_and_plate()
  switch_to(edit state, with_slack(stopped()), 30s)
  report(edit state, "gate", ["a"], 25s, delay: 10s)
  expect max_lag_mm(state, 35s) == 2_000

  switch_to(edit state, with_slack(running()), 40s)
  report(edit state, "window", ["a"], 80s, delay: 3s)
  expect max_lag_mm(state, 83s) == 300
}

fn stop_late(edit state: State, stopped_at: Duration, time: Duration) {
  stop_belt_at(edit state, "main", at(stopped_at), at(time))
}

test "a late stop puts a plate where it was then, and as far behind as it could be then" {
  var state = with_slack_and_plate()
  second = each(0, 5, 20, 130)
  stop_late(edit state, second * 1s, 150s)
  expect main_belt(state).changed_at == at(second * 1s)
  expect estimate_mm(state, "a", 160s) == second * 100 % 10_000
  expect max_lag_mm(state, 160s) == min(second, 20) * 100
}

test "a late stop goes by a read's date, and a plate that was read since stays at the reader" {
  var state = with_slack_and_plate()
  (read_at, moved_mm) = each((25s, 500), (30s, 0), (40s, 0))
  report(edit state, "window", ["a"], read_at, delay: 5s)
  stop_late(edit state, 30s, 50s)
  expect estimate_mm(state, "a", 50s) == 6_000 + moved_mm and max_lag_mm(state, 50s) == moved_mm

  switch_to(edit state, with_slack(running()), 70s)
  expect estimate_mm(state, "a", 71s) == 6_100 + moved_mm
}

test "a read that comes after a late stop moves the plate only if it's dated since" {
  var state = with_slack_and_plate()
  stop_late(edit state, 30s, 50s)
  (read_at, position_mm) = each((29s, 3_000), (30s, 6_000), (40s, 6_000))
  report(edit state, "window", ["a"], read_at, delay: 25s)
  expect estimate_mm(state, "a", 70s) == position_mm
}

test "a stop may be dated from 30 minutes ago to 5 s ahead, whether or not the belt is running" {
  var state = open_restaurant()
  is_running = each(true, false)
  if not is_running { switch_to(edit state, stopped(), 0s) }
  for refused in [30m - 1ms, 1h + 5s + 1ms] {
    expect stop_late(edit state, refused, 1h) fails error.Error { status: 400, .. }
  }

  (claimed, since) = each((30m, 30m), (45m + 999us, 45m), (1h + 5s, 1h))
  stop_late(edit state, claimed, 1h)
  expect main_belt(state)
    == Belt { ..stopped(), changed_at: at(if is_running { since } else { 0s }) }
}

test "a stop can't be dated before the belt's last change, even if the clock has been set back" {
  var state = open_restaurant()
  switch_to(edit state, shortened(5_000, 8_000), 20s)
  (claimed, time) = each((20s - 1ms, 70s), (10s, 10s), (21s, 19s))
  expect stop_late(edit state, claimed, time) fails error.Error { status: 409, .. }
  expect main_belt(state).motion.is_running
}

// Nothing passes the readers for 100 s, so a plate from 0 s is missed at 20 s and at 70 s.
fn hear_nothing(edit state: State) {
  for second in 0..=100 by 10 {
    for reader in layout.readers { report(edit state, reader.name, [], second * 1s) }
  }
}

test "a late stop takes back the misses that were counted since, and no others" {
  var state = open_restaurant()
  serve(edit state, "a", 0s)
  hear_nothing(edit state)
  (stopped_at, presence) = each(
    (20s - 1ms, Presence.seen),
    (20s, Presence.missed_once),
    (70s - 1ms, Presence.missed_once),
    (70s, Presence.presumed_taken(at(70s))),
  )

  stop_late(edit state, stopped_at, 100s)
  expect state.plates.get("a")?.track.presence == presence
}

test "a late stop takes back just the second miss of a plate from old data" {
  var state = open_restaurant()
  serve(edit state, "a", 0s)
  hear_nothing(edit state)
  _ = state.plates.update("a", plate => plate.track.missed_at = none)
  stop_late(edit state, 5s, 100s)
  expect state.plates.get("a")?.track.presence == :missed_once
}

// By 110 s, one stray has been missed once. The other was missed at 60 s, and is forgotten then.
fn with_forgotten_stray() -> State {
  var state = open_restaurant()
  report(edit state, "gate", ["missed"], 0s)
  report(edit state, "window", ["forgotten"], 0s)
  hear_nothing(edit state)
  report(edit state, "window", [], 110s)
  expect state.plates.get("missed")?.track.presence == :missed_once
  expect not state.plates.has("forgotten")
  state
}

test "a late stop takes back a stray's misses, and brings back one that was forgotten since" {
  var state = with_forgotten_stray()
  (stopped_at, missed, forgotten) = each<(Duration, Presence, Presence?)>(
    (5s, :seen, Presence.seen),
    (110s - 1ms, :missed_once, Presence.missed_once),
    (110s, :missed_once, none),
  )

  stop_late(edit state, stopped_at, 115s)
  expect state.plates.get("missed")?.track.presence == missed
  expect state.plates.get("forgotten")?.track.presence == forgotten
}

test "a late stop leaves a forgotten stray's tag as a read or a registration has left it" {
  var state = with_forgotten_stray()
  (is_registered, is_pulled) = (each(false, true), each(false, true))
  if is_registered {
    serve(edit state, "forgotten", 112s)
    if is_pulled {
      lifecycle.end(edit state, "forgotten at {112s}", :pulled, at(113s))
    }
  } else {
    report(edit state, "gate", ["forgotten"], 112s)
    if is_pulled { strays.pull(edit state, "forgotten", at(113s)) }
  }

  stop_late(edit state, 5s, 115s)
  position_mm: Int? = if is_pulled { none } else if is_registered { 0 } else { 1_000 }
  expect state.plates.get("forgotten")?.track.position == position_mm.map(mm => mm * 1_000)
}

test "a late stop brings back as many strays as there's room for, and only its own belt's" {
  var state = open_restaurant()
  state.belts.put("side", running())
  report(edit state, "window", List.filled_by(strays.quota, number => "{number}"), 0s)
  hear_nothing(edit state)
  report(edit state, "window", [], 110s)
  stop_belt_at(edit state, "side", at(5s), at(110s))
  expect state.plates.size() == 0

  // Some of them are read again, and new ones take up more of the quota.
  (read_again, others) = (each(0, 600), each(0, 399, 400))
  report(edit state, "gate", List.filled_by(read_again, number => "{number}"), 112s)
  report(edit state, "gate", List.filled_by(others, number => "other {number}"), 112s)
  stop_late(edit state, 5s, 115s)
  expect state.plates.size() == strays.quota
  expect state.plates.all().keys().count(tag => tag.starts_with("other")) == others
}

test "a read that's over 60 s late makes a stray, and brings a plate over from another belt" {
  var state = open_restaurant()
  state.belts.put("side", running())
  lifecycle.begin(edit state, "a", Serving { id: "1", dish: "tuna", made_at: at(0s) }, "side", 0)
  report(edit state, "gate", ["a", "s"], 20s, delay: 61s)
  for tag in ["a", "s"] { expect estimate_mm(state, tag, 81s) == 7_100 }
}

type Second = Int where 0 <= it <= 250
type Arrival = served | seen_at_gate | seen_at_window

// Every plate is eaten at once, so it may have any number of misses when the belt jams.
test "a stop that's reported late leaves the same plates as one that's reported at once" (
  arrivals: [(Arrival, Second); 6],
  jams_at: Second,
  jam_lasts: Second,
) {
  var state = open_restaurant()
  for second in 0..=jams_at {
    for tag, (arrival, arrives_at) in arrivals {
      if arrives_at != second { continue }
      match arrival {
        :served => serve(edit state, "{tag}", second * 1s)
        :seen_at_gate => report(edit state, "gate", ["{tag}"], second * 1s)
        :seen_at_window => report(edit state, "window", ["{tag}"], second * 1s)
      }
    }

    for reader in layout.readers { report(edit state, reader.name, [], second * 1s) }
  }

  var at_once = copy state
  switch_to(edit at_once, stopped(), jams_at * 1s)
  for second in jams_at..=jams_at + jam_lasts {
    for reader in layout.readers { report(edit state, reader.name, [], second * 1s) }
  }

  stop_late(edit state, jams_at * 1s, (jams_at + jam_lasts) * 1s)
  expect state.plates.all().to_list() == at_once.plates.all().to_list()
}
