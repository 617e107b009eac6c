import ./lifecycle
import ./plate { Serving }
import ./test_helpers/samples {
  at, estimate, estimate_mm, max_lag_mm, open_restaurant, report, running, serve, stopped,
  switch_to, with_slack, with_slack_and_plate,
}

test "a read corrects the estimate, unless there's been a later one" {
  var state = open_restaurant()
  serve(edit state, "a", 0s)
  report(edit state, "window", ["a"], 65s, delay: 3s)
  expect estimate_mm(state, "a", 70s) == 6_500

  report(edit state, "gate", ["a"], 12s, delay: 58s)
  expect estimate_mm(state, "a", 70s) == 6_500
}

test "a late read of a tag's last serving doesn't move its next" {
  var state = open_restaurant()
  serve(edit state, "a", 0s)
  serve(edit state, "a", 90s)
  report(edit state, "window", ["a"], 60s, delay: 35s)
  expect estimate_mm(state, "a", 95s) == 500
}

test "a read from before a stop doesn't put the plate back at the reader" {
  var state = open_restaurant()
  serve(edit state, "a", 0s)
  switch_to(edit state, stopped(), 30s)
  report(edit state, "gate", ["a"], 10s, delay: 25s)
  expect estimate_mm(state, "a", 40s) == 3_000
}

test "reads still count once the clock has been set back" {
  var state = open_restaurant()
  serve(edit state, "a", 0s)
  report(edit state, "window", ["a"], -1h)
  expect estimate_mm(state, "a", -1h + 5s) == 6_500
}

test "a plate that's carried to another belt keeps its serving" {
  var state = open_restaurant()
  state.belts.put("side", running())
  serve(edit state, "a", 0s)
  _ = record(
    edit state,
    Report { belt: "side", reader: "gate", tags: ["a"], dated: at(5s) },
    at(0s),
    at(5s),
  )
  expect state.plates.get("a") is some(plate)
    and plate.track.belt == "side"
    and plate.serving?.made_at == at(0s)
}

test "a plate that's read after its serving ended is a stray, but not one that was read before" {
  var state = open_restaurant()
  serve(edit state, "a", 0s)
  lifecycle.end(edit state, "a at 0s", :pulled, at(40s))
  report(edit state, "gate", ["a"], 10s, delay: 35s)
  expect not state.plates.has("a")

  report(edit state, "window", ["a"], 60s)
  expect estimate(state, "a", 60s).verdict is :pull_next(_)
  expect state.endings.get("a at 0s")?.outcome == :pulled
}

test "too many strays don't crowd out a serving's read" {
  var state = open_restaurant()
  serve(edit state, "a", 0s)
  report(edit state, "gate", List.filled_by(strays.quota, number => "{number}"), 1s)
  crowded = Report { belt: "main", reader: "window", tags: ["extra", "a"], dated: at(2s) }
  expect record(edit state, crowded, at(0s), at(2s)) == ["extra"]
  expect estimate_mm(state, "a", 2s) == 6_000
}

test "in the instant of a pull, a repeat is ignored, and a read with no date is new" {
  var state = open_restaurant()
  report(edit state, "gate", ["s"], 5s)
  strays.pull(edit state, "s", at(5s))
  report(edit state, "gate", ["s"], 5s)
  expect not state.plates.has("s") and not state.recent_stamps.has("s")

  undated = Report { belt: "main", reader: "gate", tags: ["s"], dated: none }
  expect record(edit state, undated, at(0s), at(5s)).is_empty() and state.plates.has("s")
}

test "a plate's last read, from before the clock was set back, doesn't undo its pull" {
  var state = open_restaurant()
  report(edit state, "gate", ["s"], 20m)
  if each(false, true) { report(edit state, "window", ["s"], 10m) }
  strays.pull(edit state, "s", at(11m))
  report(edit state, "gate", ["s"], 20m, delay: 1m)
  expect not state.plates.has("s")
}

test "a plate's reads aren't kept once their dates are past" {
  var state = open_restaurant()
  for second in [1, 2, 3, 2] { report(edit state, "gate", ["s"], second * 1s, delay: 5s) }
  expect state.recent_stamps.get("s")
    == [reads.Stamp { dated: at(3s), belt: "main", reader: "gate" }]
}

test "a plate isn't behind where a read put it, but one from before a stop doesn't put it anywhere" {
  var state = with_slack_and_plate()
  switch_to(edit state, with_slack(stopped()), 30s)
  report(edit state, "gate", ["a"], 25s, delay: 10s)
  expect max_lag_mm(state, 35s) == 2_000

  switch_to(edit state, with_slack(running()), 40s)
  report(edit state, "window", ["a"], 80s, delay: 3s)
  expect max_lag_mm(state, 83s) == 300
}

test "a read that's over 60 s late makes a stray, and brings a plate over from another belt" {
  var state = open_restaurant()
  state.belts.put("side", running())
  lifecycle.begin(edit state, "a", Serving { id: "1", dish: "tuna", made_at: at(0s) }, "side", 0)
  report(edit state, "gate", ["a", "s"], 20s, delay: 61s)
  for tag in ["a", "s"] { expect estimate_mm(state, tag, 81s) == 7_100 }
}
