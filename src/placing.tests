import ./lifecycle
import ./plate { Serving }
import ./reports { Report }
import ./strays
import ./test_helpers/samples {
  at, estimate_mm, max_lag_mm, open_restaurant, report, running, serve, stopped, switch_to,
  with_slack, with_slack_and_plate,
}
import ./tracking

test "a read corrects the estimate, unless there's been a later one" {
  var state = open_restaurant()
  serve(edit state, "a", 0s)
  report(edit state, "window", ["a"], 65s, delay: 3s)
  expect estimate_mm(state, "a", 70s) == 6_500

  report(edit state, "gate", ["a"], 12s, delay: 58s)
  expect estimate_mm(state, "a", 70s) == 6_500
}

test "a read from before a stop doesn't put the plate back at the reader" {
  var state = open_restaurant()
  serve(edit state, "a", 0s)
  switch_to(edit state, stopped(), 30s)
  report(edit state, "gate", ["a"], 10s, delay: 25s)
  expect estimate_mm(state, "a", 40s) == 3_000
}

test "a plate that's carried to another belt keeps its serving" {
  var state = open_restaurant()
  state.belts.put("side", running())
  serve(edit state, "a", 0s)
  _ = tracking.record(
    edit state,
    Report { belt: "side", reader: "gate", tags: ["a"], dated: at(5s) },
    at(0s),
    at(5s),
  )
  expect state.plates.get("a") is some(plate)
    and plate.track.belt == "side"
    and plate.serving?.made_at == at(0s)
}

test "too many strays don't crowd out a serving's read" {
  var state = open_restaurant()
  serve(edit state, "a", 0s)
  report(edit state, "gate", List.filled_by(strays.quota, number => "{number}"), 1s)
  crowded = Report { belt: "main", reader: "window", tags: ["extra", "a"], dated: at(2s) }
  expect tracking.record(edit state, crowded, at(0s), at(2s)) == ["extra"]
  expect estimate_mm(state, "a", 2s) == 6_000
}

test "a plate isn't behind where a read put it, but one from before a stop doesn't put it anywhere" {
  var state = with_slack_and_plate()
  switch_to(edit state, with_slack(stopped()), 30s)
  report(edit state, "gate", ["a"], 25s, delay: 10s)
  expect max_lag_mm(state, 35s) == 2_000

  switch_to(edit state, with_slack(running()), 40s)
  report(edit state, "window", ["a"], 80s, delay: 3s)
  expect max_lag_mm(state, 83s) == 300
}

test "a read that's over 60 s late makes a stray, and brings a plate over from another belt" {
  var state = open_restaurant()
  state.belts.put("side", running())
  lifecycle.begin(edit state, "a", Serving { id: "1", dish: "tuna", made_at: at(0s) }, "side", 0)
  report(edit state, "gate", ["a", "s"], 20s, delay: 61s)
  for tag in ["a", "s"] { expect estimate_mm(state, tag, 81s) == 7_100 }
}
