import ./belt { Layout }
import ./lifecycle
import ./samples {
  at, estimate, layout, open_restaurant, running, serve, shortened, stopped, switch_to,
}

fn millimeters(state: State, tag: Str, time: Duration) -> Int {
  estimate(state, tag, time).position / 1_000
}

test "a stop holds a plate where it is, and doesn't put off its expiry" {
  var state = open_restaurant()
  serve(edit state, "a", 0s)
  switch_to(edit state, stopped(), 20s)
  expect millimeters(state, "a", 70s) == 2_000

  switch_to(edit state, running(), 70s)
  expect millimeters(state, "a", 160s) == 1_000
  expect estimate(state, "a", 160s).expires_at == at(250s)
}

test "shortening diverts the plates before the section, and strands those in it" {
  var state = open_restaurant()
  serve(edit state, "inside", 0s)
  serve(edit state, "before", 30s)
  switch_to(edit state, shortened(3_000, 7_000), 40s)
  expect millimeters(state, "inside", 65s) == 4_000 and millimeters(state, "before", 65s) == 7_500

  switch_to(edit state, running(), 65s)
  expect millimeters(state, "inside", 75s) == 5_000 and millimeters(state, "before", 75s) == 8_500
}

test "a new speed counts from when it's set" {
  var state = open_restaurant()
  serve(edit state, "a", 0s)
  switch_to(
    edit state,
    Belt { ..running(), layout: Layout { ..layout, speed_mm_per_second: 50 } },
    10s,
  )
  expect millimeters(state, "a", 20s) == 1_500
}

test "a new length needs an empty belt" {
  var state = open_restaurant()
  serve(edit state, "a", 0s)
  longer = Belt { ..running(), layout: Layout { ..layout, length_mm: 20_000 } }
  expect switch_to(edit state, longer, 1s) fails error.Error { status: 409, .. }

  lifecycle.end(edit state, "a at 0s", :taken, at(2s))
  switch_to(edit state, longer, 3s)
  expect state.belts.get("main")?.layout == longer.layout
}
