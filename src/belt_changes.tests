import error
import ./belt { Belt, Layout }
import ./lifecycle
import ./test_helpers/samples {
  at, estimate, estimate_mm, layout, max_lag_mm, open_restaurant, running, serve, shortened,
  stopped, switch_to, with_slack, with_slack_and_plate,
}

test "a stop holds a plate where it is, and doesn't put off its expiry" {
  var state = open_restaurant()
  serve(edit state, "a", 0s)
  switch_to(edit state, stopped(), 20s)
  expect estimate_mm(state, "a", 70s) == 2_000

  switch_to(edit state, running(), 70s)
  expect estimate_mm(state, "a", 160s) == 1_000
  expect estimate(state, "a", 160s).expires_at == at(250s)
}

test "shortening diverts the plates before the section, and strands those in it" {
  var state = open_restaurant()
  serve(edit state, "inside", 0s)
  serve(edit state, "before", 30s)
  switch_to(edit state, shortened(3_000, 7_000), 40s)
  expect estimate_mm(state, "inside", 65s) == 4_000 and estimate_mm(state, "before", 65s) == 7_500

  switch_to(edit state, running(), 65s)
  expect estimate_mm(state, "inside", 75s) == 5_000 and estimate_mm(state, "before", 75s) == 8_500
}

test "a new speed counts from when it's set" {
  var state = open_restaurant()
  serve(edit state, "a", 0s)
  switch_to(
    edit state,
    Belt { ..running(), layout: Layout { ..layout, speed_mm_per_second: 50 } },
    10s,
  )
  expect estimate_mm(state, "a", 20s) == 1_500
}

test "a new length needs an empty belt" {
  var state = open_restaurant()
  serve(edit state, "a", 0s)
  longer = Belt { ..running(), layout: Layout { ..layout, length_mm: 20_000 } }
  expect switch_to(edit state, longer, 1s) fails error.Error { status: 409, .. }

  lifecycle.end(edit state, "a at 0s", :taken, at(2s))
  switch_to(edit state, longer, 3s)
  expect state.belts.get("main")?.layout == longer.layout
}

test "a plate may fall behind as the belt runs, up to the slack, whatever stops come between" {
  var state = with_slack_and_plate()
  expect max_lag_mm(state, 0s) == 0
  switch_to(edit state, with_slack(stopped()), 5s)
  expect max_lag_mm(state, 60s) == 500

  switch_to(edit state, with_slack(running()), 60s)
  expect max_lag_mm(state, 70s) == 1_500 and max_lag_mm(state, each(75s, 1h)) == 2_000
}

test "a plate isn't behind where it was when its belt's layout, speed, slack or section changed" {
  var state = with_slack_and_plate()
  changed = each(
    with_slack(Belt { ..running(), layout: Layout { ..layout, readers: [] } }),
    with_slack(Belt { ..running(), layout: Layout { ..layout, speed_mm_per_second: 50 } }),
    with_slack(running(), 30),
    with_slack(shortened(5_000, 8_000)),
  )

  switch_to(edit state, changed, 30s)
  expect max_lag_mm(state, 32s) == 2 * changed.layout.speed_mm_per_second
}
