// Sends a real plate round a belt that doesn't keep to its setting, past staff who pull whatever is
// listed as it comes by. This doesn't use the service's rules, or the model's.
import ./belt { Slack }
import ./dish { Dish, Limit }
import ./state { State }
import ./survey
import ./test_helpers/samples {
  at, layout, main_belt, open_restaurant, report, running, serve, switch_to, with_slack,
}

fn with_plate(slack: Slack, limit_seconds: Limit) -> State {
  var state = open_restaurant()
  state.dishes.put("tuna", Dish { limit_seconds, notice_seconds: 0, on_menu: true })
  switch_to(edit state, with_slack(running(), slack), 0s)
  serve(edit state, "a", 0s)
  state
}

fn is_pulled(state: State, position_mm: Int, time: Duration) -> Bool {
  station = layout.stations.first_where(it => it.position_mm == position_mm) else return false
  belt = main_belt(state)
  plates = survey.estimates(state, "main", belt, at(time))
  not survey.pulls_at(station, plates, belt, at(time)).is_empty()
}

// The plate's age when it's pulled, on a belt that really takes `per_meter` to move a meter, and
// whose readers report it.
fn age_when_pulled(slack: Slack, limit: Limit, per_meter: Duration) -> Duration {
  var state = with_plate(slack, limit)
  for meters in 1..=200 {
    (position_mm, time) = (meters % 10 * 1_000, per_meter * meters)
    if is_pulled(state, position_mm, time) { return time }
    for reader in layout.readers {
      report(
        edit state,
        reader.name,
        if reader.position_mm == position_mm { ["a"] } else { [] },
        time,
      )
    }

    expect state.plates.get("a")?.track.presence == :seen
  }

  panic("the plate was never pulled")
}

test "on a belt that's 1% slow, a plate is thrown away a lap early unless there's slack" {
  expect age_when_pulled(0, 470, 10.1s) == 343.4s
  expect age_when_pulled(10, 470, 10.1s) == 444.4s
}

// The stations are half a lap apart, and the drift over a plate's life is less than the slack.
test "on a belt that's a little slow or fast, a plate is pulled in time, and not much sooner" {
  (per_meter, limit) = (each(9.8s, 10s, 10.1s, 10.2s), each(400..500))
  age = age_when_pulled(12, limit, per_meter)
  expect limit * 1s - 75s < age <= limit * 1s
}

test "a plate that's steadily up to the slack behind is pulled where a punctual one is" {
  (slack, limit) = (each(1, 20, 50), each(90, 139, 140, 160, 161, 400))
  behind = each(0s, 1ms, slack * 500ms, slack * 1s)
  state = with_plate(slack, limit)
  listed = List
    .filled_by(50, meters => meters)
    .first_where(meters => is_pulled(state, meters % 10 * 1_000, 10s * meters + behind))
  last_safe = (limit - slack - 40) / 50 * 5 + 4
  expect listed == last_safe
}
