import ./test_helpers/samples {
  at, open_restaurant, report, running, serve, shortened, stopped, switch_to,
}

fn needs_at(state: State, time: Duration) -> List<Need> { needs(state, none, at(time)) }

fn none_left(dish: Str) -> Need { Need { dish, plates_left: 0, runs_out_at: none } }

test "a dish is asked for its notice before the last plate is pulled" {
  var state = open_restaurant()
  expect needs_at(state, 0s) == [none_left("tuna")]

  serve(edit state, "a", 0s)
  serve(edit state, "b", 30s)
  expect needs_at(state, 210s - 1ms).is_empty()
  expect needs_at(state, 210s) == [Need { dish: "tuna", plates_left: 2, runs_out_at: at(270s) }]
  expect needs_at(state, 271s) == [none_left("tuna")]
}

test "a dish runs out while the belt is stopped" {
  var state = open_restaurant()
  serve(edit state, "a", 0s)
  switch_to(edit state, stopped(), 0s)
  expect needs_at(state, 160s).is_empty() and needs_at(state, 161s).size == 1
}

test "a stranded plate doesn't count" {
  var state = open_restaurant()
  serve(edit state, "a", 0s)
  switch_to(edit state, shortened(3_000, 7_000), 40s)
  expect needs_at(state, 40s) == [none_left("tuna")]
}

test "a plate that's presumed taken doesn't count" {
  var state = open_restaurant()
  serve(edit state, "a", 0s)
  for time in [0s, 35s, 70s] {
    expect needs_at(state, time).is_empty()
    for reader in ["gate", "window"] { report(edit state, reader, [], time) }
  }

  expect needs_at(state, 70s) == [none_left("tuna")]
}

test "dishes that have run out come first, and those off the menu never come" {
  var state = open_restaurant()
  state.dishes.put("eel", Dish { limit_seconds: 250, notice_seconds: 300, on_menu: true })
  state.dishes.put("egg", Dish { limit_seconds: 100, notice_seconds: 300, on_menu: true })
  state.dishes.put("crab", Dish { limit_seconds: 100, notice_seconds: 300, on_menu: false })
  serve(edit state, "a", 0s, "eel")
  serve(edit state, "b", 0s, "egg")
  expect needs_at(state, 1s).map(need => copy need.dish) == ["tuna", "egg", "eel"]
}
