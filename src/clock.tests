import ./test_helpers/samples { at, open_restaurant, report, serve, stopped, switch_to }

test "old data's last change is taken to be the latest time in it" {
  var state = open_restaurant()
  expect latest_time_in(state) is none
  serve(edit state, "a", 1m)
  expect latest_time_in(state) == at(1m)
  report(edit state, "gate", [], 2m)
  expect latest_time_in(state) == at(2m)
  switch_to(edit state, stopped(), 3m)
  expect latest_time_in(state) == at(3m)
}
