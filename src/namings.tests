import server/saved_state
import ./strays
import ./test_helpers/samples { at, open_restaurant, report }

test "a naming is kept for an hour, and then for as long as its tag has a plate" {
  var state = open_restaurant()
  report(edit state, "gate", ["s"], 0s)
  key: (Text, Text, Text) = ("s", "main", "gate")
  expect state.namings.get(key) == Naming { at: at(0s), kept_until: at(1h) }

  var tx = saved_state.fake_tx("", at(1h), 0)
  keep_or_drop(edit state, edit tx, key)
  expect state.namings.get(key) == Naming { at: at(0s), kept_until: at(2h) }

  strays.pull(edit state, "s", at(1h))
  keep_or_drop(edit state, edit tx, key)
  expect not state.namings.has(key)
}
