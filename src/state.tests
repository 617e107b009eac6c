// Each test breaks one of `State.rules` on purpose, so that it's noticed if the rule is weakened.
import ./samples { at, running, shortened }

const tuna = Dish { limit_seconds: 600, notice_seconds: 60, on_menu: true }

fn is_allowed(before: State, change: fn(edit State), role: Int = access.manager_role) -> Bool {
  var after = copy before, tx = saved_state.fake_tx("someone", Moment.epoch(), role)
  change(edit after)
  saved_state.run_rules(before, after, edit tx)
  tx.broken_rule is none
}

test "only a manager changes a dish" {
  expect is_allowed(State {}, state => state.dishes.put("tuna", tuna))
  expect not is_allowed(State {}, state => state.dishes.put("tuna", tuna), access.staff_role)
}

test "dishes have a quota" {
  var full = State {}
  for number in 0..max_dishes { full.dishes.put("{number}", tuna) }
  expect is_allowed(full, state => state.dishes.put("0", Dish { ..tuna, on_menu: false }))
  expect not is_allowed(full, state => state.dishes.put("tuna", tuna))
}

test "a belt always has an open station" {
  expect is_allowed(State {}, state => state.belts.put("main", shortened(1_000, 9_000)))
  expect not is_allowed(State {}, state => state.belts.put("main", shortened(1_000, 9_001)))
}

test "belts have a quota" {
  var full = State {}
  for number in 0..max_belts { full.belts.put("{number}", running()) }
  expect is_allowed(full, state => state.belts.put("0", Belt { ..running(), changed_at: at(1s) }))
  expect not is_allowed(full, state => state.belts.put("main", running()))
}
