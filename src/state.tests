// Each test breaks one of `State.rules` on purpose, so that it's noticed if the rule is weakened.
import ./plate { Track }
import ./test_helpers/samples { at, running, shortened }

const tuna = Dish { limit_seconds: 600, notice_seconds: 60, on_menu: true }

fn is_allowed(before: State, change: fn(edit State), role: Int = access.manager_role) -> Bool {
  var after = copy before, tx = saved_state.fake_tx("someone", Moment.epoch(), role)
  change(edit after)
  saved_state.run_rules(before, after, edit tx)
  tx.broken_rule is none
}

test "only a manager changes a dish" {
  expect is_allowed(State {}, state => state.dishes.put("tuna", tuna))
  expect not is_allowed(State {}, state => state.dishes.put("tuna", tuna), access.staff_role)
}

test "a dish is never removed" {
  var before = State {}
  before.dishes.put("tuna", tuna)
  expect not is_allowed(before, state => state.dishes.remove("tuna"))
}

test "dishes have a quota" {
  var full = State {}
  for number in 0..max_dishes { full.dishes.put("{number}", tuna) }
  expect is_allowed(full, state => state.dishes.put("0", Dish { ..tuna, on_menu: false }))
  expect not is_allowed(full, state => state.dishes.put("tuna", tuna))
}

test "a belt always has an open station" {
  expect is_allowed(State {}, state => state.belts.put("main", shortened(1_000, 9_000)))
  expect not is_allowed(State {}, state => state.belts.put("main", shortened(1_000, 9_001)))
}

fn with_belt() -> State {
  var state = State {}
  state.dishes.put("tuna", tuna)
  state.belts.put("main", running())
  state
}

test "a belt is never removed" {
  expect not is_allowed(with_belt(), state => state.belts.remove("main"))
}

test "belts have a quota" {
  var full = State {}
  for number in 0..max_belts { full.belts.put("{number}", running()) }
  expect is_allowed(full, state => state.belts.put("0", Belt { ..running(), changed_at: at(1s) }))
  expect not is_allowed(full, state => state.belts.put("main", running()))
}

const serving: Serving = Serving { id: "1", dish: "tuna", made_at: Moment.epoch() }
const ending: Ending = Ending { serving, tag: "a", outcome: :pulled, ended_at: Moment.epoch() }

fn plate_with(contents: Serving?) -> Plate {
  Plate {
    serving: contents,
    track: Track { belt: "main", position: 0, as_of: at(0s), seen_at: at(0s) },
  }
}

test "a plate is on a belt that exists" {
  expect is_allowed(with_belt(), state => state.plates.put("a", plate_with(none)))
  expect not is_allowed(State {}, state => state.plates.put("a", plate_with(none)))
}

test "a serving is of a dish that exists" {
  eel = Serving { ..serving, dish: "eel" }
  expect not is_allowed(with_belt(), state => state.plates.put("a", plate_with(eel)))
}

fn with_serving_out() -> State {
  var state = with_belt()
  state.plates.put("a", plate_with(serving))
  state
}

test "a serving leaves its plate exactly when it ends" {
  (removes, ends) = (each(false, true), each(false, true))
  expect (removes == ends) == is_allowed(with_serving_out(), state => {
    if removes { state.plates.remove("a") }
    if ends { state.endings.put("1", ending) }
  })
}

test "a serving can't be made younger" {
  var before = with_belt()
  before.plates.put("a", plate_with(Serving { ..serving, made_at: at(-1m) }))
  expect not is_allowed(before, state => state.plates.put("a", plate_with(serving)))
}

test "a serving begins now" {
  expect is_allowed(with_belt(), state => state.plates.put("a", plate_with(serving)))
  later = Serving { ..serving, made_at: at(1m) }
  expect not is_allowed(with_belt(), state => state.plates.put("a", plate_with(later)))
}

test "a serving that has ended stays so" {
  var before = with_belt()
  before.endings.put("1", ending)
  expect not is_allowed(before, state => state.endings.remove("1"))
  expect not is_allowed(before, state => state.endings.put("1", Ending {
    ..ending,
    outcome: :taken,
  }))

  expect not is_allowed(before, state => state.plates.put("b", plate_with(serving)))
}

test "a serving begins in the clock's era, which is a new one if it's over a minute behind" {
  (step_back, right_era) = each((60s, 1), (60s + 1ms, 2))
  before = State { ..with_belt(), timeline: Timeline { era: 1, stored_at: at(step_back) } }
  era = each(0..=3)
  expect is_allowed(before, state => state.plates.put("a", plate_with(Serving { ..serving, era })))
    == (era == right_era)
}
