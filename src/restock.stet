// Decides which dishes need making.
import error
import json { Json }
import ./belt { Belt }
import ./dish { Dish }
import ./plate { Plate }
import ./state { State }
import ./survey

// `runs_out_at` is when the last plate is due to be pulled, or none if there are no plates.
pub data Need { dish: Text, plates_left: Size, runs_out_at: Moment? }
pub Need is Json { writes_null = true }

// The dishes to make, most urgent first. It counts the plates on every belt, or on `only` that one.
pub fn needs(state: State, only: Text?, now: Moment) -> List<Need> {
  claim fails == (only is some(name) and state.belts.row(name) is none)

  // A dish on the menu is asked for unless one of its plates is due to be pulled after its notice.
  claim if succeeds {
    every name: Text {
      result.any(need => need.dish == name)
        == (state.dishes.row(name) is some(dish) and dish.on_menu and every time: Moment {
          if is_pulled_at(state, only, name, time, now) { time - now <= dish.notice_seconds * 1s }
        })
    }
  }

  // This doesn't go by pull times. Chefs hear of a dish at least its notice before its last expiry.
  claim every name: Text {
    if succeeds
        and state.dishes.row(name) is some(dish)
        and dish.on_menu
        and all_expire_soon(state, name, dish, now) {
      result.any(need => need.dish == name)
    }
  }

  by_dish = pull_times(state, only, now)
  var found = List<Need>()
  dishes = state.dishes.all().to_list()
  for done, (name, dish) in dishes {
    invariant every other: Text {
      found.any(need => need.dish == other) == dishes[..done].any(
        row => row.0 == other and needs_making(row.1, by_dish.get(other) else [], now)
      )
    }

    times: List<Moment> = by_dish.get(name) else []
    if needs_making(dish, times, now) {
      found.push(Need { dish: name, plates_left: times.size, runs_out_at: times.max() })
    }
  }

  found.sort_by(need => (need.plates_left > 0, need.runs_out_at else now))
  prove every name: Text {
    found.any(need => need.dish == name)
      == (state.dishes.row(name) is some(dish)
        and needs_making(dish, by_dish.get(name) else [], now))
  }

  found
}

spec fn all_expire_soon(state: State, name: Str, dish: Dish, now: Moment) -> Bool {
  every tag: Text {
    if state.plates.row(tag) is some(plate) and plate.serving?.dish == name {
      survey.ms_left(plate, state, now) <= dish.notice_seconds * 1_000
    }
  }
}

// Whether a plate of this dish that's thought to be on a counted belt is due to come off at `time`.
spec fn is_pulled_at(state: State, only: Text?, dish: Str, time: Moment, now: Moment) -> Bool {
  any tag: Text {
    state.plates.row(tag) is some(plate)
      and (only is none or only == plate.track.belt)
      and state.belts.row(plate.track.belt) is some(belt)
      and comes_off_at(plate, state, plate.track.belt, belt, dish, time, now)
  }
}

spec fn comes_off_at(
  row: Plate?,
  state: State,
  name: Str,
  belt: Belt,
  dish: Str,
  time: Moment,
  now: Moment,
) -> Bool {
  row?.serving?.dish == dish
    and survey.verdict_on(row, state, name, belt, now) is some(verdict)
    and verdict.pull_time(belt, now) == time
}

spec fn has_time(by_dish: Map<Text, List<Moment>>, dish: Text, time: Moment) -> Bool {
  by_dish.get(dish) is some(times) and times.has(time)
}

// A dish whose plates all expire within its notice has no pull time after that.
spec fn are_in_time(by_dish: Map<Text, List<Moment>>, state: State, now: Moment) -> Bool {
  every name: Text {
    if state.dishes.row(name) is some(dish) and all_expire_soon(state, name, dish, now) {
      every time: Moment {
        if has_time(by_dish, name, time) { time - now <= dish.notice_seconds * 1s }
      }
    }
  }
}

fn pull_times(state: State, only: Text?, now: Moment) -> Map<Text, List<Moment>> {
  claim fails == (only is some(name) and state.belts.row(name) is none)
  claim if succeeds { are_in_time(result, state, now) }
  claim if succeeds {
    every dish: Text {
      every time: Moment {
        has_time(result, dish, time) == is_pulled_at(state, only, dish, time, now)
      }
    }
  }

  belts: List<(Text, Belt)> = match only {
    some(name) => [(name, error.found(state.belts.get(name)))]
    none => state.belts.all().to_list()
  }

  var by_dish = Map<Text, List<Moment>>()
  for done, (name, belt) in belts {
    invariant every dish: Text {
      every time: Moment {
        has_time(by_dish, dish, time) == any row in belts[..done] {
          any tag: Text {
            comes_off_at(state.plates.row(tag), state, row.0, row.1, dish, time, now)
          }
        }
      }
    }

    add_pull_times(edit by_dish, state, name, belt, now)
  }

  by_dish
}

fn add_pull_times(
  edit by_dish: Map<Text, List<Moment>>,
  state: State,
  name: Str,
  belt: Belt,
  now: Moment,
) {
  claim if are_in_time(old by_dish, state, now) { are_in_time(by_dish, state, now) }
  claim every dish: Text {
    every time: Moment {
      has_time(by_dish, dish, time)
        == (has_time(old by_dish, dish, time) or any tag: Text {
          comes_off_at(state.plates.row(tag), state, name, belt, dish, time, now)
        })
    }
  }

  plates = survey.estimates(state, name, belt, now)
  for done, estimate in plates {
    invariant if are_in_time(old by_dish, state, now) { are_in_time(by_dish, state, now) }
    invariant every dish: Text {
      every time: Moment {
        has_time(by_dish, dish, time)
          == (has_time(old by_dish, dish, time) or any earlier in plates[..done] {
            earlier.plate.serving?.dish == dish and earlier.verdict.pull_time(belt, now) == time
          })
      }
    }

    if estimate.plate.serving is some(serving)
        and estimate.verdict.pull_time(belt, now) is some(time) {
      prove time - now <= Duration.from_ms(survey.ms_left(estimate.plate, state, now))
      by_dish.get_or_insert(serving.dish, []).push(time)
    }
  }
}

fn needs_making(dish: Dish, pull_times: [Moment], now: Moment) -> Bool {
  // A dish on the menu is asked for unless one of its plates will outlast the notice.
  claim result
    == (dish.on_menu
      and every time in pull_times { time - now <= Duration.from_seconds(dish.notice_seconds) })

  if not dish.on_menu { return false }
  last = pull_times.max() else return true
  last - now <= dish.notice_seconds * 1s
}
