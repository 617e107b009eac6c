// Decides which dishes need making.
import json { Json }
import ./belt { Belt }
import ./dish { Dish }
import ./state { State }
import ./survey

// `runs_out_at` is when the last plate is due to be pulled, or none if there are no plates.
pub data Need { dish: Text, plates_left: Size, runs_out_at: Moment? }
pub Need is Json { writes_null = true }

// The dishes to make for these belts taken together, most urgent first.
pub fn needs(state: State, belts: [(Text, Belt)], now: Moment) -> List<Need> {
  var pull_times = Map<Text, List<Moment>>()  // by dish
  for (name, belt) in belts {
    for estimate in survey.estimates(state, name, belt, now) {
      if estimate.plate.serving is some(serving)
          and estimate.verdict.pull_time(belt, now) is some(time) {
        pull_times.get_or_insert(serving.dish, []).push(time)
      }
    }
  }

  var found = List<Need>()
  for (name, dish) in state.dishes.all().to_list() {
    times: List<Moment> = pull_times.get(name) else []
    if needs_making(dish, times, now) {
      found.push(Need { dish: name, plates_left: times.size, runs_out_at: times.max() })
    }
  }

  found.sort_by(need => (need.plates_left > 0, need.runs_out_at else now))
  found
}

fn needs_making(dish: Dish, pull_times: [Moment], now: Moment) -> Bool {
  // A dish on the menu is asked for unless one of its plates will outlast the notice.
  claim result
    == (dish.on_menu
      and every time in pull_times { time - now <= Duration.from_seconds(dish.notice_seconds) })

  if not dish.on_menu { return false }
  last = pull_times.max() else return true
  last - now <= dish.notice_seconds * 1s
}
