// A belt that the tests share. A lap takes 100 s, so a plate from the kitchen passes the gate at
// 10 s, the door at 40 s, the window at 60 s and the sink at 90 s.
import ../belt { Belt, Fixture, Layout, Millimeters, Motion, Section, Slack }
import ../belt_changes
import ../dish { Dish }
import ../lifecycle
import ../plate { Serving }
import ../reports { Number, Report }
import ../state { State }
import ../survey { Estimate }
import ../tracking

pub const layout: Layout = Layout {
  length_mm: 10_000,
  speed_mm_per_second: 100,
  stations: [
    Fixture { name: "door", position_mm: 4_000 },
    Fixture { name: "sink", position_mm: 9_000 },
  ],
  readers: [
    Fixture { name: "gate", position_mm: 1_000 },
    Fixture { name: "window", position_mm: 6_000 },
  ],
}

pub fn at(elapsed: Duration) -> Moment { Moment.epoch() + elapsed }

fn moving(motion: Motion) -> Belt { Belt { layout, motion, changed_at: at(0s) } }

pub fn running() -> Belt { moving(Motion { is_running: true, closed: none }) }
pub fn stopped() -> Belt { moving(Motion { is_running: false, closed: none }) }

pub fn shortened(from_mm: Millimeters, to_mm: Millimeters) -> Belt {
  moving(Motion { is_running: true, closed: Section { from_mm, to_mm } })
}

pub fn with_slack(belt: Belt, slack_seconds: Slack = 20) -> Belt {
  Belt { ..belt, layout: Layout { ..belt.layout, slack_seconds } }
}

// Has tuna, which keeps for 250 s, and the belt running as "main".
pub fn open_restaurant() -> State {
  var state = State {}
  state.dishes.put("tuna", Dish { limit_seconds: 250, notice_seconds: 60, on_menu: true })
  state.belts.put("main", running())
  state
}

// Puts a plate on the main belt at the kitchen. Its serving's id is like "a at 5s".
pub fn serve(edit state: State, tag: Str, time: Duration, dish: Str = "tuna") {
  serving = Serving { id: "{tag} at {time}", dish, made_at: at(time) }
  lifecycle.begin(edit state, tag, serving, "main", 0)
}

pub fn switch_to(edit state: State, belt: Belt, time: Duration) {
  belt_changes.change_belt(edit state, "main", Belt { ..belt, changed_at: at(time) })
}

pub fn main_belt(state: State) -> Belt { state.belts.get("main") else panic("there's a main belt") }

pub fn estimate(state: State, tag: Str, time: Duration) -> Estimate {
  all = survey.estimates(state, "main", main_belt(state), at(time))
  all.first_where(found => found.tag == tag) else panic("the plate isn't on the belt")
}

// A report from the main belt, which arrives after `delay`.
pub fn report(
  edit state: State,
  reader: Str,
  tags: List<Text>,
  time: Duration,
  delay: Duration = 0s,
  number: Number? = none,
) {
  sent = Report { belt: "main", reader, tags, dated: at(time), number }
  expect tracking.record(edit state, sent, at(0s), at(time + delay)).is_empty()
}

pub fn estimate_mm(state: State, tag: Str, time: Duration) -> Int {
  estimate(state, tag, time).position / 1_000
}

// How far plate "a" may be behind its estimate.
pub fn max_lag_mm(state: State, time: Duration) -> Int {
  estimate(state, "a", time).plate.track.max_lag_at(main_belt(state), at(time)) / 1_000
}

// Has 20 s of slack, and plate "a" since 0 s.
pub fn with_slack_and_plate() -> State {
  var state = open_restaurant()
  switch_to(edit state, with_slack(running()), 0s)
  serve(edit state, "a", 0s)
  state
}
