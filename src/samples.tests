// A belt that the tests share. A lap takes 100 s, so a plate from the kitchen passes the gate at
// 10 s, the door at 40 s, the window at 60 s and the sink at 90 s.
import ./belt { Belt, Fixture, Layout, Millimeters, Motion, Section }

pub const layout: Layout = Layout {
  length_mm: 10_000,
  speed_mm_per_second: 100,
  stations: [
    Fixture { name: "door", position_mm: 4_000 },
    Fixture { name: "sink", position_mm: 9_000 },
  ],
  readers: [
    Fixture { name: "gate", position_mm: 1_000 },
    Fixture { name: "window", position_mm: 6_000 },
  ],
}

pub fn at(elapsed: Duration) -> Moment { Moment.epoch() + elapsed }

fn moving(motion: Motion) -> Belt { Belt { layout, motion, changed_at: at(0s) } }

pub fn running() -> Belt { moving(Motion { is_running: true, closed: none }) }
pub fn stopped() -> Belt { moving(Motion { is_running: false, closed: none }) }

pub fn shortened(from_mm: Millimeters, to_mm: Millimeters) -> Belt {
  moving(Motion { is_running: true, closed: Section { from_mm, to_mm } })
}
