// For scenes that are exact to the second, with the server's clock held still between steps.
import server/scenarios { main_host, move_clock }
import ./api { Setup, now, pull_lines, serve, with_server }

// Counts the scene's seconds from `zero`.
pub data Stopwatch { zero: Moment }

// The belt is started at 0 s.
pub fn with_stopwatch(setup: Setup, scene: fn(Stopwatch)) {
  with_server(() => {
    main_host().set_clock_speed(0)
    setup.apply()
    scene(Stopwatch { zero: now() })
  })
}

// Plate "a" is tuna, and is registered at the kitchen at 0 s.
pub fn when_plate_is_out(setup: Setup, scene: fn(Stopwatch)) {
  with_stopwatch(setup, clock => {
    _ = serve("a")
    expect now() == clock.zero
    scene(clock)
  })
}

pub fn Stopwatch.go_to(self, second: Int) {
  move_clock(@zero + second * 1s - now())
  expect now() == @zero + second * 1s
}

pub fn Stopwatch.pulls_at(self, second: Int) -> List<Text> {
  @go_to(second)
  pull_lines(timed_from: @zero)
}
