import ./test_helpers/samples { at, layout, running, shortened, stopped, with_slack }

test "a belt only moves while it runs, and never backward" {
  expect running().travel(at(1s), at(3.5s)) == micrometers(250)
  expect running().travel(at(3s), at(1s)) == 0
  expect stopped().travel(at(1s), at(3s)) == 0
}

test "slack counts as at most half a lap of the open length" {
  expect running().slack() == 0
  expect with_slack(each(running(), stopped()), 49).slack() == micrometers(4_900)
  expect with_slack(running(), each(50, 51, 600)).slack() == micrometers(5_000)
  expect with_slack(shortened(5_000, 8_001), 49).slack() == 3_499_500
}

test "a layout's flaws are found" {
  twin = Fixture { name: "twin", position_mm: 4_000 }
  expect layout.flaw(none) is none
  expect Layout { ..layout, length_mm: 9_000 }.flaw(none) == :off_the_belt
  expect Layout { ..layout, stations: layout.stations + [twin] }.flaw(none) == :stations_coincide
  expect Layout { ..layout, stations: [] }.flaw(none) == :no_open_station
  expect layout.flaw(Section { from_mm: 5_000, to_mm: 10_000 }) is none
  expect layout.flaw(Section { from_mm: 5_000, to_mm: 10_001 }) == :bad_section
  expect layout.flaw(Section { from_mm: 5_000, to_mm: each(5_000, 4_999) }) == :bad_section
  expect layout.flaw(Section { from_mm: 4_000, to_mm: 10_000 }) == :no_open_station
}
