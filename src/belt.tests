import ./samples { at, layout, running, stopped }

test "a belt only moves while it runs, and never backward" {
  expect running().travel(at(1s), at(3.5s)) == micrometers(250)
  expect running().travel(at(3s), at(1s)) == 0
  expect stopped().travel(at(1s), at(3s)) == 0
}

test "a layout's flaws are found" {
  twin = Fixture { name: "twin", position_mm: 4_000 }
  expect layout.flaw(none) is none
  expect Layout { ..layout, length_mm: 9_000 }.flaw(none) == :off_the_belt
  expect Layout { ..layout, stations: layout.stations + [twin] }.flaw(none) == :stations_coincide
  expect Layout { ..layout, stations: [] }.flaw(none) == :no_open_station
  expect layout.flaw(Section { from_mm: 5_000, to_mm: 10_000 }) is none
  expect layout.flaw(Section { from_mm: 5_000, to_mm: 10_001 }) == :bad_section
  expect layout.flaw(Section { from_mm: 5_000, to_mm: each(5_000, 4_999) }) == :bad_section
  expect layout.flaw(Section { from_mm: 4_000, to_mm: 10_000 }) == :no_open_station
}
