const whole = Course { length: 100, closed_from: 0, closed_to: 0 }
const shortened = Course { length: 100, closed_from: 30, closed_to: 70 }

test "a plate comes round again" {
  expect whole.advance(90, 9) == 99 and whole.advance(90, 10) == 0
  expect whole.advance(90, 1_015) == 5
  expect whole.distance(90, 5) == 15 and whole.distance(5, 5) == 0
}

test "a plate skips the closed section" {
  expect shortened.lap() == 60
  expect shortened.advance(20, 9) == 29 and shortened.advance(20, 10) == 70
  expect shortened.distance(20, 80) == 20 and shortened.distance(80, 20) == 40
}

test "a plate in the closed section stays where it is" {
  position = each(30, 50, 69)
  expect shortened.advance(position, 25) == position
}

test "the closed section may be at either end" {
  expect Course { length: 100, closed_from: 0, closed_to: 40 }.advance(99, 1) == 40
  expect Course { length: 100, closed_from: 60, closed_to: 100 }.advance(59, 1) == 0
}
