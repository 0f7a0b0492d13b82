// A journey that has left this many bundles behind.
pub fn journey_after(number: CaravanNumber, bundles: Int) -> Journey {
  var so_far = Journey(number)
  for _ in 0..bundles {
    so_far.pin(Point {})
    so_far.move_on()
  }

  so_far
}

test "a bundle takes one pin, and can't be left without it" {
  var journey = Journey(1)
  journey.move_on()
  expect journey.current() == 0
  journey.pin(Point { x: 1 })
  journey.pin(Point { x: 2 })
  expect journey.current_pin() == Point { x: 1 }
  journey.move_on()
  journey.move_on()
  expect journey.current() == 1 and journey.current_pin() is none
}

test "the journey ends after twelve bundles" {
  var journey = Journey(1)
  for x in 0..13 {
    journey.pin(Point { x })
    journey.move_on()
  }

  expect journey.current() is none and journey.pins.size == 12
}
