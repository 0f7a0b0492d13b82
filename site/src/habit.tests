import ./bundle { block, bundle_of }
import ./geometry { box }
import ./shape { Shape }

test "each habit picks its own spot" {
  bundle = bundle_of([
    block(:white_salt, 0, 0, 2, 4),
    block(:straw, 60, 0, 5, 4),
    block(:clay, 180, 0, 1, 4),
  ])

  expect Habit.outline.spot(bundle) == Point { x: 100, y: 40 }
  expect Habit.biggest.spot(bundle) == Point { x: 110, y: 40 }
  expect Habit.darkest.spot(bundle) == Point { x: 190, y: 40 }
}

test "a habit has no spot if its piece doesn't stand out" {
  bundle = bundle_of([block(:gray_salt, 0, 0, 5, 1), block(:straw, 0, 40, 6, 1)])
  expect Habit.biggest.spot(bundle) is none and Habit.darkest.spot(bundle) is none
  expect darkest([block(:clay, 0, 0, 1, 1), block(:clay, 40, 0, 3, 3)]) is none
  expect biggest([block(:clay, 0, 0, 4, 1), block(:clay, 0, 40, 5, 1)]) == 1
}

test "a hollow jar is as big as it looks" {
  jar = Shape.of(box(0, 0, 100, 100), holes: [box(10, 10, 80, 80)]) else panic("not a shape")
  expect biggest([block(:straw, 200, 0, 4, 4), Piece { shape: jar, material: :clay }]) == 1
}
