import ./geometry { box, ring }

test "holes are subtracted" {
  shape = Shape.of(box(0, 0, 100, 60), holes: [box(10, 10, 20, 40), box(60, 20, 20, 20)])
    else panic("refused")
  expect (shape.outer_squares, shape.hole_squares, shape.solid_squares()) == (15, 3, 12)

  // A moment is six times the area times the middle.
  expect shape.moment == Point { x: 6 * (6000 * 50 - 800 * 20 - 400 * 70), y: 6 * 4800 * 30 }
}

test "a shape that doesn't cover whole squares is refused" {
  expect Shape.of(box(0, 0, 41, 20)) is none
  expect Shape.of(box(0, 0, 60, 60), holes: [box(10, 10, 20, 21)]) is none
}

test "a shape whose picture wouldn't match its area is refused" {
  outline = box(0, 0, 100, 100)
  expect Shape.of(ring([])) is none
  expect Shape.of(Ring { corners: outline.corners.reversed() }) is none
  expect Shape.of(ring([(0, 0), (80, 0), (20, 40), (60, 40)])) is none
  expect Shape.of(outline, holes: [box(90, 10, 20, 20)]) is none
  expect Shape.of(outline, holes: [box(200, 10, 20, 20)]) is none
  expect Shape.of(outline, holes: [box(10, 10, 20, 20), box(20, 20, 20, 20)]) is none
  expect Shape.of(outline, holes: [box(10, 10, 60, 60), box(20, 20, 20, 20)]) is none
}
