import math { tau }

test "a circle is fitted to the nearest whole number of squares, and stays round" {
  var rng = random.new(1)

  // This covers 19.4 squares, and one that covered 19 would have a radius of 49.5.
  circle = List.filled_by(24, i => Dot { x: 50.0 }.turned(tau * F64(i) / 24.0))
  ring = fit_to_squares(edit rng, circle) else panic("it wasn't fitted")
  expect ring.twice_area() == 19 * 800
  expect ring.corners.all(corner => Dot.of(corner).length().is_near(49.5, 2.0))
}
