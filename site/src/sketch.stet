// Freehand shapes, and how they're fitted to the lattice so that they cover whole squares.
import random { Rng }
import ./geometry { Point, Ring, square }
import ./shape { twice_square }

// A point that needn't be on the lattice.
pub data Dot { x: F64 = 0.0, y: F64 = 0.0 }
pub Dot is vector

pub fn Dot.of(point: Point) -> Dot { Dot { x: F64(point.x), y: F64(point.y) } }

pub fn Dot.rounded(self) -> Point {
  Point { x: @x.round().to_int_clamped(), y: @y.round().to_int_clamped() }
}

pub fn Dot.length(self) -> F64 { @x.hypot(@y) }

// Turns clockwise on the screen, by an angle in radians.
pub fn Dot.turned(self, angle: F64) -> Dot {
  Dot { x: @x * angle.cos() - @y * angle.sin(), y: @x * angle.sin() + @y * angle.cos() }
}

pub fn between(edit rng: Rng, low: F64, high: F64) -> F64 { low + (high - low) * rng.float() }

// How many squares a closed line covers.
pub fn squares_in(line: [Dot]) -> F64 {
  var twice_area = 0.0
  for i, dot in line {
    next = line[(i + 1) % line.size]
    twice_area += dot.x * next.y - dot.y * next.x
  }

  twice_area / F64(twice_square)
}

// The line, made larger or smaller about its middle to cover this many squares.
fn resized(line: [Dot], squares: F64) -> List<Dot> {
  var middle = Dot {}
  for dot in line { middle = middle + dot / F64(line.size) }
  scale = (squares / squares_in(line)).sqrt()
  line.map(dot => middle + (dot - middle) * scale)
}

const patience = 600

// A ring that's very like the line, and covers exactly a whole number of squares. The line is
// scaled to the nearest such area, and then its corners are shaken by a hair until rounding them
// costs nothing. That can fail, and the caller then sketches another.
pub fn fit_to_squares(edit rng: Rng, line: [Dot]) -> Ring? {
  squares = max(1, squares_in(line).round().to_int_clamped())
  ideal = resized(line, F64(squares))
  var ring = Ring { corners: ideal.map(dot => dot.rounded()) }
  var excess = ring.twice_area() - squares * twice_square
  for _ in 0..patience {
    if excess == 0 { return ring }
    i = rng.below(ideal.size)
    shaken = (
      ideal[i] + Dot { x: between(edit rng, -0.6, 0.6), y: between(edit rng, -0.6, 0.6) }
    ).rounded()
    changed = excess + growth(ring, i, shaken)

    // A small step the wrong way is allowed, so that the search doesn't stick just short of zero.
    if changed.abs() <= max(excess.abs(), square) {
      ring.corners[i] = shaken
      excess = changed
    }
  }

  none
}

// What moving one corner would add to `twice_area`.
fn growth(ring: Ring, i: Int, to: Point) -> Int {
  count = ring.corners.size
  chord = ring.corners[(i + 1) % count].minus(ring.corners[(i + count - 1) % count])
  to.minus(ring.corners[i]).cross(chord)
}
