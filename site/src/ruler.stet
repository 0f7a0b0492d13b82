// How the claims measure. These call none of the code that they judge, so that one slip can't
// change both.
import ./geometry { Point, square }

// The square of the distance between two points.
pub spec fn span(a: Point, b: Point) -> Int {
  (b.x - a.x) * (b.x - a.x) + (b.y - a.y) * (b.y - a.y)
}

// Whether the points are at most this many tenths of a square apart.
pub spec fn is_within_tenths(a: Point, b: Point, tenths: Int) -> Bool {
  100 * span(a, b) <= (tenths * square) * (tenths * square)
}
