// How the claims measure. These call none of the code that they judge, so that one slip can't
// change both.
import ./geometry { Point, square }

// The square of the distance between two points.
pub spec fn span(a: Point, b: Point) -> Int {
  (b.x - a.x) * (b.x - a.x) + (b.y - a.y) * (b.y - a.y)
}

// Whether the points are at most this many tenths of a square apart.
pub spec fn is_within_tenths(a: Point, b: Point, tenths: Int) -> Bool {
  100 * span(a, b) <= (tenths * square) * (tenths * square)
}

// Seen from `corner`, how far `b` lies along the way to `a`, and how far to one side of that way.
// Both are scaled alike, so their ratio is the tangent of the angle. The code goes by its cosine.
pub spec fn ahead(corner: Point, a: Point, b: Point) -> Int {
  (a.x - corner.x) * (b.x - corner.x) + (a.y - corner.y) * (b.y - corner.y)
}

pub spec fn aside(corner: Point, a: Point, b: Point) -> Int {
  (a.x - corner.x) * (b.y - corner.y) - (a.y - corner.y) * (b.x - corner.x)
}

// The tangent of 30° is 1 / √3.
pub spec fn is_under_30_degrees(corner: Point, a: Point, b: Point) -> Bool {
  (along, across) = (ahead(corner, a, b), aside(corner, a, b))
  along > 0 and 3 * across * across < along * along
}

// The tangent of 60° is √3.
pub spec fn is_under_60_degrees(corner: Point, a: Point, b: Point) -> Bool {
  (along, across) = (ahead(corner, a, b), aside(corner, a, b))
  along > 0 and across * across < 3 * along * along
}

// This is what ties the tangent to the cosine.
pub proof fn pythagoras(corner: Point, a: Point, b: Point) {
  spec (along, across) = (ahead(corner, a, b), aside(corner, a, b))
  claim along * along + across * across == span(a, corner) * span(b, corner)
}

// Two spots that are each under 30° from the way to a pin are under 60° from each other.
pub proof fn angles_add(corner: Point, pin: Point, a: Point, b: Point) {
  require is_under_30_degrees(corner, pin, a), is_under_30_degrees(corner, pin, b)
  claim is_under_60_degrees(corner, a, b)

  spec (a_along, a_across) = (ahead(corner, pin, a), aside(corner, pin, a))
  spec (b_along, b_across) = (ahead(corner, pin, b), aside(corner, pin, b))
  spec scale = span(pin, corner)
  prove scale * ahead(corner, a, b) == a_along * b_along + a_across * b_across
  prove scale * aside(corner, a, b) == a_along * b_across - a_across * b_along
  tangents_add(a_along, a_across, b_along, b_across)
  scaling_keeps_angle(scale, ahead(corner, a, b), aside(corner, a, b))
}

// The formula for the tangent of a difference, where the two tangents are x / a and y / b.
proof fn tangents_add(a: Int, x: Int, b: Int, y: Int) {
  require a > 0, b > 0, 3 * x * x < a * a, 3 * y * y < b * b

  spec (along, across) = (a * b + x * y, a * y - x * b)
  claim along > 0 and across * across < 3 * along * along

  // These show why the second product below is positive.
  prove (3 * x * y) * (3 * x * y) < (a * b) * (a * b)
  prove a * b + 3 * x * y > 0

  // 3 * (3 * along² - across²) is the first of these plus eight times the second.
  prove (a * a - 3 * x * x) * (b * b - 3 * y * y) > 0 and a * b * (a * b + 3 * x * y) > 0
}

proof fn scaling_keeps_angle(scale: Int, along: Int, across: Int) {
  require scale >= 0, scale * along > 0
  require (scale * across) * (scale * across) < 3 * (scale * along) * (scale * along)
  claim along > 0 and across * across < 3 * along * along
}
