// The shape of one piece: an outline with holes in it, each of which covers whole squares.
import ./geometry { Point, Ring, square }

// What `Ring.twice_area` gives for one square.
pub const twice_square = 2 * square * square

pub type Shape {
  pub readonly outline: Ring,
  pub readonly holes: List<Ring>,
  // The squares inside the outline, holes and all.
  pub readonly outer_squares: Int,
  pub readonly hole_squares: Int,
  pub readonly moment: Point,
}
  // The counts are the exact areas. Nothing is rounded to make a weight whole.
  claim @outer_squares * twice_square == @outline.twice_area()
  claim @hole_squares * twice_square == @holes.sum(hole => hole.twice_area())
  claim 0 <= @hole_squares < @outer_squares
  claim @moment.x == @outline.moment().x - @holes.sum(hole => hole.moment().x)
  claim @moment.y == @outline.moment().y - @holes.sum(hole => hole.moment().y)
  claim is_sound(@outline, @holes)

// Returns none unless the rings make a real piece that covers whole squares.
pub fn Shape.of(outline: Ring, holes: List<Ring> = []) -> Shape? {
  claim if result is some(shape) { shape.outline == outline and shape.holes == holes }

  (outer, hollow) = (outline.twice_area(), holes.sum(hole => hole.twice_area()))
  if outer % twice_square != 0 or hollow % twice_square != 0 { return none }
  if not (0 <= hollow < outer and is_sound(outline, holes)) { return none }

  moment = Point {
    x: outline.moment().x - holes.sum(hole => hole.moment().x),
    y: outline.moment().y - holes.sum(hole => hole.moment().y),
  }

  (outer_squares, hole_squares) = (outer / twice_square, hollow / twice_square)
  Shape { outline, holes, outer_squares, hole_squares, moment }
}

// The area formulas only match the picture if no line crosses another, and each hole is by itself
// inside the outline.
fn is_sound(outline: Ring, holes: [Ring]) -> Bool {
  for i, hole in holes {
    if hole.twice_area() <= 0 or not hole.is_simple() { return false }
    if not is_within(hole, outline) { return false }
    if holes[..i].any(other => overlap(hole, other)) { return false }
  }

  outline.is_simple()
}

fn is_within(inner: Ring, outer: Ring) -> Bool {
  not inner.meets(outer) and inner.corners.all(corner => outer.contains(corner))
}

fn overlap(a: Ring, b: Ring) -> Bool { a.meets(b) or is_within(a, b) or is_within(b, a) }

pub fn Shape.solid_squares(self) -> Int { @outer_squares - @hole_squares }
