// One piece of cargo: a shape, what it's made of, and where it lies.
import ./geometry { Point, Ring, square }
import ./shape { Shape }

pub type Form = slab | jar | sheaf

// Heaviness is the weight of one square. Darkness is 100 less the color's lightness, and is no
// guide to heaviness.
pub table Material | label: Str      | form: Form | heaviness: Int | darkness: Int | color: Literal {
  straw            | "Straw"         | :sheaf     | 1              | 22            | "#e8ba52"
  charred_straw    | "Charred straw" | :sheaf     | 1              | 86            | "#2b221e"
  clay             | "Clay"          | :jar       | 3              | 52            | "#bf5530"
  gray_salt        | "Gray salt"     | :slab      | 4              | 32            | "#a9a5a2"
  white_salt       | "White salt"    | :slab      | 6              | 3             | "#faf6ef"
}

// A line on a piece's surface, such as a stalk of straw or a band of paint. It weighs nothing.
pub data Marking { points: List<Point>, is_band: Bool }

// The shape and its markings are measured from `at`.
pub data Piece {
  shape: Shape,
  material: Material,
  at: Point = Point {},
  markings: List<Marking> = [],
}

pub fn Piece.weight(self) -> Int {
  // A weight is whole and exact: the heaviness times the area that's left once the holes are out.
  spec twice_area = @shape.outline.twice_area() - @shape.holes.sum(hole => hole.twice_area())
  claim result * 2 * square * square == @material.heaviness * twice_area
  claim result >= 1

  @material.heaviness * @shape.solid_squares()
}

pub fn Piece.outline(self) -> Ring { @shape.outline.moved(@at) }

// The middle of the piece as it looks, with its holes filled in.
pub fn Piece.middle(self) -> Point {
  (@shape.outline.middle() else panic("a shape has no area")).plus(@at)
}

// How far a corner of the piece lies along a direction.
fn Piece.depth(self, corner: Point, direction: Point) -> Int { corner.plus(@at).dot(direction) }

// The claims' own version of `depth`, so that one slip can't change both.
spec fn reach(piece: Piece, corner: Point, direction: Point) -> Int {
  (piece.at.x + corner.x) * direction.x + (piece.at.y + corner.y) * direction.y
}

// A straight line, square to the direction, has all of `a` on one side and all of `b` on the other.
spec fn is_divided(a: Piece, b: Piece, direction: Point) -> Bool {
  every near in a.shape.outline.corners {
    every far in b.shape.outline.corners { reach(a, near, direction) < reach(b, far, direction) }
  }
}

pub spec fn are_apart(a: Piece, b: Piece) -> Bool {
  any direction: Point { is_divided(a, b, direction) }
}

// Pieces are cut mostly along the net's lines, so these are enough to let them lie close.
const directions = [
  Point { x: 1, y: 0 }, Point { x: -1, y: 0 }, Point { x: 0, y: 1 }, Point { x: 0, y: -1 },
  Point { x: 1, y: 1 }, Point { x: -1, y: 1 }, Point { x: 1, y: -1 }, Point { x: -1, y: -1 },
  Point { x: 2, y: 1 }, Point { x: -2, y: 1 }, Point { x: 2, y: -1 }, Point { x: -2, y: -1 },
  Point { x: 1, y: 2 }, Point { x: -1, y: 2 }, Point { x: 1, y: -2 }, Point { x: -1, y: -2 },
]

// Whether a line can be found between the pieces, so that neither hides any of the other.
pub fn Piece.is_clear_of(self, other: Piece) -> Bool {
  claim if result { are_apart(self, other) }

  directions.any(direction => @lies_before(other, direction))
}

fn Piece.lies_before(self, other: Piece, direction: Point) -> Bool {
  claim if result { is_divided(self, other, direction) }

  var front = Int.min_value()
  for i, corner in @shape.outline.corners {
    invariant every seen in @shape.outline.corners[..i] { reach(self, seen, direction) <= front }

    front = max(front, @depth(corner, direction))
  }

  other.shape.outline.corners.all(corner => front < other.depth(corner, direction))
}
