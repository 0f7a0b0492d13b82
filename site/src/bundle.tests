import ./geometry { box }
import ./piece { Material }
import ./shape { Shape }

// A plain rectangle, whose width and height are in squares.
pub fn block(material: Material, x: Int, y: Int, width: Int, height: Int) -> Piece {
  shape = Shape.of(box(0, 0, 20 * width, 20 * height)) else panic("not a shape")
  Piece { shape, material, at: Point { x, y } }
}

pub fn bundle_of(pieces: [Piece]) -> Bundle {
  var bundle = Bundle(pieces[0])
  for piece in pieces[1..] { expect bundle.add(piece) }
  bundle
}

test "salt outweighs straw of the same size six to one" {
  bundle = bundle_of([block(:white_salt, 0, 0, 2, 2), block(:straw, 70, 140, 2, 2)])
  expect bundle.weight() == 28
  expect bundle.balance_point() == Point { x: 30, y: 40 }
}

test "a hole pushes the balance point away from itself" {
  shape = Shape.of(box(0, 0, 120, 80), holes: [box(10, 10, 40, 60)]) else panic("not a shape")
  bundle = Bundle(Piece { shape, material: :clay, at: Point { x: -200, y: 100 } })
  expect bundle.weight() == 3 * (24 - 6)

  // 24 squares at x = 60, less 6 at x = 30, are 18 at x = 70.
  expect bundle.balance_point() == Point { x: -130, y: 140 }
}

test "a piece that would cover another is refused" {
  var bundle = Bundle(block(:clay, 0, 0, 4, 4))
  expect not bundle.add(block(:straw, 79, 79, 2, 2))
  expect not bundle.add(block(:straw, 20, 20, 1, 1))
  expect not bundle.add(block(:straw, -20, 30, 6, 1))
  expect bundle.add(block(:straw, 81, 0, 2, 2))
  expect bundle.pieces.size == 2
}

test "the outline goes round all the pieces" {
  bundle = bundle_of([block(:clay, 0, 0, 1, 2), block(:straw, 60, 0, 1, 2)])
  expect bundle.outline() == box(0, 0, 80, 40)
}
