// Pieces that are tied together in a weightless net, and the point where they balance.
import ./geometry { Point, Ring, nearest_share, rope_around, square }
import ./piece { Piece, are_apart }
import ./shape { twice_square }

pub type Bundle { pub readonly pieces: List<Piece> }
  claim @pieces.size >= 1
  // No piece hides any part of another.
  claim every later in 0..@pieces.size {
    every earlier in 0..later { are_apart(@pieces[earlier], @pieces[later]) }
  }

pub fn Bundle.new(first: Piece) -> Bundle { Bundle { pieces: [first] } }

pub fn Bundle.has_room_for(self, piece: Piece) -> Bool {
  claim if result {
    every other in @pieces { are_apart(other, piece) }
  }

  @pieces.all(other => other.is_clear_of(piece))
}

// Returns false if there's no room for the piece where it lies.
pub fn Bundle.add(edit self, piece: Piece) -> Bool {
  claim @pieces == if result { old @pieces + [piece] } else { old @pieces }

  if not @has_room_for(piece) { return false }
  @pieces.push(piece)
  true
}

pub fn Bundle.weight(self) -> Int {
  claim result >= 1
  claim result == @pieces.sum(weight_of)

  @pieces.sum(piece => piece.weight())
}

// The rope around the bundle, which the net is stretched across.
pub fn Bundle.outline(self) -> Ring {
  rope_around(@pieces.flat_map(piece => piece.outline().corners))
}

// Moments are in units that keep them whole. This is the moment of a weight of one, at a distance
// of one lattice unit.
const unit_moment = 3 * twice_square

// The lattice point that's nearest to where the bundle balances.
pub fn Bundle.balance_point(self) -> Point {
  // Whichever way up it's hung from here, the pieces' pulls cancel, apart from the rounding.
  spec slack = unit_pull * @pieces.sum(weight_of) / 2
  claim -slack <= @pieces.sum(piece => pull_x(piece, result.x)) <= slack
  claim -slack <= @pieces.sum(piece => pull_y(piece, result.y)) <= slack

  var weight = 0, moment = Point {}
  for i, piece in @pieces {
    invariant moment.x == @pieces[..i].sum(it => pull_x(it, 0))
    invariant moment.y == @pieces[..i].sum(it => pull_y(it, 0))

    weight += piece.weight()
    moment = moment.plus(moment_of(piece))
  }

  parts = unit_moment * weight
  point = Point { x: nearest_share(moment.x, parts), y: nearest_share(moment.y, parts) }
  proof moving_the_pivot(@pieces, point)
  point
}

// A piece's weight times the position of its own balance point.
fn moment_of(piece: Piece) -> Point {
  claim result.x == pull_x(piece, 0) and result.y == pull_y(piece, 0)

  (own, heaviness) = (piece.shape.moment, piece.material.heaviness)
  Point {
    x: heaviness * own.x + unit_moment * piece.weight() * piece.at.x,
    y: heaviness * own.y + unit_moment * piece.weight() * piece.at.y,
  }
}

spec fn weight_of(piece: Piece) -> Int {
  piece.material.heaviness * (piece.shape.outer_squares - piece.shape.hole_squares)
}

// The claims' own `unit_moment`, so that one slip can't change both. A ring's moment is six times
// its area times its middle.
const unit_pull = 6 * square * square

// How hard a piece turns the bundle about a pivot.
spec fn pull_x(piece: Piece, pivot: Int) -> Int {
  piece.material.heaviness * piece.shape.moment.x
    + unit_pull * weight_of(piece) * (piece.at.x - pivot)
}

spec fn pull_y(piece: Piece, pivot: Int) -> Int {
  piece.material.heaviness * piece.shape.moment.y
    + unit_pull * weight_of(piece) * (piece.at.y - pivot)
}

// Moving the pivot changes the pull by the whole weight times the distance.
proof fn moving_the_pivot(pieces: [Piece], pivot: Point) {
  spec parts = unit_pull * pieces.sum(weight_of)
  claim pieces.sum(it => pull_x(it, pivot.x)) == pieces.sum(it => pull_x(it, 0)) - parts * pivot.x
  claim pieces.sum(it => pull_y(it, pivot.y)) == pieces.sum(it => pull_y(it, 0)) - parts * pivot.y

  if pieces.size > 0 { moving_the_pivot(pieces[..pieces.size - 1], pivot) }
}
