// Pushes pieces together into a tight bundle. This only proposes places, and `Bundle.add` decides.
import math { tau }
import random { Rng }
import ./bundle { Bundle }
import ./geometry { Point }
import ./piece { Piece }
import ./sketch { Dot, between }

const far_away = 1000.0
const approaches = 3

// The later pieces all come in from about the same side, so listing the heavy ones first makes a
// lopsided bundle.
pub fn pack(edit rng: Rng, pieces: [Piece]) -> Bundle {
  require pieces.size >= 1

  var bundle = Bundle(pieces[0])
  heading = between(edit rng, 0.0, tau)
  for piece in pieces[1..] {
    var places = List<Piece>()
    for _ in 0..approaches {
      places.push(pushed_in(bundle, piece, heading + between(edit rng, -1.9, 1.9)))
    }

    best = places.min_by(place => sprawl(bundle, place)) else panic("no approach was tried")
    if not bundle.add(best) { panic("a piece was pushed into another") }
  }

  bundle
}

// Brings the piece in from an angle until it touches, and then shuffles it toward the origin.
fn pushed_in(bundle: Bundle, take piece: Piece, angle: F64) -> Piece {
  piece.at = Dot { x: far_away }.turned(angle).rounded()
  slide(bundle, edit piece, Point {})
  for _ in 0..2 {
    slide(bundle, edit piece, Point { x: piece.at.x })
    slide(bundle, edit piece, Point { y: piece.at.y })
  }

  piece
}

// Moves the piece toward the goal by halves, and leaves it at a place where there's room.
fn slide(bundle: Bundle, edit piece: Piece, goal: Point) {
  var free = piece.at, blocked = goal
  while (free.x - blocked.x).abs() + (free.y - blocked.y).abs() > 2 {
    piece.at = Point { x: (free.x + blocked.x) / 2, y: (free.y + blocked.y) / 2 }
    if bundle.has_room_for(piece) { free = piece.at } else { blocked = piece.at }
  }

  piece.at = free
}

// How far the piece would be from the others, which is least where it fills a gap.
fn sprawl(bundle: Bundle, piece: Piece) -> Int {
  bundle.pieces.sum(other => geometry.distance_squared(other.at, piece.at))
}
