// The shortcuts that an eye takes, and the spot that each of them would pick.
import json { Json }
import ./bundle { Bundle }
import ./geometry { Point }
import ./piece { Piece }

pub table Habit | label: Str {
  outline       | "the outline’s middle"
  biggest       | "the biggest piece"
  darkest       | "the darkest piece"
}

pub Habit is Json

// The piece at this position looks at least a quarter bigger than every other.
spec fn is_biggest(pieces: [Piece], at: Int) -> Bool {
  0 <= at < pieces.size and every i, other in pieces {
    i == at or 4 * pieces[at].shape.outer_squares >= 5 * other.shape.outer_squares
  }
}

// The piece at this position is at least 15 darker than every other, on a scale of 100.
spec fn is_darkest(pieces: [Piece], at: Int) -> Bool {
  0 <= at < pieces.size and every i, other in pieces {
    i == at or pieces[at].material.darkness >= other.material.darkness + 15
  }
}

spec fn Habit.picks(self, pieces: [Piece], at: Int) -> Bool {
  (self == :biggest and is_biggest(pieces, at)) or (self == :darkest and is_darkest(pieces, at))
}

// This is none if no piece stands out, since the habit then points nowhere in particular.
pub fn Habit.spot(self, bundle: Bundle) -> Point? {
  claim if self == :outline { result == bundle.outline().middle() }
  claim every i, piece in bundle.pieces {
    if @picks(bundle.pieces, i) { result == piece.middle() }
  }

  claim if self != :outline and result is not none {
    any i in 0..bundle.pieces.size { @picks(bundle.pieces, i) }
  }

  match self {
    :outline => bundle.outline().middle()
    :biggest => bundle.pieces[try biggest(bundle.pieces)].middle()
    :darkest => bundle.pieces[try darkest(bundle.pieces)].middle()
  }
}

pub fn biggest(pieces: [Piece]) -> Int? {
  claim if result is some(found) { is_biggest(pieces, found) }
  claim every i in 0..pieces.size {
    if is_biggest(pieces, i) { result == i }
  }

  standout(pieces, (a, b) => 4 * a.shape.outer_squares >= 5 * b.shape.outer_squares)
}

const plain_shade_gap = 15

pub fn darkest(pieces: [Piece]) -> Int? {
  claim if result is some(found) { is_darkest(pieces, found) }
  claim every i in 0..pieces.size {
    if is_darkest(pieces, i) { result == i }
  }

  standout(pieces, (a, b) => a.material.darkness >= b.material.darkness + plain_shade_gap)
}

fn standout(pieces: [Piece], beats: fn(Piece, Piece) -> Bool) -> Int? {
  for i, piece in pieces {
    beats_earlier = pieces[..i].all(other => beats(piece, other))
    if beats_earlier and pieces[i + 1..].all(other => beats(piece, other)) { return i }
  }

  none
}
