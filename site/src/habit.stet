// The shortcuts that an eye takes, and the spot that each of them would pick.
import ./bundle { Bundle }
import ./geometry { Point }
import ./piece { Piece }

pub table Habit | label: Str {
  outline       | "the outline’s middle"
  biggest       | "the biggest piece"
  darkest       | "the darkest piece"
}

// This is none if no piece stands out, since the habit then points nowhere in particular.
pub fn Habit.spot(self, bundle: Bundle) -> Point? {
  match self {
    :outline => bundle.outline().middle()
    :biggest => bundle.pieces[try biggest(bundle.pieces)].middle()
    :darkest => bundle.pieces[try darkest(bundle.pieces)].middle()
  }
}

// The position of the piece that looks at least a quarter bigger than every other.
pub fn biggest(pieces: [Piece]) -> Int? {
  claim if result is some(found) {
    every i, other in pieces {
      i == found or 4 * pieces[found].shape.outer_squares >= 5 * other.shape.outer_squares
    }
  }

  standout(pieces, (a, b) => 4 * a.shape.outer_squares >= 5 * b.shape.outer_squares)
}

const plain_shade_gap = 15

// The position of the piece that's plainly darker than every other.
pub fn darkest(pieces: [Piece]) -> Int? {
  claim if result is some(found) {
    every i, other in pieces {
      i == found or pieces[found].material.darkness >= other.material.darkness + plain_shade_gap
    }
  }

  standout(pieces, (a, b) => a.material.darkness >= b.material.darkness + plain_shade_gap)
}

fn standout(pieces: [Piece], beats: fn(Piece, Piece) -> Bool) -> Int? {
  for i, piece in pieces {
    beats_earlier = pieces[..i].all(other => beats(piece, other))
    if beats_earlier and pieces[i + 1..].all(other => beats(piece, other)) { return i }
  }

  none
}
