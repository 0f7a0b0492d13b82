import ./bundle { block, bundle_of }
import ./sketch { Dot }

// The slab weighs 96 at (0, 0), and the two sheaves weigh 4 each, at (0, -135) and (0, 135). So it
// balances at the origin, where its outline's middle and its biggest piece are too.
fn mast() -> Bundle {
  bundle_of([
    block(:white_salt, -40, -40, 4, 4),
    block(:charred_straw, -20, -155, 2, 2),
    block(:straw, -20, 115, 2, 2),
  ])
}

fn dark_trial() -> Round { Round.trial(mast(), :darkest) else panic("refused") }

test "a bundle only tests a habit that would miss" {
  expect dark_trial().bait == Bait { habit: :darkest, spot: Point { x: 0, y: -135 } }
  expect Round.trial(mast(), :outline) is none and Round.trial(mast(), :biggest) is none
}

test "the spot has to be three squares from the balance point" {
  (top, is_fair) = each((-79, false), (-80, true))
  bundle = bundle_of([
    block(:white_salt, -40, -20, 4, 2),
    block(:charred_straw, -20, top, 2, 2),
    block(:straw, -20, -top - 40, 2, 2),
  ])

  expect (Round.trial(bundle, :darkest) is not none) == is_fair
  expect (Round.lesson(bundle).pull(Point { y: top + 20 }) == some(:darkest)) == is_fair
}

test "a bundle can't test habits that pull the same way" {
  bundle = bundle_of([block(:white_salt, 0, 0, 4, 4), block(:charred_straw, 200, 0, 6, 4)])
  expect Habit.all.all(habit => Round.trial(bundle, habit) is none)
  expect Round.lesson(bundle).pull(Point { x: 260, y: 40 }) is none
}

test "only a real miss toward the spot counts against the habit" {
  (x, y, is_baited) = each(
    (0, -135, true),
    (0, -21, true),
    (0, -20, false),
    (0, 60, false),
    (34, -60, true),
    (35, -60, false),
    (-35, -60, false),
    (0, -269, true),
    (0, -270, false),
  )

  expect dark_trial().is_baited(Point { x, y }) == is_baited
  expect not Round.lesson(mast()).is_baited(Point { x, y })

  // A pin is drawn to a habit by the same test, whether or not that habit is the bait.
  for round in [dark_trial(), Round.lesson(mast())] {
    expect round.pull(Point { x, y }) == if is_baited { some(Habit.darkest) } else { none }
  }
}

test "a miss is rounded up to a tenth of a square, and graded by that" {
  (x, y, miss, grade) = each(
    (0, 0, 0, Grade.dead_on),
    (0, 1, 1, :dead_on),
    (6, 0, 3, :dead_on),
    (6, 1, 4, :good),
    (-12, 16, 10, :good),
    (20, 1, 11, :lopsided),
    (30, -40, 25, :lopsided),
    (51, 0, 26, :spilled),
    (5000, -5000, 3536, :spilled),
  )

  expect dark_trial().miss(Point { x, y }) == miss and grade_of(miss) == grade
}

test "another habit's spot has to be 60° round from the one that's tested, or else a good pin" {
  (x, y, is_distinct) = each(
    (50, 87, true),
    (50, 86, false),
    (50, -86, false),
    (-90, 0, true),
    (20, 0, true),
    (21, 0, false),
  )
  expect is_ruled_out(Point { x, y }, Point { x: 80 }, Point {}) == is_distinct
  expect not is_ruled_out(none, Point { x: 80 }, Point {})
}

// The angle between two ways from the origin, as a protractor would give it.
pub fn degrees_between(a: Dot, b: Dot) -> F64 {
  turn = (a.y.atan2(a.x) - b.y.atan2(b.x)).to_degrees().abs()
  min(turn, 360.0 - turn)
}

test "the angles are 30° and 60° by a protractor, whichever way the bait lies" {
  corner = Point { x: -17, y: 31 }
  for bearing in 0..360 by 25 {
    spot = Dot { x: 90.0 }.turned(F64(bearing).to_radians()).rounded()
    for tenths in 0..3600 {
      way = Dot { x: 900.0 }.turned(F64(tenths).to_radians() / 10.0).rounded()
      degrees = degrees_between(Dot.of(way), Dot.of(spot))
      expect is_within_angle(corner.plus(way), corner.plus(spot), corner, 3) == (degrees < 30.0)
      expect is_within_angle(corner.plus(way), corner.plus(spot), corner, 1) == (degrees < 60.0)
    }
  }
}
