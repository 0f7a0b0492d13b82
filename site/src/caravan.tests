import ./geometry { Point }
import ./round { degrees_between }
import ./sketch { Dot }

test "a caravan has three lessons, and then tests each habit three times" {
  for number in 1..=caravan_count {
    habits = List.filled_by(9, trial => habit_tested(number, trial))
    expect Habit.all.all(habit => habits.count(it => it == habit) == trials_per_habit)
    expect lesson_count + habits.size == round_count
  }
}

test "a number always deals the same bundles, and another number deals others" {
  expect deal(7, 4) == deal(7, 4)
  expect deal(7, 4) != deal(8, 4) and deal(7, 4) != deal(7, 5)
}

// A piece as a plain model sees it: some closed lines, which are filled by the even-odd rule.
pub data Patch { lines: List<List<Dot>>, heaviness: Int }

// The stretches of a horizontal line that are inside the patch.
fn Patch.stretches(self, y: F64) -> List<(F64, F64)> {
  var crossings = List<F64>()
  for line in @lines {
    for i, a in line {
      b = line[(i + 1) % line.size]
      if (a.y < y) != (b.y < y) { crossings.push(a.x + (b.x - a.x) * (y - a.y) / (b.y - a.y)) }
    }
  }

  crossings.sort()
  List.filled_by(crossings.size / 2, i => (crossings[2 * i], crossings[2 * i + 1]))
}

// Weighs the patches in thin strips, with none of the page's own formulas, and checks that no two
// of them cover the same place. It returns their weight and where they balance.
pub fn weigh_in_strips(patches: [Patch]) -> (F64, Dot) {
  var weight = 0.0, moment = Dot {}
  for half_row in -1000..1000 {
    // Two samples at Gauss's points are exact, since every corner is on a row's boundary. One in
    // the middle would be a little off along an edge that's nearly flat.
    side = if half_row % 2 == 0 { -1.0 } else { 1.0 }
    y = F64(half_row.floor_div(2)) + 0.5 + side / 12.0.sqrt()
    var covered = List<(F64, F64)>()
    for patch in patches {
      for (left, right) in patch.stretches(y) {
        expect covered.all(((from, to)) => to <= left or right <= from)
        covered.push((left, right))
        strip = F64(patch.heaviness) * (right - left) / 2.0 / 400.0
        weight += strip
        moment = moment + Dot { x: (left + right) / 2.0, y } * strip
      }
    }
  }

  (weight, moment / weight)
}

fn patch_of(piece: Piece) -> Patch {
  rings = piece.shape.holes + [piece.shape.outline]
  Patch {
    lines: rings.map(ring => ring.moved(piece.at).corners.map(corner => Dot.of(corner))),
    heaviness: piece.material.heaviness,
  }
}

pub fn expect_true_weights(round: Round) {
  (weight, balance) = weigh_in_strips(round.bundle.pieces.map(piece => patch_of(piece)))
  expect weight.is_near(F64(round.bundle.weight()), 0.001)
  expect balance.x.is_near(F64(round.balance.x), 0.500001)
    and balance.y.is_near(F64(round.balance.y), 0.500001)

  // The player has to be able to pin the balance point.
  expect round.bundle.outline().contains(round.balance)
}

// The rope turns only at the pieces' corners, goes round once, and leaves no corner outside.
fn expect_tight_rope(round: Round) {
  corners = round.bundle.pieces.flat_map(piece => patch_of(piece).lines.flat_map(line => line))
  rope = round.bundle.outline().corners.map(corner => Dot.of(corner))
  expect rope.size >= 3
  for i, from in rope {
    way = rope[(i + 1) % rope.size] - from
    expect corners.has(from) and not rope[..i].has(from)
    expect corners.all(it => way.x * (it.y - from.y) >= way.y * (it.x - from.x))
  }
}

// How many squares a closed line covers, and where its middle is.
fn measure(line: List<Dot>) -> (F64, Dot) {
  weigh_in_strips([Patch { lines: [line], heaviness: 1 }])
}

// Where each habit would put the pin, in the order of `Habit.all`.
fn plain_spots(round: Round) -> List<Dot> {
  pieces = round.bundle.pieces
  outlines = pieces.filter_map(piece => patch_of(piece).lines.last()).map(line => measure(line))
  by_size = outlines.sorted_by(outline => -outline.0.round().to_int_clamped())
  expect by_size[0].0.round() >= 1.25 * by_size[1].0.round()

  by_shade = List.filled_by(pieces.size, i => (-pieces[i].material.darkness, i)).sorted()
  expect by_shade[1].0 - by_shade[0].0 >= 15

  rope = round.bundle.outline().corners.map(corner => Dot.of(corner))
  [measure(rope).1, by_size[0].1, outlines[by_shade[0].1].1]
}

fn expect_fair_bait(round: Round) {
  bait = round.bait else return
  to_bait = Dot.of(bait.spot) - Dot.of(round.balance)
  expect to_bait.length() >= 60.0 and round.bundle.outline().contains(bait.spot)
  for i, exact in plain_spots(round) {
    habit = Habit.all[i]
    spot = Dot.of(habit.spot(round.bundle) else panic("a habit has no spot"))
    expect spot.x.is_near(exact.x, 0.500001) and spot.y.is_near(exact.y, 0.500001)
    way = spot - Dot.of(round.balance)
    if habit == bait.habit {
      expect way == to_bait
    } else {
      expect way.length() <= 20.0 or degrees_between(way, to_bait) >= 60.0
    }
  }
}

fn expect_fair_caravan(number: CaravanNumber) {
  rounds = deal_all(number)
  for round in rounds {
    expect_true_weights(round)
    expect_tight_rope(round)
    expect_fair_bait(round)
  }

  for habit in Habit.all {
    expect rounds[3..].count(round => round.bait?.habit == some(habit)) == 3
  }
}

test "a caravan's weights, true points, ropes and baits are as a plain model says" {
  set_time_limit(120s)
  expect_fair_caravan(each(1, 2, 500, 999))
}

// The habits that a pin fits, by a protractor. `ways` lead from the true point to their spots.
fn plain_pulls(ways: [Dot], miss: Dot) -> List<Habit> {
  Habit.all.filter(habit => {
    way = ways[Int(habit)]
    alike = ways.count(other => other.length() > 20.0 and degrees_between(other, way) < 60.0)
    is_clearly_different = way.length() >= 60.0 and alike == 1
    is_clearly_different
      and miss.length() > 20.0
      and degrees_between(miss, way) < 30.0
      and (miss - way).length() < way.length()
  })
}

test "wherever a pin goes, it's drawn to the one habit that a plain model says, or to none" {
  set_time_limit(120s)
  var named = Set<Habit>()
  for index in 0..12 {
    for round in [deal(1, index), deal_drill(1000, Habit.all[index % 3], index)] {
      spots = Habit.all.filter_map(habit => habit.spot(round.bundle))
      ways = spots.map(spot => Dot.of(spot.minus(round.balance)))
      for x in -180..=180 by 15 {
        for y in -180..=180 by 15 {
          pull = round.pull(round.balance.plus(Point { x, y }))
          expect Habit.all.filter(it => pull == some(it))
            == plain_pulls(ways, Dot.of(Point { x, y }))
          if pull is some(habit) { named.add(habit) }
        }
      }
    }
  }

  expect named.size == 3
}

// A saved journey or a shared link has only the caravan's number. So a change that breaks this test
// would put people's pins in other bundles, and needs a new name for the saved slot.
test "the deal hasn't changed" {
  expect deal_all(1).map(round => round.bundle.weight())
    == [260, 382, 184, 281, 325, 409, 292, 401, 314, 393, 249, 345]

  // The same pieces, packed another way, would weigh the same.
  expect deal_all(1).map(round => (round.balance.x, round.balance.y)) == [
    (19, 20), (-22, -12), (45, 9), (12, -50), (-23, 46), (-50, -5), (9, 14), (-48, -10), (-30, 2),
    (-3, -54), (-1, 4), (-33, 14),
  ]
}

// slow/every_caravan.sh calls this for every number.
pub fn check_caravans(first: CaravanNumber, last: CaravanNumber) -> Text {
  for number in first..=last { expect_fair_caravan(number) }
  "checked"
}

// Checks a drill of each habit from each of these seeds. slow/every_caravan.sh calls it too.
pub fn check_drills(first: DrillSeed, last: DrillSeed) -> Text {
  for seed in first..=last {
    for habit in Habit.all {
      for index in 0..12 {
        round = deal_drill(seed, habit, index)
        expect round.bait?.habit == some(habit)
        expect_true_weights(round)
        expect_tight_rope(round)
        expect_fair_bait(round)
      }
    }
  }

  "checked"
}

test "a drill's bundles all test its habit, and are as a plain model says" {
  set_time_limit(120s)
  seed: DrillSeed = each(1000, 987_654_321_012)
  expect check_drills(seed, seed) == "checked"
}

test "a drill's bundles aren't each other's, the next drill's or those of the nearest caravans" {
  set_time_limit(120s)
  var rounds = List<Round>()
  for index in 0..12 {
    for number in [1, 999] { rounds.push(deal(CaravanNumber(number), index)) }
    for seed in 1000..=1001 { rounds.push(deal_drill(seed, :darkest, index)) }
  }

  for i, round in rounds { expect not rounds[..i].has(round) }
}
