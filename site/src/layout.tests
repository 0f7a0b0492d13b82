import random
import ./caravan { CaravanNumber, RoundIndex }
import ./swing { Swing }

// These checks take their sizes from marks.css, and use none of the layout's own geometry.
fn distance_to_line(dot: Dot, from: Dot, to: Dot) -> F64 {
  (way, step) = (to - from, dot - from)
  if way == Dot {} { return step.length() }
  part = (way.x * step.x + way.y * step.y) / (way.x * way.x + way.y * way.y)
  (step - way * part.clamp(0.0, 1.0)).length()
}

// A label's words, from their top left corner to their bottom right.
data Words { low: Dot, high: Dot }

fn words_at(middle: Dot, ems: F64, size: F64) -> Words {
  half = Dot { x: ems, y: 1.2 } * (size / 2.0)
  Words { low: middle - half, high: middle + half }
}

fn Words.distance(self, dot: Dot) -> F64 {
  (dot - Dot { x: dot.x.clamp(@low.x, @high.x), y: dot.y.clamp(@low.y, @high.y) }).length()
}

fn expect_clear(round: Round, pin: Point, pose: Pose, size: F64) {
  layout = Layout(round, pin, pose, size)
  (truth, mark) = (pose.to_stage(round.balance), pose.to_stage(pin))
  bait = round.bait.map(it => pose.to_stage(it.spot))
  var labels: List<Words> = [words_at(truth + layout.truth_label, 5.0, size)]
  expect labels[0].distance(truth) < 45.0
  if bait is some(spot) {
    labels.push(words_at(spot + layout.bait_label, 2.0, size))
    [first, second] = labels else panic("two labels")
    expect first.high.x + 6.0 < second.low.x
      or second.high.x + 6.0 < first.low.x
      or first.high.y + 6.0 < second.low.y
      or second.high.y + 6.0 < first.low.y
    expect second.distance(spot) < 55.0 and labels.all(label => label.distance(spot) > 28.5)

    // Each label is nearer to its own mark than to the other's.
    expect first.distance(truth) - 11.25 < first.distance(spot) - 25.5
    expect second.distance(spot) - 25.5 < second.distance(truth) - 11.25
  }

  for label in labels {
    expect min(label.low.x, label.low.y) > 3.0 and max(label.high.x, label.high.y) < 597.0
    expect label.distance(truth) > 14.25 and label.distance(mark) > 13.25
    for i in 0..=50 {
      expect label.distance(mark + (truth - mark) * (F64(i) / 50.0)) > 6.0
    }
  }

  tags = layout.tags.map(tag => pose.dot_to_stage(tag))
  expect tags.size == round.bundle.pieces.size
  for i, tag in tags {
    expect min(tag.x, tag.y) > 18.0 and max(tag.x, tag.y) < 582.0
    expect (tag - truth).length() > 29.0 and (tag - mark).length() > 28.0
    expect distance_to_line(tag, mark, truth) > 20.0
    expect distance_to_line(tag, pose.place, Dot { x: pose.place.x }) > 19.0
    if bait is some(spot) { expect ((tag - spot).length() - 22.0).abs() > 20.5 }
    expect labels.all(label => label.distance(tag) > 20.0)
    expect tags[..i].all(other => (tag - other).length() > 35.5)

    // A tag is on no other piece, and is either on its own or at the end of a string that shows.
    (spot, own) = (layout.tags[i].rounded(), round.bundle.pieces[i])
    expect round.bundle.pieces.all(piece => piece == own or not piece.outline().contains(spot))
    if is_well_on(own, spot) {
      expect own.outline().contains(spot)
    } else {
      expect 50.0 < (tag - pose.to_stage(own.middle())).length() < 150.0
    }
  }
}

fn expect_clear_both_ways(round: Round, pin: Point, size: F64) {
  for hook in [pin, round.balance] {
    var swing = Swing(round, hook, Pose.framing(round.bundle.outline()))
    swing.settle()
    expect_clear(round, pin, swing.pose(), size)
  }
}

// Pins every bundle on its true point, its bait, each tag, a corner of its rope and at random.
// slow/every_caravan.sh calls this too.
fn check_layouts(first: CaravanNumber, last: CaravanNumber) -> Str {
  for number in first..=last {
    var rng = random.new(number)
    for index in 0..12 {
      round = caravan.deal(number, index)
      corners = round.bundle.outline().corners
      var pins = round.bundle.pieces.map(piece => piece.middle())
        + [round.balance, round.bait?.spot else round.balance, corners[rng.below(corners.size)]]
      for reach in [8, 30, 30, 60, 120] {
        pins.push(round.balance.plus(Point {
          x: rng.between(-reach, reach),
          y: rng.between(-reach, reach),
        }))
      }

      for pin in pins {
        expect_clear_both_ways(round, pin, if rng.chance(0.5) { 15.0 } else { 21.0 })
      }
    }
  }

  "checked"
}

test "every tag and label is clear, and by what it names" (
  number: CaravanNumber,
  index: RoundIndex,
  x: i8,
  y: i8,
  is_small: Bool,
) {
  set_time_limit(120s)
  round = caravan.deal(number, index)
  expect_clear_both_ways(
    round,
    round.balance.plus(Point { x, y }),
    if is_small { 21.0 } else { 15.0 },
  )
}

test "so they are with the pin on a tag, the bait or the rope" {
  set_time_limit(120s)
  expect check_layouts(1, 3) == "checked"
}

test "so they are with a saved pin that's far outside the rope" {
  expect_clear_both_ways(
    caravan.deal(1, 5),
    Point { x: each(-5000, 0, 5000), y: each(-5000, 5000) },
    21.0,
  )
}
