// Finds places for the weights' tags and the two labels, where nothing lies over them.
import math { tau }
import ./geometry { Point }
import ./piece { Piece }
import ./pose { Pose, stage_size }
import ./round { Round }
import ./sketch { Dot }

// These sizes are in the stage's units.
pub const tag_radius = 17.0
pub const bait_radius = 22.0

// The room that's left round the pin and the true point, and on each side of a line.
const mark_room = 15.0
const line_room = 5.0

// A small screen can hide this much of the stage's edge.
const margin = 24.0

// A label is drawn this many ems wide, whatever the font. `radius` is that of the mark it names.
pub table Caption | words: Str   | ems: F64 | radius: F64 {
  truth           | "true point" | 5.0      | 11.25
  bait            | "bait"       | 2.0      | 25.5
}

const label_gap = 8.75

// Each tag is a spot on the bundle, and each label is a step on the stage from its mark. So one
// layout serves for a whole swing.
pub data Layout { tags: List<Dot>, truth_label: Dot, bait_label: Dot, label_size: F64 }

// Lays out a bundle that's at rest in this pose.
pub fn Layout.new(round: Round, pin: Point, pose: Pose, label_size: F64) -> Layout {
  (truth, mark) = (pose.to_stage(round.balance), pose.to_stage(pin))
  bait = round.bait.map(it => pose.to_stage(it.spot))
  var taken = [disc(truth, mark_room), disc(mark, mark_room), rope_above(pose.place)]
    + line(mark, truth)
    + (bait.map(spot => ring(spot)) else [])

  // The labels go first, since they have to be right beside their marks. They'd rather not push a
  // tag aside or come near the pin, and they'd rather face away from each other.
  crowded = round.bundle.pieces.map(piece => tag_at(pose.to_stage(piece.middle())))
    + [disc(mark, 2.0 * mark_room)]
  bait_mark = bait.map(spot => disc(spot, Caption.bait.radius))
  truth_label = place_label(:truth, label_size, truth, bait_mark, crowded, edit taken)
  bait_label = if bait is some(spot) {
    place_label(:bait, label_size, spot, disc(truth, Caption.truth.radius), crowded, edit taken)
  } else {
    Dot {}
  }

  tags = place_tags(round.bundle.pieces, pose, edit taken)
  Layout { tags, truth_label, bait_label, label_size }
}

// The layout that's this part of the way to another.
pub fn Layout.toward(self, other: Layout, part: F64) -> Layout {
  Layout {
    tags: List.filled_by(@tags.size, i => @tags[i] + (other.tags[i] - @tags[i]) * part),
    truth_label: @truth_label + (other.truth_label - @truth_label) * part,
    bait_label: @bait_label + (other.bait_label - @bait_label) * part,
    label_size: other.label_size,
  }
}

// Room that something takes up: a box that goes `reach` each way from its middle, and all that's
// within `radius` of that.
data Blot { middle: Dot, reach: Dot = Dot {}, radius: F64 }

// This is negative if the two overlap.
fn Blot.gap(self, other: Blot) -> F64 {
  between = Dot {
    x: max(0.0, (@middle.x - other.middle.x).abs() - @reach.x - other.reach.x),
    y: max(0.0, (@middle.y - other.middle.y).abs() - @reach.y - other.reach.y),
  }

  between.length() - @radius - other.radius
}

fn Blot.is_free(self, taken: [Blot]) -> Bool {
  room = stage_size / 2.0 - margin - @radius
  (@middle.x - stage_size / 2.0).abs() + @reach.x <= room
    and (@middle.y - stage_size / 2.0).abs() + @reach.y <= room
    and taken.all(other => @gap(other) >= 0.0)
}

fn disc(middle: Dot, radius: F64) -> Blot { Blot { middle, radius } }

fn tag_at(middle: Dot) -> Blot { disc(middle, tag_radius + 1.0) }

fn rope_above(end: Dot) -> Blot {
  Blot { middle: Dot { x: end.x }, reach: Dot { y: end.y }, radius: line_room }
}

fn line(from: Dot, to: Dot) -> List<Blot> {
  steps = ((to - from).length() / line_room).ceil().to_int_clamped()
  List.filled_by(steps, i => disc(from + (to - from) * (F64(i) / F64(steps)), line_room))
}

// It's no thicker than it's drawn, so that a tag still fits inside.
fn ring(middle: Dot) -> List<Blot> { compass.map(way => disc(middle + way * bait_radius, 3.75)) }

// Steps of length 1, in order of how far they turn from straight right.
const compass: List<Dot> = List
  .filled_by(32, i => Dot { x: 1.0 }.turned(tau * F64(i) / 32.0))
  .sorted_by(way => (-1000.0 * way.x).to_int_clamped())

// A search goes outward by strides, as far as the stage is wide.
const stride = 4.0
const most_strides = 150

// A string of fewer strides would be hidden by its tag and whatever pushed that aside.
const shortest_string = 14

// Returns the step from the mark to the label's middle. `rival` is the other label's mark, which
// has to be farther away than its own.
fn place_label(
  caption: Caption,
  size: F64,
  mark: Dot,
  rival: Blot?,
  crowded: [Blot],
  edit taken: List<Blot>,
) -> Dot {
  own = disc(mark, caption.radius)
  reach = Dot { x: caption.ems * size / 2.0, y: 0.6 * size }
  facing = if rival is some(other) and other.middle.x > mark.x { -1.0 } else { 1.0 }
  var best: Blot? = none, least_cost = Int.max_value()
  for strides in 0..most_strides {
    if least_cost <= strides { break }
    for turn in compass {
      way = Dot { x: facing * turn.x, y: turn.y }
      near_edge = mark + way * (caption.radius + label_gap + stride * F64(strides))
      label = Blot { middle: near_edge + lean(reach, way), reach, radius: 4.0 }
      if not label.is_free(taken) { continue }
      if rival is some(other) and label.gap(other) < label.gap(own) + stride { continue }
      cost = strides + 2 * crowded.count(it => label.gap(it) < 0.0)
      if cost < least_cost { (best, least_cost) = (label, cost) }
    }
  }

  found = best else panic("the stage has no room for a label")
  taken.push(found)
  found.middle - mark
}

// The step from a spot on a box's edge to its middle, if the box lies this way from the spot.
fn lean(reach: Dot, way: Dot) -> Dot {
  Dot { x: reach.x * (2.0 * way.x).clamp(-1.0, 1.0), y: reach.y * (2.0 * way.y).clamp(-1.0, 1.0) }
}

// Whether a tag here is plainly this piece's. Any other is tied to the piece's middle by a string.
pub fn is_well_on(piece: Piece, spot: Point) -> Bool {
  outline = piece.outline()
  [Point { x: 5 }, Point { x: -5 }, Point { y: 5 }, Point { y: -5 }].all(
    step => outline.contains(spot.plus(step))
  )
}

// Small pieces go first, since they have the least room. No later tag comes between one and its
// piece's middle.
fn place_tags(pieces: [Piece], pose: Pose, edit taken: List<Blot>) -> List<Dot> {
  var tags = List.filled(pieces.size, Dot {})
  for i in List.filled_by(pieces.size, i => i).sorted_by(i => pieces[i].shape.outer_squares) {
    home = pose.to_stage(pieces[i].middle())
    spot = nearest_spot(home, 0, pose, taken, it => is_well_on(pieces[i], it))
      else nearest_spot(
        home,
        shortest_string,
        pose,
        taken,
        it => not pieces.any(piece => piece.outline().contains(it)),
      )
      else panic("the stage has no room for a tag")
    tags[i] = Dot.of(spot)
    taken.push(tag_at(pose.to_stage(spot)))
    taken.extend(line(home, pose.to_stage(spot)))
  }

  tags
}

// The nearest spot that suits and has room for a tag, at least this many strides from `home`.
fn nearest_spot(
  home: Dot,
  fewest_strides: Int,
  pose: Pose,
  taken: [Blot],
  suits: fn(Point) -> Bool,
) -> Point? {
  for strides in fewest_strides..most_strides {
    for way in compass {
      spot = pose.to_bundle(home + way * (stride * F64(strides)))
      if tag_at(pose.to_stage(spot)).is_free(taken) and suits(spot) { return spot }
    }
  }

  none
}
