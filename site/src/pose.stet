// Where a bundle is drawn on the stage.
import ./geometry { Point, Ring }
import ./sketch { Dot }

// The stage is a square of this size, with the origin at its top left corner.
pub const stage_size = 600.0

const margin = 34.0
const most_zoom = 1.9

// The bundle's `anchor` is drawn at `place` on the stage, and the bundle is turned about it.
pub data Pose { anchor: Dot, place: Dot, zoom: F64, angle: F64 }

// The pose that shows all of the outline, at this angle, in the middle of the stage.
pub fn Pose.framing(outline: Ring, anchor: Dot = Dot {}, angle: F64 = 0.0) -> Pose {
  corners = outline.corners.map(corner => (Dot.of(corner) - anchor).turned(angle))
  var low = corners[0], high = corners[0]
  for corner in corners {
    low = Dot { x: min(low.x, corner.x), y: min(low.y, corner.y) }
    high = Dot { x: max(high.x, corner.x), y: max(high.y, corner.y) }
  }

  zoom = min(most_zoom, (stage_size - 2.0 * margin) / max(high.x - low.x, high.y - low.y))
  middle = Dot { x: stage_size, y: stage_size } / 2.0
  Pose { anchor, place: middle - (low + high) * (zoom / 2.0), zoom, angle }
}

pub fn Pose.to_stage(self, point: Point) -> Dot { @dot_to_stage(Dot.of(point)) }

pub fn Pose.dot_to_stage(self, dot: Dot) -> Dot { @place + (dot - @anchor).turned(@angle) * @zoom }

pub fn Pose.to_bundle(self, dot: Dot) -> Point {
  (@anchor + (dot - @place).turned(-@angle) / @zoom).rounded()
}

// `to_stage`, as an SVG transform.
pub fn Pose.transform(self) -> Text {
  "translate({@place.x} {@place.y}) scale({@zoom}) rotate({@angle.to_degrees()}) "
    + "translate({0.0 - @anchor.x} {0.0 - @anchor.y})"
}
