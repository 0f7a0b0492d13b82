// Points and rings on a lattice of whole numbers, so that every area and moment is exact.
import json { Json }

// One square of the net is this many lattice units wide.
pub const square = 20

// A place or a step in the plane, with y pointing down.
pub data Point { x: Int = 0, y: Int = 0 }
pub Point is Json

pub fn Point.plus(self, step: Point) -> Point { Point { x: @x + step.x, y: @y + step.y } }
pub fn Point.minus(self, step: Point) -> Point { Point { x: @x - step.x, y: @y - step.y } }
pub fn Point.dot(self, other: Point) -> Int { @x * other.x + @y * other.y }
pub fn Point.cross(self, other: Point) -> Int { @x * other.y - @y * other.x }

pub fn distance_squared(a: Point, b: Point) -> Int {
  claim result >= 0

  (a.x - b.x) * (a.x - b.x) + (a.y - b.y) * (a.y - b.y)
}

// The whole number that's nearest to `amount / parts`.
pub fn nearest_share(amount: Int, parts: Int) -> Int {
  require parts > 0
  claim -parts <= 2 * (amount - result * parts) <= parts

  (2 * amount + parts).floor_div(2 * parts)
}

pub data Edge { from: Point, to: Point }

// This is positive if the point is to the right of someone who walks along the edge.
pub fn Edge.side_of(self, point: Point) -> Int { @to.minus(@from).cross(point.minus(@from)) }

// Twice the area of the triangle between the origin and the edge, with a sign.
fn Edge.sweep(self) -> Int { @from.cross(@to) }

fn Edge.holds(self, point: Point) -> Bool {
  @side_of(point) == 0 and point.minus(@from).dot(point.minus(@to)) <= 0
}

fn Edge.splits(self, other: Edge) -> Bool { @side_of(other.from) * @side_of(other.to) < 0 }

// Whether the edges have any point in common.
pub fn Edge.meets(self, other: Edge) -> Bool {
  (@splits(other) and other.splits(self))
    or @holds(other.from)
    or @holds(other.to)
    or other.holds(@from)
    or other.holds(@to)
}

// A closed line through its corners, which go clockwise on the screen.
pub data Ring { corners: List<Point> }

pub fn Ring.edges(self) -> List<Edge> {
  List.filled_by(@corners.size, i => Edge {
    from: @corners[i],
    to: @corners[(i + 1) % @corners.size],
  })
}

// This is the shoelace formula. It's negative if the corners go the wrong way round.
pub fn Ring.twice_area(self) -> Int { @edges().sum(edge => edge.sweep()) }

// The area times the position of its middle, times six to keep it whole.
pub fn Ring.moment(self) -> Point {
  edges = @edges()
  Point {
    x: edges.sum(edge => (edge.from.x + edge.to.x) * edge.sweep()),
    y: edges.sum(edge => (edge.from.y + edge.to.y) * edge.sweep()),
  }
}

// Where the ring would balance if it were filled evenly. A ring with no area has no middle.
pub fn Ring.middle(self) -> Point? {
  parts = 3 * @twice_area()
  if parts <= 0 { return none }
  moment = @moment()
  Point { x: nearest_share(moment.x, parts), y: nearest_share(moment.y, parts) }
}

pub fn Ring.moved(self, step: Point) -> Ring {
  Ring { corners: @corners.map(corner => corner.plus(step)) }
}

// Whether the point is inside the ring or on its line.
pub fn Ring.contains(self, point: Point) -> Bool {
  edges = @edges()
  crossings = edges.count(edge => {
    is_falling = edge.to.y > point.y
    (edge.from.y > point.y) != is_falling and (edge.side_of(point) > 0) == is_falling
  })

  crossings % 2 == 1 or edges.any(edge => edge.holds(point))
}

// Whether the line never crosses or touches itself.
pub fn Ring.is_simple(self) -> Bool {
  edges = @edges()
  for later in 2..edges.size {
    first = if later == edges.size - 1 { 1 } else { 0 }
    if edges[first..later - 1].any(edge => edge.meets(edges[later])) { return false }
  }

  true
}

pub fn Ring.meets(self, other: Ring) -> Bool {
  others = other.edges()
  @edges().any(edge => others.any(it => it.meets(edge)))
}

// The ring that a rope makes when it's pulled tight around the points.
pub fn rope_around(points: [Point]) -> Ring {
  sorted = points.sorted_by(point => (point.x, point.y))
  Ring { corners: half_rope(sorted) + half_rope(sorted.reversed()) }
}

// One side of Andrew's monotone chain, without the corner that the other side starts from.
fn half_rope(points: [Point]) -> List<Point> {
  var rope = List<Point>()
  for point in points {
    while rope.size >= 2 {
      if Edge { from: rope[rope.size - 2], to: rope[rope.size - 1] }.side_of(point) > 0 { break }
      _ = rope.pop()
    }

    rope.push(point)
  }

  _ = rope.pop()
  rope
}
