pub fn ring(corners: [(Int, Int)]) -> Ring {
  Ring { corners: corners.map(((x, y)) => Point { x, y }) }
}

pub fn box(left: Int, top: Int, width: Int, height: Int) -> Ring {
  ring([(left, top), (left + width, top), (left + width, top + height), (left, top + height)])
}

fn elbow() -> Ring {
  ring([(0, 0), (20, 0), (20, 40), (60, 40), (60, 60), (0, 60)])
}

test "a triangle's middle is a third of the way up" {
  triangle = ring([(0, 0), (90, 60), (0, 60)])
  expect triangle.twice_area() == 90 * 60
  expect triangle.middle() == Point { x: 30, y: 40 }
}

test "an elbow's middle is outside it" {
  // Its five squares have their middles at x = 10, 10, 10, 30, 50 and y = 10, 30, 50, 50, 50.
  expect elbow().middle() == Point { x: 22, y: 38 }
  expect not elbow().contains(Point { x: 22, y: 38 })
}

test "a ring contains its inside, its edges and its corners" {
  (x, y) = (each(-1, 0, 10, 20, 21, 60, 61), each(-1, 0, 39, 40, 50, 60, 61))
  is_in_upright = 0 <= x <= 20 and 0 <= y <= 60
  is_in_foot = 0 <= x <= 60 and 40 <= y <= 60
  expect elbow().contains(Point { x, y }) == (is_in_upright or is_in_foot)
}

test "a ring that crosses or touches itself isn't simple" {
  expect elbow().is_simple()
  expect not ring([(0, 0), (20, 20), (20, 0), (0, 20)]).is_simple()
  expect not ring([(0, 0), (40, 0), (40, 40), (20, 0), (0, 40)]).is_simple()
}

test "rings meet if their lines cross or touch" {
  expect box(0, 0, 20, 20).meets(box(10, 10, 20, 20))
  expect box(0, 0, 20, 20).meets(box(20, 20, 20, 20))
  expect not box(0, 0, 20, 20).meets(box(21, 0, 20, 20))
  expect not box(0, 0, 20, 20).meets(box(5, 5, 5, 5))
}

test "a rope goes straight past a notch" {
  expect rope_around(elbow().corners) == ring([(0, 0), (20, 0), (60, 40), (60, 60), (0, 60)])
  expect rope_around([]).middle() is none
}

test "a rope goes through some of the points and leaves none outside" (pairs: List<(i8, i8)>) {
  points = pairs.map(((x, y)) => Point { x, y })
  rope = rope_around(points)
  expect rope.corners.all(corner => points.has(corner))
  expect rope.edges().all(edge => points.all(point => edge.side_of(point) >= 0))
}
