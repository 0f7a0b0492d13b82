import ./bundle { Bundle, block }

// This balances at the origin.
fn plank() -> Round { Round.lesson(Bundle(block(:white_salt, -140, -140, 14, 14))) }

fn hung(pin: Point) -> Swing { Swing(plank(), pin, Pose.framing(plank().bundle.outline())) }

fn come_to_rest(pin: Point, frame_seconds: F64) -> Pose {
  var swing = hung(pin)
  while not swing.is_at_rest() {
    expect swing.seconds < 10.0
    swing.advance(frame_seconds)
  }

  swing.pose()
}

fn expect_true_hang(pin: Point, frame_seconds: F64) {
  pose = come_to_rest(pin, frame_seconds)
  drop = pose.to_stage(Point {}) - pose.to_stage(pin)
  if pin == Point {} {
    expect pose.angle == 0.0
  } else {
    expect drop.x.is_near(0.0, 0.0001) and drop.y > 0.0
  }

  corners = plank().bundle.outline().corners.map(corner => pose.to_stage(corner))
  expect corners.all(corner => 0.0 < corner.x < 600.0 and 0.0 < corner.y < 600.0)
}

test "it swings until the balance point is straight below the pin" (x: i8, y: i8, is_slow: Bool) {
  expect_true_hang(Point { x, y }, if is_slow { 0.05 } else { 0.007 })
}

test "so it does for every pin within half a square" {
  expect_true_hang(Point { x: each(-10..=10), y: each(-10..=10) }, 0.016)
}

test "a bundle that's pinned exactly below its balance point turns right over" {
  expect come_to_rest(Point { y: each(1, 7, 120) }, 0.016).angle.abs().is_near(pi, 0.0001)
}

test "the heavy side drops first, and swings past the bottom" {
  var swing = hung(Point { x: -80 }), angles = List<F64>()
  for _ in 0..100 {
    swing.advance(0.02)
    angles.push(swing.pose().angle)
  }

  expect angles[5] > 0.0 and angles.any(angle => angle > pi / 2.0 + 0.3)
}

test "the bundle doesn't jump when it's pinned" {
  corner = Point { x: 140, y: -140 }
  before = Pose.framing(plank().bundle.outline()).to_stage(corner)
  expect (hung(Point { x: 50, y: 90 }).pose().to_stage(corner) - before).length() < 0.0001
}
