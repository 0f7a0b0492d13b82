import ./geometry { box }

test "a framed outline is centered, and fills the stage up to its margin" {
  pose = Pose.framing(box(100, 0, 1064, 200))
  expect pose.to_stage(Point { x: 100, y: 0 }) == Dot { x: 34.0, y: 250.0 }
  expect pose.to_stage(Point { x: 1164, y: 200 }) == Dot { x: 566.0, y: 350.0 }
}

test "a point that's put on the stage can be found again" (x: i8, y: i8, turn: i8) {
  pose = Pose.framing(box(-50, -80, 400, 300), anchor: Dot { x: 9.0 }, angle: F64(turn) / 10.0)
  expect pose.to_bundle(pose.to_stage(Point { x, y })) == Point { x, y }
}
