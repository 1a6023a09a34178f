import ./axis { Side }

const usual = Axis { start: 0.0, end: 300.0, depth: 100.0, line_height: 10.0, gap: 0.0 }

fn align_on(side: Side, angle: F64) -> Align { Frame(Axis { ..usual, side }, angle).align() }

test align_on {
  :bottom, 0.0   => :middle
  :bottom, -45.0 => :end
  :bottom, 90.0  => :start
  :top, -45.0    => :start
  :left, 0.0     => :end
  :left, -90.0   => :middle
  :right, 30.0   => :start
}

test "a label's nearest corner is at its offset, on every side and at every angle" {
  frame = Frame(Axis { ..usual, side: each(Side.all), origin: 70.0 }, each(-90.0, -30.0, 0.0, 45.0))
  (near, far) = frame.extent_outward(frame.outline_at(150.0, 7.0, 40.0, 10.0))
  expect near.is_near(7.0, 1e-9)
  expect far.is_near(7.0 + frame.depth_of(40.0, 10.0), 1e-9)
}

test "a tilted label has to stay inside the edge that it leans toward" {
  // At 30 degrees, its far corner is 100 cos 30 + 5 sin 30 = 89.1 from its band.
  leftward = Frame(usual, -30.0)
  expect leftward.contains(leftward.outline_at(89.2, 0.0, 100.0, 10.0))
  expect not leftward.contains(leftward.outline_at(89.0, 0.0, 100.0, 10.0))

  rightward = Frame(usual, 30.0)
  expect rightward.contains(rightward.outline_at(210.8, 0.0, 100.0, 10.0))
  expect not rightward.contains(rightward.outline_at(211.0, 0.0, 100.0, 10.0))
}

test "a label may use all of the depth, and no more" {
  frame = Frame(usual, -90.0)
  expect frame.contains(frame.outline_at(50.0, 0.0, 100.0, 10.0))
  expect not frame.contains(frame.outline_at(50.0, 0.0, 100.001, 10.0))
  expect not frame.contains(frame.outline_at(50.0, -0.001, 20.0, 10.0))
}

fn are_clear(angle: F64, distance: F64, width: F64, gap: F64) -> Bool {
  frame = Frame(Axis { ..usual, gap }, angle)
  first = frame.clearance(frame.outline_at(100.0, 0.0, width, 10.0))
  first.is_clear_of(frame.clearance(frame.outline_at(100.0 + distance, 0.0, width, 10.0)))
}

test are_clear {
  0.0, 44.0, 40.0, 4.0   => true
  0.0, 43.9, 40.0, 4.0   => false
  // Long labels lie side by side, though their upright bounding boxes would overlap.
  -30.0, 20.0, 90.0, 0.0 => true
  -30.0, 19.9, 90.0, 0.0 => false
  -30.0, 27.9, 90.0, 4.0 => false
  // Short ones clear each other end to end, closer together than long ones could be.
  -30.0, 12.0, 10.0, 0.0 => true
  -30.0, 11.0, 10.0, 0.0 => false
}
