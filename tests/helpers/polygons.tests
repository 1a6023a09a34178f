// Plain geometry on the chart itself, which shares nothing with the package's turned coordinates.
import axislabels { Axis, Label, Point }

pub type Corners = List<Point>

// A rectangle that's centered on the origin, and turned clockwise.
pub fn rectangle(width: F64, height: F64, degrees: F64) -> Corners {
  radius = width.hypot(height) / 2.0
  [(-1.0, -1.0), (1.0, -1.0), (1.0, 1.0), (-1.0, 1.0)].map(((x, y)) => {
    direction = (y * height).atan2(x * width) + degrees.to_radians()
    Point { x: radius * direction.cos(), y: radius * direction.sin() }
  })
}

pub fn moved(corners: Corners, x: F64, y: F64) -> Corners {
  corners.map(corner => Point { x: corner.x + x, y: corner.y + y })
}

// The widest strip that passes between two rectangles, along a side of the first. It's negative if
// they overlap.
pub fn separation(a: Corners, b: Corners) -> F64 {
  // The left side is used because a blank label has a height, but no width.
  down = (a[3].y - a[0].y).atan2(a[3].x - a[0].x)
  var widest = -F64.infinity()
  for quarter in 0..4 {
    direction = down + F64(quarter * 90).to_radians()
    (x, y) = (direction.cos(), direction.sin())
    widest = max(
      widest,
      least(b, corner => corner.x * x + corner.y * y)
        - most(a, corner => corner.x * x + corner.y * y),
    )
  }

  widest
}

pub fn least(corners: Corners, value: fn(Point) -> F64) -> F64 {
  min(min(value(corners[0]), value(corners[1])), min(value(corners[2]), value(corners[3])))
}

pub fn most(corners: Corners, value: fn(Point) -> F64) -> F64 {
  -least(corners, corner => -value(corner))
}

pub fn along(axis: Axis, point: Point) -> F64 {
  if axis.side is :bottom | :top { point.x } else { point.y }
}

pub fn outward(axis: Axis, point: Point) -> F64 {
  match axis.side {
    :bottom => point.y - axis.origin
    :top => axis.origin - point.y
    :left => axis.origin - point.x
    :right => point.x - axis.origin
  }
}

pub fn corners_of(label: Label) -> Corners { copy label.corners()[..] }

// How far out the label's row begins.
pub fn offset_of(axis: Axis, label: Label) -> F64 {
  least(corners_of(label), corner => outward(axis, corner))
}

// README.md allows outlines to be out by a millionth of a line's height.
pub fn slack(axis: Axis) -> F64 { axis.line_height / 1e6 }

pub fn is_inside(axis: Axis, corners: Corners) -> Bool {
  corners.all(
    corner => axis.start - slack(axis) <= along(axis, corner) <= axis.end + slack(axis)
      and -slack(axis) <= outward(axis, corner) <= axis.depth + slack(axis)
  )
}

pub fn are_apart(axis: Axis, a: Corners, b: Corners) -> Bool {
  separation(a, b) >= axis.gap - slack(axis)
}

pub fn is_legible(axis: Axis, outlines: [Corners]) -> Bool {
  for i, outline in outlines {
    if not is_inside(axis, outline) { return false }
    if not outlines[..i].all(other => are_apart(axis, other, outline)) { return false }
  }

  true
}
