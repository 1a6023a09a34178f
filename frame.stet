// The geometry of text at one angle beside an axis.
//
// Labels that share an angle are all upright to someone who tilts their head by that angle. So
// their true outlines can be compared as upright boxes, in coordinates that are turned that way.

import ./axis { Axis }

pub data Point { x: F64, y: F64 }

// Which part of each line is at the anchor. The names are those of SVG's text-anchor.
pub table Align | share_before_anchor: F64 {
  start         | 0.0
  middle        | 0.5
  end           | 1.0
}

// A label's rectangle, with its size before it's turned. The anchor is halfway down it.
pub data Outline { anchor: Point, width: F64, height: F64 }

// An upright rectangle in the turned coordinates.
pub data Bounds { left: F64, right: F64, top: F64, bottom: F64 }

pub fn Bounds.is_clear_of(self, other: Bounds) -> Bool {
  @right <= other.left or other.right <= @left or @bottom <= other.top or other.bottom <= @top
}

// The outer of each pair of sides.
pub fn Bounds.hull_with(self, other: Bounds) -> Bounds {
  Bounds {
    left: min(@left, other.left),
    right: max(@right, other.right),
    top: min(@top, other.top),
    bottom: max(@bottom, other.bottom),
  }
}

// The inner of each pair of sides, which are inside out if the two don't overlap.
pub fn Bounds.core_with(self, other: Bounds) -> Bounds {
  Bounds {
    left: max(@left, other.left),
    right: min(@right, other.right),
    top: max(@top, other.top),
    bottom: min(@bottom, other.bottom),
  }
}

// A direction, by how far one step in it goes along the axis and outward from it.
data Heading { along: F64, outward: F64 }

pub type Frame {
  pub readonly axis: Axis,
  // In degrees, clockwise.
  pub readonly angle: F64,
  cos: F64,
  sin: F64,
  // The way that a line reads, and the way from one line to the next.
  reading: Heading,
  downward: Heading,
}

pub fn Frame.new(axis: Axis, angle: F64) -> Frame {
  // The cosine of a rounded right angle isn't quite 0, and `is_parallel` needs it to be.
  cos = if angle.abs() == 90.0 { 0.0 } else { angle.to_radians().cos() }
  sin = angle.to_radians().sin()
  Frame {
    axis,
    angle,
    cos,
    sin,
    reading: heading(axis, cos, sin),
    downward: heading(axis, -sin, cos),
  }
}

fn heading(axis: Axis, x: F64, y: F64) -> Heading {
  if axis.is_horizontal() {
    Heading { along: x, outward: y * axis.outward() }
  } else {
    Heading { along: y, outward: x * axis.outward() }
  }
}

// Whether the text runs along the axis, as level text does below a plot.
pub fn Frame.is_parallel(self) -> Bool { @reading.outward == 0.0 }

// Whether the text neither runs along the axis nor points straight away from it.
pub fn Frame.is_slanted(self) -> Bool { @cos != 0.0 and @sin != 0.0 }

// Text that runs along the axis is centered on its band. Other text points at it with its near end.
pub fn Frame.align(self) -> Align {
  if @is_parallel() { :middle } else if @reading.outward > 0.0 { :start } else { :end }
}

// How much depth a label of this size takes up.
pub fn Frame.depth_of(self, width: F64, height: F64) -> F64 {
  width * @reading.outward.abs() + height * @downward.outward.abs()
}

// The depth to leave between rows. It's more than the gap for tilted text, which keeps its gap
// along its own sides.
pub fn Frame.row_gap(self) -> F64 { @depth_of(@axis.gap, @axis.gap) }

// Anchors a label at a band's position, with its nearest corner `offset` outward from the origin.
pub fn Frame.outline_at(self, position: F64, offset: F64, width: F64, height: F64) -> Outline {
  across = @axis.origin + @axis.outward() * (offset + @depth_of(0.0, height) / 2.0)
  anchor = if @axis.is_horizontal() {
    Point { x: position, y: across }
  } else {
    Point { x: across, y: position }
  }

  Outline { anchor, width, height }
}

// Whether all four corners are in the labels' area.
pub fn Frame.contains(self, outline: Outline) -> Bool {
  tolerance = @axis.tolerance()
  (first, last) = @extent_along(outline)
  (near, far) = @extent_outward(outline)
  @axis.start - tolerance <= first
    and last <= @axis.end + tolerance
    and -tolerance <= near
    and far <= @axis.depth + tolerance
}

fn Frame.extent_along(self, outline: Outline) -> (F64, F64) {
  position = if @axis.is_horizontal() { outline.anchor.x } else { outline.anchor.y }
  @extent(outline, position, @reading.along, @downward.along)
}

// The distances from the origin to the nearest and furthest corners.
pub fn Frame.extent_outward(self, outline: Outline) -> (F64, F64) {
  across = if @axis.is_horizontal() { outline.anchor.y } else { outline.anchor.x }
  @extent(outline, (across - @axis.origin) * @axis.outward(), @reading.outward, @downward.outward)
}

// The least and greatest value of one coordinate, given its value at the anchor and its change for
// each unit of the outline's width and height.
fn Frame.extent(self, outline: Outline, anchor: F64, by_width: F64, by_height: F64) -> (F64, F64) {
  center = anchor + (0.5 - @align().share_before_anchor) * outline.width * by_width
  radius = (outline.width * by_width.abs() + outline.height * by_height.abs()) / 2.0
  (center - radius, center + radius)
}

// The outline in turned coordinates, with half of the gap around it. So two labels are a gap apart
// if their clearances don't overlap.
pub fn Frame.clearance(self, outline: Outline) -> Bounds {
  Point { x, y } = outline.anchor
  left = x * @cos + y * @sin - outline.width * @align().share_before_anchor
  top = y * @cos - x * @sin - outline.height / 2.0
  margin = (@axis.gap - @axis.tolerance()) / 2.0
  Bounds {
    left: left - margin,
    right: left + outline.width + margin,
    top: top - margin,
    bottom: top + outline.height + margin,
  }
}
