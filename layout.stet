// What the caller gets back.

import ./frame { Align, Point }
import ./remedy { Count, Remedy }

pub data Layout {
  // In order along the axis.
  labels: List<Label>,
  remedy: Remedy,
  // How far the labels reach outward from the axis's origin.
  depth: F64,
  // The names that are shown are the required ones, and those of this stride that aren't in their
  // way. It's none if no stride had room to add a name.
  stride: Stride?,
}

// Picks every `step`th name along the axis, after skipping `first` of them.
pub data Stride { first: Size, step: Count } where first < step

// To draw one, move to the anchor, turn by the angle, and write each line at its `line_offset`.
pub data Label {
  // The category's index in the list that was passed in.
  index: Size,
  lines: List<Text>,
  // This is halfway down the lines, at their start, middle or end, as `align` says.
  anchor: Point,
  align: Align,
  // In degrees, clockwise.
  angle: F64,
  // The size of the lines together, before they're turned.
  width: F64,
  height: F64,
  // Whether part of the name is cut out, whatever the mark. If so, offer all of it in a tooltip.
  is_shortened: Bool = false,
}

// How far the middle of a line is below the anchor, before the label is turned.
pub fn Label.line_offset(self, line: Int) -> F64 {
  require 0 <= line < @lines.size

  @height * ((F64(line) + 0.5) / F64(@lines.size) - 0.5)
}

// The label's outline on the chart, clockwise from the top left of its text.
pub fn Label.corners(self) -> [Point; 4] {
  left = -@width * @align.share_before_anchor
  right = left + @width
  bottom = @height / 2.0
  [@turned(left, -bottom), @turned(right, -bottom), @turned(right, bottom), @turned(left, bottom)]
}

fn Label.turned(self, x: F64, y: F64) -> Point {
  cos = @angle.to_radians().cos()
  sin = @angle.to_radians().sin()
  Point { x: @anchor.x + x * cos - y * sin, y: @anchor.y + x * sin + y * cos }
}
