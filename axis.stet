// The axis that is to be labeled, and the area beside it that its labels may use.

// The side of the plot that the axis is on. Its labels lie further out on that side.
pub type Side = bottom | top | left | right

// Lengths are in any one unit, such as pixels. As on a screen, x grows to the right and y downward.
pub data Axis {
  side: Side = :bottom,
  // Where the labels' area begins, which is a y for a bottom or top axis and otherwise an x.
  origin: F64 = 0.0,
  // The chart's edges along the axis. Labels may use its margins, so include those.
  start: F64,
  end: F64,
  // How far the area reaches outward from `origin`.
  depth: F64,
  // The height of one line of text.
  line_height: F64,
  // The least space between two labels.
  gap: F64 = 4.0,
}

// Within this many line heights of zero, a float's rounding is smaller than `Axis.tolerance`. Much
// further out, it would swallow a label's whole width, and overlaps would go unnoticed.
const max_line_heights = 1e9

pub fn Axis.is_valid(self) -> Bool {
  limit = @line_height * max_line_heights
  1e-9 <= @line_height <= 1e9
    and -limit <= @start <= @end <= limit
    and -limit <= @origin <= limit
    and 0.0 <= @depth <= limit
    and 0.0 <= @gap <= limit
}

// How far an outline may cross a limit. Without this, rounding would refuse labels that fit
// exactly, as rows that are one gap apart always do.
internal fn Axis.tolerance(self) -> F64 { @line_height * 1e-6 }

internal fn Axis.is_horizontal(self) -> Bool { @side is :bottom | :top }

// This is 1 if coordinates grow away from the plot, and otherwise -1.
internal fn Axis.outward(self) -> F64 {
  if @side is :bottom | :right { 1.0 } else { -1.0 }
}

internal fn Axis.height_of(self, line_count: Int) -> F64 { F64(line_count) * @line_height }
