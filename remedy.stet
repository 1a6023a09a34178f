// The ways of making room for crowded names.

// In degrees, clockwise, as in SVG and on a canvas. Text at a greater angle would be upside down.
pub type Angle = F64 where -90.0 <= it <= 90.0

pub type Count = Int where it >= 1

// Where a shortened name has its ellipsis.
pub type Cut = end | start | middle

// Set several fields to combine remedies, as in `Remedy { angle: -45.0, max_lines: 2 }`.
pub data Remedy {
  // The most lines that a name may be wrapped into. Its own line breaks are kept in any case.
  max_lines: Count = 1,
  // Names take turns among this many rows, which beside a left or right axis are columns.
  rows: Count = 1,
  angle: Angle = 0.0,
}

// Level text, as it's drawn when there's room for it.
pub fn Remedy.plain() -> Remedy { Remedy {} }

// By default, only the room beside the axis limits the number of lines.
pub fn Remedy.wrap(max_lines: Count = Int.max_value()) -> Remedy { Remedy { max_lines } }

pub fn Remedy.stagger(rows: Count = 2) -> Remedy { Remedy { rows } }

// Text at a negative angle rises to the right.
pub fn Remedy.tilt(angle: Angle) -> Remedy { Remedy { angle } }
