// The ways of making room for crowded names.

// In degrees, clockwise, as in SVG and on a canvas. Text at a greater angle would be upside down.
pub type Angle = F64 where -90.0 <= it <= 90.0

pub data Remedy { angle: Angle = 0.0 }

// Level text, as it's drawn when there's room for it.
pub fn Remedy.plain() -> Remedy { Remedy {} }

// Text at a negative angle rises to the right.
pub fn Remedy.tilt(angle: Angle) -> Remedy { Remedy { angle } }
