// A slow model of where a name can stand and how it can be wrapped. It shares no code with the
// package.
import axislabels { Axis, Category, Point, Remedy }
import ./polygons { Corners, along, is_legible, least, most, moved, outward, rectangle, slack }
import ./samples { most_lines, own_lines, proportional }

pub fn width_of(lines: [Text]) -> F64 {
  lines.map(proportional).max() else panic("a label has a line")
}

// Turns the lines, points their near end at the band, and slides them out to `offset`.
pub fn outline(axis: Axis, position: F64, lines: [Text], angle: F64, offset: F64) -> Corners {
  corners = rectangle(width_of(lines), F64(lines.size) * axis.line_height, angle)
  left_end = Point {
    x: (corners[0].x + corners[3].x) / 2.0,
    y: (corners[0].y + corners[3].y) / 2.0,
  }

  lean = outward(axis, Point { x: 0.0, y: 0.0 }) - outward(axis, left_end)
  pointer = if lean.abs() < 1e-9 { 0.0 } else { lean.sign() * along(axis, left_end) }

  sideways = position - pointer
  out = offset - least(corners, corner => outward(axis, corner))
  match axis.side {
    :bottom => moved(corners, sideways, out)
    :top => moved(corners, sideways, -out)
    :left => moved(corners, -out, sideways)
    :right => moved(corners, out, sideways)
  }
}

pub fn unwrapped(axis: Axis, category: Category, angle: F64, offset: F64) -> Corners {
  outline(axis, category.position, own_lines(category.name), angle, offset)
}

pub fn row_gap(axis: Axis, remedy: Remedy) -> F64 {
  radians = remedy.angle.to_radians()
  axis.gap * (radians.sin().abs() + radians.cos().abs())
}

pub fn every_wrapping(name: Str) -> List<List<Text>> {
  if name.cut('\n') is (above, some(below)) {
    return every_wrapping(above)
      .flat_map(upper => every_wrapping(below).map(lower => upper + lower))
  }

  // The only hyphen in these names is the mark of a cut, which has no space beside it.
  if name.cut('-') is (front, some(back)) and not front.is_empty() and not back.is_empty() {
    return every_wrapping("{front}-").flat_map(upper => every_wrapping(back).flat_map(lower => {
      last = upper.size - 1
      [upper + lower, upper[..last] + [upper[last] + lower[0]] + lower[1..]]
    }))
  }

  (first, rest) = name.cut(' ')
  others = rest else return [["{name}"]]
  every_wrapping(others)
    .flat_map(lines => [["{first}"] + lines, ["{first} {lines[0]}"] + lines[1..]])
}

// This leaves out a wrapping if another is as narrow in fewer lines, or narrower in as many.
pub fn sensible_wrappings(name: Str, remedy: Remedy) -> List<List<Text>> {
  all = every_wrapping(name).filter(lines => lines.size <= most_lines(name, remedy))
  all.filter(lines => all.all(other => {
    (own, theirs) = (width_of(lines), width_of(other))
    other.size > lines.size or theirs > own or (theirs == own and other.size == lines.size)
  }))
}

// Each row's outlines are at the axis, so this stacks them to see if they fit.
pub fn rows_fit(axis: Axis, remedy: Remedy, rows: [List<Corners>]) -> Bool {
  depths = rows.filter_map(row => row.map(label => most(label, at => outward(axis, at))).max())
  rows.all(row => is_legible(axis, row))
    and depths.sum() + F64(depths.size - 1) * row_gap(axis, remedy) <= axis.depth + slack(axis)
}

// A name's band, and each of the ways that it may be written.
pub data Candidate { position: F64, blocks: List<List<Text>> }

pub type Seating = in_turn | in_any_row

// Whether the names can all be written in some way that fits in the remedy's rows.
pub fn can_seat(axis: Axis, remedy: Remedy, names: [Candidate], seating: Seating) -> Bool {
  can_seat_rest(axis, remedy, names, seating, List.filled(remedy.rows, List<Corners>()))
}

// The same, for the names after those that are in `rows`.
fn can_seat_rest(
  axis: Axis,
  remedy: Remedy,
  names: [Candidate],
  seating: Seating,
  rows: [List<Corners>],
) -> Bool {
  count = rows.sum(row => row.size)
  name = names.get(count) else return true
  for lines in name.blocks {
    for row in 0..rows.size {
      if seating == :in_turn and row != count % rows.size { continue }

      var extended = copy rows
      extended[row].push(outline(axis, name.position, lines, remedy.angle, 0.0))
      if rows_fit(axis, remedy, extended)
          and can_seat_rest(axis, remedy, names, seating, extended) {
        return true
      }

      // The other empty rows would do no better.
      if rows[row].is_empty() { break }
    }
  }

  false
}
