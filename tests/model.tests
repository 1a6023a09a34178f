// Compares the package's decisions with a slow search, to show that it never gives up too early.
import axislabels { Axis, Category, Point, Problem, Remedy }
import random
import ./polygons { Corners, along, are_apart, is_legible, least, most, moved, outward, rectangle }
import ./samples { Chart, proportional, random_chart }

// Turns the lines, points their near end at the band, and slides them out to `offset`.
fn outline(axis: Axis, position: F64, lines: [Text], angle: F64, offset: F64) -> Corners {
  width = lines.map(proportional).max() else panic("a label has a line")
  corners = rectangle(width, F64(lines.size) * axis.line_height, angle)
  left_end = Point {
    x: (corners[0].x + corners[3].x) / 2.0,
    y: (corners[0].y + corners[3].y) / 2.0,
  }

  lean = outward(axis, Point { x: 0.0, y: 0.0 }) - outward(axis, left_end)
  pointer = if lean.abs() < 1e-9 { 0.0 } else { lean.sign() * along(axis, left_end) }

  sideways = position - pointer
  out = offset - least(corners, corner => outward(axis, corner))
  match axis.side {
    :bottom => moved(corners, sideways, out)
    :top => moved(corners, sideways, -out)
    :left => moved(corners, -out, sideways)
    :right => moved(corners, out, sideways)
  }
}

fn one_line(axis: Axis, category: Category, angle: F64, offset: F64) -> Corners {
  outline(axis, category.position, [category.name], angle, offset)
}

fn shows_all_unwrapped(chart: Chart, remedy: Remedy) -> Bool {
  var outlines = List<Corners>(), offset = 0.0
  for row in 0..remedy.rows {
    var deepest = offset
    for i in row..chart.categories.size by remedy.rows {
      corners = one_line(chart.axis, chart.categories[i], remedy.angle, offset)
      deepest = max(deepest, most(corners, corner => outward(chart.axis, corner)))
      outlines.push(corners)
    }

    radians = remedy.angle.to_radians()
    offset = deepest + chart.axis.gap * (radians.sin().abs() + radians.cos().abs())
  }

  is_legible(chart.axis, outlines)
}

test "the first remedy that shows every name is the one that's used" (seed: u64) {
  var rng = random.new(seed)
  for _ in 0..20 {
    var chart = random_chart(edit rng, 14)
    for edit remedy in chart.remedies { remedy.max_lines = 1 }

    layout = chart.arranged()
    permitted = [Remedy.plain()] + chart.remedies
    if permitted.first_where(remedy => shows_all_unwrapped(chart, remedy)) is some(remedy) {
      expect layout.remedy == remedy and layout.labels.size == chart.categories.size
    } else if layout.remedy.rows == 1 {
      expect layout.labels.size < chart.categories.size
    }
  }
}

fn every_wrapping(name: Str) -> List<List<Text>> {
  (first, rest) = name.cut(' ')
  others = rest else return [["{name}"]]
  every_wrapping(others)
    .flat_map(lines => [["{first}"] + lines, ["{first} {lines[0]}"] + lines[1..]])
}

// Whether the names after those in `placed` can be wrapped in any way that makes them all fit.
fn can_wrap_rest(chart: Chart, remedy: Remedy, placed: [Corners]) -> Bool {
  category = chart.categories.get(placed.size) else return true
  every_wrapping(category.name).any(lines => {
    extended = placed + [outline(chart.axis, category.position, lines, remedy.angle, 0.0)]
    lines.size <= remedy.max_lines
      and is_legible(chart.axis, extended)
      and can_wrap_rest(chart, remedy, extended)
  })
}

test "level or upright names are skipped only if no way of wrapping them would do" (seed: u64) {
  var rng = random.new(seed)
  for _ in 0..20 {
    remedy = Remedy {
      max_lines: 2 + rng.below(3),
      angle: if rng.below(3) == 0 { -90.0 } else { 0.0 },
    }

    chart = Chart { ..random_chart(edit rng, 6), remedies: [remedy] }
    can_show_all = can_wrap_rest(chart, Remedy.plain(), []) or can_wrap_rest(chart, remedy, [])
    expect (chart.arranged().labels.size == chart.categories.size) == can_show_all
  }
}

// Every set of names that an even stride could show legibly, with the required names. They're in
// order of where the stride starts, and then of its step.
fn legible_selections(chart: Chart, angle: F64) -> List<List<Int>> {
  outlines = chart.categories.map(category => one_line(chart.axis, category, angle, 0.0))
  all = List.filled_by(outlines.size, i => Int(i))
  required = all.filter(i => chart.categories[i].is_required)
  var selections = [required] + List<List<Int>>()
  for first in all {
    for step in first + 1..=all.size {
      selections.push(
        all.filter(
          i => required.has(i)
            or (i % step == first
              and required.all(r => are_apart(chart.axis, outlines[r], outlines[i])))
        )
      )
    }
  }

  selections.filter(selection => is_legible(chart.axis, selection.map(i => outlines[i])))
}

test "no even stride under any angle shows more names" (seed: u64) {
  var rng = random.new(seed)
  for _ in 0..10 {
    var chart = random_chart(edit rng, 16)
    for edit remedy in chart.remedies { remedy = Remedy.tilt(remedy.angle) }
    for edit category in chart.categories { category.is_required = rng.below(12) == 0 }

    permitted = [Remedy.plain()] + chart.remedies
    selections = permitted.flat_map(remedy => legible_selections(chart, remedy.angle))
    if selections.min_by(selection => -selection.size) is some(best) {
      expect chart.arranged().labels.map(label => Int(label.index)) == best
    } else {
      expect chart.arranged() fails Problem.no_room_for_required
    }
  }
}
