// Compares the package's decisions with a slow search, to show that it never gives up too early.
import axislabels { Axis, Category, Layout, Point, Problem, Remedy, Stride }
import random
import ./helpers/polygons {
  Corners, along, are_apart, is_legible, least, most, moved, outward, rectangle, slack,
}
import ./helpers/samples {
  Chart, crowded_chart, most_lines, own_lines, proportional, random_angle, random_chart,
  sparse_chart,
}

pub fn width_of(lines: [Text]) -> F64 {
  lines.map(proportional).max() else panic("a label has a line")
}

// Turns the lines, points their near end at the band, and slides them out to `offset`.
pub fn outline(axis: Axis, position: F64, lines: [Text], angle: F64, offset: F64) -> Corners {
  corners = rectangle(width_of(lines), F64(lines.size) * axis.line_height, angle)
  left_end = Point {
    x: (corners[0].x + corners[3].x) / 2.0,
    y: (corners[0].y + corners[3].y) / 2.0,
  }

  lean = outward(axis, Point { x: 0.0, y: 0.0 }) - outward(axis, left_end)
  pointer = if lean.abs() < 1e-9 { 0.0 } else { lean.sign() * along(axis, left_end) }

  sideways = position - pointer
  out = offset - least(corners, corner => outward(axis, corner))
  match axis.side {
    :bottom => moved(corners, sideways, out)
    :top => moved(corners, sideways, -out)
    :left => moved(corners, -out, sideways)
    :right => moved(corners, out, sideways)
  }
}

fn unwrapped(axis: Axis, category: Category, angle: F64, offset: F64) -> Corners {
  outline(axis, category.position, own_lines(category.name), angle, offset)
}

pub fn row_gap(axis: Axis, remedy: Remedy) -> F64 {
  radians = remedy.angle.to_radians()
  axis.gap * (radians.sin().abs() + radians.cos().abs())
}

fn shows_all_unwrapped(chart: Chart, remedy: Remedy) -> Bool {
  var outlines = List<Corners>(), offset = 0.0
  for row in 0..remedy.rows {
    var deepest = offset
    for i in row..chart.categories.size by remedy.rows {
      corners = unwrapped(chart.axis, chart.categories[i], remedy.angle, offset)
      deepest = max(deepest, most(corners, corner => outward(chart.axis, corner)))
      outlines.push(corners)
    }

    offset = deepest + row_gap(chart.axis, remedy)
  }

  is_legible(chart.axis, outlines)
}

// The searches here only try rows that lie one beyond another. So an earlier remedy with rows may
// show every name too, and rules.tests checks that it's used just when it does.
fn check_all_shown_by(first: Remedy, chart: Chart, layout: Layout) {
  permitted = [Remedy.plain()] + chart.remedies
  earlier = permitted[..permitted.find(first) else panic("it's a permitted remedy")]
  expect layout.labels.size == chart.categories.size
  expect layout.remedy == first or (layout.remedy.rows > 1 and earlier.has(layout.remedy))
}

test "the first remedy that shows every name is the one that's used" (seed: u64) {
  var rng = random.new(seed)
  for _ in 0..20 {
    var chart = random_chart(edit rng, 14)
    for edit remedy in chart.remedies { remedy.max_lines = 1 }

    layout = chart.arranged()
    permitted = [Remedy.plain()] + chart.remedies
    if permitted.first_where(remedy => shows_all_unwrapped(chart, remedy)) is some(remedy) {
      check_all_shown_by(remedy, chart, layout)
    } else if layout.remedy.rows == 1 {
      expect layout.labels.size < chart.categories.size
    }
  }
}

fn every_wrapping(name: Str) -> List<List<Text>> {
  if name.cut('\n') is (above, some(below)) {
    return every_wrapping(above)
      .flat_map(upper => every_wrapping(below).map(lower => upper + lower))
  }

  // The only hyphen in these names is the mark of a cut, which has no space beside it.
  if name.cut('-') is (front, some(back)) and not front.is_empty() and not back.is_empty() {
    return every_wrapping("{front}-").flat_map(upper => every_wrapping(back).flat_map(lower => {
      last = upper.size - 1
      [upper + lower, upper[..last] + [upper[last] + lower[0]] + lower[1..]]
    }))
  }

  (first, rest) = name.cut(' ')
  others = rest else return [["{name}"]]
  every_wrapping(others)
    .flat_map(lines => [["{first}"] + lines, ["{first} {lines[0]}"] + lines[1..]])
}

// Whether the names after those in `placed` can be wrapped in any way that makes them all fit.
fn can_wrap_rest(chart: Chart, remedy: Remedy, placed: [Corners]) -> Bool {
  category = chart.categories.get(placed.size) else return true
  every_wrapping(category.name).any(lines => {
    extended = placed + [outline(chart.axis, category.position, lines, remedy.angle, 0.0)]
    lines.size <= most_lines(category.name, remedy)
      and is_legible(chart.axis, extended)
      and can_wrap_rest(chart, remedy, extended)
  })
}

test "level or upright names are skipped only if no way of wrapping them would do" (seed: u64) {
  var rng = random.new(seed)
  for _ in 0..20 {
    remedy = Remedy {
      max_lines: 2 + rng.below(3),
      angle: if rng.below(3) == 0 { -90.0 } else { 0.0 },
    }

    chart = Chart { ..random_chart(edit rng, 6), remedies: [remedy] }
    can_wrap = can_wrap_rest(chart, Remedy.plain(), []) or can_wrap_rest(chart, remedy, [])
    expect (chart.arranged().labels.size == chart.categories.size) == can_wrap
  }
}

test "no level name has more lines than its neighbors force on it" (seed: u64) {
  var rng = random.new(seed)
  for _ in 0..20 {
    var chart = Chart { ..crowded_chart(edit rng, 7), remedies: [Remedy.wrap()] }
    chart.axis.side = :bottom
    check_no_needless_lines(chart)
  }
}

test "no level name in a row has more lines than its neighbors force on it" (seed: u64) {
  var rng = random.new(seed)
  for _ in 0..20 {
    remedy = Remedy { rows: 2 + rng.below(2), max_lines: 3 }
    var chart = Chart { ..crowded_chart(edit rng, 12), remedies: [remedy] }
    chart.axis.side = :bottom
    for edit category in chart.categories {
      // These may be deeper than their row.
      if rng.below(4) == 0 { category.name = category.name.replace(" ", "\n") }
    }

    check_no_needless_lines(chart)
  }
}

fn check_no_needless_lines(chart: Chart) {
  labels = chart.arranged().labels
  for label in labels {
    others = labels.filter(other => other.index != label.index)
    offset = least(copy label.corners()[..], corner => outward(chart.axis, corner))
    for lines in every_wrapping(chart.categories[label.index].name) {
      corners = outline(chart.axis, label.anchor.x, lines, 0.0, offset)
      has_room = is_legible(chart.axis, others.map(other => copy other.corners()[..]) + [corners])
        and others.all(
          other => width_of(lines) + chart.axis.gap <= (other.anchor.x - label.anchor.x).abs()
        )
      if has_room { expect lines.size >= label.lines.size }
    }
  }
}

// This leaves out a wrapping if another is as narrow in fewer lines, or narrower in as many.
pub fn sensible_wrappings(name: Str, remedy: Remedy) -> List<List<Text>> {
  all = every_wrapping(name).filter(lines => lines.size <= most_lines(name, remedy))
  all.filter(lines => all.all(other => {
    (own, theirs) = (width_of(lines), width_of(other))
    other.size > lines.size or theirs > own or (theirs == own and other.size == lines.size)
  }))
}

// Each row's outlines are at the axis, so this stacks them to see if they fit.
pub fn rows_fit(axis: Axis, remedy: Remedy, rows: [List<Corners>]) -> Bool {
  depths = rows.filter_map(row => row.map(label => most(label, at => outward(axis, at))).max())
  rows.all(row => is_legible(axis, row))
    and depths.sum() + F64(depths.size - 1) * row_gap(axis, remedy) <= axis.depth + slack(axis)
}

// Whether the names after those in `rows` can be wrapped so that all fit, as they take turns.
fn can_fill_rows(chart: Chart, remedy: Remedy, rows: [List<Corners>]) -> Bool {
  count = rows.sum(row => row.size)
  category = chart.categories.get(count) else return true
  sensible_wrappings(category.name, remedy).any(lines => {
    var extended = copy rows
    extended[count % rows.size].push(
      outline(chart.axis, category.position, lines, remedy.angle, 0.0)
    )
    rows_fit(chart.axis, remedy, extended) and can_fill_rows(chart, remedy, extended)
  })
}

fn can_show_all(chart: Chart, remedy: Remedy) -> Bool {
  can_fill_rows(chart, remedy, List.filled(remedy.rows, List<Corners>()))
}

test "a remedy that wraps in rows or at a tilt is only passed over if it can't work" (seed: u64) {
  var rng = random.new(seed)
  for _ in 0..20 {
    var chart = crowded_chart(edit rng, 7)
    remedy = chart.remedies[0]
    chart.remedies.push(Remedy.tilt(-90.0))

    layout = chart.arranged()
    permitted = [Remedy.plain()] + chart.remedies
    if permitted.first_where(tried => can_show_all(chart, tried)) is some(first) {
      check_all_shown_by(first, chart, layout)
    } else if remedy.rows == 1 {
      expect layout.labels.size < chart.categories.size
    }
  }
}

// Whether the names after those in `rows` can be wrapped so that all fit, each in any row.
fn can_seat(axis: Axis, remedy: Remedy, names: [Category], rows: [List<Corners>]) -> Bool {
  category = names.get(rows.sum(row => row.size)) else return true
  for lines in sensible_wrappings(category.name, remedy) {
    for row in 0..rows.size {
      var extended = copy rows
      extended[row].push(outline(axis, category.position, lines, remedy.angle, 0.0))
      if rows_fit(axis, remedy, extended) and can_seat(axis, remedy, names, extended) {
        return true
      }

      // The other empty rows would do no better.
      if rows[row].is_empty() { break }
    }
  }

  false
}

test "required names are only refused if no rows and no wrapping would hold them" (seed: u64) {
  var rng = random.new(seed)
  for _ in 0..20 {
    var chart = crowded_chart(edit rng, 8)
    for edit category in chart.categories { category.is_required = rng.below(3) > 0 }

    required = chart.categories.filter(category => category.is_required)
    has_room = ([Remedy.plain()] + chart.remedies).any(
      remedy => can_seat(chart.axis, remedy, required, List.filled(remedy.rows, List<Corners>()))
    )
    if has_room {
      shown = chart.arranged().labels.count(label => chart.categories[label.index].is_required)
      expect shown == required.size
    } else if chart.remedies[0].rows == 1 {
      expect chart.arranged() fails Problem.no_room_for_required
    }
  }
}

data Placed { index: Int, row: Int, corners: Corners }

fn all_legible(axis: Axis, shown: [Placed]) -> Bool {
  is_legible(axis, shown.map(label => label.corners))
}

// Where the rows begin if they share the depth equally.
fn equal_rows(chart: Chart, remedy: Remedy) -> List<F64> {
  rows = min(remedy.rows, max(chart.categories.size, 1))
  List.filled_by(
    rows,
    row => F64(row) * (chart.axis.depth + row_gap(chart.axis, remedy)) / F64(rows),
  )
}

// Where they begin if each is a gap beyond these names of the row before.
fn closed_rows(chart: Chart, remedy: Remedy, shown: [Placed]) -> List<F64> {
  var offsets: List<F64> = [0.0]
  for row in 0..equal_rows(chart, remedy).size - 1 {
    ends = shown
      .filter(label => label.row == row)
      .map(label => in_row(chart, remedy, offsets, label.index, row).corners)
      .map(corners => most(corners, at => outward(chart.axis, at)) + row_gap(chart.axis, remedy))
    offsets.push(ends.max() else offsets[row])
  }

  offsets
}

// An unwrapped name, in the row whose turn it is.
fn in_row(chart: Chart, remedy: Remedy, offsets: [F64], index: Int, turn: Int) -> Placed {
  row = turn % offsets.size
  corners = unwrapped(chart.axis, chart.categories[index], remedy.angle, offsets[row])
  Placed { index, row, corners }
}

// Each required name in the nearest row that has room for it, or none if one has no such row. If
// it's among `turns`, it comes no nearer than it is there.
fn required_in_rows(
  chart: Chart,
  remedy: Remedy,
  offsets: [F64],
  turns: [Placed],
) -> List<Placed>? {
  var shown = List<Placed>()
  for index, category in chart.categories {
    if not category.is_required { continue }

    in_each_row = List.filled_by(offsets.size, row => in_row(chart, remedy, offsets, index, row))
    nearest = turns.first_where(label => label.index == index)?.row else 0
    shown.push(
      try in_each_row[nearest..].first_where(label => all_legible(chart.axis, shown + [label]))
    )
  }

  shown
}

// Every set of names that an even stride could show legibly, with the required names. They're in
// order of where the stride starts, and then of its step. The required names alone come last.
fn legible_selections(
  chart: Chart,
  remedy: Remedy,
  offsets: [F64],
  turns: [Placed],
) -> List<List<Placed>> {
  required = required_in_rows(chart, remedy, offsets, turns) else return []
  count = chart.categories.size
  var selections = List<List<Placed>>()
  for first in 0..count {
    for step in first + 1..=count {
      var shown = copy required, turn = 0
      for index in first..count by step {
        label = in_row(chart, remedy, offsets, index, turn)
        is_clear = required.all(other => are_apart(chart.axis, other.corners, label.corners))
        if is_clear and not chart.categories[index].is_required { shown.push(label) }
        turn += 1
      }

      if shown.size > required.size { selections.push(shown) }
    }
  }

  selections.filter(shown => all_legible(chart.axis, shown)) + [required]
}

// The first that shows every name, or else the first that shows the most with text.
fn best_of(chart: Chart, selections: [List<Placed>]) -> List<Placed>? {
  if selections.first_where(shown => shown.size == chart.categories.size) is some(all) {
    return all
  }

  try selections.min_by(shown => -shown.count(label => chart.categories[label.index].name != ""))
}

// Required names are tried in the nearest rows, and then in those that they'd have if they were
// optional. Each way has a second try, in the rows that the best of the first would close up to.
fn selections_tried(chart: Chart, remedy: Remedy) -> List<List<Placed>> {
  offsets = equal_rows(chart, remedy)
  var optional = copy chart
  for edit category in optional.categories { category.is_required = false }
  free = legible_selections(optional, remedy, offsets, [])
  if optional == chart { return free }

  var tried = List<List<Placed>>()
  for turns in [List<Placed>(), best_of(chart, free) else panic("showing no names is legible")] {
    selections = legible_selections(chart, remedy, offsets, turns)
    best = best_of(chart, selections) else continue
    tried += selections + legible_selections(chart, remedy, closed_rows(chart, remedy, best), turns)
  }

  tried
}

fn most_names_by_any_stride(chart: Chart) -> List<Int>? {
  permitted = [Remedy.plain()] + chart.remedies
  selections = permitted.flat_map(remedy => selections_tried(chart, remedy))
  (try best_of(chart, selections)).map(label => label.index).sorted()
}

test "no even stride under any angle shows more names" (seed: u64) {
  var rng = random.new(seed)
  for _ in 0..10 {
    var chart = random_chart(edit rng, 16)
    for edit remedy in chart.remedies { remedy = Remedy.tilt(remedy.angle) }
    for edit category in chart.categories { category.is_required = rng.below(12) == 0 }

    if most_names_by_any_stride(chart) is some(best) {
      expect chart.arranged().labels.map(label => Int(label.index)) == best
    } else {
      expect chart.arranged() fails Problem.no_room_for_required
    }
  }
}

test "no even stride among rows shows more names" (seed: u64) {
  var rng = random.new(seed)
  for _ in 0..10 {
    remedy = Remedy { rows: 2 + rng.below(2), angle: random_angle(edit rng) }
    var chart = Chart { ..random_chart(edit rng, 16), remedies: [remedy] }
    for edit category in chart.categories { category.is_required = rng.below(8) == 0 }

    is_thinned = not shows_all_unwrapped(chart, remedy)
    if is_thinned and required_in_rows(chart, remedy, equal_rows(chart, remedy), []) is not none {
      expect most_names_by_any_stride(chart)
        == chart.arranged().labels.map(label => Int(label.index))
    }
  }
}

test "no even stride shows more text, however many blanks are around it" (seed: u64) {
  var rng = random.new(seed)
  var chart = sparse_chart(edit rng, 60)
  for edit category in chart.categories { category.is_required = rng.below(100) == 0 }

  best = most_names_by_any_stride(chart) else return
  expect chart.arranged().labels.map(label => Int(label.index)) == best
}

// How far out a name's row begins, going by another name of the stride that's sure to be in it.
fn offset_of_row(chart: Chart, layout: Layout, stride: Stride, index: Int) -> F64? {
  // The required names may have left just two of three rows.
  period = stride.step * if layout.remedy.rows == 3 { 6 } else { layout.remedy.rows }
  label = try layout.labels.first_where(
    label => not chart.categories[label.index].is_required and (label.index - index) % period == 0
  )
  least(copy label.corners()[..], corner => outward(chart.axis, corner))
}

test "where a name of the stride is missing, a required name is in its place" (seed: u64) {
  var rng = random.new(seed)
  for _ in 0..20 {
    var chart = crowded_chart(edit rng, 24)
    for edit category in chart.categories { category.is_required = rng.below(6) == 0 }

    layout = chart.arranged() catch Problem(:no_room_for_required) { continue }
    stride = layout.stride else continue
    required = layout.labels.filter(label => chart.categories[label.index].is_required)
    for index in stride.first..chart.categories.size by stride.step {
      if layout.labels.any(label => label.index == index) { continue }

      Category { name, position, .. } = chart.categories[index]
      offset = offset_of_row(chart, layout, stride, index) else continue
      expect sensible_wrappings(name, layout.remedy).any(lines => {
        place = outline(chart.axis, position, lines, layout.remedy.angle, offset)
        required.any(label => not are_apart(chart.axis, copy label.corners()[..], place))
      })
    }
  }
}
