// Compares the package's decisions with a slow search, to show that it never gives up too early.
import axislabels { Axis, Category, Layout, Problem, Remedy, Stride }
import random
import ./helpers/model {
  Candidate, Seating, can_seat, every_wrapping, outline, row_gap, sensible_wrappings, unwrapped,
  width_of,
}
import ./helpers/model_strides { equal_rows, most_names_by_any_stride, required_in_rows }
import ./helpers/polygons { Corners, are_apart, corners_of, is_legible, most, offset_of, outward }
import ./helpers/samples {
  Chart, crowded_chart, most_lines, random_angle, random_chart, sparse_chart,
}

fn shows_all_unwrapped(chart: Chart, remedy: Remedy) -> Bool {
  var outlines = List<Corners>(), offset = 0.0
  for row in 0..remedy.rows {
    var deepest = offset
    for i in row..chart.categories.size by remedy.rows {
      corners = unwrapped(chart.axis, chart.categories[i], remedy.angle, offset)
      deepest = max(deepest, most(corners, corner => outward(chart.axis, corner)))
      outlines.push(corners)
    }

    offset = deepest + row_gap(chart.axis, remedy)
  }

  is_legible(chart.axis, outlines)
}

// The searches here only try rows that lie one beyond another. So an earlier remedy with rows may
// show every name too, and listing.tests checks that it's used just when it does.
fn check_all_shown_by(first: Remedy, chart: Chart, layout: Layout) {
  permitted = [Remedy.plain()] + chart.remedies
  earlier = permitted[..permitted.find(first) else panic("it's a permitted remedy")]
  expect layout.labels.size == chart.categories.size
  expect layout.remedy == first or (layout.remedy.rows > 1 and earlier.has(layout.remedy))
}

test "the first remedy that shows every name is the one that's used" (seed: u64) {
  var rng = random.new(seed)
  for _ in 0..20 {
    var chart = random_chart(edit rng, 14)
    for edit remedy in chart.remedies { remedy.max_lines = 1 }

    layout = chart.arranged()
    permitted = [Remedy.plain()] + chart.remedies
    if permitted.first_where(remedy => shows_all_unwrapped(chart, remedy)) is some(remedy) {
      check_all_shown_by(remedy, chart, layout)
    } else if layout.remedy.rows == 1 {
      expect layout.labels.size < chart.categories.size
    }
  }
}

// This tries every wrapping, and not just the sensible ones.
fn can_wrap_all(chart: Chart, remedy: Remedy) -> Bool {
  names = chart.categories.map(category => Candidate {
    position: category.position,
    blocks: every_wrapping(category.name)
      .filter(lines => lines.size <= most_lines(category.name, remedy)),
  })

  can_seat(chart.axis, remedy, names, :in_turn)
}

test "level or upright names are skipped only if no way of wrapping them would do" (seed: u64) {
  var rng = random.new(seed)
  for _ in 0..20 {
    remedy = Remedy {
      max_lines: 2 + rng.below(3),
      angle: if rng.below(3) == 0 { -90.0 } else { 0.0 },
    }

    chart = Chart { ..random_chart(edit rng, 6), remedies: [remedy] }
    can_wrap = can_wrap_all(chart, Remedy.plain()) or can_wrap_all(chart, remedy)
    expect (chart.arranged().labels.size == chart.categories.size) == can_wrap
  }
}

test "no level name has more lines than its neighbors force on it" (seed: u64) {
  var rng = random.new(seed)
  for _ in 0..20 {
    var chart = Chart { ..crowded_chart(edit rng, 7), remedies: [Remedy.wrap()] }
    chart.axis.side = :bottom
    check_no_needless_lines(chart)
  }
}

test "no level name in a row has more lines than its neighbors force on it" (seed: u64) {
  var rng = random.new(seed)
  for _ in 0..20 {
    remedy = Remedy { rows: 2 + rng.below(2), max_lines: 3 }
    var chart = Chart { ..crowded_chart(edit rng, 12), remedies: [remedy] }
    chart.axis.side = :bottom
    for edit category in chart.categories {
      // These may be deeper than their row.
      if rng.below(4) == 0 { category.name = category.name.replace(" ", "\n") }
    }

    check_no_needless_lines(chart)
  }
}

fn check_no_needless_lines(chart: Chart) {
  labels = chart.arranged().labels
  for label in labels {
    others = labels.filter(other => other.index != label.index)
    offset = offset_of(chart.axis, label)
    for lines in every_wrapping(chart.categories[label.index].name) {
      corners = outline(chart.axis, label.anchor.x, lines, 0.0, offset)
      has_room = is_legible(chart.axis, others.map(corners_of) + [corners])
        and others.all(
          other => width_of(lines) + chart.axis.gap <= (other.anchor.x - label.anchor.x).abs()
        )
      if has_room { expect lines.size >= label.lines.size }
    }
  }
}

fn can_wrap_and_seat(axis: Axis, remedy: Remedy, categories: [Category], seating: Seating) -> Bool {
  names = categories.map(category => Candidate {
    position: category.position,
    blocks: sensible_wrappings(category.name, remedy),
  })

  can_seat(axis, remedy, names, seating)
}

test "a remedy that wraps in rows or at a tilt is only passed over if it can't work" (seed: u64) {
  var rng = random.new(seed)
  for _ in 0..20 {
    var chart = crowded_chart(edit rng, 7)
    remedy = chart.remedies[0]
    chart.remedies.push(Remedy.tilt(-90.0))

    layout = chart.arranged()
    permitted = [Remedy.plain()] + chart.remedies
    if permitted.first_where(
      tried => can_wrap_and_seat(chart.axis, tried, chart.categories, :in_turn)
    ) is some(first) {
      check_all_shown_by(first, chart, layout)
    } else if remedy.rows == 1 {
      expect layout.labels.size < chart.categories.size
    }
  }
}

test "required names are only refused if no rows and no wrapping would hold them" (seed: u64) {
  var rng = random.new(seed)
  for _ in 0..20 {
    var chart = crowded_chart(edit rng, 8)
    for edit category in chart.categories { category.is_required = rng.below(3) > 0 }

    required = chart.categories.filter(category => category.is_required)
    has_room = ([Remedy.plain()] + chart.remedies).any(
      remedy => can_wrap_and_seat(chart.axis, remedy, required, :in_any_row)
    )
    if has_room {
      shown = chart.arranged().labels.count(label => chart.categories[label.index].is_required)
      expect shown == required.size
    } else if chart.remedies[0].rows == 1 {
      expect chart.arranged() fails Problem.no_room_for_required
    }
  }
}

test "no even stride under any angle shows more names with text" (seed: u64) {
  var rng = random.new(seed)
  for _ in 0..10 {
    var chart = random_chart(edit rng, 16)
    for edit remedy in chart.remedies { remedy = Remedy.tilt(remedy.angle) }
    for edit category in chart.categories { category.is_required = rng.below(12) == 0 }

    if most_names_by_any_stride(chart) is some(best) {
      expect chart.arranged().labels.map(label => Int(label.index)) == best
    } else {
      expect chart.arranged() fails Problem.no_room_for_required
    }
  }
}

test "no even stride among rows shows more names with text" (seed: u64) {
  var rng = random.new(seed)
  for _ in 0..10 {
    remedy = Remedy { rows: 2 + rng.below(2), angle: random_angle(edit rng) }
    var chart = Chart { ..random_chart(edit rng, 16), remedies: [remedy] }
    for edit category in chart.categories { category.is_required = rng.below(8) == 0 }

    is_thinned = not shows_all_unwrapped(chart, remedy)
    if is_thinned and required_in_rows(chart, remedy, equal_rows(chart, remedy), []) is not none {
      expect most_names_by_any_stride(chart)
        == chart.arranged().labels.map(label => Int(label.index))
    }
  }
}

test "no even stride shows more text, however many blanks are around it" (seed: u64) {
  var rng = random.new(seed)
  var chart = sparse_chart(edit rng, 60)
  for edit category in chart.categories { category.is_required = rng.below(100) == 0 }

  best = most_names_by_any_stride(chart) else return
  expect chart.arranged().labels.map(label => Int(label.index)) == best
}

// How far out a name's row begins, going by another name of the stride that's sure to be in it.
fn offset_of_row(chart: Chart, layout: Layout, stride: Stride, index: Int) -> F64? {
  // The required names may have left just two of three rows.
  period = stride.step * if layout.remedy.rows == 3 { 6 } else { layout.remedy.rows }
  label = try layout.labels.first_where(
    label => not chart.categories[label.index].is_required and (label.index - index) % period == 0
  )
  offset_of(chart.axis, label)
}

test "where a name of the stride is missing, a required name is in its place" (seed: u64) {
  var rng = random.new(seed)
  for _ in 0..20 {
    var chart = crowded_chart(edit rng, 24)
    for edit category in chart.categories { category.is_required = rng.below(6) == 0 }

    layout = chart.arranged() catch Problem(:no_room_for_required) { continue }
    stride = layout.stride else continue
    required = layout.labels.filter(label => chart.categories[label.index].is_required)
    for index in stride.first..chart.categories.size by stride.step {
      if layout.labels.any(label => label.index == index) { continue }

      Category { name, position, .. } = chart.categories[index]
      offset = offset_of_row(chart, layout, stride, index) else continue
      expect sensible_wrappings(name, layout.remedy).any(lines => {
        place = outline(chart.axis, position, lines, layout.remedy.angle, offset)
        required.any(label => not are_apart(chart.axis, corners_of(label), place))
      })
    }
  }
}
