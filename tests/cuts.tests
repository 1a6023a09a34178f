// Checks the rules of shortening on random charts, against a slow search of every cut.
import axislabels { Axis, Label, Layout, Mark, Problem, Remedy, arrange }
import random
import ./helpers/charts { indexes }
import ./helpers/checks { check_outlines, check_skipping }
import ./helpers/model {
  Candidate, Seating, can_seat, outline, row_gap, rows_fit, sensible_wrappings, width_of,
}
import ./helpers/model_cuts { flat, forms_of, longer_forms, tightest_blocks }
import ./helpers/polygons {
  Corners, along, are_apart, corners_of, is_inside, most, offset_of, outward, slack,
}
import ./helpers/samples { Chart, most_lines, shortened_chart }
import ./helpers/widths { erratic }

// Where other lines would be, at the label's band and in its row.
fn in_place_of(axis: Axis, label: Label, lines: [Text]) -> Corners {
  outline(axis, along(axis, label.anchor), lines, label.angle, offset_of(axis, label))
}

fn has_room(axis: Axis, corners: Corners, others: [Corners]) -> Bool {
  is_inside(axis, corners) and others.all(other => are_apart(axis, other, corners))
}

fn others_than(layout: Layout, left_out: [Size]) -> List<Corners> {
  layout.labels.filter(label => not left_out.has(label.index)).map(corners_of)
}

fn check_texts(chart: Chart, layout: Layout) {
  for label in layout.labels {
    expect label.is_shortened == not longer_forms(chart, label).is_empty()
    expect not label.is_shortened or layout.remedy.shortening is not none
    expect label.width == width_of(label.lines)

    // A cut never reads as another name, even one that's skipped.
    name = flat(chart.categories[label.index].name)
    expect not label.is_shortened
      or chart.categories
        .map(other => flat(other.name))
        .all(other => other == name or other != label.lines.join(" "))

    form = forms_of(chart, label.index).reversed()[longer_forms(chart, label).size]
    expect label.lines.size <= most_lines(form, layout.remedy)
    expect label.lines.all(line => form.contains(line) and not line.has('\n'))
  }
}

// A required name may have to stay where it displaced another, so it needn't take a form that would
// give up some of its room.
fn may_be_held_back(chart: Chart, layout: Layout, label: Label, lines: [Text]) -> Bool {
  stride = layout.stride else return false
  on_stride = (chart.categories.size - stride.first).ceil_div(stride.step)
  in_order =
    List.filled_by(chart.categories.size, i => i).sorted_by(i => chart.categories[i].position)
  chart.categories[label.index].is_required
    and (width_of(lines) < label.width or lines.size != label.lines.size)
    and List
      .filled_by(on_stride, turn => in_order[stride.first + turn * stride.step])
      .any(index => not indexes(layout).has(index))
}

fn check_nothing_is_cut_needlessly(chart: Chart, layout: Layout) {
  for label in layout.labels {
    others = others_than(layout, [label.index])
    for form in longer_forms(chart, label) {
      for lines in sensible_wrappings(form, layout.remedy) {
        if may_be_held_back(chart, layout, label, lines) { continue }
        expect not has_room(chart.axis, in_place_of(chart.axis, label, lines), others)
      }
    }
  }
}

// Labels in different rows only compete for room along the axis if one reaches the other's row.
fn are_side_by_side(axis: Axis, a: Label, b: Label) -> Bool {
  (near, far) = if offset_of(axis, a) < offset_of(axis, b) { (a, b) } else { (b, a) }
  offset_of(axis, far) < offset_of(axis, near) + near.height + axis.gap - slack(axis)
}

// If one label were held to halfway, another couldn't keep more within its own half.
fn check_halfway(chart: Chart, layout: Layout) {
  axis = chart.axis
  for wide in layout.labels {
    for label in layout.labels {
      half = (along(axis, wide.anchor) - along(axis, label.anchor)).abs() - axis.gap + slack(axis)
      if wide.index == label.index or wide.width <= half { continue }
      if not are_side_by_side(axis, wide, label) { continue }

      others = others_than(layout, [wide.index, label.index])
      narrower = forms_of(chart, wide.index)
        .flat_map(form => sensible_wrappings(form, layout.remedy))
        .filter(lines => width_of(lines) <= half)
        .map(lines => in_place_of(axis, wide, lines))
      if not narrower.any(corners => has_room(axis, corners, others)) { continue }

      for lines in longer_forms(chart, label)
          .flat_map(form => sensible_wrappings(form, layout.remedy)) {
        expect width_of(lines) > half or not has_room(axis, in_place_of(axis, label, lines), others)
      }
    }
  }
}

// No row begins further out than one gap beyond the labels before it, unless the rows only fit by
// reaching in between each other.
fn check_closed_up(chart: Chart, layout: Layout) {
  axis = chart.axis
  var rows = Map<Text, List<Corners>>()
  for label in layout.labels {
    at_axis = outline(axis, along(axis, label.anchor), label.lines, label.angle, 0.0)
    rows.get_or_insert(offset_of(axis, label).abs().to_fixed(4), []).push(at_axis)
  }

  if not rows_fit(axis, layout.remedy, rows.values()) { return }

  for label in layout.labels {
    offset = offset_of(axis, label)
    ends = layout.labels
      .filter(other => offset_of(axis, other) < offset - slack(axis))
      .map(
        other => most(corners_of(other), corner => outward(axis, corner))
          + row_gap(axis, layout.remedy)
      )
    expect offset <= (ends.max() else 0.0) + slack(axis)
  }
}

test "every layout with cuts keeps the rules" (seed: u64) {
  var rng = random.new(seed)
  for _ in 0..10 {
    var chart = shortened_chart(edit rng, 10)
    rng.shuffle(edit chart.categories)
    if rng.below(2) == 0 {
      for edit category in chart.categories { category.is_required = rng.below(4) == 0 }
    }

    layout = chart.arranged() catch Problem(:no_room_for_required) { continue }
    check_outlines(chart, layout)
    check_skipping(chart, layout)
    check_texts(chart, layout)
    check_nothing_is_cut_needlessly(chart, layout)
    if not chart.categories.any(category => category.is_required) { check_closed_up(chart, layout) }
  }
}

test "neighbors along the axis each get up to halfway before either gets more" (seed: u64) {
  var rng = random.new(seed)
  for _ in 0..10 {
    var chart = shortened_chart(edit rng, 7)
    chart.remedies[0].angle = if chart.axis.side is :bottom | :top { 0.0 } else { -90.0 }
    layout = chart.arranged()
    if layout.remedy == chart.remedies[0] { check_halfway(chart, layout) }
  }
}

test "shortening changes nothing if all can be whole, and never leaves fewer with text" (
  seed: u64,
) {
  var rng = random.new(seed)
  for _ in 0..20 {
    var chart = shortened_chart(edit rng, 7)
    for edit category in chart.categories { category.is_required = rng.below(6) == 0 }

    whole = Chart {
      ..chart,
      remedies: [Remedy { ..chart.remedies[0], shortening: none }],
    }.arranged() catch Problem(:no_room_for_required) {
      continue
    }

    layout = chart.arranged()
    expect chart.count_with_text(layout) >= chart.count_with_text(whole)
    if whole.labels.size == chart.categories.size { expect layout.labels == whole.labels }
  }
}

fn indexes_with_text(chart: Chart, layout: Layout) -> List<Size> {
  indexes(layout).filter(index => not chart.categories[index].name.is_empty())
}

test "nothing is cut if the remedy shows the same names whole without shortening" (seed: u64) {
  var rng = random.new(seed)
  for _ in 0..40 {
    var chart = shortened_chart(edit rng, 5)
    for edit category in chart.categories { category.is_required = rng.below(4) == 0 }

    uncut = Chart { ..chart, remedies: [Remedy { ..chart.remedies[0], shortening: none }] }
    whole = uncut.arranged() catch Problem(:no_room_for_required) { continue }
    layout = chart.arranged()

    // Cuts may be what lets the blanks be shown too.
    if layout.labels.size < chart.categories.size
        and indexes_with_text(chart, layout) == indexes_with_text(chart, whole) {
      expect not layout.labels.any(label => label.is_shortened)
    }
  }
}

// The names are indexes of the chart's categories.
fn can_cut_and_seat(chart: Chart, names: [Int], seating: Seating) -> Bool {
  candidates = names.map(index => Candidate {
    position: chart.categories[index].position,
    blocks: tightest_blocks(chart, index),
  })

  can_seat(chart.axis, chart.remedies[0], candidates, seating)
}

test "a remedy that shortens works whenever allowed cuts make room" (seed: u64) {
  var rng = random.new(seed)
  for _ in 0..10 {
    chart = shortened_chart(edit rng, 6)
    names = List.filled_by(chart.categories.size, i => i)
    if can_cut_and_seat(chart, names, :in_turn) {
      expect chart.arranged().labels.size == names.size
    }
  }
}

test "required names are only refused if no allowed cuts would hold them" (seed: u64) {
  var rng = random.new(seed)
  for _ in 0..10 {
    var chart = shortened_chart(edit rng, 6)
    for edit category in chart.categories { category.is_required = rng.below(3) > 0 }

    names =
      List.filled_by(chart.categories.size, i => i).filter(i => chart.categories[i].is_required)
    if can_cut_and_seat(chart, names, :in_any_row) {
      expect chart.arranged().labels.count(label => names.has(label.index)) == names.size
    }
  }
}

test "no name is skipped so that another can be longer" (seed: u64) {
  var rng = random.new(seed)
  for _ in 0..10 {
    var chart = shortened_chart(edit rng, 16)
    chart.remedies[0].max_lines = 1
    for edit category in chart.categories {
      category.name = category.name.replace("\n", " ")
      category.is_required = rng.below(10) == 0
    }

    // The caller cuts each name as far as is allowed, and doesn't permit shortening.
    var by_hand = Chart { ..chart, remedies: [Remedy { ..chart.remedies[0], shortening: none }] }
    for index, edit category in by_hand.categories {
      category.name = tightest_blocks(chart, index)[0][0]
    }

    precut = by_hand.arranged() catch Problem(:no_room_for_required) { continue }
    if precut.remedy == by_hand.remedies[0] {
      layout = chart.arranged()
      (own, theirs) = (chart.count_with_text(layout), chart.count_with_text(precut))
      expect own >= theirs
      if precut.labels.size == chart.categories.size {
        expect layout.labels.size == precut.labels.size
      }

      // Plain text wins a tie, since it comes first.
      if own == theirs and layout.remedy != Remedy.plain() {
        expect indexes_with_text(chart, layout) == indexes_with_text(chart, precut)
      }
    }
  }
}

test "labels are legible, whatever the names and the mark say and the lines measure" (
  seed: u64,
  names: List<Text>,
  mark: Mark?,
) {
  var rng = random.new(seed)
  for _ in 0..5 {
    var chart = shortened_chart(edit rng, 10)
    if edit chart.remedies[0].shortening is some(shortening) { shortening.mark = mark else "…" }
    for i, edit category in chart.categories {
      if names.get(i) is some(name) { category.name += name }
      category.is_required = rng.below(6) == 0
    }

    layout = arrange(
      chart.categories,
      chart.axis,
      chart.remedies,
      line => erratic(line, seed),
    ) catch Problem(:no_room_for_required) {
      continue
    }

    check_outlines(chart, layout)
    check_skipping(chart, layout)
    for label in layout.labels {
      expect label.lines.map(line => erratic(line, seed)).max() == label.width
    }
  }
}

test "names that make no cut ambiguous never get the required ones refused" (seed: u64) {
  var rng = random.new(seed)
  for _ in 0..10 {
    var chart = shortened_chart(edit rng, 10)
    for edit category in chart.categories {
      category.is_required = rng.below(2) == 0

      // No required name begins or ends with an x.
      if not category.is_required { category.name = "x{category.name}x" }
    }

    required = chart.categories.filter(category => category.is_required)
    _ = Chart { ..chart, categories: required }.arranged() catch Problem(:no_room_for_required) {
      continue
    }

    shown = chart.arranged().labels.count(label => chart.categories[label.index].is_required)
    expect shown == required.size
  }
}
