// Checks the rules of NOTES.md on random charts, from just what a caller gets back.
import axislabels { Layout, Problem }
import random
import ./polygons { along, is_legible, most, outward, slack }
import ./samples { Chart, crowded_chart, proportional, random_chart }

test "every layout keeps the rules" (seed: u64) {
  var rng = random.new(seed)
  for _ in 0..20 {
    var chart = random_chart(edit rng, 40)
    rng.shuffle(edit chart.categories)
    if rng.below(2) == 0 {
      for edit category in chart.categories { category.is_required = rng.below(8) == 0 }
    }

    check_rules(chart)
  }
}

test "every layout by a combined remedy keeps the rules" (seed: u64) {
  var rng = random.new(seed)
  for _ in 0..20 {
    var chart = crowded_chart(edit rng, 12)
    rng.shuffle(edit chart.categories)
    if rng.below(2) == 0 {
      for edit category in chart.categories { category.is_required = rng.below(2) == 0 }
    }

    check_rules(chart)
  }
}

fn check_rules(chart: Chart) {
  layout = chart.arranged() catch Problem(problem) {
    expect problem == :no_room_for_required

    // The other names are never to blame.
    required = chart.categories.filter(category => category.is_required)
    expect Chart { ..chart, categories: required }.arranged() fails Problem.no_room_for_required
    return
  }

  check_outlines(chart, layout)
  check_texts(chart, layout)
  check_skipping(chart, layout)
}

fn check_outlines(chart: Chart, layout: Layout) {
  outlines = layout.labels.map(label => copy label.corners()[..])
  expect is_legible(chart.axis, outlines)
  expect layout.labels.all(label => label.angle == layout.remedy.angle)

  deepest =
    outlines.map(outline => most(outline, corner => outward(chart.axis, corner))).max() else 0.0
  expect layout.depth.is_near(deepest, slack(chart.axis)) and layout.depth <= chart.axis.depth
}

fn check_texts(chart: Chart, layout: Layout) {
  expect chart.remedies.has(layout.remedy) or layout.remedy == axislabels.Remedy.plain()
  for label in layout.labels {
    category = chart.categories[label.index]
    expect label.lines.join(" ") == category.name and label.lines.size <= layout.remedy.max_lines
    expect along(chart.axis, label.anchor) == category.position
    expect label.lines.map(proportional).max() == label.width
    expect label.height == F64(label.lines.size) * chart.axis.line_height
  }
}

fn check_skipping(chart: Chart, layout: Layout) {
  in_order =
    List.filled_by(chart.categories.size, i => i).sorted_by(i => chart.categories[i].position)
  shown = layout.labels.map(label => label.index)
  expect shown == in_order.filter(index => shown.has(index))

  any_required = chart.categories.any(category => category.is_required)
  for rank, index in in_order {
    is_on_stride = layout.stride is some(stride) and rank % stride.step == stride.first
    if chart.categories[index].is_required {
      expect shown.has(index)
    } else if any_required {
      expect is_on_stride or not shown.has(index)
    } else {
      expect shown.has(index) == is_on_stride
    }
  }
}
