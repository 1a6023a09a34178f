// Checks the rules that a layout has to keep, from just what a caller gets back.
import axislabels { Layout }
import ./polygons { along, corners_of, is_legible, most, outward, slack }
import ./samples { Chart, most_lines, own_lines, proportional }

// It's for remedies that don't shorten.
pub fn check_layout(chart: Chart, layout: Layout) {
  check_outlines(chart, layout)
  check_texts(chart, layout)
  check_skipping(chart, layout)
}

pub fn check_outlines(chart: Chart, layout: Layout) {
  outlines = layout.labels.map(corners_of)
  expect is_legible(chart.axis, outlines)
  expect layout.labels.all(label => label.angle == layout.remedy.angle)

  deepest =
    outlines.map(outline => most(outline, corner => outward(chart.axis, corner))).max() else 0.0
  expect layout.depth.is_near(deepest, slack(chart.axis)) and layout.depth <= chart.axis.depth
}

fn check_texts(chart: Chart, layout: Layout) {
  expect chart.remedies.has(layout.remedy) or layout.remedy == axislabels.Remedy.plain()
  for label in layout.labels {
    category = chart.categories[label.index]
    expect label.lines.join(" ") == own_lines(category.name).join(" ")
    expect label.lines.size <= most_lines(category.name, layout.remedy)
    expect label.lines.all(line => category.name.contains(line) and not line.has('\n'))
    expect along(chart.axis, label.anchor) == category.position
    expect label.lines.map(proportional).max() == label.width
    for i in 0..label.lines.size {
      top = label.line_offset(i) - chart.axis.line_height / 2.0
      expect top.is_near(F64(i) * chart.axis.line_height - label.height / 2.0, slack(chart.axis))
    }

    expect label.height == F64(label.lines.size) * chart.axis.line_height
  }
}

pub fn check_skipping(chart: Chart, layout: Layout) {
  in_order =
    List.filled_by(chart.categories.size, i => i).sorted_by(i => chart.categories[i].position)
  shown = layout.labels.map(label => label.index)
  expect shown == in_order.filter(index => shown.has(index))

  any_required = chart.categories.any(category => category.is_required)
  for rank, index in in_order {
    is_on_stride = layout.stride is some(stride) and rank % stride.step == stride.first
    if chart.categories[index].is_required {
      expect shown.has(index)
    } else if any_required {
      expect is_on_stride or not shown.has(index)
    } else {
      expect shown.has(index) == is_on_stride
    }
  }
}
