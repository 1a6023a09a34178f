// Checks the rules of NOTES.md on random charts, from just what a caller gets back.
import axislabels { Axis, Category, Problem, arrange }
import random
import ./helpers/charts { indexes, texts }
import ./helpers/checks { check_layout }
import ./helpers/samples { Chart, crowded_chart, interleaved_chart, proportional, random_chart }

test "every layout keeps the rules" (seed: u64) {
  var rng = random.new(seed)
  for _ in 0..20 {
    var chart = random_chart(edit rng, 40)
    rng.shuffle(edit chart.categories)
    if rng.below(2) == 0 {
      for edit category in chart.categories { category.is_required = rng.below(8) == 0 }
    }

    check_rules(chart)
  }
}

test "every layout by a combined remedy keeps the rules" (seed: u64) {
  var rng = random.new(seed)
  for _ in 0..20 {
    var chart = crowded_chart(edit rng, 12)
    rng.shuffle(edit chart.categories)
    if rng.below(2) == 0 {
      for edit category in chart.categories { category.is_required = rng.below(2) == 0 }
    }

    check_rules(chart)
  }
}

test "required names that only just fit by themselves are shown among others" (seed: u64) {
  set_time_limit(120s)
  var rng = random.new(seed)
  var chart = interleaved_chart(edit rng, 16)
  for edit category in chart.categories { category.is_required = true }
  chart.axis.depth = chart.arranged().depth

  // One of the others fits nowhere, so that names have to be skipped.
  for name in ["i", "w".repeat(1000)] {
    chart.categories.push(Category { name, position: rng.float() * chart.axis.end })
  }

  check_layout(chart, chart.arranged())
}

// Every stride is tried for up to 16 names.
test "requiring names that are shown anyway never leaves fewer with text" (seed: u64) {
  var rng = random.new(seed)
  for _ in 0..20 {
    var chart = crowded_chart(edit rng, 16)
    free = chart.arranged()
    for index in indexes(free) { chart.categories[index].is_required = rng.below(3) == 0 }

    layout = chart.arranged()
    expect chart.count_with_text(layout) >= chart.count_with_text(free)
    if free.labels.size == chart.categories.size { expect layout.labels.size == free.labels.size }
  }
}

// Scaling by a power of two rounds nothing, so even exact fits have to come out the same.
test "the unit of length makes no difference" (seed: u64) {
  var rng = random.new(seed)
  for scale in [2.0.powi(-30), 2.0.powi(25)] {
    chart = crowded_chart(edit rng, 12)
    axis = Axis {
      side: chart.axis.side,
      origin: chart.axis.origin * scale,
      start: chart.axis.start * scale,
      end: chart.axis.end * scale,
      depth: chart.axis.depth * scale,
      line_height: chart.axis.line_height * scale,
      gap: chart.axis.gap * scale,
    }

    categories =
      chart.categories.map(category => Category { ..category, position: category.position * scale })
    scaled = arrange(categories, axis, chart.remedies, line => proportional(line) * scale)
    usual = chart.arranged()
    expect scaled.remedy == usual.remedy and scaled.depth == usual.depth * scale
    expect indexes(scaled) == indexes(usual) and texts(scaled) == texts(usual)
  }
}

fn check_rules(chart: Chart) {
  layout = chart.arranged() catch Problem(problem) {
    expect problem == :no_room_for_required

    // The other names are never to blame.
    required = chart.categories.filter(category => category.is_required)
    expect Chart { ..chart, categories: required }.arranged() fails Problem.no_room_for_required
    return
  }

  check_layout(chart, layout)
}
