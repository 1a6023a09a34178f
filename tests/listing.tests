// A list of remedies gives what the best of them gives alone.
import axislabels { Axis, Layout, Problem, Remedy, Shortening, arrange, usual_remedies }
import random
import ./helpers/charts { at, below, requiring, ten_each, texts, upright }
import ./helpers/samples { Chart, crowded_chart, shortened_chart }

test "a remedy that shows every name alone does so wherever it's listed" {
  categories = [at(55.0, "Construction"), at(70.0, "Q2 2024"), at(100.0, "Health and Social Care")]
  in_one_row = Remedy { ..upright, shortening: Shortening {} }
  cutting = Remedy { ..in_one_row, rows: 2, max_lines: 2 }
  lists: List<List<Remedy>> = [[cutting], usual_remedies + [cutting], [cutting, in_one_row]]
  layout = arrange(
    requiring(categories, [1]),
    Axis { ..below, end: 150.0, depth: 70.0 },
    each(lists),
    ten_each,
  )
  expect texts(layout) == ["Constr…", "Q2 2024", "Health|and So…"] and layout.remedy == cutting
}

fn layout_by(remedies: [Remedy], chart: Chart) -> Layout? {
  Chart { ..chart, remedies }.arranged() catch Problem(:no_room_for_required) { return none }
}

test "a list gives the first remedy that shows every name alone, or else the most text" (
  seed: u64,
) {
  check_lists_with_cuts(seed)
}

test "a rare list, which took a long search to find, gives the best of its remedies" {
  check_lists_with_cuts(5689878477935124344)
}

fn check_lists_with_cuts(seed: u64) {
  var rng = random.new(seed)
  for _ in 0..5 {
    var chart = shortened_chart(edit rng, 6)
    for edit category in chart.categories { category.is_required = rng.below(4) == 0 }
    for _ in 0..3 {
      var remedy = shortened_chart(edit rng, 2).remedies[0]
      if rng.below(3) == 0 { remedy.shortening = none }
      chart.remedies.push(remedy)
    }

    check_list(chart)
  }
}

fn check_list(chart: Chart) {
  alone = chart.remedies.filter_map(remedy => layout_by([remedy], chart))
  expected = alone.first_where(layout => layout.labels.size == chart.categories.size)
    else alone.min_by(layout => -chart.count_with_text(layout))
  expect layout_by(chart.remedies, chart) == expected
}

test "a remedy is used if it's the first in the list that shows every name by itself" (seed: u64) {
  var rng = random.new(seed)
  for _ in 0..20 {
    var chart = crowded_chart(edit rng, 7)
    if rng.below(2) == 0 {
      for edit category in chart.categories { category.is_required = rng.below(2) == 0 }
    }

    chart.remedies.append(usual_remedies)
    check_list(chart)
  }
}
