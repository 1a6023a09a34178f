// A list of remedies gives what the best of them gives alone.
import axislabels { Axis, Remedy, arrange, usual_remedies }
import ./charts { at, below, requiring, ten_each, texts }

test "a remedy that shows every name alone does so wherever it's listed" {
  categories = [at(55.0, "Construction"), at(70.0, "Q2 2024"), at(100.0, "Health and Social Care")]
  upright = Remedy { ..Remedy.shorten(), angle: -90.0 }
  cutting = Remedy { ..upright, rows: 2, max_lines: 2 }
  lists: List<List<Remedy>> = [[cutting], usual_remedies + [cutting], [cutting, upright]]
  layout = arrange(
    requiring(categories, [1]),
    Axis { ..below, end: 150.0, depth: 70.0 },
    each(lists),
    ten_each,
  )
  expect texts(layout) == ["Constr…", "Q2 2024", "Health|and So…"] and layout.remedy == cutting
}
