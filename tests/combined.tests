// Remedies that wrap names as well as staggering or tilting them.
import axislabels { Axis, Category, Remedy, arrange, even_bands }
import ./charts { below, requiring, ten_each, texts }

test "a row may take more than an equal share of the depth" {
  categories = even_bands(["United Kingdom", "Netherlands", "Peru"], 0.0, 240.0)
  layout = arrange(
    if each(false, true) { requiring(categories, [0]) } else { categories },
    Axis { ..below, end: 240.0, depth: 32.0 },
    [Remedy { rows: 2, max_lines: 2 }],
    ten_each,
  )
  expect texts(layout) == ["United|Kingdom", "Netherlands", "Peru"] and layout.depth == 32.0
}

test "a row gives up lines that it doesn't need, to leave depth for another" {
  // The first row's own line breaks take three of the four lines that there's room for.
  layout = arrange(
    even_bands(["a\nb\nc", "Isle of Man", "Elba"], 150.0, 240.0),
    Axis { ..below, depth: 42.0 },
    [Remedy { rows: 2, max_lines: 3 }],
    ten_each,
  )
  expect texts(layout) == ["a|b|c", "Isle of Man", "Elba"] and layout.remedy.rows == 2
}

test "a column is wrapped to the depth that the other one leaves" {
  layout = arrange(
    [
      Category { name: "Administration", position: 100.0 },
      Category { name: "HR and IT", position: 110.0 },
    ],
    Axis { ..below, side: :left, depth: 202.0 },
    [Remedy { rows: 2, max_lines: 3 }],
    ten_each,
  )
  expect texts(layout) == ["Administration", "HR and|IT"] and layout.depth == 202.0
}

test "a slightly tilted name is wrapped to clear its neighbor, and the others are left whole" {
  layout = arrange(
    [
      Category { name: "St Kilda", position: 100.0 },
      Category { name: "Isle of Man", position: 170.0 },
      Category { name: "Isle of Wight", position: 400.0 },
    ],
    below,
    [Remedy { angle: -5.0, max_lines: 3 }],
    ten_each,
  )
  expect texts(layout) == ["St Kilda", "Isle|of Man", "Isle of Wight"]
}
