// Remedies that wrap names as well as staggering or tilting them.
import axislabels { Axis, Remedy, arrange, even_bands }
import ./helpers/charts { at, below, copies, requiring, ten_each, texts }

test "a row may take more than an equal share of the depth" {
  categories = even_bands(["United Kingdom", "Netherlands", "Peru"], 0.0, 240.0)
  layout = arrange(
    if each(false, true) { requiring(categories, [0]) } else { categories },
    Axis { ..below, end: 240.0, depth: 32.0 },
    [Remedy { rows: 2, max_lines: 2 }],
    ten_each,
  )
  expect texts(layout) == ["United|Kingdom", "Netherlands", "Peru"] and layout.depth == 32.0
}

test "a row gives up lines that it doesn't need, to leave depth for another" {
  // The first row's own line breaks take three of the four lines that there's room for.
  layout = arrange(
    even_bands(["a\nb\nc", "Isle of Man", "Elba"], 150.0, 240.0),
    Axis { ..below, depth: 42.0 },
    [Remedy { rows: 2, max_lines: 3 }],
    ten_each,
  )
  expect texts(layout) == ["a|b|c", "Isle of Man", "Elba"] and layout.remedy.rows == 2
}

test "a column is wrapped to the depth that the other one leaves" {
  layout = arrange(
    [at(100.0, "Administration"), at(110.0, "HR and IT")],
    Axis { ..below, side: :left, depth: 202.0 },
    [Remedy { rows: 2, max_lines: 3 }],
    ten_each,
  )
  expect texts(layout) == ["Administration", "HR and|IT"] and layout.depth == 202.0
}

test "a slightly tilted name is wrapped to clear its neighbor, and the others are left whole" {
  layout = arrange(
    [at(100.0, "St Kilda"), at(170.0, "Isle of Man"), at(400.0, "Isle of Wight")],
    below,
    [Remedy { angle: -5.0, max_lines: 3 }],
    ten_each,
  )
  expect texts(layout) == ["St Kilda", "Isle|of Man", "Isle of Wight"]
}

test "unequal rows fit in just the depth that they need, however that was rounded" (tenths: u8) {
  categories = even_bands(["United Kingdom", "Netherlands", "Peru"], 0.0, 240.0)
  remedies = [Remedy { rows: 2, max_lines: 2 }]
  axis = Axis {
    ..below,
    end: 240.0,
    line_height: 10.0 + F64(tenths) / 70.0,
    gap: 0.1,
    origin: 33.3,
  }

  roomy = arrange(categories, axis, remedies, ten_each)
  expect roomy.labels.size == 3
  expect arrange(categories, Axis { ..axis, depth: roomy.depth }, remedies, ten_each).labels
    == roomy.labels

  exact = Axis { ..axis, depth: 3.0 * axis.line_height + axis.gap }
  expect arrange(categories, exact, remedies, ten_each).labels == roomy.labels
}

test "a name in a deep row loses the lines that it doesn't need" {
  // Four lines would be narrower, and an equal share of the depth would only hold two.
  long = "ab ".repeat(12)
  layout = arrange(
    [at(40.0, "a\nb\nc\nd"), at(50.0, "Elba"), at(160.0, long), at(200.0, "Skye"), at(280.0, long)],
    Axis { ..below, depth: 52.0 },
    [Remedy { rows: 2, max_lines: 4 }],
    ten_each,
  )
  expect layout.labels.map(label => label.lines.size) == [4, 1, 3, 1, 3]
}

test "names that are thinned among rows are wrapped to leave depth for every row" {
  layout = arrange(
    copies(20, "aaa bbb ccc"),
    Axis { ..below, depth: 42.0 },
    [Remedy { rows: 2, max_lines: 3 }],
    ten_each,
  )
  expect layout.labels.size == 7 and layout.labels.all(label => label.lines.size == 2)
}

test "a name that needs more than an equal share is only shown alone if it's required" {
  categories = [at(55.0, "Papua New Guinea"), at(125.0, "Equatorial Guinea")]
  axis = Axis { ..below, end: 180.0, depth: 40.0 }
  remedies = [Remedy { rows: 2, max_lines: 2 }]
  expect arrange(categories, axis, remedies, ten_each).labels == []

  layout = arrange(requiring(categories, [0]), axis, remedies, ten_each)
  expect texts(layout) == ["Papua New|Guinea"] and layout.depth == 20.0
}

test "names lose the lines that they don't need, even if their rows can't be closed up" {
  // The first name reaches into the second row, which has no depth to move out by.
  long = "aaa bbb ccc"
  layout = arrange(
    [
      at(40.0, "a\nb\nc\nd"),
      at(100.0, long),
      at(115.0, "x"),
      at(135.0, long),
      at(300.0, "St Kilda"),
    ],
    Axis { ..below, depth: 62.0 },
    [Remedy { rows: 2, max_lines: 3 }],
    ten_each,
  )
  expect texts(layout) == ["a|b|c|d", "aaa|bbb|ccc", "x", "aaa|bbb|ccc", "St Kilda"]
}

test "each of the usual remedies takes over in turn, as names get more crowded" {
  (count, name, remedy) = each(
    (4, "Scots pine", Remedy.wrap()),
    (6, "Hornbeam", Remedy.stagger()),
    (12, "Hornbeam", Remedy.tilt(-30.0)),
    (17, "Hornbeam", Remedy.tilt(-45.0)),
    (21, "Hornbeam", Remedy.tilt(-60.0)),
    (25, "Hornbeam", Remedy.tilt(-90.0)),
    (13, "Horse chestnut", Remedy { ..Remedy.wrap(), angle: -90.0 }),
  )
  layout = arrange(copies(count, name), below, axislabels.usual_remedies, ten_each)
  expect layout.labels.size == count and layout.remedy == remedy
}
