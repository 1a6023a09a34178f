// Blank names keep their places, but count for nothing once names have to be skipped.
import axislabels { Axis, Layout, Remedy, Stride, arrange, even_bands, usual_remedies }
import ./helpers/charts { at, below, indexes, left, requiring, ten_if_seen, texts, upright }

fn across(end: F64, depth: F64, names: [Text]) -> Layout {
  arrange(even_bands(names, 0.0, end), Axis { ..below, end, depth }, usual_remedies, ten_if_seen)
}

test "a stride that shows text beats one that shows more blanks" {
  blank = each("", " ", "\u{a0}\u{200e}", "\u{200b}", "\u{3164}")
  names: List<Text> = [blank, "January", blank, "February", blank, "March", blank, "April", blank]
  layout = across(270.0, 10.0, names)
  expect indexes(layout) == [1, 4, 7] and layout.remedy == Remedy.plain()
  expect layout.labels.map(label => label.anchor.x) == [45.0, 135.0, 225.0]
  expect across(900.0, 10.0, names).labels.size == 9
}

test "a stride may start at the first name with text, however many blanks are before it" {
  var names = List<Text>.filled(90, "")
  for (index, name) in [(20, "January"), (51, "February"), (82, "March")] { names[index] = name }

  layout = across(360.0, 10.0, names)
  expect texts(layout) == ["January", "February", "March"]
  expect layout.stride == Stride { first: 20, step: 31 }
}

test "blanks before the first name with text keep their places in its stride" {
  names: List<Text> = List.filled_by(140, i => if i >= 110 { "Hornbeam" } else { "" })
  layout = across(1400.0, 10.0, names + List<Text>.filled(4, ""))
  expect layout.stride == Stride { first: 2, step: 9 }
    and indexes(layout)[11..] == [101, 110, 119, 128, 137]
}

test "a remedy that shows more text beats one that shows more blanks" {
  names: List<Text> = ["", "Hornbeam", "", "", "", "", "", "", "", ""]
  layout =
    arrange(even_bands(names, 0.0, 60.0), Axis { ..below, end: 60.0 }, [upright], ten_if_seen)
  expect layout.remedy == upright and indexes(layout) == [1, 4, 7]
}

test "a remedy that shows the blanks too beats an earlier one that shows all of the text" {
  categories = [at(100.0, "Elm"), at(110.0, ""), at(200.0, "Oak")]
  expect indexes(arrange(categories, below, [], ten_if_seen)) == [0, 2]
  expect indexes(arrange(categories, below, [Remedy.stagger()], ten_if_seen)) == [0, 1, 2]
}

test "a blank may be required, and keeps its gap" {
  categories = requiring([at(100.0, "Elm"), at(116.0, ""), at(200.0, "Oak")], [1])
  expect indexes(arrange(categories, below, [], ten_if_seen)) == [1, 2]
}

test "an axis that names every third month has text" {
  months: List<Text> = ["Jan", "Apr", "Jul", "Oct"]
  names: List<Text> =
    List.filled_by(48, i => if i % 3 == 0 { "{months[i / 3 % 4]} {2024 + i / 12}" } else { "" })
  expect texts(across(600.0, 20.0, names)).count(text => not text.is_empty()) == 8
}

test "a stride can't be used if a blank that it runs back through has no room" {
  rest = [
    at(20.0, ""),
    at(40.0, "Ash"),
    at(45.0, ""),
    at(60.0, "Elm"),
    at(65.0, ""),
    at(80.0, "Oak"),
  ]
  inside = arrange([at(5.0, "")] + rest, left(100.0, 100.0), [], ten_if_seen)
  expect indexes(inside) == [0, 2, 4, 6] and inside.stride == Stride { first: 0, step: 2 }

  on_the_edge = arrange([at(0.0, "")] + rest, left(100.0, 100.0), [], ten_if_seen)
  expect texts(on_the_edge) == ["Ash", "Oak"] and on_the_edge.stride == Stride { first: 2, step: 4 }
}

test "the blanks are shown if no text fits" {
  categories = even_bands(["Ash", "", "Elm", "", "Oak"], 0.0, 100.0)
  layout = arrange(categories, left(100.0, 20.0), [], ten_if_seen)
  expect indexes(layout) == [1, 3] and layout.stride == Stride { first: 1, step: 2 }
  expect layout.depth == 0.0
}
