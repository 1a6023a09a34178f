// Blank names keep their places, but count for nothing once names have to be skipped.
import axislabels { Axis, Layout, Remedy, Stride, arrange, even_bands, usual_remedies }
import ./charts { below, indexes, ten_if_seen, texts }

fn across(end: F64, depth: F64, names: [Text]) -> Layout {
  arrange(even_bands(names, 0.0, end), Axis { ..below, end, depth }, usual_remedies, ten_if_seen)
}

test "a stride that shows text beats one that shows more blanks" {
  blank = each("", " ", "\u{a0}\u{200e}", "\u{200b}", "\u{3164}")
  names: List<Text> = [blank, "January", blank, "February", blank, "March", blank, "April", blank]
  layout = across(270.0, 10.0, names)
  expect indexes(layout) == [1, 4, 7] and layout.remedy == Remedy.plain()
  expect layout.labels.map(label => label.anchor.x) == [45.0, 135.0, 225.0]
  expect across(900.0, 10.0, names).labels.size == 9
}

test "a stride may start at the first name with text, however many blanks are before it" {
  var names = List<Text>.filled(90, "")
  for (index, name) in [(20, "January"), (51, "February"), (82, "March")] { names[index] = name }

  layout = across(360.0, 10.0, names)
  expect texts(layout) == ["January", "February", "March"]
  expect layout.stride == Stride { first: 20, step: 31 }
}

test "an axis that names every third month has text" {
  months: List<Text> = ["January", "April", "July", "October"]
  names: List<Text> = List.filled_by(48, i => if i % 3 == 0 { months[i / 3 % 4] } else { "" })
  expect texts(across(600.0, 20.0, names)).count(text => not text.is_empty()) >= 8
}
