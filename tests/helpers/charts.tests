// Small charts whose numbers are easy to follow: each letter is 10 wide, and each line 10 high.
// A combining acute accent adds nothing.
import axislabels { Axis, Category, Layout, Remedy }
import unicode

pub fn ten_each(line: Str) -> F64 { 10.0 * F64(line.char_count() - line.count("\u{301}")) }

pub fn without_invisibles(text: Str) -> Text {
  unicode.split_where(text, unicode.is_default_ignorable).join("")
}

pub fn ten_if_seen(line: Str) -> F64 { ten_each(without_invisibles(line)) }

pub const below = Axis { start: 0.0, end: 500.0, depth: 100.0, line_height: 10.0, gap: 2.0 }

pub fn left(end: F64, depth: F64) -> Axis { Axis { ..below, side: :left, end, depth } }

// Level text in one line and one row, which is cut at the end and keeps at least 3 characters.
pub const shorten = Remedy.shorten(:end, 3)

pub const upright = Remedy.tilt(-90.0)

// At 10, 30, 50 and so on.
pub fn down_the_left(names: [Text]) -> List<Category> {
  axislabels.even_bands(names, 0.0, 20.0 * F64(names.size))
}

// The names share the chart between 100 and 400, which leaves a margin at each end of `below`.
pub fn bands(names: [Text]) -> List<Category> { axislabels.even_bands(names, 100.0, 400.0) }

pub fn at(position: F64, name: Str) -> Category { Category { name, position } }

pub fn copies(count: Size, name: Str) -> List<Category> {
  bands(List.filled_by(count, _ => "{name}"))
}

pub fn indexes(layout: Layout) -> List<Size> { layout.labels.map(label => label.index) }

// Each label's lines, with a | between them.
pub fn texts(layout: Layout) -> List<Text> { layout.labels.map(label => label.lines.join("|")) }

pub fn shortened_indexes(layout: Layout) -> List<Size> {
  layout.labels.filter(label => label.is_shortened).map(label => label.index)
}

pub fn requiring(take categories: List<Category>, required: [Int]) -> List<Category> {
  for index in required { categories[index].is_required = true }
  categories
}
