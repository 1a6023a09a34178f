// Small charts whose numbers are easy to follow: each letter is 10 wide, and each line 10 high.
import axislabels { Axis, Category, Layout }

pub fn ten_each(line: Str) -> F64 { 10.0 * F64(line.char_count()) }

// The names share the chart between 100 and 400, which leaves a margin at each end.
pub const below = Axis { start: 0.0, end: 500.0, depth: 100.0, line_height: 10.0, gap: 2.0 }

pub fn bands(names: [Text]) -> List<Category> { axislabels.even_bands(names, 100.0, 400.0) }

pub fn at(position: F64, name: Str) -> Category { Category { name, position } }

pub fn copies(count: Size, name: Str) -> List<Category> {
  bands(List.filled_by(count, _ => "{name}"))
}

pub fn indexes(layout: Layout) -> List<Size> { layout.labels.map(label => label.index) }

// Each label's lines, with a | between them.
pub fn texts(layout: Layout) -> List<Text> { layout.labels.map(label => label.lines.join("|")) }

pub fn requiring(take categories: List<Category>, required: [Int]) -> List<Category> {
  for index in required { categories[index].is_required = true }
  categories
}
