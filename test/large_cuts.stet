// Shortens far more names, and far longer ones, than a real chart has. Each case takes a few
// seconds when optimized, and one that had become quadratic would take many minutes.
import axislabels { Axis, Category, Remedy, even_bands }
import ./helpers/timing { check }

const count = 100_000

fn main() {
  shared = "Department of Regional Sales and Marketing"
  left = Axis { side: :left, start: 0.0, end: 40.0 * F64(count), depth: 140.0, line_height: 14.0 }
  endings = even_bands(List.filled_by(count, i => "{i} {shared}"), 0.0, left.end)
  beginnings = even_bands(List.filled_by(count, i => "{shared} {i}"), 0.0, left.end)
  check("many names that end alike", endings, left, count, [Remedy.shorten(:middle)])

  // Cuts at the end are all too long or ambiguous.
  check("many names that begin alike", beginnings, left, count, [
    Remedy.shorten(),
    Remedy.shorten(:start),
  ])

  // With no mark, each name is also checked for characters that would join across its cut.
  check("many names with an empty mark", beginnings, left, count, [
    Remedy.shorten(:end, mark: ""),
    Remedy.shorten(:start, mark: ""),
  ])

  // No two are typed alike, but all are identical.
  spellings = List.filled_by(
    count,
    i => "Sales"
      + List.filled_by(17, bit => if (i >> bit) % 2 == 0 { " x" } else { "\nx" }).join(""),
  )
  check("many ways to break one name", even_bands(spellings, 0.0, left.end), left, count, [
    Remedy.shorten(),
  ])

  below = Axis { start: -100.0, end: left.end + 100.0, depth: 60.0, line_height: 14.0 }
  var some_required = copy endings
  for i, edit category in some_required { category.is_required = i % 10 == 0 }
  check("many names cut and thinned", some_required, below, count / 2, [Remedy.shorten()])

  essay = [Category { name: "word ".repeat(count), position: 50_000.0 }]
  wrap_and_cut = [Remedy { ..Remedy.shorten(:middle), max_lines: count }]
  check("one long name, cut and wrapped", essay, Axis { ..left, end: 100_000.0 }, 1, wrap_and_cut)
  check("one long name, cut along the axis", essay, below, 1, wrap_and_cut)

  at_a_hyphen = [Remedy { ..Remedy.shorten(:middle, mark: "-"), max_lines: count }]
  check("one long name, with a mark that can be wrapped", essay, below, 1, at_a_hyphen)

  check_edges()
}

fn check_edges() {
  narrow = Axis { start: 0.0, end: 200.0, depth: 100.0, line_height: 10.0, gap: 2.0 }
  other = Category { name: "Other", position: 100.0 }
  essay = Category { name: "We " + "like ".repeat(count), position: 5.0 }
  check("one long name at the edge", [essay, other], narrow, 1, [
    Remedy { ..Remedy.shorten(), max_lines: 2 },
  ])

  chinese = Category { name: "中".repeat(count), position: 6.0 }
  check("one long Chinese name at the edge", [chinese, other], narrow, 1, [
    Remedy { ..Remedy.shorten(), max_lines: count },
  ])
}
