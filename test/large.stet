// Lays out far more names, and far longer ones, than a real chart has. Each case takes a few
// seconds when optimized, and one that had become quadratic would take many minutes.
import axislabels { Axis, Category, Remedy, arrange, even_bands, usual_remedies }

const count = 100_000

fn check(
  title: Str,
  categories: [Category],
  axis: Axis,
  expected: Int,
  remedies: [Remedy] = usual_remedies,
) {
  started = Clock.monotonic()
  shown = arrange(categories, axis, remedies, line => 7.0 * F64(line.size)).labels.size
  Console.print("{title}: {shown} shown, in {(Clock.monotonic() - started).ms()} ms")
  if shown != expected { panic("{expected} should have been shown") }
}

fn main() {
  names = List.filled_by(count, i => "Sales region {i}")
  screen = Axis { start: 0.0, end: 1000.0, depth: 100.0, line_height: 14.0 }

  // They need two lines to fit the depth, so that upright labels are 32 apart.
  check("many names on a screen", even_bands(names, 0.0, 1000.0), screen, 31)
  check("many names at one position, in two rows", even_bands(names, 500.0, 500.0), screen, 2)

  scroll = Axis { ..screen, end: 60.0 * F64(count) }
  check("many names, all wrapped", even_bands(names, 0.0, scroll.end), scroll, count)

  var marked = even_bands(names, 0.0, 10.0 * F64(count))
  for i, edit category in marked { category.is_required = i % 4 == 0 }
  check(
    "a quarter of them required",
    marked,
    Axis { ..scroll, start: -100.0, depth: 200.0 },
    count / 2,
  )

  essay = ["word ".repeat(count)]
  check("one long name on a screen", even_bands(essay, 0.0, 1000.0), screen, 0)
  check(
    "one long name, wrapped",
    even_bands(essay, 0.0, scroll.end),
    Axis { ..scroll, side: :left },
    1,
  )

  check_searches()
  check_cuts()
}

// These only fit after the search for rows and wrappings.
fn check_searches() {
  long = Axis { start: -100.0, end: 60.0 * F64(count), depth: 46.0, line_height: 14.0 }
  names: List<Text> =
    List.filled_by(count, i => if i % 2 == 0 { "North Rhine Westphalia" } else { "Saarland" })
  in_two_rows = [Remedy { rows: 2, max_lines: 2 }]
  check(
    "many names in unequal rows",
    even_bands(names, 0.0, 50.0 * F64(count)),
    long,
    count,
    in_two_rows,
  )

  var required = even_bands(names, 0.0, 10.0 * F64(count))
  for edit category in required { category.is_required = true }
  required.push(Category { name: "x".repeat(100), position: long.end })
  check(
    "many required names in unequal columns",
    required,
    Axis { ..long, side: :left, depth: 214.0 },
    count,
    [Remedy { rows: 4, max_lines: 3 }],
  )

  essay = Category { name: "word ".repeat(count / 100), position: 1000.0, is_required: true }
  check(
    "one long name beside another",
    [essay, Category { ..essay, name: "Saarland" }],
    Axis { ..long, side: :left, depth: 400.0 },
    2,
    [Remedy { rows: 2, max_lines: 150 }],
  )
}

// None of these names fit whole.
fn check_cuts() {
  shared = "Department of Regional Sales and Marketing"
  left = Axis { side: :left, start: 0.0, end: 40.0 * F64(count), depth: 140.0, line_height: 14.0 }
  endings = even_bands(List.filled_by(count, i => "{i} {shared}"), 0.0, left.end)
  beginnings = even_bands(List.filled_by(count, i => "{shared} {i}"), 0.0, left.end)
  check("many names that end alike", endings, left, count, [Remedy.shorten(:middle)])

  // Cuts at the end are all too long or ambiguous.
  check("many names that begin alike", beginnings, left, count, [
    Remedy.shorten(),
    Remedy.shorten(:start),
  ])

  below = Axis { start: -100.0, end: left.end + 100.0, depth: 60.0, line_height: 14.0 }
  check("many names cut in two rows", endings, below, count, [
    Remedy { ..Remedy.shorten(), rows: 2, max_lines: 2 },
  ])

  var marked = copy endings
  for i, edit category in marked { category.is_required = i % 10 == 0 }
  check("many names cut and thinned", marked, below, count / 2, [Remedy.shorten()])

  essay = [Category { name: "word ".repeat(count), position: 50_000.0 }]
  wrap_and_cut = [Remedy { ..Remedy.shorten(:middle), max_lines: count }]
  check("one long name, cut and wrapped", essay, Axis { ..left, end: 100_000.0 }, 1, wrap_and_cut)
  check("one long name, cut along the axis", essay, below, 1, wrap_and_cut)
}
