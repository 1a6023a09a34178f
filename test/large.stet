// Lays out far more names, and far longer ones, than a real chart has. Each case takes about a
// second when optimized, and one that had become quadratic would take many minutes.
import axislabels { Axis, Category, Remedy, even_bands }
import ./helpers/timing { check }

const count = 100_000

fn main() {
  names = List.filled_by(count, i => "Sales region {i}")
  screen = Axis { start: 0.0, end: 1000.0, depth: 100.0, line_height: 14.0 }

  // They need two lines to fit the depth, so that upright labels are 32 apart.
  check("many names on a screen", even_bands(names, 0.0, 1000.0), screen, 31)
  check("many names at one position, in two rows", even_bands(names, 500.0, 500.0), screen, 2)

  scroll = Axis { ..screen, end: 60.0 * F64(count) }
  check("many names, all wrapped", even_bands(names, 0.0, scroll.end), scroll, count)

  var some_required = even_bands(names, 0.0, 10.0 * F64(count))
  for i, edit category in some_required { category.is_required = i % 4 == 0 }
  check(
    "a quarter of them required",
    some_required,
    Axis { ..scroll, start: -100.0, depth: 200.0 },
    count / 2,
  )

  essay = ["word ".repeat(count)]
  check("one long name on a screen", even_bands(essay, 0.0, 1000.0), screen, 0)
  check(
    "one long name, wrapped",
    even_bands(essay, 0.0, scroll.end),
    Axis { ..scroll, side: :left },
    1,
  )

  check_searches()
  check_blanks()
}

fn check_blanks() {
  screen = Axis { start: 0.0, end: 1000.0, depth: 14.0, line_height: 14.0 }
  sparse: List<Text> =
    List.filled_by(count, i => if i % 20_000 == 10_000 { "September" } else { "" })

  // The shortest stride that shows all five has three blanks for each.
  check("a few names among many blanks", even_bands(sparse, 0.0, 1000.0), screen, 20)
}

// These only fit after the search for rows and wrappings.
fn check_searches() {
  long = Axis { start: -100.0, end: 60.0 * F64(count), depth: 46.0, line_height: 14.0 }
  names: List<Text> =
    List.filled_by(count, i => if i % 2 == 0 { "North Rhine Westphalia" } else { "Saarland" })
  in_two_rows = [Remedy { rows: 2, max_lines: 2 }]
  check(
    "many names in unequal rows",
    even_bands(names, 0.0, 50.0 * F64(count)),
    long,
    count,
    in_two_rows,
  )

  var required = even_bands(names, 0.0, 10.0 * F64(count))
  for edit category in required { category.is_required = true }
  required.push(Category { name: "x".repeat(100), position: long.end })
  check(
    "many required names in unequal columns",
    required,
    Axis { ..long, side: :left, depth: 214.0 },
    count,
    [Remedy { rows: 4, max_lines: 3 }],
  )

  essay = Category { name: "word ".repeat(count / 100), position: 1000.0, is_required: true }
  check(
    "one long name beside another",
    [essay, Category { ..essay, name: "Saarland" }],
    Axis { ..long, side: :left, depth: 400.0 },
    2,
    [Remedy { rows: 2, max_lines: 150 }],
  )
}
