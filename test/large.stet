// Lays out far more names, and far longer ones, than a real chart has. Each case takes about a
// second when optimized, and one that had become quadratic would take many minutes.
import axislabels { Axis, Category, arrange, even_bands, usual_remedies }

const count = 100_000

fn check(title: Str, categories: [Category], axis: Axis, expected: Int) {
  started = Clock.monotonic()
  shown = arrange(categories, axis, usual_remedies, line => 7.0 * F64(line.size)).labels.size
  Console.print("{title}: {shown} shown, in {(Clock.monotonic() - started).ms()} ms")
  if shown != expected { panic("{expected} should have been shown") }
}

fn main() {
  names = List.filled_by(count, i => "Sales region {i}")
  screen = Axis { start: 0.0, end: 1000.0, depth: 100.0, line_height: 14.0 }

  // They need two lines to fit the depth, so that upright labels are 32 apart.
  check("many names on a screen", even_bands(names, 0.0, 1000.0), screen, 31)
  check("many names at one position, in two rows", even_bands(names, 500.0, 500.0), screen, 2)

  scroll = Axis { ..screen, end: 60.0 * F64(count) }
  check("many names, all wrapped", even_bands(names, 0.0, scroll.end), scroll, count)

  var marked = even_bands(names, 0.0, 10.0 * F64(count))
  for i, edit category in marked { category.is_required = i % 4 == 0 }
  check(
    "a quarter of them required",
    marked,
    Axis { ..scroll, start: -100.0, depth: 200.0 },
    count / 2,
  )

  essay = ["word ".repeat(count)]
  check("one long name on a screen", even_bands(essay, 0.0, 1000.0), screen, 0)
  check(
    "one long name, wrapped",
    even_bands(essay, 0.0, scroll.end),
    Axis { ..scroll, side: :left },
    1,
  )
}
