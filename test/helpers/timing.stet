// What the scripts in the folder above share.
import axislabels { Axis, Category, Remedy, arrange, usual_remedies }

// Prints how long a layout takes, and panics unless it has the expected number of labels.
pub fn check(
  title: Str,
  categories: [Category],
  axis: Axis,
  expected: Int,
  remedies: [Remedy] = usual_remedies,
) {
  started = Clock.monotonic()
  shown = arrange(categories, axis, remedies, line => 7.0 * F64(line.size)).labels.size
  Console.print("{title}: {shown} shown, in {(Clock.monotonic() - started).ms()} ms")
  if shown != expected { panic("{expected} should have been shown") }
}
