// Shortens, wraps and staggers far more names than a real chart has, which is the slowest mixture.
import axislabels { Axis, Remedy, even_bands }
import ./helpers/timing { check }

const count = 100_000

fn main() {
  names = List.filled_by(count, i => "{i} Department of Regional Sales and Marketing")
  length = 40.0 * F64(count)
  axis = Axis { start: -100.0, end: length + 100.0, depth: 60.0, line_height: 14.0 }
  remedy = Remedy { ..Remedy.shorten(), rows: 2, max_lines: 2 }
  check("many names cut, wrapped and staggered", even_bands(names, 0.0, length), axis, count, [
    remedy,
  ])
}
