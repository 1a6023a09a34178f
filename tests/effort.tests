// The work on a long name is roughly proportional to its text. It's counted by how much is
// measured, since that's the same on every machine.
import axislabels { Axis, Category, Layout, Remedy, Shortening, Side, arrange }
import random
import ./helpers/charts { at, below, indexes, ten_each }
import ./helpers/lookalikes { random_shortening }
import ./helpers/samples { pick, random_angle }

// How many times over the names are measured, for the layout that's also returned.
fn passes(categories: [Category], axis: Axis, remedy: Remedy) -> (Int, Layout) {
  var measured = 0
  layout = arrange(categories, axis, [remedy], line => {
    measured += line.size
    ten_each(line)
  })

  (measured / categories.sum(category => category.name.size), layout)
}

test "a long name near the chart's edge is soon skipped" {
  (name, position, max_lines) =
    each(("We " + "like ".repeat(299), 5.0, 2), ("中".repeat(300), 6.0, Int.max_value()))
  remedy = Remedy { ..Remedy.shorten(), max_lines }
  (count, layout) =
    passes([at(position, name), at(100.0, "Other")], Axis { ..below, end: 200.0 }, remedy)
  expect indexes(layout) == [1] and count < 1000
}

test "two long names at a slight tilt are soon shortened" {
  set_time_limit(120s)
  name = "like ".repeat(800) + "it"
  remedy = Remedy { ..Remedy.shorten(), angle: -10.0, max_lines: Int.max_value() }
  axis = Axis { ..below, end: 2000.0, depth: 1000.0 }
  (count, layout) = passes([at(1000.0, name), at(1100.0, name)], axis, remedy)
  expect layout.labels.map(label => (label.lines.size, label.width)) == [(94, 420.0), (99, 90.0)]
  expect count < 100_000
}

// Even the shorter name is more than the chart could hold. The searches by halving take a few more
// passes as a name grows, but quadratic work would take 16 times as many.
test "the work on a long name isn't quadratic, wherever it stands" (seed: u64) {
  var rng = random.new(seed)
  axis = Axis { ..below, side: pick(edit rng, Side.all), end: 100.0, depth: F64(rng.below(60)) }
  remedy = Remedy {
    max_lines: pick(edit rng, [1, 2, Int.max_value()]),
    rows: 1 + rng.below(3),
    angle: random_angle(edit rng),
    shortening: Shortening { ..random_shortening(edit rng), min_kept: 1 + rng.below(8) },
  }

  words: List<Text> = ["like ", "a ", "中文", "xx", "like it\n"]
  word = pick(edit rng, words)
  position = pick(edit rng, [0.0, 5.0, 15.0, 25.0, 50.0, 95.0])
  (short, _) = passes([at(position, word.repeat(60)), at(60.0, "Elm")], axis, remedy)
  (long, _) = passes([at(position, word.repeat(960)), at(60.0, "Elm")], axis, remedy)
  expect long <= 8 * short
}
