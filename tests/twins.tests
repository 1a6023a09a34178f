// Different names never get labels that look the same, if either is shortened.
import axislabels { Remedy, arrange }
import random
import ./helpers/charts { at, left, ten_if_seen, texts }
import ./helpers/lookalikes { as_seen, letters_of, random_lookalikes, random_shortening }

// The labels of two names, with a + between them.
fn pair(first: Str, second: Str, depth: F64, remedy: Remedy) -> Text {
  categories = [at(20.0, first), at(60.0, second)]
  texts(arrange(categories, left(80.0, depth), [remedy], ten_if_seen)).join(" + ")
}

fn in_one_line(first: Str, second: Str, depth: F64) -> Text {
  pair(first, second, depth, Remedy.shorten())
}

test in_one_line {
  "⭐\u{fe0f} Premium annual", "⭐ Premium monthly", 100.0  => ""
  "⭐\u{fe0f} Premium annual", "⭐ Premium monthly", 120.0  => "⭐\u{fe0f} Premium a… + ⭐ Premium m…"
  "Auf\u{200c}lage Nord", "Auflage West", 80.0              => ""
  "Total\u{a0}\nsales north", "Total\nsales south", 70.0    => ""
  "Total \u{200e}\nsales north", "Total\nsales south", 70.0 => ""
}

fn in_two_lines(first: Str, second: Str, depth: F64) -> Text {
  pair(first, second, depth, Remedy { ..Remedy.shorten(), max_lines: 2 })
}

test in_two_lines {
  "New\nYork Mills", "New York City", 50.0       => ""
  "New\nYork Mills", "New York City", 70.0       => "New|York M… + New|York C…"
  "North-\nEast Asia", "North-East Africa", 70.0 => ""
  "North-\nEast Asia", "North-East Africa", 80.0 => "North-|East As… + North-|East Af…"
}

test "names that only a space tells apart aren't cut if they may be wrapped there" {
  expect in_one_line("North- Easternmost", "North-Easternmost", 90.0) == "North- E… + North-Ea…"
  expect in_two_lines("North- Easternmost", "North-Easternmost", 90.0) == ""
}

test "a cut with an empty mark doesn't look like another name that's whole" {
  bare = Remedy.shorten(mark: "")
  expect pair("⭐\u{fe0f} Premium", "⭐ Premium Plus", 90.0, bare) == "⭐\u{fe0f} Premium"
  expect pair("New\nYork", "New York City", 40.0, Remedy { ..bare, max_lines: 2 }) == "New|York"
}

// Labels from charts of different sizes are compared too, which covers many more ways to wrap them.
test "a shortened label never looks like the label of a name with other letters" (seed: u64) {
  var rng = random.new(seed)
  names = random_lookalikes(edit rng, 2)
  remedy = Remedy { max_lines: 1 + rng.below(5), shortening: random_shortening(edit rng) }
  categories = [at(100.0, names[0]), at(300.0, names[1])]
  labels = List
    .filled_by(14, i => arrange(categories, left(400.0, 10.0 * F64(i)), [remedy], ten_if_seen))
    .flat_map(layout => layout.labels)
  for cut in labels.filter(label => label.is_shortened) {
    for other in labels {
      if as_seen(cut.lines) == as_seen(other.lines) {
        expect letters_of(names[cut.index]) == letters_of(names[other.index])
      }
    }
  }
}
