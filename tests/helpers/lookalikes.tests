// Random names that are nearly the same, and differ in ways that may be hard to see.
import axislabels { Cut, Mark, Shortening }
import random { Rng }
import unicode
import ./charts { without_invisibles }
import ./samples { pick }

// The letters in each list are drawn alike.
const letters: List<List<Text>> = [
  ["a"],
  ["b"],
  ["1"],
  ["."],
  ["中"],
  ["é", "e\u{301}", "e\u{200c}\u{301}"],
  ["⭐", "⭐\u{fe0f}"],
  ["👩\u{200d}💻", "👩💻"],
]

// The joints in each list can be drawn alike, if they're wrapped.
const joints: List<List<Text>> = [
  [""],
  ["", "\u{200c}", "\u{200e}", "\u{2060}", "\u{3164}"],
  ["", " ", "\n", "\u{200b}", "\u{ad}"],
  [" ", "  ", "\u{a0}", "\n", "\u{a0}\n", " \u{200e}\n", "\r\n\u{3000}", " \u{200e} ", "\n\n"],
  ["-", "-\n", "- ", " -", "-\u{200b}", "\u{ad}", "\u{3164}\u{ad}"],
]

const marks: List<Mark> = ["…", "…", "", "", "\u{200b}", "\u{ad}", ".", "-", "a", "中", "\u{301}"]

pub fn random_shortening(edit rng: Rng) -> Shortening {
  Shortening { cut: pick(edit rng, Cut.all), min_kept: 1, mark: pick(edit rng, marks) }
}

// They follow one pattern, but for a few parts that are left out or changed.
pub fn random_lookalikes(edit rng: Rng, count: Size) -> List<Text> {
  pattern = List.filled_by(3 + rng.below(12), i => random_part(edit rng, i))
  List.filled_by(count, _ => {
    var name = ""
    for i, part in pattern {
      match rng.below(12) {
        0 => {}
        1 => name.add(pick(edit rng, random_part(edit rng, i)))
        else => name.add(pick(edit rng, part))
      }
    }

    name
  })
}

fn random_part(edit rng: Rng, index: Int) -> List<Text> {
  pick(edit rng, if index % 2 == 0 { letters } else { joints })
}

// What a reader sees of a label's lines.
pub fn as_seen(lines: [Text]) -> Text {
  seen = lines.map(line => unicode.nfc(without_invisibles(line).replace("\u{a0}", " ")))
  unicode.trim(seen.map(line => unicode.trim(line)).join("\n"))
}

// All that can be seen of a name, but its hyphens.
pub fn letters_of(name: Str) -> Text {
  unicode.nfc(unicode.words(without_invisibles(name)).join("").replace("-", ""))
}
