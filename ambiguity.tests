import random
import unicode

test "a cut has to reach the first character that differs" {
  names: List<Str> = ["North Carolina", "North Dakota", "Texas"]
  expect fewest_to_keep(names, :end, "…") == [7, 7, 1]
  expect fewest_to_keep(names, :start, "…") == [2, 2, 1]
  expect fewest_to_keep(names, :middle, "…") == [4, 4, 1]
}

test "the ellipsis stands for at least one character, and identical names may be cut alike" {
  expect fewest_to_keep(["Virginia", "Virginia Beach", "Virginia Beach"], :end, "…") == [9, 8, 8]
}

test "names are compared as they're drawn" {
  alike = each(
    " Café Nord\n",
    "Cafe\u{301} Nord",
    "\u{200b}\nCafé Nord \u{200e}",
    "Ca\u{ad}fé Nord",
    "Ca\u{200b}fé Nord",
    "Café\u{a0}Nord",
  )
  expect fewest_to_keep([alike, "Café Noir"], :end, "…") == [8, 8]
  expect fewest_to_keep([alike, "Café Nord"], each(Cut.all), "…") == [1, 1]
}

test "a letter differs from the same letter with an accent, and a space from a line break" {
  expect fewest_to_keep(["Cafe Nord", "Cafe\u{301} Nord", "Cafe\u{300} Nord"], :end, "…")
    == [4, 4, 4]
  expect fewest_to_keep(["Cafe Nord", "Cafe\nNord"], :end, "…") == [5, 5]
}

// Whether `other` has the same beginning and ending as the cut, with something between them.
fn could_stand_for(shortened: Str, other: Str) -> Bool {
  (front, some(back)) = shortened.cut_text("…") else panic("a cut has an ellipsis")
  other.starts_with(front) and other.ends_with(back) and other.size > front.size + back.size
}

test "just the cuts that keep too few could stand for a different name" (seed: u64, cut: Cut) {
  var rng = random.new(seed)
  letters: List<Text> = ["a", "é", "è"]
  names = List.filled_by(
    rng.below(30),
    _ => List.filled_by(rng.below(7), _ => letters[rng.below(3)]).join(""),
  )
  for i, fewest in fewest_to_keep(names.map(name => name[..]), cut, "…") {
    for kept in 1..names[i].char_count() {
      shortened = Spelling(names[i]).shortened(cut, kept, "…") else panic("there are no spaces")
      expect names.any(other => other != names[i] and could_stand_for(shortened, other))
        == (kept < fewest)
    }
  }
}

test "a cut with an unseen mark has to go past a name that it would spell" {
  mark = each("", "\u{200b}", "\u{200e}", "\u{ad}", "\u{200d}", "\u{fe0f}")
  expect fewest_to_keep(["Niger", "Nigerian", "Nigerian"], :end, mark) == [6, 6, 6]
  expect fewest_to_keep(["Sudan", "South-Sudan"], :start, mark) == [6, 6]
  expect fewest_to_keep(["Mali", "Manali"], :middle, mark) == [5, 5]
  expect fewest_to_keep(["Niger", "Nigerian"], :end, each("…", ".", "~")) == [6, 5]
}

test "a mark can't finish spelling another name, but may its own" {
  expect fewest_to_keep(["Cafeteria", "Café"], :end, "\u{301}") == [5, 4]
  expect fewest_to_keep(["Indiana", "India"], :end, "a") == [5, 6]
  expect fewest_to_keep(["Indus", "India"], :end, "a") == [4, 4]
}

fn drawn(text: Str) -> Text { unicode.nfc(text.replace("\u{200e}", "")) }

test "no cut that's left spells a different name, whatever the mark" (seed: u64, cut: Cut) {
  var rng = random.new(seed)

  // The last two make one Korean syllable, if they meet.
  letters: List<Text> = ["e", "é", ".", "\u{1112}", "\u{1161}"]
  names = List.filled_by(
    rng.below(100),
    _ => List.filled_by(rng.below(7), _ => letters[rng.below(letters.size)]).join(""),
  )
  spelled = Set.of(names.map(name => drawn(name)))
  for mark in ["", "\u{200e}", "\u{301}", "\u{301}.", "\u{1112}", "\u{1161}", ".", "e"] {
    for i, fewest in fewest_to_keep(names.map(name => name[..]), cut, mark) {
      spelling = Spelling(names[i])
      for kept in fewest..spelling.length() {
        text = drawn(spelling.shortened(cut, kept, mark) else panic("there are no spaces"))
        expect text == drawn(names[i]) or not spelled.has(text)
      }
    }
  }
}
