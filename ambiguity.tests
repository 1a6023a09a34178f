import random

test "a cut has to reach the first character that differs" {
  names: List<Str> = ["North Carolina", "North Dakota", "Texas"]
  expect fewest_to_keep(names, :end) == [7, 7, 1]
  expect fewest_to_keep(names, :start) == [2, 2, 1]
  expect fewest_to_keep(names, :middle) == [4, 4, 1]
}

test "the ellipsis stands for at least one character, and identical names may be cut alike" {
  expect fewest_to_keep(["Virginia", "Virginia Beach", "Virginia Beach"], :end) == [9, 8, 8]
}

test "names are compared as they're drawn" {
  alike = each(
    " Café Nord\n",
    "Cafe\u{301} Nord",
    "\u{200b}\nCafé Nord \u{200e}",
    "Ca\u{ad}fé Nord",
    "Ca\u{200b}fé Nord",
    "Café\u{a0}Nord",
  )
  expect fewest_to_keep([alike, "Café Noir"], :end) == [8, 8]
  expect fewest_to_keep([alike, "Café Nord"], each(Cut.all)) == [1, 1]
}

test "a letter differs from the same letter with an accent, and a space from a line break" {
  expect fewest_to_keep(["Cafe Nord", "Cafe\u{301} Nord", "Cafe\u{300} Nord"], :end) == [4, 4, 4]
  expect fewest_to_keep(["Cafe Nord", "Cafe\nNord"], :end) == [5, 5]
}

// Whether `other` has the same beginning and ending as the cut, with something between them.
fn could_stand_for(shortened: Str, other: Str) -> Bool {
  (front, some(back)) = shortened.cut_text("…") else panic("a cut has an ellipsis")
  other.starts_with(front) and other.ends_with(back) and other.size > front.size + back.size
}

test "just the cuts that keep too few could stand for a different name" (seed: u64, cut: Cut) {
  var rng = random.new(seed)
  letters: List<Text> = ["a", "é", "è"]
  names = List.filled_by(
    rng.below(30),
    _ => List.filled_by(rng.below(7), _ => letters[rng.below(3)]).join(""),
  )
  for i, fewest in fewest_to_keep(names.map(name => name[..]), cut) {
    for kept in 1..names[i].char_count() {
      shortened = Spelling(names[i]).shortened(cut, kept, "…") else panic("there are no spaces")
      expect names.any(other => other != names[i] and could_stand_for(shortened, other))
        == (kept < fewest)
    }
  }
}
