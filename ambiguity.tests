import random
import unicode
import ./paragraph { Paragraph }
import ./remedy { Shortening }
import ./tests/helpers/lookalikes { as_seen, letters_of, random_lookalikes, random_shortening }

test "a cut has to reach the first character that differs" {
  names: List<Str> = ["North Carolina", "North Dakota", "Texas"]
  expect fewest_to_keep(names, :end, "…", may_wrap: true) == [7, 7, 1]
  expect fewest_to_keep(names, :start, "…", may_wrap: true) == [2, 2, 1]
  expect fewest_to_keep(names, :middle, "…", may_wrap: true) == [4, 4, 1]
}

test "the ellipsis stands for at least one character, and identical names may be cut alike" {
  expect fewest_to_keep(["Virginia", "Virginia Beach", "Virginia Beach"], :end, "…", may_wrap: true)
    == [9, 8, 8]
}

test "names are compared as they're seen" {
  alike = each(
    " Café Nord\n",
    "Cafe\u{301} Nord",
    "\u{200b}\nCafé Nord \u{200e}",
    "Ca\u{ad}fé Nord",
    "Ca\u{200b}fé Nord",
    "Café\u{a0}Nord",
    "Cafe\u{200c}\u{301} N\u{200c}ord",
    "Café\nNord",
  )
  expect fewest_to_keep([alike, "Café Noir"], :end, "…", may_wrap: true) == [8, 8]
  expect fewest_to_keep([alike, "Café Nord"], each(Cut.all), "…", may_wrap: true) == [1, 1]
}

test "a letter differs from the same letter with an accent" {
  expect fewest_to_keep(
    ["Cafe Nord", "Cafe\u{301} Nord", "Cafe\u{300} Nord"],
    :end,
    "…",
    may_wrap: true,
  ) == [4, 4, 4]
}

// How two names compare at the end, if they can't be wrapped and then if they can.
fn compared(first: Str, second: Str) -> Text {
  [false, true]
    .map(may_wrap => {
      fewest = fewest_to_keep(["{first} x", "{second} x"], :end, "…", may_wrap)[0]
      if fewest == 1 {
        "identical"
      } else if fewest > Spelling("{first} x").length() {
        "too alike"
      } else {
        "distinct"
      }
    })
    .join(", ")
}

test compared {
  "a\nb", "a b"                          => "identical, identical"
  "a\nb", "a\u{a0}\u{200e}\r\n\u{3000}b" => "identical, identical"
  "a\nb", "a  b"                         => "identical, identical"
  "a\nb", "a\u{200b}b"                   => "identical, identical"
  "a\nb", "a\u{ad}b"                     => "identical, identical"
  "a-\nb", "a-b"                         => "identical, identical"
  "a-\nb", "a-\u{200e}b"                 => "identical, identical"
  "東\n京", "東京"                       => "identical, identical"
  "👩\u{200d}💻", "👩💻"                 => "identical, identical"
  "e\u{200b}\u{301}", "é"                => "identical, identical"
  "a\nb", "ab"                           => "distinct, distinct"
  "a b", "ab"                            => "distinct, distinct"
  "1-\n2", "1-2"                         => "distinct, distinct"
  "a-b", "ab"                            => "distinct, distinct"
  "a b", "a  b"                          => "distinct, too alike"
  "a b", "a\u{200b}b"                    => "distinct, too alike"
  "a- b", "a-b"                          => "distinct, too alike"
  "a-b", "a\u{ad}b"                      => "distinct, too alike"
  "東 京", "東京"                        => "distinct, too alike"
  "ക് ക", "ക്\u{200b}ക"                    => "distinct, too alike"
}

test "flags differ by their tags" {
  england = "🏴\u{e0067}\u{e0062}\u{e0065}\u{e006e}\u{e0067}\u{e007f}"
  wales = "🏴\u{e0067}\u{e0062}\u{e0077}\u{e006c}\u{e0073}\u{e007f}"
  expect compared("FA {england}", "FA {wales}") == "distinct, distinct"
  expect compared("a\u{e0067}", "a") == "identical, identical"
}

test "two names aren't cut alike just because a third is identical to both" {
  names: List<Str> = ["New\nYork", "New York", "New\u{200b}York"]
  expect fewest_to_keep(names, each(Cut.all), "…", may_wrap: true)[1..] == [9, 8]
}

test "a name that differs where two others match is still told from them there" {
  names: List<Str> = ["New\nYork Mills", "New York City", "NewYork Mills"]
  expect fewest_to_keep(names, :end, "…", each(false, true)) == [10, 10, 4]
}

test "middle cuts keep what differs, though one name counts a line break that the other lacks" {
  // Keeping 10 and 9 would give "a- / bcdefgh" for both.
  expect fewest_to_keep(["a-\nbcXXdefgh", "a-bcdYYefgh"], :middle, "", true) == [11, 9]
}

fn every_wrapping(part: Paragraph, start: Size) -> List<List<Text>> {
  var found: List<List<Text>> = [[part.line(start, part.piece_count())]]
  for end in start + 1..part.piece_count() {
    found += every_wrapping(part, end).map(rest => [part.line(start, end)] + rest)
  }

  found
}

fn every_look(text: Str, may_wrap: Bool) -> List<Text> {
  var found: List<List<Text>> = [[]]
  for part in paragraph.split(text) {
    ways = every_wrapping(part, 0).first_items(if may_wrap { 1000 } else { 1 })
    found = found.flat_map(above => ways.map(lines => above + lines))
  }

  found.map(lines => as_seen(lines))
}

test "no cut that's left can look like any form of a name with other letters" (seed: u64) {
  var rng = random.new(seed)
  for _ in 0..5 {
    names = random_lookalikes(edit rng, 2 + rng.below(6))
    Shortening { cut, mark, .. } = random_shortening(edit rng)
    may_wrap = rng.below(4) > 0

    var owners = Map<Text, Set<Text>>(), cuts = List<Text>()
    for i, fewest in fewest_to_keep(names.map(name => name[..]), cut, mark, may_wrap) {
      spelled = Spelling(names[i])
      var looks = List<Text>()
      for kept in fewest..spelled.length() {
        if spelled.shortened(cut, kept, mark) is some(text) { looks += every_look(text, may_wrap) }
      }

      for look in looks + every_look(names[i], may_wrap) {
        owners.get_or_insert(look, Set()).add(letters_of(names[i]))
      }

      cuts += looks
    }

    expect cuts.all(look => owners.get(look)?.size == 1)
  }
}

// Whether `other` has the same beginning and ending as the cut, with something between them.
fn could_stand_for(shortened: Str, other: Str) -> Bool {
  (front, some(back)) = shortened.cut_text("…") else panic("a cut has an ellipsis")
  other.starts_with(front) and other.ends_with(back) and other.size > front.size + back.size
}

test "just the cuts that keep too few could stand for a different name" (seed: u64, cut: Cut) {
  var rng = random.new(seed)
  letters: List<Text> = ["a", "é", "è"]
  names = List.filled_by(
    rng.below(30),
    _ => List.filled_by(rng.below(7), _ => letters[rng.below(3)]).join(""),
  )
  for i, fewest in fewest_to_keep(names.map(name => name[..]), cut, "…", may_wrap: true) {
    for kept in 1..names[i].char_count() {
      shortened = Spelling(names[i]).shortened(cut, kept, "…") else panic("there are no spaces")
      expect names.any(other => other != names[i] and could_stand_for(shortened, other))
        == (kept < fewest)
    }
  }
}

test "a cut with a blank mark has to go past a name that it would spell" {
  mark = each("", "\u{200b}", "\u{200e}", "\u{ad}", "\u{200d}", "\u{fe0f}")
  expect fewest_to_keep(["Niger", "Nigerian", "Nigerian"], :end, mark, may_wrap: true) == [6, 6, 6]
  expect fewest_to_keep(["Sudan", "South-Sudan"], :start, mark, may_wrap: true) == [6, 6]
  expect fewest_to_keep(["Mali", "Manali"], :middle, mark, may_wrap: true) == [5, 5]
  expect fewest_to_keep(["Niger", "Nigerian"], :end, each("…", ".", "~"), may_wrap: true) == [6, 5]
}

test "a mark can't finish spelling another name, but may its own" {
  expect fewest_to_keep(["Cafeteria", "Café"], :end, "\u{301}", may_wrap: true) == [5, 4]
  expect fewest_to_keep(["Indiana", "India"], :end, "a", may_wrap: true) == [5, 6]
  expect fewest_to_keep(["Indus", "India"], :end, "a", may_wrap: true) == [4, 4]
}

fn drawn(text: Str) -> Text { unicode.nfc(text.replace("\u{200e}", "")) }

test "no cut that's left spells a different name, whatever the mark" (seed: u64, cut: Cut) {
  var rng = random.new(seed)

  // The last two make one Korean syllable, if they meet.
  letters: List<Text> = ["e", "é", ".", "\u{1112}", "\u{1161}"]
  names = List.filled_by(
    rng.below(100),
    _ => List.filled_by(rng.below(7), _ => letters[rng.below(letters.size)]).join(""),
  )
  spelled = Set.of(names.map(name => drawn(name)))
  for mark in ["", "\u{200e}", "\u{301}", "\u{301}.", "\u{1112}", "\u{1161}", ".", "e"] {
    for i, fewest in fewest_to_keep(names.map(name => name[..]), cut, mark, may_wrap: true) {
      spelling = Spelling(names[i])
      for kept in fewest..spelling.length() {
        text = drawn(spelling.shortened(cut, kept, mark) else panic("there are no spaces"))
        expect text == drawn(names[i]) or not spelled.has(text)
      }
    }
  }
}
