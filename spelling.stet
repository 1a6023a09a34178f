// Finds the characters that a reader sees in a name, and replaces some of them with a mark.

import unicode
import ./characters { is_invisible, joins_words, soft_hyphen }
import ./paragraph
import ./remedy { Cut }

// Where a character is in the text, in bytes.
pub data Span { start: Size, end: Size }

// The text is the name as it's drawn unwrapped, but with its soft hyphens, so that a cut of it can
// be wrapped at them. Those aren't characters, and nor is anything else that's invisible.
pub type Spelling { pub readonly text: Text, characters: List<Span> }

pub fn Spelling.new(name: Str) -> Spelling {
  text = paragraph.split(name).map(part => copy part.trimmed()).join("\n")
  drawn = text.replace("\u{ad}", "")
  var characters = List<Span>(), at = 0
  for character in unicode.graphemes(drawn) {
    start = after_soft_hyphens(text, at)
    for c in character.chars { at = after_soft_hyphens(text, at) + c.utf8_size() }
    if not character.chars.all(is_invisible) { characters.push(Span { start, end: at }) }
  }

  // Something invisible can keep a space at either end from being trimmed, but it isn't counted
  // there.
  first = characters.find_where(span => not is_space(text[span.start..span.end])) else 0
  last = characters.find_last_where(span => not is_space(text[span.start..span.end])) else -1
  Spelling { characters: characters[first..last + 1], text }
}

fn after_soft_hyphens(text: Str, from: Size) -> Size {
  var at = from
  while text[at..].starts_with("\u{ad}") { at += soft_hyphen.utf8_size() }
  at
}

pub fn Spelling.length(self) -> Size { @characters.size }

fn Spelling.character(self, index: Int) -> Str {
  @text[@characters[index].start..@characters[index].end]
}

// How many characters are wholly before this part of the text, and how many are wholly after it.
pub fn Spelling.count_around(self, part: Span) -> (Size, Size) {
  before = @characters.partition_point(span => span.end <= part.start)
  rest = @characters[before..]
  (before, rest.size - (rest.find_where(span => span.start >= part.end) else rest.size))
}

// Returns none if it would leave a space or a line break beside the characters that it takes out.
pub fn Spelling.shortened(self, cut: Cut, kept: Int, mark: Str) -> Text? {
  require 1 <= kept < @length()

  front = kept_in_front(cut, kept)
  back = kept - front
  if front > 0 and is_space(@character(front - 1)) { return none }
  if back > 0 and is_space(@character(@length() - back)) { return none }
  "{@beginning(front)}{mark}{@ending(back)}"
}

// What a cut keeps on each side of its mark.
pub fn Spelling.sides(self, cut: Cut, kept: Int) -> (Str, Str) {
  require 0 <= kept <= @length()

  front = kept_in_front(cut, kept)
  (@beginning(front), @ending(kept - front))
}

// The beginning and ending that every cut has if it keeps at least this many characters. They can
// be broken into lines wherever they could in those cuts.
pub fn Spelling.ends(self, cut: Cut, kept: Int) -> (Str, Str) {
  require 0 <= kept <= @length()

  front = kept_in_front(cut, kept)
  var back = kept - front

  // A line may only break after a hyphen if the letter before it is there too.
  if back > 0 and @character(@length() - back).chars.any(joins_words) { back -= 1 }
  (@beginning(front), @ending(back))
}

fn kept_in_front(cut: Cut, kept: Int) -> Int {
  match cut {
    :end => kept
    :start => 0
    :middle => kept - kept / 2
  }
}

fn Spelling.beginning(self, count: Int) -> Str {
  if count == 0 { "" } else { @text[..@characters[count - 1].end] }
}

fn Spelling.ending(self, count: Int) -> Str {
  if count == 0 { "" } else { @text[@characters[@length() - count].start..] }
}

fn is_space(character: Str) -> Bool { character.chars.any(c => c.is_space()) }
