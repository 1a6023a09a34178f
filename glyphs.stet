// Reads a name as it's compared with others: the glyphs that have ink, and the gaps between
// them.

import unicode
import ./characters { has_ink, is_combining, soft_hyphen, zero_width_space }
import ./paragraph { Recent }
import ./spelling { Span, Spelling }

// The first four are invisible, unless a line breaks there.
pub type Gap =
  | closed
  // It follows a hyphen with no letter before it, but a cut or its mark could put one there.
  | fragile
  | break_point
  | soft_hyphen
  | spaces(Size)
  // The name's own, with any spaces around them.
  | line_breaks(Size)

// Whether two names are identical, if they only differ in this. That isn't transitive, since a line
// break matches both a space and a break point.
pub fn is_same(a: Gap, b: Gap) -> Bool {
  a == b
    or (not is_white_space(a) and not is_white_space(b))
    or (a == :line_breaks(1) and is_breakable(b))
    or (b == :line_breaks(1) and is_breakable(a))
}

pub fn is_white_space(gap: Gap) -> Bool { gap is :spaces(_) | :line_breaks(_) }

fn is_breakable(gap: Gap) -> Bool { gap is :spaces(_) | :break_point | :soft_hyphen }

// Any two gaps look the same once a line breaks at both.
pub fn may_match(a: Gap, b: Gap, may_wrap: Bool) -> Bool {
  is_same(a, b) or (may_wrap and a != :closed and b != :closed)
}

// It's usually one of a Spelling's characters. But what's invisible is left out first, so a joined
// emoji is several. `before` and `after` count the characters that are wholly on each side of it.
pub data Glyph { code: Int, gap_before: Gap, before: Size, after: Size }

// Gives the same code to glyphs that are drawn alike, such as the two ways to write an accented
// letter. An ASCII character has its own code.
pub type Alphabet { codes: Map<Text, Int> }

pub fn Alphabet.new() -> Alphabet { Alphabet { codes: Map() } }

fn Alphabet.code_of(edit self, glyph: Str) -> Int {
  if glyph.size == 1 { return glyph[0] }

  composed = unicode.nfc(glyph)
  if composed.size == 1 { composed[0] } else { @codes.get_or_insert(composed, 0x80 + @codes.size) }
}

// There's no gap before the first glyph or after the last, since it's at the end of a line.
pub fn Alphabet.read(edit self, spelling: Spelling) -> List<Glyph> {
  (ink, spans) = ink_in(spelling.text)
  var glyphs = List<Glyph>(), count = 0, end = 0, recent = Recent {}
  glyphs.reserve(spans.size)
  for glyph in unicode.graphemes(ink) {
    if glyph == "\n" { continue }

    start = spans[count].start
    next = glyph.chars.first() else panic("a glyph isn't empty")
    gap = if count == 0 { Gap.closed } else { gap_of(spelling.text[end..start], recent, next) }
    if is_white_space(gap) { recent.push(' ') }
    for c in glyph.chars {
      recent.push(c)
      end = spans[count].end
      count += 1
    }

    (before, after) = spelling.count_around(Span { start, end })
    glyphs.push(Glyph { code: @code_of(glyph), gap_before: gap, before, after })
  }

  glyphs
}

// The code points that have ink, and where each is in the text. A line break is put between
// those that can't make one glyph.
fn ink_in(text: Str) -> (Text, List<Span>) {
  var ink = "", spans = List<Span>(), end = 0, previous: Char = ' '
  spans.reserve(text.size)
  for (start, c) in unicode.char_indices(text) {
    if not has_ink(c) and not is_part_of_flag(previous, c) { continue }

    if end < start and keeps_apart(text[end..start], c) { ink.push('\n') }
    ink.push_char(c)
    end = start + c.utf8_size()
    spans.push(Span { start, end })
    previous = c
  }

  (ink, spans)
}

// Tags are invisible by themselves, but they're all that tells England's flag from Scotland's.
fn is_part_of_flag(previous: Char, c: Char) -> Bool {
  is_tag(c) and (previous == '🏴' or is_tag(previous))
}

fn is_tag(c: Char) -> Bool { c is '\u{e0020}'..='\u{e007f}' }

fn keeps_apart(between: Str, next: Char) -> Bool {
  between.chars.any(c => c.is_space() or (c == zero_width_space and not is_combining(next)))
}

fn gap_of(between: Str, recent: Recent, next: Char) -> Gap {
  if not between.is_empty() {
    if between.has('\n') { return :line_breaks(between.count("\n")) }

    spaces = between.chars.filter(c => c.is_space()).size
    if spaces > 0 { return :spaces(spaces) }

    hyphenated = Recent { earlier: recent.previous, previous: soft_hyphen }
    if between.chars.has(soft_hyphen) and hyphenated.may_break_before(next) { return :soft_hyphen }
    if between.chars.has(zero_width_space) { return :break_point }
  }

  if recent.may_break_before(next) { return :break_point }
  if Recent { ..recent, earlier: 'a' }.may_break_before(next) { :fragile } else { :closed }
}
