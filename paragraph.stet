// Finds the places where a name may be broken into lines.

import unicode
import ./characters {
  has_ink, is_ascii, is_combining, is_letter, is_plain_punctuation, joins_words, soft_hyphen,
  zero_width_space,
}

// A stretch of a paragraph that can't be broken, in bytes, without the spaces around it.
data Piece { start: Size, end: Size, ends_in_soft_hyphen: Bool = false }

// A part of a name between the line breaks that it came with.
pub type Paragraph { text: Str, pieces: List<Piece> } where pieces.size > 0

// There's always at least one, since an empty name is one empty line.
pub fn split(name: Str) -> List<Paragraph> {
  var paragraphs = List<Paragraph>()
  for line in unicode.trim(name).split('\n') {
    for text in unicode.split_where(line.trim_suffix("\r"), is_line_break) {
      paragraphs.push(Paragraph { text, pieces: pieces_of(text) })
    }
  }

  paragraphs
}

// The most lines that a name, or any cut of it with this mark, could be given. Its own line breaks
// are always kept.
pub fn most_lines(name: Str, mark: Str, max_lines: Int) -> Int {
  paragraphs = split(name)

  // A line might break within the mark, and on each side of it.
  added = if is_plain_punctuation(mark) { 0 } else { pieces_of(mark).size + 1 }
  max(paragraphs.size, min(max_lines, paragraphs.sum(part => part.piece_count()) + added))
}

pub fn Paragraph.piece_count(self) -> Size { @pieces.size }

// Without the spaces at its ends, but with its soft hyphens.
pub fn Paragraph.trimmed(self) -> Str { @text[@pieces[0].start..@pieces[@pieces.size - 1].end] }

// The pieces in `start..end` as they're drawn, where a soft hyphen only shows at the end.
pub fn Paragraph.line(self, start: Int, end: Int) -> Text {
  require 0 <= start < end <= @pieces.size

  last = @pieces[end - 1]
  var line = @text[@pieces[start].start..last.end].replace("\u{ad}", "")
  if last.ends_in_soft_hyphen { line.push('-') }
  line
}

fn pieces_of(text: Str) -> List<Piece> {
  var pieces = List<Piece>(), start = 0, end = 0, recent = Recent {}
  for (at, next) in unicode.char_indices(text) {
    if is_breaking_space(next) {
      recent.previous = ' '
      continue
    }

    if end == 0 {
      start = at
    } else if end < at or recent.may_break_before(next) {
      pieces.push(Piece { start, end, ends_in_soft_hyphen: recent.previous == soft_hyphen })
      start = at
    }

    end = at + next.utf8_size()
    recent.push(next)
  }

  pieces.push(Piece { start, end })
  pieces
}

// The last two characters so far, which decide whether a line may end there.
pub data Recent { earlier: Char = ' ', previous: Char = ' ' }

pub fn Recent.push(edit self, c: Char) {
  // An accent or a vowel sign counts as part of the letter that it's on.
  if not is_combining(c) { self = Recent { earlier: @previous, previous: c } }
}

// There's no space before `next`.
pub fn Recent.may_break_before(self, next: Char) -> Bool {
  // With a letter on each side, this is neither a minus sign nor part of a date or a fraction.
  if joins_words(@previous) { return is_letter(@earlier) and is_letter(next) }

  // Chinese and Japanese have no spaces, but Korean does. Punctuation stays with its text.
  not is_ascii(next)
    and unicode.char_width(@previous) == 2
    and unicode.category(@previous) != :open_punctuation
    and unicode.char_width(next) == 2
    and unicode.category(next) is :other_letter | :open_punctuation
    and unicode.script(next) != :hangul
    and has_ink(@previous)
}

fn is_line_break(c: Char) -> Bool {
  c is '\r' | '\u{b}' | '\u{c}' | '\u{85}' | '\u{2028}' | '\u{2029}'
}

// This includes the zero-width space, and leaves out the no-break spaces.
fn is_breaking_space(c: Char) -> Bool {
  c == zero_width_space or (c.is_space() and c is not '\u{a0}' | '\u{2007}' | '\u{202f}')
}
