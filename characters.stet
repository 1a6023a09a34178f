// Says what a character is, and how much of it can be seen.
//
// An invisible character, such as a soft hyphen, is neither drawn nor given any room. A space is
// given room, so it isn't invisible. Neither has ink, and text without ink is blank.

import unicode

pub const soft_hyphen: Char = '\u{ad}'
pub const zero_width_space: Char = '\u{200b}'

pub fn is_invisible(c: Char) -> Bool { not is_ascii(c) and unicode.is_default_ignorable(c) }

pub fn has_ink(c: Char) -> Bool { not c.is_space() and not is_invisible(c) }

pub fn is_blank(text: Str) -> Bool { not text.chars.any(has_ink) }

// How many characters a reader would count, spaces included.
pub fn count_visible(text: Str) -> Int {
  if text.is_ascii() { return text.size }
  unicode.grapheme_count(unicode.split_where(text, is_invisible).join(""))
}

// Unicode calls the invisible Hangul fillers letters too.
pub fn is_letter(c: Char) -> Bool { unicode.is_letter(c) and has_ink(c) }

// An accent or a vowel sign, which is drawn on the character before it.
pub fn is_combining(c: Char) -> Bool {
  not is_ascii(c) and unicode.category(c) is :nonspacing_mark | :spacing_mark | :enclosing_mark
}

pub fn joins_words(c: Char) -> Bool { c == soft_hyphen or c is '-' | '‐' | '–' | '—' | '/' }

// Like an ellipsis, such a mark is seen as characters of its own, and gives a line nowhere to
// break.
pub fn is_plain_punctuation(mark: Str) -> Bool {
  not mark.is_empty()
    and mark.chars.all(
      c => unicode.category(c) == :other_punctuation
        and not joins_words(c)
        and unicode.char_width(c) == 1
    )
}

// Most text is, and then needn't be looked up in Unicode's tables.
pub fn is_ascii(c: Char) -> Bool { Int(c) < 0x80 }
