// Finds how much of each name a cut has to keep, so that it couldn't stand for a different name.
//
// A cut could stand for a name if it keeps the same characters of that name, and leaves some out.
// So each name gets a key, whose characters are in the order that cuts keep them. Once the keys are
// sorted, the ones that share the longest beginning with a key are next to it.

import unicode
import ./paragraph
import ./remedy { Cut }
import ./spelling { Spelling }

// Ends each character of a key. No text has this byte.
const separator: u8 = 0xff

// Any cut that keeps more is unambiguous too. A count may be too high for the name to be cut at
// all.
pub fn fewest_to_keep(names: [Str], cut: Cut, mark: Str) -> List<Int> {
  keys = names.map(name => Spelling(name).key(cut, separator))
  var distinct = keys.map(key => key[..])
  distinct.sort()
  distinct.dedup()

  marks = forms_that_may_spell(mark)
  List.filled_by(names.size, i => {
    key = keys[i]
    at = distinct.partition_point(other => other < key[..])
    var fewest = 1
    for next_to in [at - 1, at + 1] {
      if distinct.get(next_to) is some(other) { fewest = max(fewest, to_rule_out(key, other)) }
    }

    for form in marks {
      fewest = past_other_names(Spelling(names[i]), fewest, cut, form, distinct)
    }

    fewest
  })
}

// If a mark isn't seen, or joins a letter as an accent does, a cut can spell a name that has no
// character to spare. A mark is also tried without what's invisible, since a key keeps that if it
// joins a letter.
fn forms_that_may_spell(mark: Str) -> List<Text> {
  if paragraph.is_plain_punctuation(mark) { return [] }

  var seen = ""
  for c in mark.chars {
    if not unicode.is_default_ignorable(c) { seen.push_char(c) }
  }

  if seen == mark { [seen] } else { [seen, mark] }
}

// Raises `fewest` past any cut that spells a different name. That name's key would be the same up
// to the last two characters that are kept, so only the two shortest cuts have to be tried.
fn past_other_names(
  spelling: Spelling,
  fewest: Int,
  cut: Cut,
  mark: Str,
  sorted_keys: [[u8]],
) -> Int {
  for kept in reverse fewest..min(fewest + 2, spelling.length()) {
    text = spelling.shortened(cut, kept, mark) else continue
    spelled = Spelling(text).key(cut, separator)
    at = sorted_keys.partition_point(other => other < spelled[..])
    if sorted_keys.get(at) == spelled[..] and spelled != spelling.key(cut, separator) {
      return kept + 1
    }
  }

  fewest
}

// A cut has to keep a character that differs, or so many that the other name has none to spare.
fn to_rule_out(key: [u8], other: [u8]) -> Int {
  min(length_of(key.common_prefix(other)) + 1, length_of(other))
}

fn length_of(key: [u8]) -> Int { key.count(byte => byte == separator) }
