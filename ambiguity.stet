// Finds how much of each name a cut has to keep, so that it couldn't stand for a different name.
//
// A cut could stand for a name if it keeps the same characters of that name, and leaves some out.
// So each name gets a key, whose characters are in the order that cuts keep them. Once the keys are
// sorted, the ones that share the longest beginning with a key are next to it.

import ./remedy { Cut }
import ./spelling { Spelling }

// Ends each character of a key. No text has this byte.
const separator: u8 = 0xff

// Any cut that keeps more is unambiguous too. A count may be too high for the name to be cut at
// all.
pub fn fewest_to_keep(names: [Str], cut: Cut) -> List<Int> {
  keys = names.map(name => Spelling(name).key(cut, separator))
  var distinct = keys.map(key => key[..])
  distinct.sort()
  distinct.dedup()

  keys.map(key => {
    at = distinct.partition_point(other => other < key[..])
    var fewest = 1
    for next_to in [at - 1, at + 1] {
      if distinct.get(next_to) is some(other) { fewest = max(fewest, to_rule_out(key, other)) }
    }

    fewest
  })
}

// A cut has to keep a character that differs, or so many that the other name has none to spare.
fn to_rule_out(key: [u8], other: [u8]) -> Int {
  min(length_of(key.common_prefix(other)) + 1, length_of(other))
}

fn length_of(key: [u8]) -> Int { key.count(byte => byte == separator) }
