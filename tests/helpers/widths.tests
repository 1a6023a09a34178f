// Ways to measure a line, besides those that go with charts.tests and samples.tests.
import random

pub fn letters(line: Str) -> F64 { F64(line.char_count()) }

// A longer line can be narrower, as when it loses a hyphen or gains a ligature. This is the
// extreme.
pub fn erratic(line: Str, seed: u64) -> F64 {
  var state = seed
  for byte in line.bytes { state = state *% 31 +% u64(byte) }
  var rng = random.new(state)
  F64(rng.below(100))
}
