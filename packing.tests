import random { Rng }

fn across(left: Int, right: Int, pitch: Int) -> Footprint {
  clearance = Bounds { left: F64(left), right: F64(right), top: 0.0, bottom: 1.0 }
  Footprint { clearance, pitch: F64(pitch) }
}

test "deep labels share a row, however far apart they are" {
  var labels = List.filled_by(500, i => [across(10 * i, 10 * i + 5, 1)] + List<Footprint>())
  labels[0] = [across(0, 5, 9)]
  labels[498] = [across(4980, 4995, 1)]
  labels[499] = [across(4990, 4995, 9)]
  picks = pack(labels, 2, 10.0) else panic("there's room")
  expect picks[0].row == picks[499].row and picks[498].row != picks[499].row
  expect pack(labels, 2, 9.9) is none
}

test "the search ends soon when there are too many arrangements to keep" {
  labels = List.filled_by(
    60,
    i => [across(i, i + 8, 1 + i % 7), across(i, i + 4, 9 + i % 5)] + List<Footprint>(),
  )
  picks = pack(labels, 12, 1000.0) else panic("there's room")
  expect pitch_of(labels, picks) is not none
}

// The rows' total pitch, or none if two labels in a row overlap.
fn pitch_of(labels: [List<Footprint>], picks: [Pick]) -> F64? {
  var pitches = Map<Size, F64>()
  for i, pick in picks {
    own = labels[i][pick.footprint]
    for j, other in picks[..i] {
      is_clear = own.clearance.is_clear_of(labels[j][other.footprint].clearance)
      if other.row == pick.row and not is_clear { return none }
    }

    pitches[pick.row] = max(pitches.get(pick.row) else 0.0, own.pitch)
  }

  pitches.values().sum()
}

// Tries every way of going on from `picks`.
fn least_pitch(labels: [List<Footprint>], max_rows: Size, picks: [Pick]) -> F64? {
  pitch = try pitch_of(labels, picks)
  footprints = labels.get(picks.size) else return pitch
  var pitches = List<F64>()
  for row in 0..min(max_rows, picks.size + 1) {
    for footprint in 0..footprints.size {
      if least_pitch(labels, max_rows, picks + [Pick { row, footprint }]) is some(found) {
        pitches.push(found)
      }
    }
  }

  pitches.min()
}

// The boxes drift down and to the right, as tilted labels do, but may also lie any other way.
fn random_footprint(edit rng: Rng, index: Int) -> Footprint {
  (left, top) = (F64(index + rng.below(5)), F64(index / 2 + rng.below(4)))
  (right, bottom) = (left + F64(rng.below(7)), top + F64(rng.below(7)))
  Footprint { clearance: Bounds { left, right, top, bottom }, pitch: F64(1 + rng.below(5)) }
}

test "no arrangement is shallower than the one that's found" (seed: u64) {
  var rng = random.new(seed)
  for _ in 0..10 {
    var labels = List.filled(rng.below(7), List<Footprint>())
    for i, edit footprints in labels {
      for _ in 0..1 + rng.below(2) { footprints.push(random_footprint(edit rng, i)) }
    }

    max_rows = 1 + rng.below(3)
    least = least_pitch(labels, max_rows, []) else {
      expect pack(labels, max_rows, 1000.0) is none
      continue
    }

    picks = pack(labels, max_rows, least + F64(rng.below(3))) else panic("there's room")
    expect picks.size == labels.size and picks.all(pick => pick.row < max_rows)
    expect pitch_of(labels, picks) == least
    expect labels.is_empty() or pack(labels, max_rows, least - 0.5) is none
  }
}
