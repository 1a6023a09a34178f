// A list of boxes that can quickly tell whether a new one is clear of them all.
//
// Comparing with just the last box would be wrong, since a large label can reach past a small one.
// So each entry also has a hull around a run of boxes that ends with it, and a search skips the run
// if it misses the hull. Runs merge like the digits of a binary counter, so a search takes about
// log n steps if the boxes were added in order along an axis. Any other order is only slower.

import ./frame { Bounds }

type Entry { bounds: Bounds, hull: Bounds, run_start: Size }

pub type Occupied { entries: List<Entry> }
  claim every last, entry in @entries {
    entry.run_start <= last
      and every i in entry.run_start..last + 1 { stands_for(entry.hull, @entries[i].bounds) }
  }

// Each side of the hull is at least as far out as the box's, unless it's NaN and so clears nothing.
spec fn stands_for(hull: Bounds, box: Bounds) -> Bool {
  (hull.left <= box.left or hull.left.is_nan())
    and (box.right <= hull.right or hull.right.is_nan())
    and (hull.top <= box.top or hull.top.is_nan())
    and (box.bottom <= hull.bottom or hull.bottom.is_nan())
}

pub fn Occupied.new() -> Occupied {
  claim result.boxes().size == 0

  Occupied { entries: [] }
}

pub spec fn Occupied.boxes(self) -> List<Bounds> { @entries.map(entry => entry.bounds) }

pub fn Occupied.add(edit self, bounds: Bounds) {
  claim identical(@boxes(), (old self).boxes() + [bounds])

  var hull = bounds, run_start = @entries.size
  while run_start > 0 {
    // The hull covers the new box and every run that has been merged so far.
    invariant every i in run_start..@entries.size { stands_for(hull, @entries[i].bounds) }

    earlier = @entries[run_start - 1]
    if run_start - earlier.run_start > @entries.size + 1 - run_start { break }
    hull = hull.hull_with(earlier.hull)
    run_start = earlier.run_start
  }

  @entries.push(Entry { bounds, hull, run_start })
}

// Forgets all but the first `count` boxes.
pub fn Occupied.truncate(edit self, count: Size) {
  require count <= @entries.size
  claim identical(@boxes(), (old self).boxes()[..count])

  @entries.truncate(count)
}

// Whether `bounds` is clear of each of the first `count` boxes.
pub fn Occupied.is_clear(self, bounds: Bounds, count: Size) -> Bool {
  require count <= @entries.size
  claim result == every i in 0..count { @boxes()[i].is_clear_of(bounds) }

  var unchecked = count
  while unchecked > 0 {
    invariant every i in unchecked..count { @entries[i].bounds.is_clear_of(bounds) }

    entry = @entries[unchecked - 1]
    if entry.hull.is_clear_of(bounds) {
      unchecked = entry.run_start
    } else if entry.bounds.is_clear_of(bounds) {
      unchecked -= 1
    } else {
      return false
    }
  }

  true
}
