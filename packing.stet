// Chooses a row for each label, and one of the footprints that it could have, so that no two in a
// row overlap and the rows are as shallow as they can be. It only proposes, and a Board decides.
//
// It takes the labels in order, and keeps every arrangement of those so far that no other beats.
// Few of those differ in a way that matters to later labels, so the time is about linear.

import ./frame { Bounds }

// With many rows, the arrangements could multiply without end, so only the shallowest are kept.
const max_arrangements = 64

// The room that a label would take in a row that begins at the axis. The pitch is its depth, with
// the gap before the next row.
pub data Footprint { clearance: Bounds, pitch: F64 }

// The indexes of a label's row and of its footprint.
pub data Pick { row: Size, footprint: Size }

// A shadow is a clearance, without the sides that no later label could get past.
data Row { index: Size, pitch: F64, shadows: List<Bounds> }

// The rows are sorted from the deepest, so that their order doesn't make arrangements differ.
data Arrangement { rows: List<Row>, last: Step? }

// A pick, and where the trail has the pick for the label before it.
data Step { pick: Pick, previous: Size? }

// Of all the footprints of later labels, `hull` has the outermost sides and `core` the innermost.
data Ahead { hull: Bounds, core: Bounds }

// Returns a pick for each label, or none if the rows' pitches would add up to more than `room`.
pub fn pack(labels: [List<Footprint>], max_rows: Size, room: F64) -> List<Pick>? {
  var kept: List<Arrangement> = [Arrangement { rows: [], last: none }], trail = List<Step>()
  for i, ahead in ahead_of_each(labels) {
    var grown = List<Arrangement>()
    for arrangement in kept {
      if arrangement.last is some(step) { trail.push(step) }
      previous: Size? = if i == 0 { none } else { trail.size - 1 }
      for row in 0..min(arrangement.rows.size + 1, max_rows) {
        for index, footprint in labels[i] {
          rows = arrangement.rows_with(footprint, row, ahead) else continue
          last = Step { pick: Pick { row, footprint: index }, previous }
          if total_pitch(rows) <= room { grown.push(Arrangement { rows, last }) }
        }
      }
    }

    kept = unbeaten(grown)
    if kept.is_empty() { return none }
  }

  var picks = List<Pick>(), last = kept[0].last
  while last is some(step) {
    picks.push(step.pick)
    last = step.previous.map(at => trail[at])
  }

  picks.reversed()
}

// The same, for labels that take turns among the rows. Each row is then searched by itself.
pub fn pack_in_turns(labels: [List<Footprint>], rows: Size, room: F64) -> List<Pick>? {
  var picks = List.filled_by(labels.size, i => Pick { row: i % rows, footprint: 0 }), total = 0.0
  for row in 0..min(rows, labels.size) {
    members = List.filled_by((labels.size - row).ceil_div(rows), turn => labels[row + turn * rows])
    var pitch = 0.0
    for turn, pick in try pack(members, 1, room) {
      picks[row + turn * rows].footprint = pick.footprint
      pitch = max(pitch, members[turn][pick.footprint].pitch)
    }

    total += pitch
  }

  if total <= room { picks } else { none }
}

// The rows after a label is added to one of them or to a new one, or none if it would overlap.
fn Arrangement.rows_with(self, footprint: Footprint, index: Size, ahead: Ahead) -> List<Row>? {
  at = @rows.find_where(row => row.index == index)
  if at is some(found)
      and not @rows[found].shadows.all(shadow => shadow.is_clear_of(footprint.clearance)) {
    return none
  }

  var rows = copy @rows
  var row = if at is some(found) {
    rows.remove(found)
  } else {
    Row { index, pitch: 0.0, shadows: [] }
  }

  added = ahead.shadow_of(footprint.clearance)
  row.shadows.retain(shadow => not covers(added, shadow))
  row.shadows.push(added)
  row.pitch = max(row.pitch, footprint.pitch)

  rows.insert(0, row)
  rows.sort_by(other => -other.pitch)
  for edit other in rows {
    other.shadows.retain(shadow => not shadow.is_clear_of(ahead.hull))
  }

  rows
}

fn total_pitch(rows: [Row]) -> F64 { rows.sum(row => row.pitch) }

// The result begins with the shallowest.
fn unbeaten(take arrangements: List<Arrangement>) -> List<Arrangement> {
  arrangements.sort_by(arrangement => total_pitch(arrangement.rows))
  var kept = List<Arrangement>()
  for arrangement in take arrangements {
    if kept.any(other => other.is_as_good_as(arrangement)) { continue }

    kept.retain(other => not arrangement.is_as_good_as(other))
    if kept.size < max_arrangements { kept.push(arrangement) }
  }

  kept
}

// If so, any way of going on from `other` would work from here too, and be no deeper.
fn Arrangement.is_as_good_as(self, other: Arrangement) -> Bool {
  for i, row in @rows {
    theirs = other.rows.get(i) else return false
    if row.pitch > theirs.pitch { return false }
    if not row.shadows.all(own => theirs.shadows.any(shadow => covers(shadow, own))) {
      return false
    }
  }

  true
}

fn covers(a: Bounds, b: Bounds) -> Bool {
  a.left <= b.left and b.right <= a.right and a.top <= b.top and b.bottom <= a.bottom
}

fn ahead_of_each(labels: [List<Footprint>]) -> List<Ahead> {
  far = F64.infinity()
  var ahead = Ahead {
    hull: Bounds { left: far, right: -far, top: far, bottom: -far },
    core: Bounds { left: -far, right: far, top: -far, bottom: far },
  }

  var all = List<Ahead>()
  for i in reverse 0..labels.size {
    all.push(ahead)
    for footprint in labels[i] {
      ahead.hull = ahead.hull.hull_with(footprint.clearance)
      ahead.core = ahead.core.core_with(footprint.clearance)
    }
  }

  all.reversed()
}

fn Ahead.shadow_of(self, box: Bounds) -> Bounds {
  far = F64.infinity()
  Bounds {
    left: if box.left < @core.right { -far } else { box.left },
    right: if box.right > @core.left { far } else { box.right },
    top: if box.top < @core.bottom { -far } else { box.top },
    bottom: if box.bottom > @core.top { far } else { box.bottom },
  }
}
