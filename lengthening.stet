// A draft cuts each name as tightly as it can. Once it's known which names are shown, this gives
// them back every character that there's room for.

import ./board { Seat }
import ./cutting { Cuts }
import ./draft { Draft }
import ./frame { Bounds }
import ./layout { Stride }
import ./obstacles { Obstacles }

// The labels that are shown, each of which has the same index in all three lists.
type Crowd {
  seats: List<Seat>,
  clearances: Obstacles,
  // A required name has to stay in the way of the names that it displaced, or their places would be
  // empty. It does so if it isn't clear of their common core.
  displaced: List<Bounds?>,
}

// The seats are in order along the axis, and their names have room as they are.
pub fn lengthen<E>(
  edit draft: Draft,
  seats: [Seat],
  stride: Stride?,
  measure: fn(Str) -> F64 fails E,
) fails E {
  claim draft.is_rewrapping_of(old draft)

  var crowd = Crowd(draft, seats, stride)
  crowd.fill(edit draft, measure)
}

fn Crowd.new(draft: Draft, seats: [Seat], stride: Stride?) -> Crowd {
  clearances = Obstacles(seats.map(seat => clearance_of(draft, seat)))
  Crowd { seats, clearances, displaced: displaced_by_each(draft, seats, stride) }
}

fn clearance_of(draft: Draft, seat: Seat) -> Bounds {
  draft.frame.clearance(draft.placement(seat).outline)
}

fn displaced_by_each(draft: Draft, seats: [Seat], stride: Stride?) -> List<Bounds?> {
  var cores = List<Bounds?>.filled(seats.size, none)
  Stride { first, step } = stride else return cores
  required = List.filled_by(seats.size, i => i).filter(i => draft.shapes[seats[i].rank].is_required)
  in_the_way = Obstacles(required.map(i => clearance_of(draft, seats[i])))
  shown = Set.of(seats.map(seat => seat.rank))
  for rank in first..draft.shapes.size by step {
    if shown.has(rank) { continue }

    place = clearance_of(draft, Seat { rank, row: (rank / step) % draft.rows() })
    i = required[in_the_way.find(place) else panic("only a required name displaces another")]
    cores[i] = place.core_with(cores[i] else place)
  }

  cores
}

// Lengthens each label as far as the others allow, until none of them could keep more.
fn Crowd.fill<E>(edit self, edit draft: Draft, measure: fn(Str) -> F64 fails E) fails E {
  claim draft.is_rewrapping_of(old draft)

  var has_freed_room = true
  while has_freed_room {
    has_freed_room = false
    for i in 0..@seats.size {
      if @grow(edit draft, i, measure) { has_freed_room = true }
    }
  }
}

// Gives a label the longest form that there's room for. Returns true if that may have freed some
// of the room that it had, as when a longer cut can be wrapped more narrowly.
fn Crowd.grow<E>(edit self, edit draft: Draft, i: Size, measure: fn(Str) -> F64 fails E) -> Bool
    fails E {
  claim draft.is_rewrapping_of(old draft)

  seat = @seats[i]
  shape = draft.shapes[seat.rank]
  kept = shape.block.kept else return false
  shortening = shape.shortening else panic("a name is only cut if it may be")
  cuts = Cuts(shape.text, shortening, draft.remedy.max_lines)
  longer = cuts.longest(
    kept + 1,
    (width, count) => @might_hold(draft, i, width, count, cuts.most_lines),
    block => @holds(draft, i, block.width, block.lines.size),
    measure,
  ) else return false

  has_freed_room = longer.width < shape.block.width or longer.lines.size != shape.block.lines.size
  draft.shapes[seat.rank].block = longer
  @clearances.replace(i, clearance_of(draft, seat))
  has_freed_room
}

// Whether a label could be this size, with the others left as they are.
fn Crowd.holds(self, draft: Draft, i: Size, width: F64, line_count: Int) -> Bool {
  outline = draft.outline(@seats[i], width, line_count)
  clearance = draft.frame.clearance(outline)
  draft.frame.contains(outline)
    and @clearances.find(clearance, except: i) is none
    and not (@displaced[i] is some(core) and clearance.is_clear_of(core))
}

// If this is false, the label can't be this size or any larger. A slanted label moves outward as it
// gains lines, so it may clear a neighbor that it would touch with fewer.
fn Crowd.might_hold(
  self,
  draft: Draft,
  i: Size,
  width: F64,
  line_count: Int,
  most_lines: Int,
) -> Bool {
  for count in line_count..=most_lines {
    outline = draft.outline(@seats[i], width, count)
    if not draft.frame.contains(outline) { return false }
    if @clearances.find(draft.frame.clearance(outline), except: i) is none { return true }
    if not draft.frame.is_slanted() { return false }
  }

  false
}
