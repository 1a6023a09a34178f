// Says which strides are worth trying. Each is known by its step, and a start that it reaches.

import ./board { Board, Seat }
import ./draft { Draft, Shape }
import ./layout { Stride }
import ./remedy { Count }

// A later start gets past a name that doesn't fit, but trying every one would take time that's
// quadratic in the number of names.
const starts_to_try = 16

// The first few names that a stride could start at, in order. Each blank among them is made up for
// by a later name with text.
pub fn starts(draft: Draft, required: Board) -> List<Size> {
  first = next_starts(draft, required, 0, starts_to_try, _ => true)
  if first.size < starts_to_try { return first }

  blanks = first.count(rank => draft.shapes[rank].is_blank)
  first
    + next_starts(draft, required, first[first.size - 1] + 1, blanks, shape => not shape.is_blank)
}

fn next_starts(
  draft: Draft,
  required: Board,
  from: Size,
  count: Int,
  is_wanted: fn(Shape) -> Bool,
) -> List<Size> {
  var ranks = List<Size>()
  for rank in from..draft.shapes.size {
    if ranks.size == count { break }
    if is_wanted(draft.shapes[rank]) and could_start_at(draft, required, rank) { ranks.push(rank) }
  }

  ranks
}

// A name that doesn't fit would stop a stride at once, unless it's in the way of a required name
// and so is left out.
fn could_start_at(draft: Draft, required: Board, rank: Size) -> Bool {
  outline = draft.placement(Seat { rank, row: 0 }).outline
  not required.is_clear(outline, required.placements.size) or draft.frame.contains(outline)
}

// A stride begins within its first step, so a short step runs back past `start`. That's only tried
// if it leads from a blank to a name with text, and otherwise this returns none.
pub fn reaching(draft: Draft, start: Size, step: Count) -> Stride? {
  first = start % step
  if first == start or (draft.shapes[first].is_blank and not draft.shapes[start].is_blank) {
    Stride { first, step }
  } else {
    none
  }
}
