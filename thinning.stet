// Skips names by the stride that shows the most of them.

import ./board { Board, Placement, Seat }
import ./draft { Draft }
import ./layout { Stride }

// How many names a stride may try starting from. A later start gets past a name that doesn't fit,
// but trying every one would take time that's quadratic in the number of names.
const starts_to_try = 16

// The placements are in order along the axis.
pub data Thinned { draft: Draft, placements: List<Placement>, stride: Stride? }

// Ties go to the earliest start, and then to the shortest step. There's a stride if any name fits,
// since the longest holds just the name that it starts at.
pub fn thin(take draft: Draft) -> Thinned {
  var board = Board.new(draft.frame), placements = List<Placement>(), best: Stride? = none
  for first in first_that_fit(draft) {
    for step in first + 1..draft.shapes.size + 1 {
      // No longer step could show more names than the best stride so far.
      if (draft.shapes.size - first).ceil_div(step) <= placements.size { break }

      stride = Stride { first, step }
      if add_stride(edit board, draft, stride) {
        placements = board.placements
        best = stride
      }

      board.truncate(0)
    }
  }

  Thinned { draft, placements, stride: best }
}

fn first_that_fit(draft: Draft) -> List<Size> {
  var ranks = List<Size>()
  for rank in 0..draft.shapes.size {
    if ranks.size == starts_to_try { break }
    if draft.frame.contains(in_even_row(draft, rank, 0).outline) { ranks.push(rank) }
  }

  ranks
}

// Adds the stride's names, or stops and returns false at one that there's no room for.
fn add_stride(edit board: Board, draft: Draft, stride: Stride) -> Bool {
  var rank = stride.first, row = 0
  while rank < draft.shapes.size {
    if not board.add(in_even_row(draft, rank, row)) { return false }
    rank += stride.step
    row = (row + 1) % draft.rows
  }

  true
}

// How deep a row has to be isn't known until its names are, so here the rows share the depth
// equally.
fn in_even_row(draft: Draft, rank: Size, row: Size) -> Placement {
  draft.placement(Seat { rank, row }, draft.even_offset(row))
}
