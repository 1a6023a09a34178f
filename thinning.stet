// Skips names by the stride that shows the most with text, around those that are required.

import ./board { Board, Placement, Seat, are_apart, is_legible }
import ./draft { Draft }
import ./layout { Stride }
import ./remedy { Count }
import ./rules { is_on }
import ./strides

// The placements are in order along the axis.
pub data Thinned { draft: Draft, placements: List<Placement>, stride: Stride? }

pub fn Thinned.score(self) -> Int { score_of(@draft, @placements) }

// Each name with text is a point. A blank counts for nothing, but showing every name beats all
// else.
fn score_of(draft: Draft, placements: [Placement]) -> Int {
  draft.count_with_text(placements) + if placements.size == draft.shapes.size { 1 } else { 0 }
}

// The board holds the required names, in the rows that seating.stet has chosen.
pub fn thin_around(take board: Board, take draft: Draft) -> Thinned {
  proved require identical(board.frame, draft.frame) and is_just_required(draft, board.placements)
  claim identical(result.draft, old draft) and is_legible(result.draft.frame, result.placements)
  claim is_thinned_by(result.draft, result.placements, result.stride)

  count = draft.shapes.size
  required = board.placements.size
  required_with_text = draft.count_with_text(board.placements)
  spec only_required = board.placements

  // These are worked out once, since each name comes up in many strides.
  is_ruled_out = List.filled_by(count, rank => is_ruled_out_by(board, draft, rank))
  may_add_text =
    List.filled_by(count, rank => not is_ruled_out[rank] and not draft.shapes[rank].is_blank)
  var placements = board.placements
  var best = Leader { stride: none, score: score_of(draft, placements) }
  for start in strides.starts(draft, board) {
    invariant identical(board.frame, draft.frame) and is_legible(draft.frame, placements)
    invariant identical(board.placements, only_required)
      and is_thinned_by(draft, placements, best.stride)

    for step in 1..count + 1 {
      invariant identical(board.frame, draft.frame) and is_legible(draft.frame, placements)

      stride = strides.reaching(draft, start, step) else continue

      // These bound its score. The first takes every name to have text, and bounds longer steps
      // too.
      length = (count - stride.first).ceil_div(step)
      bonus = if required + length >= count { 1 } else { 0 }
      if step > start and not best.loses_to(stride, required_with_text + length + bonus) { break }
      if not best.loses_to(stride, required_with_text + count_on(stride, may_add_text) + bonus) {
        continue
      }

      if add_stride(edit board, draft, stride, is_ruled_out) and board.placements.size > required {
        score = score_of(draft, board.placements)
        if best.loses_to(stride, score) {
          placements = board.placements
          best = Leader { stride, score }
        }
      }

      board.truncate(required)
    }
  }

  placements.sort_by(placement => placement.seat.rank)
  Thinned { draft, placements, stride: best.stride }
}

// The best stride so far.
data Leader { stride: Stride?, score: Int }

// Ties go to the earliest start, and then to the shortest step.
fn Leader.loses_to(self, rival: Stride, score: Int) -> Bool {
  if score != @score { return score > @score }

  own = @stride else return true
  (rival.first, rival.step) < (own.first, own.step)
}

fn count_on(stride: Stride, is_counted: [Bool]) -> Int {
  var count = 0
  for rank in stride.first..is_counted.size by stride.step {
    if is_counted[rank] { count += 1 }
  }

  count
}

// Whether no stride could add this name, as it's either required or in their way in every row.
fn is_ruled_out_by(required: Board, draft: Draft, rank: Size) -> Bool {
  if draft.shapes[rank].is_required { return true }
  for row in 0..draft.rows() {
    if required.is_clear(in_row(draft, rank, row).outline, required.placements.size) {
      return false
    }
  }

  true
}

// Adds a stride to a board that holds just the required names, and leaves out what's in their way.
// It stops and returns false at any other name that there's no room for.
fn add_stride(edit board: Board, draft: Draft, stride: Stride, is_ruled_out: [Bool]) -> Bool {
  proved require is_ruled_out.size == draft.shapes.size and identical(board.frame, draft.frame)
  proved require is_just_required(draft, board.placements)
  proved require every rank, shape in draft.shapes {
    if is_ruled_out[rank] and not shape.is_required {
      every row in 0..draft.rows() { is_in_the_way(draft, board.placements, rank, row) }
    }
  }

  claim identical(board.frame, old board.frame)
  claim board.placements.size >= old board.placements.size
    and identical(board.placements[..old board.placements.size], old board.placements)
  claim if result { is_thinned_by(draft, board.placements, stride) }

  required = board.placements.size
  var rank = stride.first
  while rank < draft.shapes.size {
    invariant identical(board.frame, draft.frame) and rank >= 0 and is_on(stride, rank)

    invariant every done in 0..min(rank, draft.shapes.size) {
      if is_on(stride, done) and not draft.shapes[done].is_required {
        has_rank(board.placements, done)
          or is_in_the_way(draft, old board.placements, done, row_in(stride, done, draft.rows()))
      }
    }

    if not is_ruled_out[rank] {
      placement = draft.placement(draft.seat_in_turn(stride, rank))
      if board.is_clear(placement.outline, required) and not board.add(placement) { return false }
    }

    rank += stride.step
  }

  true
}

// Whether a name of the stride is missing, though no required name is in its place.
pub fn has_hole(draft: Draft, placements: [Placement], stride: Stride?) -> Bool {
  claim if not result { has_no_hole(draft, placements, stride) }

  picked = stride else return false
  var required = Board.new(draft.frame), is_shown = List.filled(draft.shapes.size, false)
  for placement in placements {
    invariant every other in required.placements {
      is_required(draft, other) and any shown in placements { identical(shown, other) }
    }

    invariant every rank, is_marked in is_shown {
      if is_marked { has_rank(placements, rank) }
    }

    is_shown[placement.seat.rank] = true
    if draft.shapes[placement.seat.rank].is_required { _ = required.add(placement) }
  }

  for rank in 0..draft.shapes.size {
    if is_shown[rank] or rank % picked.step != picked.first { continue }

    place = draft.placement(draft.seat_in_turn(picked, rank))
    if required.is_clear(place.outline, required.placements.size) { return true }
  }

  false
}

fn in_row(draft: Draft, rank: Size, row: Size) -> Placement { draft.placement(Seat { rank, row }) }

// It's a legible thinning of this draft's names, by the same remedy.
pub spec fn Thinned.comes_from(self, original: Draft) -> Bool {
  @draft.is_rewrapping_of(original)
    and is_legible(@draft.frame, @placements)
    and is_thinned_by(@draft, @placements, @stride)
}

// The required names are all shown, and the others are those of the stride that aren't in their
// way.
pub spec fn is_thinned_by(draft: Draft, placements: [Placement], stride: Stride?) -> Bool {
  draft.is_drawn_by(placements)
    and (every placement in placements {
      placement.seat.rank < draft.shapes.size
        and (draft.shapes[placement.seat.rank].is_required or is_on(stride, placement.seat.rank))
    })
    and (every rank, shape in draft.shapes {
      if shape.is_required { has_rank(placements, rank) }
    })
    and has_no_hole(draft, placements, stride)
}

spec fn has_no_hole(draft: Draft, placements: [Placement], stride: Stride?) -> Bool {
  every rank, shape in draft.shapes {
    if stride is some(picked) and is_on(picked, rank) and not shape.is_required {
      has_rank(placements, rank)
        or is_in_the_way(draft, placements, rank, row_in(picked, rank, draft.rows()))
    }
  }
}

pub spec fn is_just_required(draft: Draft, placements: [Placement]) -> Bool {
  draft.is_drawn_by(placements)
    and (every placement in placements { is_required(draft, placement) })
    and every rank, shape in draft.shapes {
      if shape.is_required { has_rank(placements, rank) }
    }
}

spec fn has_rank(placements: [Placement], rank: Int) -> Bool {
  any placement in placements { placement.seat.rank == rank }
}

// Whose turn it is. This is kept apart from `Draft.seat_in_turn`, which it checks.
spec fn row_in(stride: Stride, rank: Int, rows: Count) -> Int { (rank / stride.step) % rows }

// In this row, the name would come too close to a required one.
spec fn is_in_the_way(draft: Draft, placements: [Placement], rank: Size, row: Size) -> Bool {
  any placement in placements {
    is_required(draft, placement)
      and not are_apart(draft.frame, placement.outline, in_row(draft, rank, row).outline)
  }
}

spec fn is_required(draft: Draft, placement: Placement) -> Bool {
  placement.seat.rank < draft.shapes.size and draft.shapes[placement.seat.rank].is_required
}
