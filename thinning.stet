// Skips names by the stride that shows the most with text, around required ones that have their
// seats.

import ./board { Board, Placement, Seat, are_apart, is_legible }
import ./draft { Draft, first_turn }
import ./layout { Stride }
import ./remedy { Count }
import ./rules { is_on }
import ./scoring { Ceiling }
import ./strides

// The placements are in order along the axis.
pub data Thinned { draft: Draft, placements: List<Placement>, stride: Stride? }

pub fn Thinned.score(self) -> Int { scoring.score_of(@draft, @placements) }

// The board holds the required names, in the rows that seating.stet has chosen.
pub fn thin_around(take board: Board, take draft: Draft) -> Thinned {
  proved require identical(board.frame, draft.frame) and is_just_required(draft, board.placements)
  claim identical(result.draft, old draft) and is_legible(result.draft.frame, result.placements)
  claim is_thinned_by(result.draft, result.placements, result.stride)

  spec only_required = board.placements

  // These are worked out once, since each name comes up in many strides.
  is_ruled_out = List.filled_by(draft.shapes.size, rank => is_ruled_out_by(board, draft, rank))
  ceiling = Ceiling(draft, board.placements, is_ruled_out)

  var best = Leader {
    placements: board.placements,
    stride: none,
    score: scoring.score_of(draft, board.placements),
  }

  for start in strides.starts(draft, board) {
    invariant identical(board.frame, draft.frame) and identical(board.placements, only_required)
    invariant best.is_thinning_of(draft)

    for step in 1..draft.shapes.size + 1 {
      invariant identical(board.frame, draft.frame) and identical(board.placements, only_required)
      invariant best.is_thinning_of(draft)

      stride = strides.reaching(draft, start, step) else continue

      // Once a stride begins at `start`, so do those with longer steps.
      if stride.first == start and not best.loses_to(stride, ceiling.with_longer_steps(stride)) {
        break
      }

      if best.loses_to(stride, ceiling.of(stride)) {
        best.try_stride(edit board, draft, stride, is_ruled_out)
      }
    }
  }

  best.placements.sort_by(placement => placement.seat.rank)
  Thinned { draft, placements: best.placements, stride: best.stride }
}

// The best stride so far.
data Leader { placements: List<Placement>, stride: Stride?, score: Int }

spec fn Leader.is_thinning_of(self, draft: Draft) -> Bool {
  is_legible(draft.frame, @placements) and is_thinned_by(draft, @placements, @stride)
}

// The stride takes the lead if it has room, adds a name and does better. The board is left as it
// was.
fn Leader.try_stride(
  edit self,
  edit board: Board,
  draft: Draft,
  stride: Stride,
  is_ruled_out: [Bool],
) {
  proved require is_ready_for_stride(board, draft, is_ruled_out) and @is_thinning_of(draft)
  claim identical(board.frame, old board.frame)
    and identical(board.placements, old board.placements)
  claim @is_thinning_of(draft)

  required = board.placements.size
  if add_stride(edit board, draft, stride, is_ruled_out) and board.placements.size > required {
    score = scoring.score_of(draft, board.placements)
    if @loses_to(stride, score) {
      self = Leader { placements: board.placements, stride, score }
    }
  }

  board.truncate(required)
}

// Ties go to the earliest start, and then to the shortest step.
fn Leader.loses_to(self, other: Stride, score: Int) -> Bool {
  if score != @score { return score > @score }

  own = @stride else return true
  (other.first, other.step) < (own.first, own.step)
}

// Whether no stride could add this name, as it's either required or in their way in every row.
fn is_ruled_out_by(required: Board, draft: Draft, rank: Size) -> Bool {
  if draft.shapes[rank].is_required { return true }
  for row in 0..draft.rows() {
    if required.is_clear(in_row(draft, rank, row).outline, required.placements.size) {
      return false
    }
  }

  true
}

// Adds a stride to a board that holds just the required names, and leaves out what's in their way.
// It stops and returns false at any other name that there's no room for.
fn add_stride(edit board: Board, draft: Draft, stride: Stride, is_ruled_out: [Bool]) -> Bool {
  proved require is_ready_for_stride(board, draft, is_ruled_out)
  claim identical(board.frame, old board.frame)
  claim board.placements.size >= old board.placements.size
    and identical(board.placements[..old board.placements.size], old board.placements)
  claim if result { is_thinned_by(draft, board.placements, stride) }

  required = board.placements.size
  var seat = first_turn(stride)
  while seat.rank < draft.shapes.size {
    invariant identical(board.frame, draft.frame) and is_in_turn(draft, stride, seat)
    invariant every done in 0..min(seat.rank, draft.shapes.size) {
      if is_on(stride, done) and not draft.shapes[done].is_required {
        has_rank(board.placements, done)
          or is_in_the_way(draft, old board.placements, done, row_in(stride, done, draft.rows()))
      }
    }

    if not is_ruled_out[seat.rank] {
      placement = draft.placement(seat)
      if board.is_clear(placement.outline, required) and not board.add(placement) { return false }
    }

    seat = draft.next_turn(stride, seat)
  }

  true
}

// Whether a name of the stride is missing, though no required name is in its place.
pub fn has_hole(draft: Draft, placements: [Placement], stride: Stride?) -> Bool {
  claim if not result { has_no_hole(draft, placements, stride) }

  picked = stride else return false
  var required = Board.new(draft.frame), is_shown = List.filled(draft.shapes.size, false)
  for placement in placements {
    invariant every other in required.placements {
      is_required(draft, other) and any shown in placements { identical(shown, other) }
    }

    invariant every rank, has_label in is_shown {
      if has_label { has_rank(placements, rank) }
    }

    is_shown[placement.seat.rank] = true
    if draft.shapes[placement.seat.rank].is_required { _ = required.add(placement) }
  }

  var seat = first_turn(picked)
  while seat.rank < draft.shapes.size {
    invariant is_in_turn(draft, picked, seat)
    invariant every done in 0..min(seat.rank, draft.shapes.size) {
      if is_on(picked, done) {
        has_rank(placements, done)
          or is_in_the_way(draft, placements, done, row_in(picked, done, draft.rows()))
      }
    }

    if not is_shown[seat.rank]
        and required.is_clear(draft.placement(seat).outline, required.placements.size) {
      return true
    }

    seat = draft.next_turn(picked, seat)
  }

  false
}

fn in_row(draft: Draft, rank: Size, row: Size) -> Placement { draft.placement(Seat { rank, row }) }

// It's a legible thinning of this draft's names, by the same remedy.
pub spec fn Thinned.comes_from(self, original: Draft) -> Bool {
  @draft.is_rewrapping_of(original)
    and is_legible(@draft.frame, @placements)
    and is_thinned_by(@draft, @placements, @stride)
}

// The required names are all shown, and the others are those of the stride that aren't in their
// way.
pub spec fn is_thinned_by(draft: Draft, placements: [Placement], stride: Stride?) -> Bool {
  draft.is_drawn_by(placements)
    and (every placement in placements {
      placement.seat.rank < draft.shapes.size
        and (draft.shapes[placement.seat.rank].is_required or is_on(stride, placement.seat.rank))
    })
    and (every rank, shape in draft.shapes {
      if shape.is_required { has_rank(placements, rank) }
    })
    and has_no_hole(draft, placements, stride)
}

spec fn has_no_hole(draft: Draft, placements: [Placement], stride: Stride?) -> Bool {
  every rank, shape in draft.shapes {
    if stride is some(picked) and is_on(picked, rank) and not shape.is_required {
      has_rank(placements, rank)
        or is_in_the_way(draft, placements, rank, row_in(picked, rank, draft.rows()))
    }
  }
}

pub spec fn is_just_required(draft: Draft, placements: [Placement]) -> Bool {
  draft.is_drawn_by(placements)
    and (every placement in placements { is_required(draft, placement) })
    and every rank, shape in draft.shapes {
      if shape.is_required { has_rank(placements, rank) }
    }
}

// The board holds just the required names, and any other that's ruled out is in their way in every
// row.
spec fn is_ready_for_stride(board: Board, draft: Draft, is_ruled_out: [Bool]) -> Bool {
  is_ruled_out.size == draft.shapes.size
    and identical(board.frame, draft.frame)
    and is_just_required(draft, board.placements)
    and every rank, shape in draft.shapes {
      if is_ruled_out[rank] and not shape.is_required {
        every row in 0..draft.rows() { is_in_the_way(draft, board.placements, rank, row) }
      }
    }
}

spec fn has_rank(placements: [Placement], rank: Int) -> Bool {
  any placement in placements { placement.seat.rank == rank }
}

// Whose turn it is. This is kept apart from `Draft.next_turn`, which it checks.
spec fn row_in(stride: Stride, rank: Int, rows: Count) -> Int { (rank / stride.step) % rows }

spec fn is_in_turn(draft: Draft, stride: Stride, seat: Seat) -> Bool {
  is_on(stride, seat.rank) and seat.row == row_in(stride, seat.rank, draft.rows())
}

// In this row, the name would come too close to a required one.
spec fn is_in_the_way(draft: Draft, placements: [Placement], rank: Size, row: Size) -> Bool {
  any placement in placements {
    is_required(draft, placement)
      and not are_apart(draft.frame, placement.outline, in_row(draft, rank, row).outline)
  }
}

spec fn is_required(draft: Draft, placement: Placement) -> Bool {
  placement.seat.rank < draft.shapes.size and draft.shapes[placement.seat.rank].is_required
}
