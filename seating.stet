// Decides which names a draft shows, if it can't show them all in turn. It tries each way of
// seating the required names among the rows, thins the others around them, and keeps the best.

import ./board { Board, Seat }
import ./draft { Draft }
import ./finishing
import ./lengthening
import ./refitting
import ./thinning { Thinned, has_hole, is_just_required, thin_around }

// The most that an attempt can show, or none if the required names don't fit. It doesn't depend on
// the other remedies, so a list gives what the best of them gives alone.
pub fn thin<E>(take draft: Draft, measure: fn(Str) -> F64 fails E) -> Thinned? fails E {
  claim if succeeds and result is some(thinned) { thinned.comes_from(old draft) }
  claim if succeeds and result is none {
    any shape in (old draft).shapes { shape.is_required }
  }

  thinned = thin_by_best_seating(draft, measure) else thin_as_if_alone(draft, measure)
  rethinned_for_longer_forms(try thinned, measure)
}

fn thin_by_best_seating<E>(take draft: Draft, measure: fn(Str) -> F64 fails E) -> Thinned? fails E {
  claim if succeeds and result is some(thinned) { thinned.comes_from(old draft) }

  if not has_choice_of_rows(draft) { return thin_in_nearest_rows(draft, measure) }

  in_turns = thin_in_turns(draft)
  nearest = thin_in_nearest_rows(draft, measure) else return in_turns
  if in_turns is some(other) and other.score() > nearest.score() { return other }
  nearest
}

// Seats each required name in the row that it would have if none were required, where its neighbors
// of that stride needn't make room for it. One that would have been skipped takes the nearest row.
fn thin_in_turns(take draft: Draft) -> Thinned? {
  claim if result is some(thinned) { thinned.comes_from(old draft) }

  var optional = copy draft
  for edit shape in optional.shapes { shape.is_required = false }
  for placement in thin_around(Board.new(optional.frame), optional).placements {
    draft.shapes[placement.seat.rank].first_row = placement.seat.row
  }

  rethinned_in_closed_rows(try thin_as_seated(draft))
}

// Seats each required name in the nearest row that has room, or failing that in any that hold them.
fn thin_in_nearest_rows<E>(take draft: Draft, measure: fn(Str) -> F64 fails E) -> Thinned? fails E {
  claim if succeeds and result is some(thinned) { thinned.comes_from(old draft) }

  if with_required(draft) is some(board) {
    return rethinned_in_closed_rows(thin_around(board, draft))
  }

  if not refitting.make_room_for_required(edit draft, measure) { return none }
  rethinned_in_closed_rows(try thin_as_seated(draft))
}

// Rows that reach in between each other are only found with luck, which the other names can spoil.
// So this gives the required names the rows and lines that they'd have had without the others.
fn thin_as_if_alone<E>(take draft: Draft, measure: fn(Str) -> F64 fails E) -> Thinned? fails E {
  claim if succeeds and result is some(thinned) { thinned.comes_from(old draft) }

  ranks = List.filled_by(draft.shapes.size, i => i).filter(rank => draft.shapes[rank].is_required)
  if ranks.size == draft.shapes.size { return none }
  if ranks.size < draft.rows() { draft.set_rows(ranks.size, measure) }

  required = Draft { ..draft, shapes: ranks.map(rank => draft.shapes[rank]) }
  alone = try thin_by_best_seating(required, measure)
  draft.offsets = alone.draft.offsets
  for placement in alone.placements {
    Seat { rank, row } = placement.seat
    edit shape = draft.shapes[ranks[rank]]
    shape.block = alone.draft.shapes[rank].block
    shape.first_row = row
  }

  rethinned_in_closed_rows(try thin_as_seated(draft))
}

// A required name that reaches into the next row displaces names there, which may fit once that row
// has been moved beyond it. So this closes up the rows, and chooses the stride again.
fn rethinned_in_closed_rows(take thinned: Thinned) -> Thinned {
  if not has_choice_of_rows(thinned.draft) { return thinned }

  var closed = copy thinned.draft
  closed.close_up(thinned.placements.map(placement => placement.seat))

  // A tie would gain nothing, since finishing.stet closes up the first stride's rows if it can.
  if thin_as_seated(closed) is some(again) and again.score() > thinned.score() {
    again
  } else {
    thinned
  }
}

// A longer form of a required name can be narrower or shallower, and so out of the way of a name
// that its cut displaced. If so, this looks for a stride that suits the longer form.
fn rethinned_for_longer_forms<E>(take thinned: Thinned, measure: fn(Str) -> F64 fails E) -> Thinned
    fails E {
  claim if succeeds and (old thinned).comes_from((old thinned).draft) {
    result.comes_from((old thinned).draft)
  }

  claim if succeeds { result.score() >= (old thinned).score() }

  tight = thinned.draft
  required = thinned.placements
    .map(placement => placement.seat)
    .filter(seat => tight.shapes[seat.rank].is_required)
  if not tight.has_cuts(required) or thinned.placements.size == tight.shapes.size { return thinned }

  // With no stride, nothing holds the required names back.
  free = finishing.relaxed(tight, thinned.placements, none, measure)
  has_freed_room = required.any(
    seat => lengthening.frees_room(
      tight.frame,
      tight.shapes[seat.rank].block,
      free.draft.shapes[seat.rank].block,
    )
  )
  if not has_freed_room or not has_hole(free.draft, free.placements, thinned.stride) {
    return thinned
  }

  rethinned_around(thinned, free.draft)
}

// Chooses the stride again, with the required names in the rows and blocks that they have in
// `longer`.
fn rethinned_around(take thinned: Thinned, longer: Draft) -> Thinned {
  from thinned
  claim if (old thinned).comes_from((old thinned).draft) { result.comes_from((old thinned).draft) }
  claim result.score() >= (old thinned).score()

  var draft = copy thinned.draft
  draft.offsets = longer.offsets
  for placement in thinned.placements {
    edit shape = draft.shapes[placement.seat.rank]
    if not shape.is_required { continue }

    shape.block = longer.shapes[placement.seat.rank].block
    shape.first_row = placement.seat.row
  }

  // A tie is enough, since the required names keep more characters.
  if thin_as_seated(draft) is some(again) and again.score() >= thinned.score() {
    again
  } else {
    thinned
  }
}

// Whether there's more than one way to seat the required names.
fn has_choice_of_rows(draft: Draft) -> Bool {
  draft.rows() > 1 and draft.shapes.any(shape => shape.is_required)
}

// Thins around the required names as the draft has them, or returns none if they don't fit that
// way.
fn thin_as_seated(take draft: Draft) -> Thinned? {
  claim if result is some(thinned) {
    identical(thinned.draft, old draft) and thinned.comes_from(old draft)
  }

  thin_around(try with_required(draft), draft)
}

fn with_required(draft: Draft) -> Board? {
  claim if result is some(board) { identical(board.frame, draft.frame) }
  claim if result is some(board) { is_just_required(draft, board.placements) }

  var board = Board.new(draft.frame)
  for rank, shape in draft.shapes {
    if shape.is_required and not add_in_nearest_row(edit board, draft, rank) { return none }
  }

  board
}

fn add_in_nearest_row(edit board: Board, draft: Draft, rank: Size) -> Bool {
  for row in draft.shapes[rank].first_row..draft.rows() {
    if board.add(draft.placement(Seat { rank, row })) { return true }
  }

  false
}
