// A draft wraps each name as tightly as it can. Once it's known which names are shown, this undoes
// the wrapping and cutting that they turn out not to need, and closes up their rows. It never
// changes which names those are.

import ./board { Placement, Seat, is_legible }
import ./deepening
import ./draft { Draft }
import ./layout { Label, Layout, Stride }
import ./lengthening
import ./rules
import ./thinning { Thinned, has_hole, is_thinned_by }
import ./wrapping { Block }

// What becomes of the draft's rows, in order of preference.
type Rows = closed_up | left_in_place

// The placements are the draft's, in order along the axis.
pub fn finish<E>(
  draft: Draft,
  placements: [Placement],
  stride: Stride?,
  measure: fn(Str) -> F64 fails E,
) -> Layout fails E {
  claim if succeeds and is_legible(draft.frame, placements) {
    rules.is_legible(result, draft.frame)
  }

  claim if succeeds {
    identical(result.remedy, draft.remedy) and result.stride == stride
  }

  claim if succeeds and draft.is_drawn_by(placements) { draft.is_labeled_by(result, placements) }

  // A name is only missing if it's in a required one's way in the rows that the caller gets.
  claim before layout_of(drawn, shown, _) {
    if is_thinned_by(draft, placements, stride) {
      drawn.is_rewrapping_of(draft) and is_thinned_by(drawn, shown, stride)
    }
  }

  claim if succeeds {
    last layout_of(_, _, _) returned made and identical(made, result)
  }

  final = relaxed(draft, placements, stride, measure)
  layout_of(final.draft, final.placements, stride)
}

fn layout_of(draft: Draft, placements: [Placement], stride: Stride?) -> Layout {
  claim if is_legible(draft.frame, placements) { rules.is_legible(result, draft.frame) }
  claim identical(result.remedy, draft.remedy) and result.stride == stride
  claim if draft.is_drawn_by(placements) { draft.is_labeled_by(result, placements) }

  var deepest = 0.0
  for placement in placements {
    deepest = max(deepest, draft.frame.extent_outward(placement.outline).1)
  }

  // A label that fits exactly can seem too deep by a rounding error, which callers shouldn't see.
  depth = min(deepest, draft.frame.axis.depth)
  Layout {
    labels: placements.map(placement => label_of(draft, placement)),
    remedy: draft.remedy,
    depth,
    stride,
  }
}

fn label_of(draft: Draft, placement: Placement) -> Label {
  shape = draft.shapes[placement.seat.rank]
  Label {
    index: shape.index,
    lines: shape.block.lines,
    anchor: placement.outline.anchor,
    align: draft.frame.align(),
    angle: draft.frame.angle,
    width: placement.outline.width,
    height: placement.outline.height,
    is_shortened: shape.block.kept is not none,
  }
}

// The same names in the same seats, as they'd be drawn.
pub fn relaxed<E>(
  draft: Draft,
  placements: [Placement],
  stride: Stride?,
  measure: fn(Str) -> F64 fails E,
) -> Thinned fails E {
  claim if succeeds { stands_in_for(result, draft, placements, stride) }

  // Each of these only proposes. It's turned down if there's no room for it, or if it would leave
  // an empty place where a name was displaced.
  seats = placements.map(placement => placement.seat)
  for rows in Rows.all {
    var loose = loosened(draft, placements, rows, measure)
    if rows == :closed_up {
      loose.close_up(seats)
      deepening.spread_rows(edit loose, seats, measure)
    }

    if loose.place(seats) is some(roomy) and not has_hole(loose, roomy, stride) {
      prove if is_thinned_by(draft, placements, stride) { is_thinned_by(loose, roomy, stride) }
      return lengthened(loose, roomy, stride, measure)
    }
  }

  lengthened(draft, placements, stride, measure)
}

fn lengthened<E>(
  take draft: Draft,
  placements: [Placement],
  stride: Stride?,
  measure: fn(Str) -> F64 fails E,
) -> Thinned fails E {
  claim if succeeds { stands_in_for(result, old draft, placements, stride) }

  seats = placements.map(placement => placement.seat)
  if not draft.has_cuts(seats) { return Thinned { draft, placements, stride } }

  lengthening.lengthen(edit draft, seats, stride, measure)

  // A longer form can be shallower. If a row closes up behind it, the next may have room for more.
  for _ in 1..draft.rows() {
    draft.offsets = closed_offsets(draft, seats, stride) else break
    lengthening.lengthen(edit draft, seats, stride, measure)
  }

  placed = draft.place(seats) else panic("a label only grows into room that's free")
  if has_hole(draft, placed, stride) { panic("a required name stays where it displaced others") }

  Thinned { draft, placements: placed, stride }
}

// It has the same names in the same seats, and keeps whichever rules they kept before.
spec fn stands_in_for(
  new: Thinned,
  draft: Draft,
  placements: [Placement],
  stride: Stride?,
) -> Bool {
  new.draft.is_rewrapping_of(draft)
    and new.placements.size == placements.size
    and (every i, placement in placements { new.placements[i].seat == placement.seat })
    and (if is_legible(draft.frame, placements) { is_legible(draft.frame, new.placements) })
    and (if draft.is_drawn_by(placements) { new.draft.is_drawn_by(new.placements) })
    and if is_thinned_by(draft, placements, stride) {
      is_thinned_by(new.draft, new.placements, stride)
    }
}

// Returns none if the rows are closed up already, or can't be.
fn closed_offsets(draft: Draft, seats: [Seat], stride: Stride?) -> List<F64>? {
  var closed = copy draft
  closed.close_up(seats)

  tolerance = draft.frame.axis.tolerance()
  if seats.all(seat => closed.offsets[seat.row].is_near(draft.offsets[seat.row], tolerance)) {
    return none
  }

  if has_hole(closed, try closed.place(seats), stride) { none } else { closed.offsets }
}

// Gives each name the fewest lines that fit between its neighbors.
fn loosened<E>(
  draft: Draft,
  placements: [Placement],
  rows: Rows,
  measure: fn(Str) -> F64 fails E,
) -> Draft fails E {
  claim if succeeds { result.is_rewrapping_of(draft) }

  if draft.remedy.max_lines == 1 or not draft.frame.is_parallel() { return draft }

  var loose = copy draft
  for i, room in widths_available(draft, placements, rows) {
    edit shape = loose.shapes[placements[i].seat.rank]
    shorter = wrapping.shortest(
      draft.shown_text(shape),
      (width, count) => width <= room
        and count <= shape.block.lines.size
        and draft.allows(shape.position, 0.0, width, count),
      measure,
    )
    if shorter is some(block) { shape.block = Block { ..block, kept: shape.block.kept } }
  }

  loose
}

// How wide each label may be, given its neighbors in each row that it takes up.
fn widths_available(draft: Draft, placements: [Placement], rows: Rows) -> List<F64> {
  var widths = List.filled(placements.size, F64.infinity()), last_in_row = Map<Size, Size>()
  for i, placement in placements {
    end = if rows == :closed_up { placement.seat.row + 1 } else { rows_reached(draft, placement) }
    for row in placement.seat.row..end {
      if last_in_row.get(row) is some(last) {
        widths[i] = min(widths[i], width_beside(draft, placement, placements[last]))
        widths[last] = min(widths[last], width_beside(draft, placements[last], placement))
      }

      last_in_row[row] = i
    }
  }

  widths
}

// How many rows begin less than a gap beyond the label's far side.
fn rows_reached(draft: Draft, placement: Placement) -> Size {
  axis = draft.frame.axis
  reach = draft.frame.extent_outward(placement.outline).1 + axis.gap - axis.tolerance()
  draft.offsets.partition_point(offset => offset < reach)
}

// A label may reach halfway to its neighbor, or less if the neighbor already reaches past that.
fn width_beside(draft: Draft, own: Placement, neighbor: Placement) -> F64 {
  axis = draft.frame.axis
  distance = draft.shapes[own.seat.rank].position - draft.shapes[neighbor.seat.rank].position
  between = distance.abs() - axis.gap + axis.tolerance() / 4.0
  min(between, 2.0 * between - neighbor.outline.width)
}
