// A draft wraps each name as tightly as it can. Once it's known which names are shown, this undoes
// the wrapping and cutting that they turn out not to need, and closes up their rows.

import ./board { Placement, is_legible }
import ./deepening
import ./draft { Draft }
import ./layout { Layout, Stride }
import ./lengthening
import ./rules
import ./thinning { has_hole, is_thinned_by }
import ./wrapping { Block }

// What becomes of the draft's rows, in order of preference.
type Rows = closed_up | left_in_place

// The placements are the draft's, in order along the axis.
pub fn finish<E>(
  draft: Draft,
  placements: [Placement],
  stride: Stride?,
  measure: fn(Str) -> F64 fails E,
) -> Layout fails E {
  claim if succeeds and is_legible(draft.frame, placements) {
    rules.is_legible(result, draft.frame)
  }

  claim if succeeds {
    identical(result.remedy, draft.remedy) and result.stride == stride
  }

  claim if succeeds and draft.is_drawn_by(placements) { draft.is_labeled_by(result, placements) }

  // A name is only missing if it's in a required one's way in the rows that the caller gets.
  claim before Draft.layout(drawn, shown, _) {
    if is_thinned_by(draft, placements, stride) {
      drawn.is_rewrapping_of(draft) and is_thinned_by(drawn, shown, stride)
    }
  }

  claim if succeeds {
    last Draft.layout(_, _, _) returned made and identical(made, result)
  }

  // Each of these only proposes. It's turned down if there's no room for it, or if it would leave
  // an empty place where a name was displaced.
  seats = placements.map(placement => placement.seat)
  for rows in Rows.all {
    var loose = loosened(draft, placements, rows, measure)
    if rows == :closed_up {
      loose.close_up(seats)
      deepening.spread_rows(edit loose, seats, measure)
    }

    if loose.place(seats) is some(roomy) and not has_hole(loose, roomy, stride) {
      return lengthened(loose, roomy, stride, measure)
    }
  }

  lengthened(draft, placements, stride, measure)
}

fn lengthened<E>(
  draft: Draft,
  placements: [Placement],
  stride: Stride?,
  measure: fn(Str) -> F64 fails E,
) -> Layout fails E {
  seats = placements.map(placement => placement.seat)
  if not draft.has_cuts(seats) { return draft.layout(placements, stride) }

  var long = copy draft
  lengthening.lengthen(edit long, seats, stride, measure)
  placed = long.place(seats) else panic("a label only grows into room that's free")
  if has_hole(long, placed, stride) { panic("a required name stays where it displaced others") }

  long.layout(placed, stride)
}

// Gives each name the fewest lines that fit between its neighbors.
fn loosened<E>(
  draft: Draft,
  placements: [Placement],
  rows: Rows,
  measure: fn(Str) -> F64 fails E,
) -> Draft fails E {
  if draft.remedy.max_lines == 1 or not draft.frame.is_parallel() { return draft }

  var loose = copy draft
  for i, room in widths_available(draft, placements, rows) {
    edit shape = loose.shapes[placements[i].seat.rank]
    shorter = wrapping.shortest(
      shape.shown_text(),
      (width, count) => width <= room
        and count <= shape.block.lines.size
        and draft.allows(shape.position, 0.0, width, count),
      measure,
    )
    if shorter is some(block) { shape.block = Block { ..block, kept: shape.block.kept } }
  }

  loose
}

// How wide each label may be, given its neighbors in each row that it takes up.
fn widths_available(draft: Draft, placements: [Placement], rows: Rows) -> List<F64> {
  var widths = List.filled(placements.size, F64.infinity()), last_in_row = Map<Size, Size>()
  for i, placement in placements {
    end = if rows == :closed_up { placement.seat.row + 1 } else { rows_reached(draft, placement) }
    for row in placement.seat.row..end {
      if last_in_row.get(row) is some(last) {
        widths[i] = min(widths[i], width_beside(draft, placement, placements[last]))
        widths[last] = min(widths[last], width_beside(draft, placements[last], placement))
      }

      last_in_row[row] = i
    }
  }

  widths
}

// How many rows begin less than a gap beyond the label's far side.
fn rows_reached(draft: Draft, placement: Placement) -> Size {
  axis = draft.frame.axis
  reach = draft.frame.extent_outward(placement.outline).1 + axis.gap - axis.tolerance()
  draft.offsets.partition_point(offset => offset < reach)
}

// A label may reach halfway to its neighbor, or less if the neighbor already reaches past that.
fn width_beside(draft: Draft, own: Placement, neighbor: Placement) -> F64 {
  axis = draft.frame.axis
  distance = draft.shapes[own.seat.rank].position - draft.shapes[neighbor.seat.rank].position
  between = distance.abs() - axis.gap + axis.tolerance() / 4.0
  min(between, 2.0 * between - neighbor.outline.width)
}
