// A draft wraps each name as tightly as it can. Once it's known which names are shown, this undoes
// the wrapping that they turn out not to need, and closes up their rows.

import ./board { Placement, is_legible }
import ./draft { Draft }
import ./layout { Layout, Stride }
import ./rules
import ./thinning { has_hole, is_thinned_by }
import ./wrapping

// The placements are the draft's, in order along the axis.
pub fn finish<E>(
  draft: Draft,
  placements: [Placement],
  stride: Stride?,
  measure: fn(Str) -> F64 fails E,
) -> Layout fails E {
  claim if succeeds and is_legible(draft.frame, placements) {
    rules.is_legible(result, draft.frame)
  }

  claim if succeeds {
    identical(result.remedy, draft.remedy) and result.stride == stride
  }

  claim if succeeds and draft.is_drawn_by(placements) { draft.is_labeled_by(result, placements) }

  // A name is only missing if it's in a required one's way in the rows that the caller gets.
  claim before Draft.layout(drawn, shown, _) {
    if is_thinned_by(draft, placements, stride) {
      drawn.is_rewrapping_of(draft) and is_thinned_by(drawn, shown, stride)
    }
  }

  claim if succeeds {
    last Draft.layout(_, _, _) returned made and identical(made, result)
  }

  seats = placements.map(placement => placement.seat)
  var loose = loosened(draft, placements, measure)
  loose.close_up(seats)

  // That only proposes, so the placements stand if there's no room for it. They also stand if it
  // would move a row away from the required name that displaced some of that row's names.
  if loose.place(seats) is some(roomy) and not has_hole(loose, roomy, stride) {
    loose.layout(roomy, stride)
  } else {
    draft.layout(placements, stride)
  }
}

// Gives each name the fewest lines that fit between its neighbors.
fn loosened<E>(draft: Draft, placements: [Placement], measure: fn(Str) -> F64 fails E) -> Draft
    fails E {
  if draft.remedy.max_lines == 1 or not draft.frame.is_parallel() { return draft }

  var loose = copy draft
  for i, room in widths_available(draft, placements) {
    edit shape = loose.shapes[placements[i].seat.rank]
    shorter = wrapping.shortest(
      shape.text,
      (width, count) => width <= room
        and count <= shape.block.lines.size
        and draft.allows(shape.position, 0.0, width, count),
      measure,
    )
    if shorter is some(block) { shape.block = block }
  }

  loose
}

// How wide each label may be, given its neighbors in the same row.
fn widths_available(draft: Draft, placements: [Placement]) -> List<F64> {
  var widths = List.filled(placements.size, F64.infinity()), last_in_row = Map<Size, Size>()
  for i, placement in placements {
    if last_in_row.get(placement.seat.row) is some(last) {
      widths[i] = width_beside(draft, placement, placements[last])
      widths[last] = min(widths[last], width_beside(draft, placements[last], placement))
    }

    last_in_row[placement.seat.row] = i
  }

  widths
}

// A label may reach halfway to its neighbor, or less if the neighbor already reaches past that.
fn width_beside(draft: Draft, own: Placement, neighbor: Placement) -> F64 {
  axis = draft.frame.axis
  distance = draft.shapes[own.seat.rank].position - draft.shapes[neighbor.seat.rank].position
  between = distance.abs() - axis.gap + axis.tolerance() / 4.0
  min(between, 2.0 * between - neighbor.outline.width)
}
