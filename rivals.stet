// Finds the labels that compete for room along the axis, and how much of it is fair to each.

import ./board { Seat }
import ./draft { Draft }
import ./paragraph

// Two indexes of seats, and the distance between their bands.
pub data Rivals { first: Size, second: Size, distance: F64 }

// Pairs each label with its neighbors in its own row, and in the rows that it could reach into. The
// seats are in order along the axis, and the closest pairs come first.
pub fn closest_first(draft: Draft, seats: [Seat]) -> List<Rivals> {
  var rows = List.filled(draft.rows(), List<Size>())
  for i, seat in seats { rows[seat.row].push(i) }

  var pairs = List<Rivals>()
  for i, seat in seats {
    for row in seat.row..rows_in_reach(draft, seat) {
      at = rows[row].partition_point(other => other < i)
      if at > 0 { pairs.push(pair(draft, seats, rows[row][at - 1], i)) }

      // The next label in its own row will add that pair.
      if row > seat.row and rows[row].get(at) is some(next) {
        pairs.push(pair(draft, seats, i, next))
      }
    }
  }

  pairs.sorted_by(rivals => rivals.distance)
}

fn pair(draft: Draft, seats: [Seat], first: Size, second: Size) -> Rivals {
  distance = draft.shapes[seats[second].rank].position - draft.shapes[seats[first].rank].position
  Rivals { first, second, distance }
}

// How many rows begin less than a gap beyond the most lines that a label could have.
fn rows_in_reach(draft: Draft, seat: Seat) -> Size {
  if draft.rows() == 1 or not draft.frame.is_parallel() { return seat.row + 1 }

  axis = draft.frame.axis
  shortening = draft.remedy.shortening else panic("labels only compete if they may be cut")
  line_count =
    paragraph.most_lines(draft.shapes[seat.rank].text, shortening.mark, draft.remedy.max_lines)
  reach = draft.offsets[seat.row] + axis.height_of(line_count) + axis.gap - axis.tolerance()
  draft.offsets.partition_point(offset => offset < reach)
}

// Whether either label reaches the other's row, as they are now.
pub fn are_side_by_side(draft: Draft, a: Seat, b: Seat) -> Bool {
  (a_near, a_far) = draft.frame.extent_outward(draft.placement(a).outline)
  (b_near, b_far) = draft.frame.extent_outward(draft.placement(b).outline)
  max(a_near, b_near) < min(a_far, b_far) + draft.frame.axis.gap - draft.frame.axis.tolerance()
}

// A label is within halfway of a rival if that could be just as large, in the same row.
pub fn is_within_halfway(draft: Draft, distance: F64, width: F64, line_count: Int) -> Bool {
  if not distance.is_finite() { return true }

  frame = draft.frame
  height = frame.axis.height_of(line_count)
  own = frame.clearance(frame.outline_at(0.0, 0.0, width, height))
  own.is_clear_of(frame.clearance(frame.outline_at(distance, 0.0, width, height)))
}
