// Rows that are closed up around the tightest cuts leave their names no depth to grow into. This
// moves them apart, by trying out how much of the spare depth each could use.

import ./axis { Axis }
import ./board { Seat }
import ./draft { Draft }
import ./frame { Frame }
import ./lengthening

// Each row that has shortened names is offered an equal share, and then whatever the others left.
pub fn spread_rows<E>(edit draft: Draft, seats: [Seat], measure: fn(Str) -> F64 fails E) fails E {
  claim draft.is_rewrapping_of(old draft)

  if draft.rows() == 1 or not draft.has_cuts(seats) { return }

  var rows = List.filled(draft.rows(), List<Seat>())
  for seat in seats { rows[seat.row].push(seat) }

  var pitches = draft.pitches(seats)
  var spare = draft.frame.axis.depth + draft.frame.row_gap() - pitches.sum()
  wanting = List.filled_by(rows.size, row => row).filter(row => draft.has_cuts(rows[row]))
  var offered = copy pitches
  for offer in [spare / F64(wanting.size), spare] {
    for row in wanting {
      max_pitch = pitches[row] + min(offer, spare)
      if max_pitch <= offered[row] { continue }

      offered[row] = max_pitch
      needed = pitch_needed(draft, rows[row], max_pitch, measure)
      extra = max(needed - pitches[row], 0.0)
      pitches[row] += extra
      spare -= extra
    }
  }

  draft.stack_rows(pitches)
}

// How much of `max_pitch` a row would take up, if its names were lengthened with no others near.
fn pitch_needed<E>(
  draft: Draft,
  row: [Seat],
  max_pitch: F64,
  measure: fn(Str) -> F64 fails E,
) -> F64 fails E {
  axis = Axis { ..draft.frame.axis, depth: max_pitch - draft.frame.row_gap() }
  var alone = Draft {
    remedy: draft.remedy,
    frame: Frame(axis, draft.frame.angle),
    offsets: [0.0],
    shapes: row.map(seat => draft.shapes[seat.rank]),
  }

  seats = List.filled_by(row.size, rank => Seat { rank, row: 0 })
  lengthening.lengthen(edit alone, seats, none, measure)
  alone.pitches(seats)[0]
}
