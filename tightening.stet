// Cuts and wraps a name to take up as little of the axis as it can in any row, whatever its
// neighbors are. That's the form in which a draft begins.

import ./draft { Draft }
import ./remedy { Count }
import ./wrapping { Block }

// Where a block would stay inside the area, from the best to the worst.
type Fit = any_row | nearest_row | nowhere

// Blocks are compared by their fit, and then by their sizes in this order.
data Bulk { fit: Fit, sizes: (F64, F64) }

fn Bulk.is_less_than(self, other: Bulk) -> Bool {
  if @fit != other.fit { Int(@fit) < Int(other.fit) } else { @sizes < other.sizes }
}

// Just the blocks that fit in some row have less bulk than this.
const least_that_fits_nowhere = Bulk { fit: :nowhere, sizes: (0.0, 0.0) }

// A name that can't fit at all is returned anyway, for the board to refuse.
pub fn tightest<E>(
  draft: Draft,
  text: Str,
  min_kept: Count?,
  position: F64,
  unwrapped: Block,
  measure: fn(Str) -> F64 fails E,
) -> Block fails E {
  fewest = min_kept else return wrapped(draft, text, position, unwrapped, measure)
  cuts = draft.cuts(text, fewest)
  var best = copy unwrapped, to_beat = bulk_of(draft, position, best.width, best.lines.size)
  var next: Size? = cuts.fewest_kept()
  own_lines = unwrapped.lines.size
  while next is some(kept) {
    tighter = cuts.fitting(
      kept,
      (width, count) => is_tighter(draft, position, width, count, own_lines, to_beat),
      measure,
    )
    if tighter is some(form) {
      block = wrapped(draft, form, position, wrapping.unwrapped(form, measure), measure)
      bulk = bulk_of(draft, position, block.width, block.lines.size)
      if bulk.is_less_than(to_beat) {
        best = cuts.with_kept(block, kept)
        to_beat = bulk
      } else if to_beat.fit == :nowhere {
        // Any number of longer cuts could look tighter as this did, and still fit nowhere. So from
        // here on, a cut has to fit in some row to be tried.
        to_beat = least_that_fits_nowhere
      }
    }

    next = cuts.after(
      kept,
      (width, count) => is_tighter(draft, position, width, count, own_lines, to_beat),
      measure,
    )
  }

  best
}

// A name isn't wrapped just to fit the nearest row, so more lines only help if they fit in any.
fn is_tighter(
  draft: Draft,
  position: F64,
  width: F64,
  line_count: Int,
  own_lines: Size,
  to_beat: Bulk,
) -> Bool {
  bulk = bulk_of(draft, position, width, line_count)
  bulk.is_less_than(to_beat) and (bulk.fit == :any_row or line_count <= own_lines)
}

// If a block fits in any row, its size along the axis comes first. Otherwise its height does.
fn bulk_of(draft: Draft, position: F64, width: F64, line_count: Int) -> Bulk {
  fit = fit_of(draft, position, width, line_count)
  height = draft.frame.axis.height_of(line_count)
  is_width_first = fit == :any_row and draft.frame.is_parallel()
  Bulk { fit, sizes: if is_width_first { (width, height) } else { (height, width) } }
}

fn fit_of(draft: Draft, position: F64, width: F64, line_count: Int) -> Fit {
  if draft.holds(position, last_offset(draft), width, line_count) { return :any_row }
  if draft.holds(position, 0.0, width, line_count) { :nearest_row } else { :nowhere }
}

// The last row has the least depth beyond it, so what fits there fits in any.
fn last_offset(draft: Draft) -> F64 { draft.offsets[draft.rows() - 1] }

fn wrapped<E>(
  draft: Draft,
  text: Str,
  position: F64,
  unwrapped: Block,
  measure: fn(Str) -> F64 fails E,
) -> Block fails E {
  if draft.remedy.max_lines <= unwrapped.lines.size { return unwrapped }

  offset = last_offset(draft)
  if draft.frame.is_parallel() {
    return wrapping.narrowest(
      text,
      unwrapped,
      count => draft.allows(position, offset, 0.0, count),
      measure,
    )
  }

  // Text that points away from the axis takes up more of it with each line.
  if draft.allows(position, offset, unwrapped.width, unwrapped.lines.size) { return unwrapped }
  wrapping.shortest(text, (width, count) => draft.allows(position, offset, width, count), measure)
    else unwrapped
}
