// A draft wraps each name by itself, to fit an equal share of the depth. With rows or a tilt, that
// can fail where there's room: a row may need more than its share, and a tilted name may clear its
// neighbor by more lines or by fewer. This is the slower search that's made then.

import ./board { Placement }
import ./draft { Draft, Shape }
import ./occupied { Occupied }
import ./packing { Footprint, Pick }
import ./wrapping { Block }

// A name's blocks, from the fewest lines to the most, with the footprint of each.
data Choice { rank: Size, blocks: List<Block>, footprints: List<Footprint>, chosen: Size = 0 }

// Its names are in order along the axis.
type Row = List<Choice>

// Places every name, and wraps them another way if it has to. Returns none if no way would do.
pub fn place_all<E>(edit draft: Draft, measure: fn(Str) -> F64 fails E) -> List<Placement>?
    fails E {
  claim draft.is_rewrapping_of(old draft)
  claim if succeeds and result is some(placements) { draft.is_all_placed(placements) }

  if draft.place_all() is some(placements) { return placements }
  if not has_choice_of_lines(draft) or is_best_already(draft) { return none }

  var choices = List<Choice>()
  for rank in 0..draft.shapes.size { choices.push(choice_for(draft, rank, measure)) }

  footprints = choices.map(choice => choice.footprints)
  picks = try packing.pack_in_turns(footprints, draft.rows(), room_in(draft))
  var rows = in_rows(choices, picks)
  rewrap(edit draft, edit rows)
  draft.place_all()
}

// Looks for rows and lines that hold the required names, whatever becomes of the others. If it
// finds them, the draft is left with just those rows, which share any depth that's left over.
pub fn make_room_for_required<E>(edit draft: Draft, measure: fn(Str) -> F64 fails E) -> Bool
    fails E {
  claim draft.is_rewrapping_of(old draft)

  if is_best_already(draft) { return false }

  var choices = List<Choice>()
  for rank, shape in draft.shapes {
    if shape.is_required { choices.push(choice_for(draft, rank, measure)) }
  }

  // The wider search is cut short, so it can miss the rows that they'd have had without the others.
  footprints = choices.map(choice => choice.footprints)
  picks = packing.pack(footprints, draft.rows(), room_in(draft))
    else packing.pack_in_turns(footprints, draft.rows(), room_in(draft))
    else return false
  for i, choice in choices { draft.shapes[choice.rank].first_row = picks[i].row }

  var rows = in_rows(choices, picks)
  rewrap(edit draft, edit rows)
  draft.offsets = spread_offsets(rows, spare_depth(draft, rows))
  true
}

fn in_rows(take choices: List<Choice>, picks: [Pick]) -> List<Row> {
  var rows: List<Row> = [Row()]
  for i, choice in take choices {
    Pick { row, footprint } = picks[i]
    rows.grow_to(row + 1, Row())
    rows[row].push(Choice { ..choice, chosen: footprint })
  }

  rows
}

fn spread_offsets(rows: [Row], spare: F64) -> List<F64> {
  var offsets = List<F64>(), offset = 0.0
  for row in rows {
    offsets.push(offset)
    offset += pitch_of(row) + spare / F64(rows.size)
  }

  offsets
}

// In one row of level or upright text, the block that takes the least of the axis is the best.
fn is_best_already(draft: Draft) -> Bool {
  draft.rows() == 1 and (not has_choice_of_lines(draft) or not draft.frame.is_slanted())
}

// Even without wrapping, a cut may leave out some of a name's own line breaks.
fn has_choice_of_lines(draft: Draft) -> Bool { draft.remedy.max_lines > 1 or draft.may_cut() }

// What the rows' pitches may add up to. The last row needs no gap after it.
fn room_in(draft: Draft) -> F64 {
  draft.frame.axis.depth + draft.frame.row_gap() + draft.frame.axis.tolerance() / 2.0
}

// It has no blocks if the name fits nowhere.
fn choice_for<E>(draft: Draft, rank: Size, measure: fn(Str) -> F64 fails E) -> Choice fails E {
  Shape { text, position, min_kept, .. } = draft.shapes[rank]
  frame = draft.frame
  blocks = if min_kept is some(fewest) {
    cuts = draft.cuts(text, fewest)
    cuts.ever_narrower((width, count) => draft.holds(position, 0.0, width, count), measure)
  } else {
    wrapping.ever_narrower(
      text,
      wrapping.unwrapped(text, measure),
      count => draft.allows(position, 0.0, 0.0, count),
      measure,
    )
  }

  var choice = Choice { rank, blocks: [], footprints: [] }
  for block in take blocks {
    outline = frame.outline_at(position, 0.0, block.width, frame.axis.height_of(block.lines.size))
    if not frame.contains(outline) { continue }

    pitch = frame.depth_of(outline.width, outline.height) + frame.row_gap()
    choice.footprints.push(Footprint { clearance: frame.clearance(outline), pitch })
    choice.blocks.push(block)
  }

  choice
}

fn Choice.footprint(self) -> Footprint { @footprints[@chosen] }

fn pitch_of(row: Row) -> F64 { row.map(choice => choice.footprint().pitch).max() else 0.0 }

fn spare_depth(draft: Draft, rows: [Row]) -> F64 { room_in(draft) - rows.sum(pitch_of) }

// Gives the draft's names the blocks that were chosen.
fn rewrap(edit draft: Draft, edit rows: List<Row>) {
  claim draft.is_rewrapping_of(old draft)

  var spare = spare_depth(draft, rows)
  for edit row in rows {
    // Text that runs along the axis is loosened later, by finishing.stet.
    if not draft.frame.is_parallel() {
      limit = pitch_of(row) + spare
      loosen(edit row, limit)
      spare = limit - pitch_of(row)
    }

    for choice in row {
      draft.shapes[choice.rank].block = choice.blocks[choice.chosen]
    }
  }
}

// The shallowest rows may have more lines than they need. So this gives each name in turn the
// fewest that keep it clear of the rest.
fn loosen(edit row: Row, max_pitch: F64) {
  var earlier = Occupied.new(), later = Occupied.new()
  for i in reverse 0..row.size { later.add(row[i].footprint().clearance) }

  count = row.size
  for i, edit choice in row {
    fewer = choice.footprints[..choice.chosen].find_where(
      footprint => footprint.pitch <= max_pitch
        and earlier.is_clear(footprint.clearance, i)
        and later.is_clear(footprint.clearance, count - i - 1)
    )
    if fewer is some(index) { choice.chosen = index }
    earlier.add(choice.footprint().clearance)
  }
}
