// One remedy applied to the names, before it's known which of them there's room for.

import ./ambiguity
import ./axis { Axis }
import ./board { Board, Placement, Seat, is_legible }
import ./characters
import ./cutting { Cuts }
import ./frame { Frame, Outline }
import ./layout { Layout, Stride }
import ./names { Name }
import ./remedy { Attempt, Count, Remedy, Shortening }
import ./rules
import ./spelling { Spelling }
import ./tightening
import ./wrapping { Block }

// A name, in the lines that the remedy gives it.
pub data Shape {
  index: Size,
  text: Str,
  position: F64,
  is_required: Bool,
  // Nothing can be seen in a blank name.
  is_blank: Bool,
  block: Block,
  // It's none if the name may not be cut, and otherwise the remedy's, raised to rule out ambiguity.
  min_kept: Count?,
  // If it's required and names are skipped, it leaves the rows before this one to others.
  first_row: Size = 0,
} where block.kept is none or min_kept is not none

// The shapes are in order along the axis, so a rank is an index into them. The offsets are where
// the rows begin, which is a guess until it's known which names are in them.
pub data Draft { remedy: Remedy, frame: Frame, offsets: List<F64>, shapes: List<Shape> }
  where offsets.size >= 1

pub fn Draft.rows(self) -> Size { @offsets.size }

pub fn Draft.may_cut(self) -> Bool { @shapes.any(shape => shape.min_kept is not none) }

// The forms that the remedy gives a name, whose cuts have to keep this many characters.
pub fn Draft.cuts(self, text: Str, min_kept: Count) -> Cuts {
  from text

  shortening = @remedy.shortening else panic("a name is only cut if it may be")
  Cuts(text, Shortening { ..shortening, min_kept }, @remedy.max_lines)
}

// The name, or the cut of it that's in its block.
pub fn Draft.shown_text(self, shape: Shape) -> Text {
  kept = shape.block.kept else return shape.text
  Shortening { cut, mark, .. } = @remedy.shortening else panic("a name is only cut if it may be")
  Spelling(shape.text).shortened(cut, kept, mark) else panic("a block's cut is an allowed one")
}

pub fn Draft.has_cuts(self, seats: [Seat]) -> Bool {
  seats.any(seat => @shapes[seat.rank].block.kept is not none)
}

pub fn Draft.count_with_text(self, placements: [Placement]) -> Int {
  placements.count(placement => not @shapes[placement.seat.rank].is_blank)
}

pub fn Draft.new<E>(
  names: [Name],
  axis: Axis,
  attempt: Attempt,
  measure: fn(Str) -> F64 fails E,
) -> Draft fails E {
  claim if succeeds {
    identical(result.remedy, attempt.remedy)
      and identical(result.frame, Frame(axis, attempt.remedy.angle))
  }

  claim if succeeds { result.has_names(names) }
  claim if succeeds {
    result.cuts_only_if(attempt.may_cut) and result.cuts_as_permitted()
  }

  remedy = attempt.remedy
  frame = Frame(axis, remedy.angle)
  minimums = min_kept_of_each(names, attempt)

  // A row that no name could reach shouldn't take a share of the depth.
  offsets = equal_offsets(frame, min(remedy.rows, max(names.size, 1)))
  var draft = Draft { remedy, frame, offsets, shapes: [] }
  for rank, name in names {
    Name { index, text, position, is_required, .. } = name
    min_kept = minimums[rank]
    block = tightening.tightest(draft, text, min_kept, position, name.unwrapped, measure)
    is_blank = characters.is_blank(text)
    draft.shapes.push(Shape { index, text, position, is_required, is_blank, block, min_kept })
  }

  draft
}

fn min_kept_of_each(names: [Name], attempt: Attempt) -> List<Count?> {
  if not attempt.may_cut { return List.filled(names.size, none) }

  Shortening { cut, min_kept, mark } =
    attempt.remedy.shortening else panic("the remedy permits cuts")
  ambiguity.fewest_to_keep(names.map(name => name.text), cut, mark, attempt.remedy.max_lines > 1)
    .map(fewest => some(Count(max(min_kept, fewest))))
}

// Shares the depth equally among another number of rows, and wraps the names to suit.
pub fn Draft.set_rows<E>(edit self, rows: Count, measure: fn(Str) -> F64 fails E) fails E {
  claim @is_rewrapping_of(old self)

  @offsets = equal_offsets(@frame, rows)
  for rank in 0..@shapes.size {
    Shape { text, min_kept, position, .. } = @shapes[rank]
    unwrapped = wrapping.unwrapped(text, measure)
    @shapes[rank].block = tightening.tightest(self, text, min_kept, position, unwrapped, measure)
  }
}

fn equal_offsets(frame: Frame, rows: Count) -> List<F64> {
  List.filled_by(rows, row => F64(row) * (frame.axis.depth + frame.row_gap()) / F64(rows))
}

// Whether a block of this size may stand at this position and offset, if there's nothing near it.
pub fn Draft.allows(self, position: F64, offset: F64, width: F64, line_count: Int) -> Bool {
  line_count <= @remedy.max_lines and @holds(position, offset, width, line_count)
}

// The same, however few lines the remedy permits, as for a name's own line breaks.
pub fn Draft.holds(self, position: F64, offset: F64, width: F64, line_count: Int) -> Bool {
  @frame.contains(@frame.outline_at(position, offset, width, @frame.axis.height_of(line_count)))
}

// Places every name in rows that are closed up, or returns none if there's no room for one of them.
pub fn Draft.place_all(edit self) -> List<Placement>? {
  claim @is_rewrapping_of(old self)
  claim if result is some(placements) { @is_all_placed(placements) }

  seats = List.filled_by(@shapes.size, rank => Seat { rank, row: rank % @rows() })
  @close_up(seats)
  @place(seats)
}

// Places some of the names, or returns none if there's no room for one of them.
pub fn Draft.place(self, seats: [Seat]) -> List<Placement>? {
  claim if result is some(placements) {
    is_legible(@frame, placements) and @is_drawn_by(placements)
  }

  claim if result is some(placements) {
    placements.size == seats.size and every i, seat in seats { placements[i].seat == seat }
  }

  var board = Board.new(@frame)
  for seat in seats {
    if not board.add(@placement(seat)) { return none }
  }

  board.placements
}

// Moves each row to one gap beyond the deepest name in the row before.
pub fn Draft.close_up(edit self, seats: [Seat]) {
  claim @is_rewrapping_of(old self)

  @stack_rows(@pitches(seats))
}

// The depth of each row's deepest name, with the gap after it.
pub fn Draft.pitches(self, seats: [Seat]) -> List<F64> {
  var pitches = List.filled(@rows(), 0.0)
  for seat in seats {
    block = @shapes[seat.rank].block
    depth = @frame.depth_of(block.width, @frame.axis.height_of(block.lines.size))
    pitches[seat.row] = max(pitches[seat.row], depth + @frame.row_gap())
  }

  pitches
}

pub fn Draft.stack_rows(edit self, pitches: [F64]) {
  claim @is_rewrapping_of(old self)

  var offset = 0.0
  for row, pitch in pitches {
    @offsets[row] = offset
    offset += pitch
  }
}

// A stride's names take turns among the rows, and one that's left out still uses up its turn.
pub fn Draft.next_turn(self, stride: Stride, seat: Seat) -> Seat {
  Seat { rank: seat.rank + stride.step, row: (seat.row + 1) % @rows() }
}

pub fn first_turn(stride: Stride) -> Seat { Seat { rank: stride.first, row: 0 } }

// Where a name would go in a row.
pub fn Draft.placement(self, seat: Seat) -> Placement {
  block = @shapes[seat.rank].block
  Placement { seat, outline: @outline(seat, block.width, block.lines.size) }
}

// The same, for a block of any size.
pub fn Draft.outline(self, seat: Seat, width: F64, line_count: Int) -> Outline {
  height = @frame.axis.height_of(line_count)
  @frame.outline_at(@shapes[seat.rank].position, @offsets[seat.row], width, height)
}

pub spec fn Draft.has_names(self, names: [Name]) -> Bool {
  @shapes.size == names.size and every rank, name in names {
    @shapes[rank].index == name.index
      and @shapes[rank].is_required == name.is_required
      and identical(@shapes[rank].position, name.position)
  }
}

pub spec fn Draft.cuts_only_if(self, may_cut: Bool) -> Bool {
  may_cut or every shape in @shapes { shape.min_kept is none }
}

pub spec fn Draft.cuts_as_permitted(self) -> Bool { @cuts_only_if(@remedy.shortening is not none) }

// The names are the same, and so is the remedy, though it may have been applied another way.
pub spec fn Draft.is_rewrapping_of(self, other: Draft) -> Bool {
  identical(@remedy, other.remedy)
    and identical(@frame, other.frame)
    and @shapes.size == other.shapes.size
    and every rank, shape in @shapes {
      shape.index == other.shapes[rank].index
        and shape.is_required == other.shapes[rank].is_required
        and identical(shape.position, other.shapes[rank].position)
        and shape.min_kept == other.shapes[rank].min_kept
    }
}

// Each outline is at its name's band and in its row, and is as large as its name's lines.
pub spec fn Draft.is_drawn_by(self, placements: [Placement]) -> Bool {
  every placement in placements {
    @shapes.get(placement.seat.rank) is some(shape)
      and identical(rules.along(@frame.axis, placement.outline.anchor), shape.position)
      and identical(placement.outline.height, F64(shape.block.lines.size) * @frame.axis.line_height)
      and @offsets.get(placement.seat.row) is some(offset)
      and identical(
        placement.outline,
        @frame.outline_at(shape.position, offset, shape.block.width, placement.outline.height),
      )
  }
}

pub spec fn Draft.is_all_placed(self, placements: [Placement]) -> Bool {
  is_legible(@frame, placements)
    and @is_drawn_by(placements)
    and placements.size == @shapes.size
    and every rank, placement in placements { placement.seat.rank == rank }
}

// The layout has a label for each of these placements' names, at its band, and no others.
pub spec fn Draft.is_labeled_by(self, layout: Layout, placements: [Placement]) -> Bool {
  layout.labels.size == placements.size and every i, placement in placements {
    placement.seat.rank < @shapes.size
      and (not layout.labels[i].is_shortened or @shapes[placement.seat.rank].min_kept is not none)
      and layout.labels[i].index == @shapes[placement.seat.rank].index
      and rules.stands_at(layout.labels[i], @frame.axis, @shapes[placement.seat.rank].position)
  }
}
