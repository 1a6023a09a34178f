// One remedy applied to the names, before it's known which of them there's room for.

import ./axis { Axis }
import ./board { Board, Placement, Seat, is_legible }
import ./frame { Frame }
import ./layout { Label, Layout, Stride }
import ./names { Name }
import ./remedy { Count, Remedy }
import ./rules
import ./wrapping { Block }

// A name, in the lines that the remedy gives it.
pub data Shape {
  index: Size,
  text: Str,
  position: F64,
  is_required: Bool,
  block: Block,
  // If it's required and names are skipped, it leaves the rows before this one to others.
  first_row: Size = 0,
}

// The shapes are in order along the axis, so a rank is an index into them. The offsets are where
// the rows begin, which is a guess until it's known which names are in them.
pub data Draft { remedy: Remedy, frame: Frame, offsets: List<F64>, shapes: List<Shape> }
  where offsets.size >= 1

pub fn Draft.rows(self) -> Size { @offsets.size }

pub fn Draft.new<E>(
  names: [Name],
  axis: Axis,
  remedy: Remedy,
  measure: fn(Str) -> F64 fails E,
) -> Draft fails E {
  claim if succeeds {
    identical(result.remedy, remedy) and identical(result.frame, Frame(axis, remedy.angle))
  }

  claim if succeeds { result.has_names(names) }

  // A row that no name could reach shouldn't take a share of the depth.
  frame = Frame(axis, remedy.angle)
  offsets = equal_offsets(frame, min(remedy.rows, max(names.size, 1)))
  var draft = Draft { remedy, frame, offsets, shapes: [] }
  for name in names {
    Name { index, text, position, is_required, .. } = name
    block = draft.tightest(text, position, name.unwrapped, measure)
    draft.shapes.push(Shape { index, text, position, is_required, block })
  }

  draft
}

// Shares the depth equally among another number of rows, and wraps the names to suit.
pub fn Draft.set_rows<E>(edit self, rows: Count, measure: fn(Str) -> F64 fails E) fails E {
  claim @is_rewrapping_of(old self)

  @offsets = equal_offsets(@frame, rows)
  for rank in 0..@shapes.size {
    Shape { text, position, .. } = @shapes[rank]
    @shapes[rank].block = @tightest(text, position, wrapping.unwrapped(text, measure), measure)
  }
}

fn equal_offsets(frame: Frame, rows: Count) -> List<F64> {
  List.filled_by(rows, row => F64(row) * (frame.axis.depth + frame.row_gap()) / F64(rows))
}

// Wraps a name to take up as little of the axis as it can in any row, whatever its neighbors are.
// A name that can't fit at all is returned anyway, for the board to refuse.
fn Draft.tightest<E>(
  self,
  text: Str,
  position: F64,
  unwrapped: Block,
  measure: fn(Str) -> F64 fails E,
) -> Block fails E {
  if @remedy.max_lines <= unwrapped.lines.size { return unwrapped }

  offset = @offsets[@rows() - 1]
  if @frame.is_parallel() {
    return wrapping.narrowest(
      text,
      unwrapped,
      count => @allows(position, offset, 0.0, count),
      measure,
    )
  }

  // Text that points away from the axis takes up more of it with each line.
  if @allows(position, offset, unwrapped.width, unwrapped.lines.size) { return unwrapped }
  wrapping.shortest(text, (width, count) => @allows(position, offset, width, count), measure)
    else unwrapped
}

// Whether a block of this size may stand at this position and offset, if there's nothing near it.
pub fn Draft.allows(self, position: F64, offset: F64, width: F64, line_count: Int) -> Bool {
  height = @frame.axis.height_of(line_count)
  outline = @frame.outline_at(position, offset, width, height)
  line_count <= @remedy.max_lines and @frame.contains(outline)
}

// Places every name in rows that are closed up, or returns none if there's no room for one of them.
pub fn Draft.place_all(edit self) -> List<Placement>? {
  claim @is_rewrapping_of(old self)
  claim if result is some(placements) { @is_all_placed(placements) }

  seats = List.filled_by(@shapes.size, rank => Seat { rank, row: rank % @rows() })
  @close_up(seats)
  @place(seats)
}

// Places some of the names, or returns none if there's no room for one of them.
pub fn Draft.place(self, seats: [Seat]) -> List<Placement>? {
  claim if result is some(placements) {
    is_legible(@frame, placements) and @is_drawn_by(placements)
  }

  claim if result is some(placements) {
    placements.size == seats.size and every i, seat in seats { placements[i].seat == seat }
  }

  var board = Board.new(@frame)
  for seat in seats {
    if not board.add(@placement(seat)) { return none }
  }

  board.placements
}

// Moves each row to one gap beyond the deepest name in the row before.
pub fn Draft.close_up(edit self, seats: [Seat]) {
  claim @is_rewrapping_of(old self)

  var pitches = List.filled(@rows(), 0.0)
  for seat in seats {
    block = @shapes[seat.rank].block
    depth = @frame.depth_of(block.width, @frame.axis.height_of(block.lines.size))
    pitches[seat.row] = max(pitches[seat.row], depth + @frame.row_gap())
  }

  var offset = 0.0
  for row, pitch in pitches {
    @offsets[row] = offset
    offset += pitch
  }
}

// Where a name would go in a row.
pub fn Draft.placement(self, seat: Seat) -> Placement {
  Shape { position, block, .. } = @shapes[seat.rank]
  height = @frame.axis.height_of(block.lines.size)
  Placement { seat, outline: @frame.outline_at(position, @offsets[seat.row], block.width, height) }
}

pub fn Draft.layout(self, placements: [Placement], stride: Stride?) -> Layout {
  claim if is_legible(@frame, placements) { rules.is_legible(result, @frame) }
  claim identical(result.remedy, @remedy) and result.stride == stride
  claim if @is_drawn_by(placements) { @is_labeled_by(result, placements) }

  var deepest = 0.0
  for placement in placements {
    deepest = max(deepest, @frame.extent_outward(placement.outline).1)
  }

  // A label that fits exactly can seem too deep by a rounding error, which callers shouldn't see.
  depth = min(deepest, @frame.axis.depth)
  Layout { labels: placements.map(placement => @label(placement)), remedy: @remedy, depth, stride }
}

fn Draft.label(self, placement: Placement) -> Label {
  shape = @shapes[placement.seat.rank]
  Label {
    index: shape.index,
    lines: shape.block.lines,
    anchor: placement.outline.anchor,
    align: @frame.align(),
    angle: @frame.angle,
    width: placement.outline.width,
    height: placement.outline.height,
  }
}

pub spec fn Draft.has_names(self, names: [Name]) -> Bool {
  @shapes.size == names.size and every rank, name in names {
    @shapes[rank].index == name.index
      and @shapes[rank].is_required == name.is_required
      and identical(@shapes[rank].position, name.position)
  }
}

// The names are the same, and so is the remedy, though it may have been applied another way.
pub spec fn Draft.is_rewrapping_of(self, other: Draft) -> Bool {
  identical(@remedy, other.remedy)
    and identical(@frame, other.frame)
    and @shapes.size == other.shapes.size
    and every rank, shape in @shapes {
      shape.index == other.shapes[rank].index
        and shape.is_required == other.shapes[rank].is_required
        and identical(shape.position, other.shapes[rank].position)
    }
}

// Each outline is at its name's band and in its row, and is as large as its name's lines.
pub spec fn Draft.is_drawn_by(self, placements: [Placement]) -> Bool {
  every placement in placements {
    @shapes.get(placement.seat.rank) is some(shape)
      and identical(rules.along(@frame.axis, placement.outline.anchor), shape.position)
      and identical(placement.outline.height, F64(shape.block.lines.size) * @frame.axis.line_height)
      and @offsets.get(placement.seat.row) is some(offset)
      and identical(
        placement.outline,
        @frame.outline_at(shape.position, offset, shape.block.width, placement.outline.height),
      )
  }
}

pub spec fn Draft.is_all_placed(self, placements: [Placement]) -> Bool {
  is_legible(@frame, placements)
    and @is_drawn_by(placements)
    and placements.size == @shapes.size
    and every rank, placement in placements { placement.seat.rank == rank }
}

// The layout has a label for each of these placements' names, at its band, and no others.
pub spec fn Draft.is_labeled_by(self, layout: Layout, placements: [Placement]) -> Bool {
  layout.labels.size == placements.size and every i, placement in placements {
    placement.seat.rank < @shapes.size
      and layout.labels[i].index == @shapes[placement.seat.rank].index
      and rules.stands_at(layout.labels[i], @frame.axis, @shapes[placement.seat.rank].position)
  }
}
