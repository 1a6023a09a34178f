// One remedy applied to the names, before it's known which of them there's room for.

import ./axis { Axis }
import ./board { Board, Placement }
import ./frame { Frame }
import ./layout { Label, Layout }
import ./names { Name }
import ./remedy { Remedy }
import ./wrapping { Block }

// A name, in the lines that the remedy gives it.
pub data Shape { index: Size, position: F64, block: Block }

// The shapes are in order along the axis, so a rank is an index into them.
pub data Draft { remedy: Remedy, frame: Frame, shapes: List<Shape> }

pub fn Draft.new(names: [Name], axis: Axis, remedy: Remedy) -> Draft {
  shapes =
    names.map(name => Shape { index: name.index, position: name.position, block: name.unwrapped })
  Draft { remedy, frame: Frame(axis, remedy.angle), shapes }
}

// Places every name, or returns none if there's no room for one of them.
pub fn Draft.place_all(self) -> List<Placement>? {
  var board = Board.new(@frame)
  for rank in 0..@shapes.size {
    if not board.add(@placement(rank, 0, 0.0)) { return none }
  }

  board.placements
}

// Where a name would go in a row that begins `offset` outward from the axis's origin.
pub fn Draft.placement(self, rank: Size, row: Size, offset: F64) -> Placement {
  Shape { position, block, .. } = @shapes[rank]
  height = @frame.axis.height_of(block.lines.size)
  Placement { rank, row, outline: @frame.outline_at(position, offset, block.width, height) }
}

pub fn Draft.layout(self, placements: [Placement]) -> Layout {
  var deepest = 0.0
  for placement in placements {
    deepest = max(deepest, @frame.extent_outward(placement.outline).1)
  }

  // A label that fits exactly can seem too deep by a rounding error, which callers shouldn't see.
  depth = min(deepest, @frame.axis.depth)
  Layout { labels: placements.map(placement => @label(placement)), remedy: @remedy, depth }
}

fn Draft.label(self, placement: Placement) -> Label {
  shape = @shapes[placement.rank]
  Label {
    index: shape.index,
    lines: shape.block.lines,
    anchor: placement.outline.anchor,
    align: @frame.align(),
    angle: @frame.angle,
    width: placement.outline.width,
    height: placement.outline.height,
  }
}
