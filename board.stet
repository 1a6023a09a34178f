// The labels that have been placed so far. Every layout comes from a Board, which refuses a label
// that would overlap another or leave the area.

import ./frame { Frame, Outline }
import ./occupied { Occupied }

// A name's rank is its place in order along the axis. Row 0 is nearest to the plot.
pub data Seat { rank: Size, row: Size }
pub data Placement { seat: Seat, outline: Outline }

pub type Board {
  pub readonly frame: Frame,
  pub readonly placements: List<Placement>,
  occupied: Occupied,
}
  claim is_legible(@frame, @placements)
  claim @occupied.boxes().size == @placements.size
  claim every i, placement in @placements {
    identical(@occupied.boxes()[i], @frame.clearance(placement.outline))
  }

// Each label is inside the area, and a gap away from every other.
pub spec fn is_legible(frame: Frame, placements: [Placement]) -> Bool {
  (every placement in placements { frame.contains(placement.outline) })
    and every i in 0..placements.size {
      every j in 0..i {
        are_apart(frame, placements[j].outline, placements[i].outline)
      }
    }
}

pub spec fn are_apart(frame: Frame, a: Outline, b: Outline) -> Bool {
  frame.clearance(a).is_clear_of(frame.clearance(b))
}

pub fn Board.new(frame: Frame) -> Board {
  claim identical(result.frame, frame) and result.placements.size == 0

  Board { frame, placements: [], occupied: Occupied.new() }
}

// Adds a label if there's room for it, and returns whether there was.
pub fn Board.add(edit self, placement: Placement) -> Bool {
  claim identical(@frame, old @frame)
  claim result
    == (@frame.contains(placement.outline)
      and every other in old @placements { are_apart(@frame, other.outline, placement.outline) })
  claim identical(@placements, if result { old @placements + [placement] } else { old @placements })

  if not @frame.contains(placement.outline) { return false }
  if not @is_clear(placement.outline, @placements.size) { return false }
  @occupied.add(@frame.clearance(placement.outline))
  @placements.push(placement)
  true
}

// Takes back all but the first `count` labels that were added.
pub fn Board.truncate(edit self, count: Size) {
  require count <= @placements.size
  claim identical(@frame, old @frame) and identical(@placements, (old @placements)[..count])

  @occupied.truncate(count)
  @placements.truncate(count)
}

// Whether an outline is a gap away from each of the first `count` labels that were added.
pub fn Board.is_clear(self, outline: Outline, count: Size) -> Bool {
  require count <= @placements.size
  claim result == every i in 0..count { are_apart(@frame, @placements[i].outline, outline) }

  @occupied.is_clear(@frame.clearance(outline), count)
}
