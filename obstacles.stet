// A list of boxes that may change size, which can quickly find one that's in the way of another.
//
// It's a binary tree whose leaves are the boxes. Each other node has a hull around its children, so
// a search takes about log n steps if the boxes are in order along an axis.

import ./frame { Bounds }

// Node 1 is the root, and the children of node n are 2n and 2n + 1. The second half are the leaves.
pub type Obstacles { nodes: List<Bounds> }

pub fn Obstacles.new(boxes: [Bounds]) -> Obstacles {
  var obstacles = Obstacles { nodes: boxes + boxes }
  for node in reverse 1..boxes.size { obstacles.enclose_children(node) }
  obstacles
}

fn Obstacles.count(self) -> Size { @nodes.size / 2 }

fn Obstacles.enclose_children(edit self, node: Size) {
  @nodes[node] = @nodes[2 * node].hull_with(@nodes[2 * node + 1])
}

pub fn Obstacles.replace(edit self, index: Size, bounds: Bounds) {
  require index < @count()

  var node = @count() + index
  @nodes[node] = bounds
  while node > 1 {
    node /= 2
    @enclose_children(node)
  }
}

// Whether `bounds` is clear of every box but one. The search spreads outward from that one.
pub fn Obstacles.is_clear_of_others(self, index: Size, bounds: Bounds) -> Bool {
  require index < @count()

  var node = @count() + index
  while node > 1 {
    sibling = if node % 2 == 0 { node + 1 } else { node - 1 }
    if not @nodes[sibling].is_clear_of(bounds) and @find_below(sibling, bounds) is not none {
      return false
    }

    node /= 2
  }

  true
}

// Returns the index of any box that `bounds` isn't clear of.
pub fn Obstacles.find(self, bounds: Bounds) -> Size? {
  if @nodes.is_empty() { none } else { @find_below(1, bounds) }
}

// allow(deep-input): the node doubles at each level, so there are fewer than 64.
fn Obstacles.find_below(self, node: Size, bounds: Bounds) -> Size? {
  require node >= 1
  decreases @nodes.size - node

  if @nodes[node].is_clear_of(bounds) { return none }
  if node >= @count() { return node - @count() }
  @find_below(2 * node, bounds) else @find_below(2 * node + 1, bounds)
}
