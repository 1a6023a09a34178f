// A list of boxes that may change size, which can quickly find one that's in the way of another.
//
// It's a binary tree whose leaves are the boxes. Each other node has a hull around its children, so
// a search takes about log n steps if the boxes are in order along an axis.

import ./frame { Bounds }

// Node 1 is the root, and the children of node n are 2n and 2n + 1. The second half are the leaves.
pub type Obstacles { nodes: List<Bounds> }

pub fn Obstacles.new(boxes: [Bounds]) -> Obstacles {
  var obstacles = Obstacles { nodes: boxes + boxes }
  for node in reverse 1..boxes.size { obstacles.enclose_children(node) }
  obstacles
}

fn Obstacles.count(self) -> Size { @nodes.size / 2 }

fn Obstacles.enclose_children(edit self, node: Size) {
  @nodes[node] = @nodes[2 * node].hull_with(@nodes[2 * node + 1])
}

pub fn Obstacles.replace(edit self, index: Size, bounds: Bounds) {
  require index < @count()

  var node = @count() + index
  @nodes[node] = bounds
  while node > 1 {
    node /= 2
    @enclose_children(node)
  }
}

// Returns the index of any box that `bounds` isn't clear of.
pub fn Obstacles.find(self, bounds: Bounds, except: Size? = none) -> Size? {
  if @nodes.is_empty() { none } else { @find_below(1, bounds, except) }
}

// allow(deep-input): the node doubles at each level, so there are fewer than 64.
fn Obstacles.find_below(self, node: Size, bounds: Bounds, except: Size?) -> Size? {
  claim terminates

  if @nodes[node].is_clear_of(bounds) { return none }
  if node < @count() {
    return @find_below(2 * node, bounds, except) else @find_below(2 * node + 1, bounds, except)
  }

  index = node - @count()
  if except == index { none } else { index }
}
