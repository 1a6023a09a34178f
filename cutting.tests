// The searches here skip most cuts of a long name, so they're compared with trying every one.
import random { Rng }
import ./remedy { Cut, Mark }
import ./tests/helpers/widths { letters }

fn random_cuts(edit rng: Rng, name: Str) -> Cuts {
  // A line may break in or beside the later ones.
  marks: List<Mark> = ["…", "…", "...", "", "-", "etc", "等", "。", "a/b", "\u{200b}"]
  shortening = Shortening {
    cut: Cut.all[rng.below(3)],
    min_kept: 1 + rng.below(6),
    mark: marks[rng.below(marks.size)],
  }

  Cuts(name, shortening, 1 + rng.below(5))
}

// It has several kinds of place where a line may break.
fn random_name(edit rng: Rng) -> Text {
  parts: List<Text> = [
    "a",
    "bc",
    "defg",
    "hijkl",
    " ",
    " ",
    "-",
    "/",
    "\n",
    "東京",
    "、",
    "\u{200b}",
  ]
  List.filled_by(rng.below(16), _ => parts[rng.below(parts.size)]).join("")
}

// The size of each wrapping that fits, of each form, from the one that keeps the fewest.
fn every_block(cuts: Cuts, fits: fn(F64, Int) -> Bool) -> List<(Size, Int, F64)> {
  var blocks = List<(Size, Int, F64)>()
  for kept in cuts.fewest_kept()..=cuts.length() {
    form = cuts.fitting(kept, (_, _) => true, letters) else continue
    for block in cuts.wrappings(form, wrapping.unwrapped(form, letters), fits, letters) {
      blocks.push((kept, block.lines.size, block.width))
    }
  }

  blocks
}

// Each line costs some of the width. Its `min_lines` may be lower than what it really needs.
data FakeRoom { width: F64, line_cost: F64 = 0.0, needed_lines: Int = 1, declared_lines: Int = 1 }

FakeRoom is Room {
  fn might_hold(self, width: F64, line_count: Int) -> Bool {
    width <= @width - @line_cost * F64(line_count)
  }

  fn holds(self, _width: F64, line_count: Int) -> Bool { line_count >= @needed_lines }
  fn min_lines(self) -> Int { @declared_lines }
}

test "no form that fits keeps more than the longest" (seed: u64) {
  var rng = random.new(seed)
  for _ in 0..20 {
    name = random_name(edit rng)
    cuts = random_cuts(edit rng, name)
    room = FakeRoom { width: F64(rng.below(14)), line_cost: F64(rng.below(2)) }
    fitting = every_block(cuts, (width, count) => room.might_hold(width, count))
    longest = cuts.longest(cuts.fewest_kept(), room, letters)
    expect longest.map(block => (block.kept else cuts.length(), block.lines.size, block.width))
      == fitting.min_by(((kept, count, _)) => (-kept, count))
  }
}

test "skipping the wrappings that have too few lines doesn't change the longest" (seed: u64) {
  var rng = random.new(seed)
  for _ in 0..20 {
    name = random_name(edit rng)
    cuts = random_cuts(edit rng, name)
    room = FakeRoom { width: F64(rng.below(14)), needed_lines: 1 + rng.below(5) }
    skipping = FakeRoom { ..room, declared_lines: room.needed_lines }
    expect cuts.longest(cuts.fewest_kept(), skipping, letters)
      == cuts.longest(cuts.fewest_kept(), room, letters)
  }
}

test "no form has more lines than were thought possible" (seed: u64) {
  var rng = random.new(seed)
  for _ in 0..20 {
    name = random_name(edit rng)
    cuts = random_cuts(edit rng, name)
    expect every_block(cuts, (_, _) => true).all(((_, count, _)) => count <= cuts.most_lines)
  }
}

test "the blocks to choose among are those that no form beats" (seed: u64) {
  var rng = random.new(seed)
  for _ in 0..20 {
    name = random_name(edit rng)
    cuts = random_cuts(edit rng, name)
    sizes = every_block(cuts, (_, _) => true).map(((_, count, width)) => (count, width))
    var unbeaten =
      sizes.filter(a => sizes.all(b => a == b or a.0 < b.0 or a.1 < b.1)).sorted_by(size => size.0)
    unbeaten.dedup()
    expect cuts.ever_narrower((_, _) => true, letters).map(block => (block.lines.size, block.width))
      == unbeaten
  }
}
