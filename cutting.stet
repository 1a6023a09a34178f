// The forms that a name may be shown in, which are its allowed cuts and the whole name. Each is
// known by how many characters it keeps.
//
// Keeping more doesn't always take more room, since it can give a line somewhere new to break, and
// a mark can be wider than what it replaces. So the forms are tried one by one. A search only
// gives up on the longer cuts once there's no room for the characters that they all have.

import ./paragraph
import ./remedy { Count, Shortening }
import ./spelling { Spelling }
import ./wrapping { Block }

// Kerning or a ligature can make a line narrower as it gets longer. So the last few characters
// aren't counted against the longer cuts, and nor is the mark.
const leeway = 2

pub type Cuts {
  name: Str,
  spelling: Spelling,
  shortening: Shortening,
  max_lines: Count,
  pub readonly most_lines: Int,
}

pub fn Cuts.new(name: Str, take shortening: Shortening, max_lines: Count) -> Cuts {
  most_lines = paragraph.most_lines(name, shortening.mark, max_lines)
  Cuts { name, spelling: Spelling(name), shortening, max_lines, most_lines }
}

// What the whole name keeps.
pub fn Cuts.length(self) -> Size { @spelling.length() }

pub fn Cuts.fewest(self) -> Size { min(@shortening.min_kept, @length()) }

// Returns a form's text, if it's allowed and fits in some lines. Here and below, `fits` is given a
// width and a number of lines, and mustn't accept more of either once it has refused.
pub fn Cuts.fitting<E>(
  self,
  kept: Size,
  fits: fn(F64, Int) -> Bool,
  measure: fn(Str) -> F64 fails E,
) -> Text? fails E {
  require @fewest() <= kept <= @length()

  text: Text = if kept == @length() {
    @name
  } else {
    try @spelling.shortened(@shortening.cut, kept, @shortening.mark)
  }

  if wrapping.can_fit(text, @max_lines, fits, measure) { text } else { none }
}

// Records which form a block's lines were made from.
pub fn Cuts.marked(self, take block: Block, kept: Size) -> Block {
  Block { ..block, kept: if kept == @length() { none } else { kept } }
}

// The next form that's worth trying. The whole name always is, and is the last.
pub fn Cuts.after<E>(
  self,
  kept: Size,
  fits: fn(F64, Int) -> Bool,
  measure: fn(Str) -> F64 fails E,
) -> Size? fails E {
  if kept == @length() { return none }
  if @could_fit(kept + 1, fits, measure) { kept + 1 } else { @length() }
}

// Finds the form that keeps the most, and at least `fewest`, in the fewest lines that `is_accepted`
// takes. That may be any test, so long as it only takes blocks that fit and have at least
// `fewest_lines`.
pub fn Cuts.longest<E>(
  self,
  fewest: Size,
  fewest_lines: Int,
  fits: fn(F64, Int) -> Bool,
  is_accepted: fn(Block) -> Bool,
  measure: fn(Str) -> F64 fails E,
) -> Block? fails E {
  if @accepted(@length(), fewest_lines, fits, is_accepted, measure) is some(whole) { return whole }

  for kept in reverse fewest..@end_of_search(fewest, fits, measure) {
    if @accepted(kept, fewest_lines, fits, is_accepted, measure) is some(cut) { return cut }
  }

  none
}

fn Cuts.accepted<E>(
  self,
  kept: Size,
  fewest_lines: Int,
  fits: fn(F64, Int) -> Bool,
  is_accepted: fn(Block) -> Bool,
  measure: fn(Str) -> F64 fails E,
) -> Block? fails E {
  form = try @fitting(kept, fits, measure)
  first =
    wrapping.shortest(form, (width, count) => count <= @max_lines and fits(width, count), measure)
  if first is some(block) and is_accepted(block) { return @marked(block, kept) }

  @marked(try @wrappings(form, fits, measure, fewest_lines).first_where(is_accepted), kept)
}

// No cut fits that keeps this many characters or more. The steps double, since trying each cut of a
// long name would take quadratic time.
fn Cuts.end_of_search<E>(
  self,
  start: Size,
  fits: fn(F64, Int) -> Bool,
  measure: fn(Str) -> F64 fails E,
) -> Size fails E {
  var end = min(start + leeway, @length()), step = 1
  while step > 0 {
    if step <= @length() - end and @could_fit(end + step - 1, fits, measure) {
      end += step
      step *= 2
    } else {
      step /= 2
    }
  }

  end
}

// Lists the blocks that are worth choosing among, from the fewest lines to the most. Each is the
// narrowest of any form in that many lines, and is narrower than the one before.
pub fn Cuts.ever_narrower<E>(
  self,
  fits: fn(F64, Int) -> Bool,
  measure: fn(Str) -> F64 fails E,
) -> List<Block> fails E {
  var blocks = List<Block>(), next: Size? = @fewest()
  while next is some(kept) {
    if @fitting(
      kept,
      (width, count) => is_unbeaten(width, count, blocks) and fits(width, count),
      measure,
    ) is some(form) {
      for block in @wrappings(form, fits, measure) {
        if not is_unbeaten(block.width, block.lines.size, blocks) { continue }

        blocks.retain(other => other.width < block.width or other.lines.size < block.lines.size)
        blocks.push(@marked(block, kept))
      }
    }

    next = @after(
      kept,
      (width, count) => is_unbeaten(width, count, blocks) and fits(width, count),
      measure,
    )
  }

  blocks.sorted_by(block => block.lines.size)
}

fn is_unbeaten(width: F64, line_count: Int, blocks: [Block]) -> Bool {
  blocks.all(block => width < block.width or line_count < block.lines.size)
}

// The wrappings of one form that fit and are worth choosing among, from the fewest lines. Most
// of those with fewer than `fewest_lines` are left out, since each takes a search.
fn Cuts.wrappings<E>(
  self,
  form: Str,
  fits: fn(F64, Int) -> Bool,
  measure: fn(Str) -> F64 fails E,
  fewest_lines: Int = 1,
) -> List<Block> fails E {
  var widest = wrapping.unwrapped(form, measure)
  if fewest_lines > 1 {
    widest = wrapping.narrowest(
      form,
      widest,
      count => count < fewest_lines and count <= @max_lines,
      measure,
    )
  }

  blocks =
    wrapping.ever_narrower(form, widest, count => count <= @max_lines and fits(0.0, count), measure)
  blocks.filter(block => fits(block.width, block.lines.size))
}

// If this is false, no cut fits that keeps at least this many characters.
fn Cuts.could_fit<E>(
  self,
  kept: Int,
  fits: fn(F64, Int) -> Bool,
  measure: fn(Str) -> F64 fails E,
) -> Bool fails E {
  (front, back) = @spelling.ends(@shortening.cut, max(kept - leeway, 0))
  if wrapping.can_fit(front + back, @max_lines, fits, measure) { return true }

  // In a longer cut, the beginning and the ending may be on different lines.
  @shortening.cut == :middle
    and @most_lines > 1
    and wrapping.can_fit("{front}\n{back}", @max_lines, fits, measure)
}
