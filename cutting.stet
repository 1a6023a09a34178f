// The forms that a name may be shown in, which are its allowed cuts and the whole name. Each is
// known by how many characters it keeps.
//
// Keeping more doesn't always take more room, since it can give a line somewhere new to break, and
// a mark can be wider than what it replaces. So the forms are tried one by one. A search only
// gives up on the longer cuts once there's no room for the characters that they all have.

import ./paragraph
import ./remedy { Count, Shortening }
import ./spelling { Spelling }
import ./wrapping { Block }

// Kerning or a ligature can make a line narrower as it gets longer. So the last few characters
// aren't counted against the longer cuts, and nor is the mark.
const leeway = 2

// The room that a label may grow into.
pub trait Room {
  // This rules out sizes in bulk. Once it's false, it has to be for any more width or lines.
  might_hold(self, width: F64, line_count: Int) -> Bool

  // This has the last word on a size that isn't ruled out. It may refuse one and take a larger.
  holds(self, width: F64, line_count: Int) -> Bool

  // It holds nothing in fewer lines than this.
  min_lines(self) -> Int
}

pub type Cuts {
  name: Str,
  spelling: Spelling,
  shortening: Shortening,
  max_lines: Count,
  pub readonly most_lines: Int,
}

pub fn Cuts.new(name: Str, take shortening: Shortening, max_lines: Count) -> Cuts {
  most_lines = paragraph.most_lines(name, shortening.mark, max_lines)
  Cuts { name, spelling: Spelling(name), shortening, max_lines, most_lines }
}

// What the whole name keeps.
pub fn Cuts.length(self) -> Size { @spelling.length() }

pub fn Cuts.fewest_kept(self) -> Size { min(@shortening.min_kept, @length()) }

// Returns a form's text, if it's allowed and fits in some lines. Here and below, `fits` is given a
// width and a number of lines, and mustn't accept more of either once it has refused.
pub fn Cuts.fitting<E>(
  self,
  kept: Size,
  fits: fn(F64, Int) -> Bool,
  measure: fn(Str) -> F64 fails E,
) -> Text? fails E {
  require @fewest_kept() <= kept <= @length()

  text: Text = if kept == @length() {
    @name
  } else {
    try @spelling.shortened(@shortening.cut, kept, @shortening.mark)
  }

  if wrapping.can_fit(text, @max_lines, fits, measure) { text } else { none }
}

// Records which form a block's lines were made from.
pub fn Cuts.with_kept(self, take block: Block, kept: Size) -> Block {
  Block { ..block, kept: if kept == @length() { none } else { kept } }
}

// The next form that's worth trying. The whole name always is, and is the last.
pub fn Cuts.after<E>(
  self,
  kept: Size,
  fits: fn(F64, Int) -> Bool,
  measure: fn(Str) -> F64 fails E,
) -> Size? fails E {
  if kept == @length() { return none }
  if @could_fit(kept + 1, fits, measure) { kept + 1 } else { @length() }
}

// Finds the form that keeps the most, and at least `min_kept`, in the fewest lines that have room.
pub fn Cuts.longest<E>(
  self,
  min_kept: Size,
  room: any Room,
  measure: fn(Str) -> F64 fails E,
) -> Block? fails E {
  if @wrapped_for(room, @length(), measure) is some(whole) { return whole }

  end = @end_of_search(min_kept, (width, count) => room.might_hold(width, count), measure)
  for kept in reverse min_kept..end {
    if @wrapped_for(room, kept, measure) is some(cut) { return cut }
  }

  none
}

// One form, in the fewest lines that have room.
fn Cuts.wrapped_for<E>(self, room: any Room, kept: Size, measure: fn(Str) -> F64 fails E) -> Block?
    fails E {
  form = try @fitting(kept, (width, count) => room.might_hold(width, count), measure)
  first = wrapping.shortest(
    form,
    (width, count) => count <= @max_lines and room.might_hold(width, count),
    measure,
  )
  if first is some(block) and room.holds(block.width, block.lines.size) {
    return @with_kept(block, kept)
  }

  // Each wrapping takes a search, so this skips ahead to the last that has too few lines.
  var widest = wrapping.unwrapped(form, measure)
  if room.min_lines() > 1 {
    widest = wrapping.narrowest(
      form,
      widest,
      count => count < room.min_lines() and count <= @max_lines,
      measure,
    )
  }

  blocks = @wrappings(form, widest, (width, count) => room.might_hold(width, count), measure)
  @with_kept(try blocks.first_where(block => room.holds(block.width, block.lines.size)), kept)
}

// No cut fits that keeps this many characters or more. The steps double, since trying each cut of a
// long name would take quadratic time.
fn Cuts.end_of_search<E>(
  self,
  start: Size,
  fits: fn(F64, Int) -> Bool,
  measure: fn(Str) -> F64 fails E,
) -> Size fails E {
  var end = min(start + leeway, @length()), step = 1
  while step > 0 {
    if step <= @length() - end and @could_fit(end + step - 1, fits, measure) {
      end += step
      step *= 2
    } else {
      step /= 2
    }
  }

  end
}

// Lists the blocks that are worth choosing among, from the fewest lines to the most. Each is the
// narrowest of any form in that many lines, and is narrower than the one before.
pub fn Cuts.ever_narrower<E>(
  self,
  fits: fn(F64, Int) -> Bool,
  measure: fn(Str) -> F64 fails E,
) -> List<Block> fails E {
  var blocks = List<Block>(), next: Size? = @fewest_kept()
  while next is some(kept) {
    if @fitting(
      kept,
      (width, count) => is_unbeaten(width, count, blocks) and fits(width, count),
      measure,
    ) is some(form) {
      for block in @wrappings(form, wrapping.unwrapped(form, measure), fits, measure) {
        if not is_unbeaten(block.width, block.lines.size, blocks) { continue }

        blocks.retain(other => other.width < block.width or other.lines.size < block.lines.size)
        blocks.push(@with_kept(block, kept))
      }
    }

    next = @after(
      kept,
      (width, count) => is_unbeaten(width, count, blocks) and fits(width, count),
      measure,
    )
  }

  blocks.sorted_by(block => block.lines.size)
}

fn is_unbeaten(width: F64, line_count: Int, blocks: [Block]) -> Bool {
  blocks.all(block => width < block.width or line_count < block.lines.size)
}

// The wrappings of one form that fit and are worth choosing among, from `widest` to the narrowest.
fn Cuts.wrappings<E>(
  self,
  form: Str,
  take widest: Block,
  fits: fn(F64, Int) -> Bool,
  measure: fn(Str) -> F64 fails E,
) -> List<Block> fails E {
  blocks =
    wrapping.ever_narrower(form, widest, count => count <= @max_lines and fits(0.0, count), measure)
  blocks.filter(block => fits(block.width, block.lines.size))
}

// If this is false, no cut fits that keeps at least this many characters.
fn Cuts.could_fit<E>(
  self,
  kept: Int,
  fits: fn(F64, Int) -> Bool,
  measure: fn(Str) -> F64 fails E,
) -> Bool fails E {
  (front, back) = @spelling.ends(@shortening.cut, max(kept - leeway, 0))
  if wrapping.can_fit(front + back, @max_lines, fits, measure) { return true }

  // In a longer cut, the beginning and the ending may be on different lines.
  @shortening.cut == :middle
    and @most_lines > 1
    and wrapping.can_fit("{front}\n{back}", @max_lines, fits, measure)
}
