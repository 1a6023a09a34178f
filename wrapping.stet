// Breaks a name into lines. It never splits a word.
//
// Each line is measured as it will be drawn, and not word by word, so kerning can't make it wider
// than it was thought to be.

import ./paragraph { Paragraph, split }

// A name's lines, and the width of the widest. If it's shortened, `kept` is how many characters
// remain.
pub data Block { lines: List<Text>, width: F64, kept: Size? = none }

// Breaks a name only where it has line breaks of its own. An empty name is one empty line.
pub fn unwrapped<E>(name: Str, measure: fn(Str) -> F64 fails E) -> Block fails E {
  var block = Block { lines: [], width: 0.0 }
  for paragraph in split(name) {
    line = paragraph.line(0, paragraph.piece_count())
    block.add(line, measure(line))
  }

  block
}

// Wraps a name as narrowly as its words and the number of lines allow. If that's no narrower than
// `block`, which is the same name, it returns `block`.
pub fn narrowest<E>(
  name: Str,
  take block: Block,
  allows_lines: fn(Int) -> Bool,
  measure: fn(Str) -> F64 fails E,
) -> Block fails E {
  paragraphs = split(name)
  var best = block, too_narrow = 0.0
  loop {
    // The first try finds out when to stop, and the second halves the widths that are left to try.
    narrower =
      fill(paragraphs, (width, count) => width < best.width and allows_lines(count), measure)
    best = narrower else return best

    // A longer line can measure less, so a width that failed may be above the best one. Going back
    // up to it could go round forever.
    middle = min((too_narrow + best.width) / 2.0, best.width)
    halved = fill(paragraphs, (width, count) => width <= middle and allows_lines(count), measure)
    if halved is some(found) { best = found } else { too_narrow = middle }
  }
}

// Wraps a name in the fewest lines that fit, and makes them as even as it can. `fits` is given a
// width and a number of lines, and mustn't accept more of either once it has refused.
pub fn shortest<E>(name: Str, fits: fn(F64, Int) -> Bool, measure: fn(Str) -> F64 fails E) -> Block?
    fails E {
  block = try in_fewest_lines(split(name), fits, measure)
  line_count = block.lines.size
  narrowest(name, block, count => count <= line_count, measure)
}

// Whether a name fits in at most `max_lines`, or unwrapped. `fits` is as for `shortest`.
pub fn can_fit<E>(
  name: Str,
  max_lines: Int,
  fits: fn(F64, Int) -> Bool,
  measure: fn(Str) -> F64 fails E,
) -> Bool fails E {
  paragraphs = split(name)
  if paragraphs.size < max_lines {
    block = in_fewest_lines(
      paragraphs,
      (width, count) => count <= max_lines and fits(width, count),
      measure,
    )
    return block is not none
  }

  paragraphs.all(part => fits(measure(part.line(0, part.piece_count())), paragraphs.size))
}

fn in_fewest_lines<E>(
  paragraphs: [Paragraph],
  fits: fn(F64, Int) -> Bool,
  measure: fn(Str) -> F64 fails E,
) -> Block? fails E {
  var fewest = 1
  loop {
    // Another line can leave less width for those above it, as it does when text is tilted.
    block = try fill(paragraphs, (width, count) => fits(width, max(count, fewest)), measure)
    if block.lines.size <= fewest { return block }

    fewest = block.lines.size
  }
}

// Lists the wrappings that are worth choosing among. The first is `block`, which is the same name,
// and each of the others is the narrowest in the fewest lines that are narrower than the last.
pub fn ever_narrower<E>(
  name: Str,
  take block: Block,
  allows_lines: fn(Int) -> Bool,
  measure: fn(Str) -> F64 fails E,
) -> List<Block> fails E {
  paragraphs = split(name)
  var blocks: List<Block> = [block]
  loop {
    limit = blocks[blocks.size - 1].width
    narrower = fill(paragraphs, (width, count) => width < limit and allows_lines(count), measure)
    found = narrower else return blocks
    line_count = found.lines.size
    blocks.push(narrowest(name, found, count => count <= line_count, measure))
  }
}

// Puts as much on each line as fits, given its width and the number of lines so far.
fn fill<E>(
  paragraphs: [Paragraph],
  fits: fn(F64, Int) -> Bool,
  measure: fn(Str) -> F64 fails E,
) -> Block? fails E {
  var block = Block { lines: [], width: 0.0 }
  for paragraph in paragraphs {
    var start = 0
    while start < paragraph.piece_count() {
      count = block.lines.size + 1
      end = line_end(paragraph, start, line => fits(measure(line), count))
      line = paragraph.line(start, end)
      width = measure(line)
      if not fits(width, count) { return none }

      block.add(line, width)
      start = end
    }
  }

  block
}

// Finds where the longest line that fits ends, but takes at least one piece. The steps double,
// since measuring a long line again for each of its words would take quadratic time.
fn line_end<E>(paragraph: Paragraph, start: Size, fits: fn(Str) -> Bool fails E) -> Size fails E {
  require start < paragraph.piece_count()
  claim if succeeds { start < result <= paragraph.piece_count() }

  var end = start + 1, step = 1
  while step > 0 {
    decreases (paragraph.piece_count() - end, step)

    if step <= paragraph.piece_count() - end and fits(paragraph.line(start, end + step)) {
      end += step
      step *= 2
    } else {
      step /= 2
    }
  }

  end
}

fn Block.add(edit self, take line: Text, width: F64) {
  @lines.push(line)
  @width = max(@width, width)
}
