// Breaks a name into lines, at the places where Unicode allows. It never splits a word.
//
// Each line is measured as it will be drawn, and not word by word, so kerning can't make it wider
// than it was thought to be.

import unicode
import extra/ucd/breaks

// A name's lines, and the width of the widest.
pub data Block { lines: List<Text>, width: F64 }

// A stretch of a name that can't be broken, in bytes, without the spaces that follow it.
data Piece { start: Size, end: Size, break_kind: breaks.BreakKind }

// A part of a name between the line breaks that it came with.
type Paragraph { name: Str, pieces: List<Piece> }

// Breaks a name only where it has line breaks of its own. A blank name is one empty line.
pub fn unwrapped<E>(name: Str, measure: fn(Str) -> F64 fails E) -> Block fails E {
  var block = Block { lines: [], width: 0.0 }
  for paragraph in paragraphs_of(name) {
    line = paragraph.line(0, paragraph.pieces.size)
    block.add(line, measure(line))
  }

  block
}

// Wraps a name as narrowly as its words and the number of lines allow. If that's no narrower than
// `block`, which is the same name, it returns `block`.
pub fn narrowest<E>(
  name: Str,
  take block: Block,
  allows_lines: fn(Int) -> Bool,
  measure: fn(Str) -> F64 fails E,
) -> Block fails E {
  paragraphs = paragraphs_of(name)
  var best = block, too_narrow = 0.0
  loop {
    // The first try finds out when to stop, and the second halves the widths that are left to try.
    narrower =
      fill(paragraphs, (width, count) => width < best.width and allows_lines(count), measure)
    best = narrower else return best

    middle = (too_narrow + best.width) / 2.0
    halved = fill(paragraphs, (width, count) => width <= middle and allows_lines(count), measure)
    if halved is some(found) { best = found } else { too_narrow = middle }
  }
}

// Wraps a name in the fewest lines that fit, and makes them as even as it can. `fits` is given a
// width and a number of lines, and mustn't accept more of either once it has refused.
pub fn shortest<E>(name: Str, fits: fn(F64, Int) -> Bool, measure: fn(Str) -> F64 fails E) -> Block?
    fails E {
  paragraphs = paragraphs_of(name)
  var fewest = 1
  loop {
    // Another line can leave less width for those above it, as it does when text is tilted.
    block = try fill(paragraphs, (width, count) => fits(width, max(count, fewest)), measure)
    if block.lines.size <= fewest {
      return narrowest(name, block, count => count <= fewest, measure)
    }

    fewest = block.lines.size
  }
}

// Puts as much on each line as fits, given its width and the number of lines so far.
fn fill<E>(
  paragraphs: [Paragraph],
  fits: fn(F64, Int) -> Bool,
  measure: fn(Str) -> F64 fails E,
) -> Block? fails E {
  var block = Block { lines: [], width: 0.0 }
  for paragraph in paragraphs {
    var start = 0
    while start < paragraph.pieces.size {
      count = block.lines.size + 1
      end = paragraph.line_end(start, line => fits(measure(line), count))
      line = paragraph.line(start, end)
      width = measure(line)
      if not fits(width, count) { return none }

      block.add(line, width)
      start = end
    }
  }

  block
}

// Finds where the longest line that fits ends, but takes at least one piece. The steps double,
// since measuring a long line again for each of its words would take quadratic time.
fn Paragraph.line_end<E>(self, start: Size, fits: fn(Str) -> Bool fails E) -> Size fails E {
  require start < @pieces.size
  claim if succeeds { start < result <= @pieces.size }

  var end = start + 1, step = 1
  while step > 0 {
    invariant start < end <= @pieces.size
    decreases (@pieces.size - end, step)

    if step <= @pieces.size - end and fits(@line(start, end + step)) {
      end += step
      step *= 2
    } else {
      step /= 2
    }
  }

  end
}

// The pieces in `start..end` as they're drawn, where a soft hyphen only shows at the end.
fn Paragraph.line(self, start: Int, end: Int) -> Text {
  offset = @pieces[start].start
  last = @pieces[end - 1]
  text = @name[offset..last.end]
  breaks.Row { offset, text, needs_hyphen: last.break_kind == :hyphen }.to_text()
}

fn Block.add(edit self, take line: Text, width: F64) {
  @lines.push(line)
  @width = max(@width, width)
}

// There's at least one paragraph, and each has at least one piece.
fn paragraphs_of(untrimmed: Str) -> List<Paragraph> {
  name = unicode.trim(untrimmed)
  if name.is_empty() {
    return [Paragraph { name, pieces: [Piece { start: 0, end: 0, break_kind: :mandatory }] }]
  }

  var paragraphs = List<Paragraph>(), pieces = List<Piece>()
  for segment in breaks.wrap_segments(name) {
    breaks.LineSegment { offset, text, break_kind, .. } = segment
    is_indent = text.is_empty() and break_kind != :mandatory
    if not is_indent {
      pieces.push(Piece { start: offset, end: offset + text.size, break_kind })
    }

    if break_kind == :mandatory {
      paragraphs.push(Paragraph { name, pieces: replace(edit pieces, []) })
    }
  }

  paragraphs
}
