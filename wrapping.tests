import unicode
import ./tests/helpers/widths { erratic, letters }

fn own_lines(name: Str) -> Text { unwrapped(name, letters).lines.join("|") }

test own_lines {
  "  New  York "       => "New  York"
  "North\r\n  America" => "North|America"
  "a\n\nb\n"           => "a||b"
  "Fahr\u{ad}rad"      => "Fahrrad"
  " \n"                => ""
}

fn narrowed(name: Str, max_lines: Int) -> Text {
  narrowest(name, unwrapped(name, letters), count => count <= max_lines, letters).lines.join("|")
}

test narrowed {
  "Research and Development", 2 => "Research and|Development"
  "Research and Development", 9 => "Research|and|Development"
  "Isle of Man", 9              => "Isle|of|Man"
  "Bay of Biscayne", 9          => "Bay of|Biscayne"
  "Liechtenstein", 9            => "Liechtenstein"
  "Guinea-Bissau", 2            => "Guinea-|Bissau"
  "New\u{a0}York", 2            => "New\u{a0}York"
  "Fahr\u{ad}rad\u{ad}weg", 2   => "Fahr-|radweg"
  "中华人民共和国", 2           => "中华人民|共和国"
  "one two\nthree", 3           => "one|two|three"
  "", 3                         => ""
}

test "a name that fits in two lines is split evenly, and not as late as it could be" {
  block = shortest("aa bb cc dd ee f", (width, _) => width <= 14.0, letters)
  expect block == Block { lines: ["aa bb cc", "dd ee f"], width: 8.0 }
}

test "a line's width is that of the whole line, and not the sum of its words" {
  block = shortest("A V", (width, _) => width <= 5.0, line => if line == "A V" { 6.0 } else { 1.0 })
  expect block == Block { lines: ["A", "V"], width: 1.0 }
}

type WordSize = Int where 1 <= it <= 9
type Words = List<WordSize> where 1 <= it.size <= 7
type Room = Int where 0 <= it <= 40

fn name_of(words: [WordSize]) -> Text { words.map(size => "x".repeat(size)).join(" ") }

// The number of lines and the width of every way to break the words.
fn every_wrapping(words: [WordSize]) -> List<(Int, Int)> {
  var found = List<(Int, Int)>()
  for cuts in 0..1 << (words.size - 1) {
    var count = 1, line = Int(words[0]), widest = line
    for i in 1..words.size {
      is_cut = (cuts >> (i - 1)) % 2 == 1
      if is_cut { count += 1 }
      line = if is_cut { words[i] } else { line + 1 + words[i] }
      widest = max(widest, line)
    }

    found.push((count, widest))
  }

  found
}

test "no wrapping is narrower than the narrowest" (words: Words) {
  name = name_of(words)
  for max_lines in 1..=7 {
    block = narrowest(name, unwrapped(name, letters), count => count <= max_lines, letters)
    allowed = every_wrapping(words).filter(((count, _)) => count <= max_lines)
    expect allowed.map(((count, width)) => (F64(width), count)).min()
      == (block.width, block.lines.size)
    expect block.lines.join(" ") == name
  }
}

test "no wrapping that fits is shorter than the shortest" (words: Words, room: Room) {
  name = name_of(words)
  for line_cost in 0..4 {
    block = shortest(name, (width, count) => width <= F64(room - count * line_cost), letters)
    fitting = every_wrapping(words).filter(((count, width)) => width <= room - count * line_cost)
    expect block.map(found => (found.lines.size, found.width))
      == fitting.min().map(((count, width)) => (count, F64(width)))
    if block is some(found) { expect found.lines.join(" ") == name }
  }
}

test "every wrapping that no other beats in both lines and width is listed" (words: Words) {
  name = name_of(words)
  for max_lines in 1..=7 {
    blocks = ever_narrower(name, unwrapped(name, letters), count => count <= max_lines, letters)
    allowed = every_wrapping(words).filter(((count, _)) => count <= max_lines)
    var unbeaten = allowed.filter(a => allowed.all(b => a == b or a.0 < b.0 or a.1 < b.1)).sorted()
    unbeaten.dedup()
    expect blocks.map(block => (block.lines.size, block.width))
      == unbeaten.map(((count, width)) => (count, F64(width)))
    expect blocks.all(block => block.lines.join(" ") == name)
  }
}

test "wrapping any text loses nothing but spaces" (text: Text) {
  name = text.replace("\u{ad}", "")  // The table above covers soft hyphens, which aren't drawn.
  block = narrowest(name, unwrapped(name, letters), _ => true, letters)
  expect visible(block.lines.join("")) == visible(name)
  expect block.lines.map(letters).max() == block.width
}

fn visible(text: Str) -> Text { unicode.words(text.replace("\u{200b}", " ")).join("") }

test "wrapping ends with a true width, whatever the lines measure" (seed: u64) {
  wrap_erratically(seed)
}

test "wrapping doesn't go back to a wider block" { wrap_erratically(32782132666867) }

fn wrap_erratically(seed: u64) {
  name = "a b c d e f g h i"
  for max_lines in 2..=9 {
    whole = unwrapped(name, line => erratic(line, seed))
    block = narrowest(name, whole, count => count <= max_lines, line => erratic(line, seed))
    expect block.lines.join(" ") == name and block.lines.size <= max_lines
    expect block.lines.map(line => erratic(line, seed)).max() == block.width
    expect block.width <= whole.width

    for listed in ever_narrower(name, whole, n => n <= max_lines, line => erratic(line, seed)) {
      expect listed.lines.join(" ") == name and listed.lines.size <= max_lines
      expect listed.lines.map(line => erratic(line, seed)).max() == listed.width
    }
  }
}
