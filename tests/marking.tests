// The mark that stands for the characters that a cut takes out.
import axislabels { Axis, Cut, Layout, Mark, Problem, Remedy, Shortening, arrange }
import ./helpers/charts {
  at, below, down_the_left, left, requiring, shorten, shortened_indexes, ten_each, ten_if_seen,
  texts,
}

fn shorten_with(mark: Mark) -> Remedy { Remedy.shorten(:end, 3, mark) }

fn countries(depth: F64, remedy: Remedy) -> Layout {
  categories = down_the_left(["France", "United Kingdom", "Spain"])
  arrange(categories, left(60.0, depth), [remedy], ten_each)
}

test "a narrower mark leaves room for more of the name" {
  for (remedy, expected) in [
    (shorten, "United K…"),
    (shorten_with("..."), "United..."),
    (shorten_with("."), "United K."),
    (shorten_with(""), "United Ki"),
  ] {
    layout = countries(90.0, remedy)
    expect texts(layout) == ["France", expected, "Spain"]
    expect shortened_indexes(layout) == [1] and layout.depth == 90.0
  }
}

test "the mark is an ellipsis unless it's set" {
  expect Shortening {}.mark == "…" and Remedy.shorten() == Remedy.shorten(mark: "…")
}

test "a cut doesn't end in a space, even if the mark is empty" {
  dotted = countries(70.0, shorten_with("..."))
  expect texts(dotted)[1] == "Unit..." and dotted.depth == 70.0

  bare = countries(70.0, shorten_with(""))
  expect texts(bare)[1] == "United" and shortened_indexes(bare) == [1] and bare.depth == 60.0
}

test "names that fit are whole, whatever the mark" (mark: Mark) {
  layout = countries(140.0, shorten_with(mark))
  expect texts(layout) == ["France", "United Kingdom", "Spain"] and shortened_indexes(layout) == []
}

fn massachusetts(cut: Cut, mark: Mark) -> Text {
  remedy = Remedy.shorten(cut, 3, mark)
  texts(arrange([at(10.0, "Massachusetts")], left(20.0, 80.0), [remedy], ten_each))[0]
}

test massachusetts {
  :end, ".."    => "Massac.."
  :start, ".."  => "..usetts"
  :middle, ".." => "Mas..tts"
  :end, ""      => "Massachu"
  :start, ""    => "chusetts"
  :middle, ""   => "Massetts"
}

test "the mark isn't among the characters that are kept, and each remedy has its own" {
  categories = [at(10.0, "Massachusetts")]
  axis = left(20.0, 50.0)
  remedies = [shorten_with("..."), shorten_with(".")]
  expect arrange(categories, axis, remedies[..1], ten_each).labels == []
  expect arrange(
    requiring(categories, [0]),
    axis,
    remedies[..1],
    ten_each,
  ) fails Problem.no_room_for_required

  layout = arrange(each(categories, requiring(categories, [0])), axis, remedies, ten_each)
  expect texts(layout) == ["Mass."] and layout.remedy == remedies[1]
}

fn side_by_side(mark: Mark) -> List<Text> {
  categories = [at(100.0, "Telecommunications"), at(182.0, "Construction")]
  axis = Axis { ..below, end: 300.0, depth: 10.0 }
  texts(arrange(categories, axis, [shorten_with(mark)], ten_each))
}

test side_by_side {
  "..." => ["Telec...", "Const..."]
  ""    => ["Telecomm", "Construc"]
}

fn in_two_lines(mark: Mark) -> Text {
  categories = [at(50.0, "United Kingdom of Great Britain")]
  remedy = Remedy { ..shorten_with(mark), max_lines: 2 }
  texts(arrange(categories, left(100.0, 110.0), [remedy], ten_each))[0]
}

test in_two_lines {
  "..." => "United|Kingdom..."
  ""    => "United|Kingdom of"
}

fn in_narrow_lines(name: Str, cut: Cut, mark: Mark) -> Text {
  remedy = Remedy { ..Remedy.shorten(cut, 3, mark), max_lines: 2 }
  texts(arrange([at(50.0, name)], left(100.0, 50.0), [remedy], ten_each)).join("")
}

// None of these names could be wrapped, but some of their cuts can.
test in_narrow_lines {
  "Massachusetts", :middle, "."   => "Ma.ts"
  "Massachusetts", :middle, "-"   => "Mass-|etts"
  "Massachusetts", :end, "/etc"   => "Mass/|etc"
  "Area-51-Nevadans", :middle, "" => "Area-|adans"
}

test "a name that ends as its cut would is whole, and doesn't say that it was shortened" {
  categories = down_the_left(["Mass.", "Connecticut"])
  remedy = Remedy { ..Remedy.shorten(:end, 4, "."), rows: each(1, 2) }
  layout = arrange(categories, left(40.0, 50.0 * F64(remedy.rows) + 2.0), [remedy], ten_each)
  expect texts(layout)[0] == "Mass." and not layout.labels[0].is_shortened
}

test "a cut that reads as a whole name still says that it was shortened" {
  hyphen = Remedy { ..Remedy.shorten(:middle, mark: "-"), max_lines: 2 }
  word = arrange([at(40.0, "Telecommunications")], left(80.0, 80.0), [hyphen], ten_each)
  expect texts(word) == ["Telecom-|cations"] and shortened_indexes(word) == [0]

  bare = Remedy.shorten(:start, mark: "")
  number = arrange([at(40.0, "-1,250,000")], left(80.0, 90.0), [bare], ten_each)
  expect texts(number) == ["1,250,000"] and shortened_indexes(number) == [0]
}

test "a cut with no mark to be seen is never a different name" {
  categories = down_the_left(["Virginia", "Virginia Beach"])
  remedy = shorten_with(each("", "\u{200e}"))
  for depth in [80.0, 90.0] {
    layout = arrange(categories, left(40.0, depth), [remedy], ten_if_seen)
    expect texts(layout) == ["Virginia"] and shortened_indexes(layout) == []
    expect arrange(
      requiring(categories, [1]),
      left(40.0, depth),
      [remedy],
      ten_if_seen,
    ) fails Problem.no_room_for_required
  }

  expect texts(arrange(categories, left(40.0, 100.0), [remedy], ten_if_seen))[1]
    .starts_with("Virginia B")
}

test "a later remedy is used if its mark tells the names apart" {
  categories = down_the_left(["Virginia", "Virginia Beach"])
  remedies = [shorten_with(""), shorten_with(".")]
  layout = arrange(categories, left(40.0, 90.0), remedies, ten_each)
  expect texts(layout) == ["Virginia", "Virginia."] and layout.remedy == remedies[1]
}

test "a mark can't have a space or a line break" {
  expect Mark.of(each(" ...", ". . .", ". ", ".\t.", "\u{a0}…", "\u{3000}")) is none
  expect Mark.of(each("\n", ".\n.", "\r", "\u{b}", "\u{c}", "\u{85}", "\u{2028}", "\u{2029}"))
    is none
  expect Mark.of(each("", ".", "[…]", "等", "\u{200b}")) is not none
}
