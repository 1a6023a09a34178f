// Which names are shown, and by which remedy, once shortening is permitted.
import axislabels { Axis, Problem, Remedy, Shortening, arrange }
import ./helpers/charts {
  at, below, down_the_left, indexes, left, requiring, shorten, shortened_indexes, ten_each, texts,
}

test "a long name is shortened, and its neighbors keep their labels" {
  categories = down_the_left(["France", "United Kingdom", "Spain"])
  layout = arrange(categories, left(60.0, 70.0), [Remedy.shorten(min_kept: 6)], ten_each)
  expect texts(layout) == ["France", "United…", "Spain"] and shortened_indexes(layout) == [1]
}

test "no name is cut if they can all be shown whole" {
  categories = down_the_left(["France", "United Kingdom", "Spain"])
  layout = arrange(categories, left(60.0, 140.0), [shorten], ten_each)
  expect texts(layout) == ["France", "United Kingdom", "Spain"] and layout.remedy == Remedy.plain()
  expect shortened_indexes(layout) == []

  wrapping = Remedy { ..shorten, max_lines: 2 }
  wrapped = arrange(categories, left(60.0, 80.0), [wrapping], ten_each)
  expect texts(wrapped) == ["France", "United|Kingdom", "Spain"] and wrapped.remedy == wrapping
}

test "a remedy that shortens takes its place in the caller's order" {
  categories = down_the_left(["France", "United Kingdom", "Spain"])
  remedies = each([shorten, Remedy.wrap()], [Remedy.wrap(), shorten])
  layout = arrange(categories, left(60.0, 80.0), remedies, ten_each)
  expect layout.labels.size == 3 and layout.remedy == remedies[0]
}

test "the usual remedies don't shorten" {
  expect axislabels.usual_remedies.all(remedy => remedy.shortening is none)
}

test "a cut keeps at least as many characters as it's told to, and otherwise four" {
  categories = down_the_left(["Massachusetts"])
  expect arrange(categories, left(20.0, 80.0), [Remedy.shorten(min_kept: 8)], ten_each).labels == []

  remedy = each(Remedy.shorten(), Remedy { shortening: Shortening {} })
  expect texts(arrange(categories, left(20.0, 50.0), [remedy], ten_each)) == ["Mass…"]
  expect arrange(categories, left(20.0, 49.0), [remedy], ten_each).labels == []
}

test "a cut that could stand for a different name isn't used" {
  categories = down_the_left(["North Carolina", "North Dakota", "Texas"])
  expect texts(arrange(categories, left(60.0, 80.0), [shorten], ten_each))
    == ["North C…", "North D…", "Texas"]
  expect texts(arrange(categories, left(60.0, 70.0), [shorten], ten_each)) == ["Texas"]
  expect arrange(
    requiring(categories, [1]),
    left(60.0, 70.0),
    [shorten],
    ten_each,
  ) fails Problem.no_room_for_required

  // It's only the other name that gets it refused.
  alone = requiring(categories[1..], [0])
  expect indexes(arrange(alone, left(60.0, 70.0), [shorten], ten_each)) == [0, 1]
}

test "a later remedy is used if its cuts tell the names apart" {
  categories = down_the_left(["North Carolina", "North Dakota", "Texas"])
  remedies = [shorten, Remedy.shorten(:start, 3)]
  layout = arrange(categories, left(60.0, 70.0), remedies, ten_each)
  expect texts(layout) == ["…rolina", "…Dakota", "Texas"] and layout.remedy == remedies[1]
}

test "identical names may be cut alike, and an ellipsis stands for at least one character" {
  categories = down_the_left(["Virginia", "Virginia Beach", "Virginia Beach"])
  layout = arrange(categories, left(60.0, 90.0), [shorten], ten_each)
  expect texts(layout) == ["Virginia", "Virginia…", "Virginia…"]
  expect shortened_indexes(layout) == [1, 2]
  expect texts(arrange(categories, left(60.0, 80.0), [shorten], ten_each)) == ["Virginia"]
}

test "a cut can't be taken for a name that has an ellipsis of its own" {
  categories = down_the_left(["Oth…", "Otherworld"])
  expect texts(arrange(categories, left(40.0, 40.0), [shorten], ten_each)) == ["Oth…"]
}

test "a longer cut is used if only that can be wrapped to fit" {
  layout = arrange(
    down_the_left(["Saint-Barthélemy"]),
    left(20.0, 60.0),
    [Remedy { ..Remedy.shorten(min_kept: 6), max_lines: 2 }],
    ten_each,
  )
  expect layout.labels.map(label => label.lines[0]) == ["Saint-"]
}

test "a name stays whole if an ellipsis would only make it wider" {
  layout = arrange(
    down_the_left(["Fiji", "Samoa and Tonga"]),
    left(40.0, 55.0),
    [Remedy.shorten(min_kept: 2)],
    line => ten_each(line) + 20.0 * F64(line.count("…")),
  )
  expect texts(layout) == ["Fiji", "Sa…"]
}

test "a cut can leave out a name's own line breaks, if there's no depth for them" {
  layout = arrange([at(100.0, "Net\n$m")], Axis { ..below, depth: 10.0 }, [shorten], ten_each)
  expect texts(layout) == ["Net…"]
}

test "cuts let a stride show more names with text" {
  names = ["Argentina", "Botswana", "Cambodia", "Dominica", "Ethiopia", "Finland"]
  categories = List.filled_by(6, i => at(50.0 + 26.0 * F64(i), names[i]))
  axis = Axis { ..below, end: 230.0, depth: 10.0 }
  expect texts(arrange(categories, axis, [shorten], ten_each)) == ["Arge…", "Camb…", "Ethi…"]
  expect texts(arrange(requiring(categories, [1]), axis, [shorten], ten_each))
    == ["Bots…", "Domi…", "Finl…"]
}

test "a later stride isn't used just because its names could be whole" {
  names = ["Hornbeam", "Alder", "Whitebeam", "Hazel"]
  categories = List.filled_by(4, i => at(100.0 + 8.0 * F64(i), names[i]))
  remedy = Remedy { ..shorten, angle: -90.0 }
  expect indexes(arrange(categories, Axis { ..below, depth: 50.0 }, [remedy], ten_each)) == [0, 2]
}

test "cuts are wrapped for unequal rows, if only those hold every name" {
  // The first two have to keep 7 characters, and can only be narrow enough in two lines.
  categories = [at(100.0, "North Carolina"), at(160.0, "North Dakota"), at(130.0, "Massachusetts")]
  remedy = Remedy { ..shorten, rows: 2, max_lines: 2 }
  layout = arrange(categories, Axis { ..below, depth: 32.0 }, [remedy], ten_each)
  expect layout.labels.map(label => label.lines.size) == [2, 1, 2]
}

test "a cut keeps a line break of the name's own, if it takes that to clear a neighbor" {
  // The only cut in one line is too wide, and an equal share of the depth holds no second line.
  categories = [at(100.0, "Net\n$m"), at(115.0, "Tax"), at(135.0, "Pay\n$m")]
  remedy = Remedy { ..shorten, rows: 2 }
  layout = arrange(
    categories + [at(300.0, "x".repeat(60))],
    Axis { ..below, depth: 32.0 },
    [remedy],
    ten_each,
  )
  expect texts(layout)[..3] == ["Net|$m", "Tax", "Pay|$m"]
}

test "required names are cut to fit unequal columns" {
  categories = [at(5.0, "Services East"), at(15.0, "Legal"), at(25.0, "Services Europe")]
  layout = arrange(
    requiring(categories, [0, 1]),
    left(30.0, 162.0),
    [Remedy { ..shorten, rows: 2 }],
    ten_each,
  )
  expect texts(layout) == ["Services Ea…", "Leg…", "Services Eu…"]
}

test "a name isn't cut just to stay in the nearest row" {
  categories = [at(20.0, "HR"), at(60.0, "France"), at(100.0, "Health and Social Care")]
  axis = Axis { ..below, end: 120.0, depth: 200.0 }
  layout =
    arrange(requiring(categories, [0]), axis, [Remedy { ..Remedy.shorten(), rows: 2 }], ten_each)
  expect texts(layout) == ["HR", "France"]
}

test "a name isn't cut in a later column if it fits whole in the first" {
  categories = [
    at(30.0, "United Arab Emirates"),
    at(50.0, "Papua New Guinea"),
    at(70.0, "Virginia Beach"),
  ]
  remedy = Remedy { ..Remedy.shorten(), rows: 3, max_lines: 3 }
  layout = arrange(requiring(categories, [0]), left(100.0, 140.0), [remedy], ten_each)
  expect texts(layout) == ["United Arab|Emirates", "Virginia Beach"]
}

test "a name isn't cut in upright rows that could show the same names whole" {
  categories = [
    at(125.0, "United States"),
    at(175.0, "Research/Development"),
    at(225.0, "Virginia"),
  ]
  remedy = Remedy { ..Remedy.shorten(), rows: 3, angle: -90.0 }
  layout = arrange(categories, Axis { ..below, end: 350.0, depth: 140.0 }, [remedy], ten_each)
  expect texts(layout) == ["United States", "Virginia"]
}

test "a name that ends up whole anyway isn't wrapped for the rows of the attempt without cuts" {
  categories = [at(267.0, "中文名字 中文名字"), at(355.0, "We of like")]
  remedy = Remedy { ..Remedy.shorten(mark: ""), rows: 3, max_lines: 9 }
  expect texts(arrange(categories, left(357.0, 70.0), [remedy], ten_each)) == ["中文名字|中文名字"]
}
