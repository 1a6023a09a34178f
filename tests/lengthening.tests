// How much of each shortened name is shown.
import axislabels { Axis, Cut, Remedy, arrange }
import ./helpers/charts {
  at, below, down_the_left, left, requiring, shorten, shortened_indexes, ten_each, texts,
}
import ./helpers/samples { proportional }

test "a name keeps as much as there's depth for" {
  categories = down_the_left(["France", "United Kingdom", "Spain"])
  layout = arrange(categories, left(60.0, 80.0), [shorten], ten_each)
  expect texts(layout) == ["France", "United…", "Spain"] and layout.depth == 70.0
  expect shortened_indexes(layout) == [1]
  expect texts(arrange(categories, left(60.0, 90.0), [shorten], ten_each))[1] == "United K…"
}

fn alone(name: Str, cut: Cut, depth: F64) -> Text {
  texts(arrange([at(10.0, name)], left(20.0, depth), [Remedy.shorten(cut, 3)], ten_each))[0]
}

test alone {
  "Massachusetts", :end, 80.0             => "Massach…"
  "Massachusetts", :start, 80.0           => "…husetts"
  "Massachusetts", :middle, 80.0          => "Mass…tts"
  "Saint-Barthe\u{301}lemy", :start, 50.0 => "…lemy"
  "Saint-Barthe\u{301}lemy", :start, 60.0 => "…e\u{301}lemy"
}

test "a shortened name is wrapped like any other" {
  categories = [at(50.0, "United Kingdom of Great Britain")]
  remedies = [Remedy { ..shorten, max_lines: 2 }]
  expect texts(arrange(categories, left(100.0, 110.0), remedies, ten_each))
    == ["United|Kingdom of…"]

  whole = arrange(categories, left(100.0, 160.0), remedies, ten_each)
  expect texts(whole) == ["United Kingdom|of Great Britain"] and shortened_indexes(whole) == []

  hyphenated = [at(50.0, "Donau\u{ad}dampf\u{ad}schiff\u{ad}fahrt")]
  expect texts(arrange(hyphenated, left(100.0, 70.0), remedies, ten_each)) == ["Donau-|dampfs…"]
}

test "a longer cut is found beyond shorter ones that don't fit" {
  // Until each end has a whole word, the cut is one long word.
  remedy = Remedy { ..Remedy.shorten(:middle), max_lines: 3 }
  layout = arrange([at(50.0, "Greater Los Angeles Airport")], left(100.0, 70.0), [remedy], ten_each)
  expect texts(layout) == ["Greater|Los…les|Airport"]
}

test "a longer cut is found if a ligature makes it fit" {
  layout = arrange(
    [at(10.0, "Head office staff")],
    left(20.0, 75.0),
    [shorten],
    line => ten_each(line) - 25.0 * F64(line.count("ffi")),
  )
  expect texts(layout) == ["Head offi…"]
}

test "a tilted name is limited by the chart's edge or by the depth" {
  layout = arrange(
    [at(40.0, "Manufacturing"), at(100.0, "Construction")],
    Axis { ..below, end: 200.0, depth: 60.0 },
    [Remedy { ..shorten, angle: -45.0 }],
    ten_each,
  )
  expect texts(layout) == ["Manu…", "Constr…"]
}

test "a name may use the room that its neighbor doesn't need" {
  categories = [at(100.0, "Telecommunications"), at(182.0, "IT")]
  layout = arrange(categories, Axis { ..below, end: 300.0, depth: 10.0 }, [shorten], ten_each)
  expect texts(layout) == ["Telecommunica…", "IT"]
}

test "neighbors that compete for room each get up to halfway" {
  categories = [at(100.0, "Telecommunications"), at(182.0, "Construction")]
  layout = arrange(categories, Axis { ..below, end: 300.0, depth: 10.0 }, [shorten], ten_each)
  expect texts(layout) == ["Telecom…", "Constru…"]
}

test "neither passes halfway while the other is only held back by a third" {
  // Each long name is closer to the short one beside it than to the other long one.
  categories = [
    at(100.0, "IT"),
    at(162.0, "Telecommunications"),
    at(244.0, "Construction"),
    at(306.0, "HR"),
  ]
  layout = arrange(categories, Axis { ..below, depth: 10.0 }, [shorten], ten_each)
  expect texts(layout) == ["IT", "Telecom…", "Constru…", "HR"]
}

test "a name passes halfway if it would otherwise be lost" {
  categories = [at(100.0, "North Dakota"), at(162.0, "Texas Hills"), at(224.0, "North Carolina")]
  layout = arrange(categories, Axis { ..below, depth: 10.0 }, [shorten], ten_each)
  expect texts(layout) == ["North D…", "Tex…", "North C…"]
}

test "names that point away from the axis share its length too, for their lines" {
  categories = [at(38.0, "Isle of Man and Calf of Man"), at(62.0, "Isle of Lewis and Harris")]
  layout = arrange(categories, left(100.0, 70.0), [Remedy { ..shorten, max_lines: 3 }], ten_each)
  expect texts(layout) == ["Isle of|Man an…", "Isle of|Lewis…"]
}

fn in_columns(first: Str, second: Str, depth: F64) -> Text {
  categories = [at(10.0, first), at(15.0, second)]
  layout = arrange(categories, left(30.0, depth), [Remedy { ..shorten, rows: 2 }], ten_each)
  texts(layout).join(" ")
}

test "columns share the spare depth, and one may have what the other doesn't need" {
  expect in_columns("Telecommunications", "Construction", 162.0) == "Telecom… Constru…"
  expect in_columns("Telecommunications", "Trade", 162.0) == "Telecommun… Trade"
  expect in_columns("Trade", "Telecommunications", 162.0) == "Trade Telecommun…"
  expect in_columns("Telecommunications", "Construction", 172.0) == "Telecomm… Constru…"
}

test "a row gets another line for its shortened names, if there's depth for it" {
  names = ["Isle of Man and Calf of Man", "Elba", "Isle of Lewis and Harris"]
  categories = List.filled_by(3, i => at(100.0 + 41.0 * F64(i), names[i]))
  remedy = Remedy { ..shorten, rows: 2, max_lines: 2 }
  layout = arrange(categories, Axis { ..below, depth: 32.0 }, [remedy], ten_each)
  expect texts(layout) == ["Isle of|Man and…", "Elba", "Isle of|Lewis a…"] and layout.depth == 32.0
}

test "a name grows into a free part of the next column" {
  categories = [at(10.0, "Telecommunications"), at(50.0, "Construction"), at(55.0, "Trade")]
  layout = arrange(categories, left(70.0, 132.0), [Remedy { ..shorten, rows: 2 }], ten_each)
  expect texts(layout)[0] == "Telecommunic…"
}

test "a cut name keeps its turn, though it would fit whole in the other row" {
  categories = [
    at(60.0, "Argentina"),
    at(65.0, "IT"),
    at(147.0, "Philippines"),
    at(360.0, "Telecommunications"),
  ]
  remedy = Remedy { ..Remedy.shorten(), rows: 2 }
  layout = arrange(categories, Axis { ..below, end: 400.0, depth: 22.0 }, [remedy], ten_each)
  expect texts(layout) == ["Argentina", "IT", "Philipp…", "Telecom…"]
  expect layout.labels.map(label => label.anchor.y) == [5.0, 17.0, 5.0, 17.0]
}

test "names are cut above a plot and to its right too" {
  categories = [at(30.0, "Manufacturing"), at(70.0, "Construction")]
  top = Axis { ..below, side: :top, end: 100.0, depth: 60.0 }
  tilted = arrange(categories, top, [Remedy { ..Remedy.shorten(:start), angle: 90.0 }], ten_each)
  expect texts(tilted) == ["…uring", "…ction"]
  expect tilted.labels.map(label => (label.anchor.x, label.anchor.y, label.align))
    == [(30.0, 0.0, :end), (70.0, 0.0, :end)]

  right = Axis { ..top, side: :right, depth: 70.0 }
  level = arrange(categories, right, [Remedy.shorten(:middle)], ten_each)
  expect texts(level) == ["Man…ing", "Con…ion"]
  expect level.labels.map(label => (label.anchor.x, label.anchor.y, label.align))
    == [(0.0, 30.0, :start), (0.0, 70.0, :start)]
}

// The rest were found by cuts.tests. With `proportional`, an ellipsis is as wide as three letters.

test "a row closes up behind a name that's shallower whole than it was cut" {
  layout = arrange(
    [at(11.0, "aiiii\nwiwiwi"), at(44.0, "ii ww w wwiia")],
    Axis { start: -34.0, end: 94.0, depth: 75.0, line_height: 14.4, gap: 0.3 },
    [Remedy { ..Remedy.shorten(:start, 3), rows: 2, angle: 90.0 }],
    proportional,
  )
  expect texts(layout) == ["aiiii|wiwiwi", "…wiia"] and layout.depth.is_near(74.7, 1e-9)
}

test "a name gets its half, though one from another row was briefly in its way" {
  categories = [
    at(-12.0, "bbwwiwiwi wiwi iwac"),
    at(40.0, "ii wiwiwiwi wwww iiw"),
    at(86.0, "iwaiii www i wiwiwiwi"),
    at(123.0, "ii iiii wiwiwiwi"),
  ]
  layout = arrange(
    categories,
    Axis { start: -60.0, end: 228.0, depth: 34.0, line_height: 14.4, gap: 0.3 },
    [Remedy { ..Remedy.shorten(:end, 1), rows: 2, max_lines: 3 }],
    proportional,
  )
  expect texts(layout)[3] == "ii iiii wiwiwiwi"
}

test "a required name isn't left cut just to displace a name that another stride misses" {
  categories = [
    at(-19.0, "icwiiwc"),
    at(3.0, "wwww wwww"),
    at(35.0, "bwwwww iii wiwiwiwi wc"),
    at(65.0, "iii i wiwiwiwi"),
  ]
  layout = arrange(
    requiring(categories, [1]),
    Axis { side: :left, start: -46.0, end: 142.0, depth: 51.0, line_height: 14.4 },
    [Remedy { ..Remedy.shorten(:start), rows: 3, max_lines: 9, angle: -45.0 }],
    proportional,
  )
  expect texts(layout) == ["wwww|wwww", "…iwi wc"]
}

test "a required name stays cut if every stride would otherwise show fewer names with text" {
  // Whole, it would be narrower, and would leave an empty place where the first name belongs.
  categories = [
    at(22.0, "wbwwica"),
    at(48.0, "www\niiiw"),
    at(62.0, "ii"),
    at(75.0, "iwiwibbi"),
    at(99.0, "acwiacw"),
    at(117.0, "w wi"),
    at(138.0, "awi wiii"),
  ]
  layout = arrange(
    requiring(categories, [1]),
    Axis { start: -14.0, end: 232.0, depth: 135.0, line_height: 10.0, gap: 0.0 },
    [Remedy { ..Remedy.shorten(:end, 1), max_lines: 9, angle: -5.0 }],
    proportional,
  )
  expect texts(layout) == ["www|iii…", "ii", "ac…", "awi|wiii"]
}
