// How much of each shortened name is shown.
import axislabels { Axis, Cut, Remedy, arrange }
import ./charts { at, below, down_the_left, left, marks, shorten, ten_each, texts }

test "a name keeps as much as there's depth for" {
  categories = down_the_left(["France", "United Kingdom", "Spain"])
  layout = arrange(categories, left(60.0, 80.0), [shorten], ten_each)
  expect texts(layout) == ["France", "United…", "Spain"] and layout.depth == 70.0
  expect marks(layout) == [false, true, false]
  expect texts(arrange(categories, left(60.0, 90.0), [shorten], ten_each))[1] == "United K…"
}

fn alone(name: Str, cut: Cut, depth: F64) -> Text {
  texts(arrange([at(10.0, name)], left(20.0, depth), [Remedy.shorten(cut, 3)], ten_each))[0]
}

test alone {
  "Massachusetts", :end, 80.0             => "Massach…"
  "Massachusetts", :start, 80.0           => "…husetts"
  "Massachusetts", :middle, 80.0          => "Mass…tts"
  "Saint-Barthe\u{301}lemy", :start, 50.0 => "…lemy"
  "Saint-Barthe\u{301}lemy", :start, 60.0 => "…e\u{301}lemy"
}

test "a shortened name is wrapped like any other" {
  categories = [at(50.0, "United Kingdom of Great Britain")]
  remedies = [Remedy { ..shorten, max_lines: 2 }]
  expect texts(arrange(categories, left(100.0, 110.0), remedies, ten_each))
    == ["United|Kingdom of…"]

  whole = arrange(categories, left(100.0, 160.0), remedies, ten_each)
  expect texts(whole) == ["United Kingdom|of Great Britain"] and marks(whole) == [false]

  hyphenated = [at(50.0, "Donau\u{ad}dampf\u{ad}schiff\u{ad}fahrt")]
  expect texts(arrange(hyphenated, left(100.0, 70.0), remedies, ten_each)) == ["Donau-|dampfs…"]
}

test "a longer cut is found beyond shorter ones that don't fit" {
  // Until each end has a whole word, the cut is one long word.
  remedy = Remedy { ..Remedy.shorten(:middle), max_lines: 3 }
  layout = arrange([at(50.0, "Greater Los Angeles Airport")], left(100.0, 70.0), [remedy], ten_each)
  expect texts(layout) == ["Greater|Los…les|Airport"]
}

test "a longer cut is found if a ligature makes it fit" {
  layout = arrange(
    [at(10.0, "Head office staff")],
    left(20.0, 75.0),
    [shorten],
    line => ten_each(line) - 25.0 * F64(line.count("ffi")),
  )
  expect texts(layout) == ["Head offi…"]
}

test "a tilted name is limited by the chart's edge or by the depth" {
  layout = arrange(
    [at(40.0, "Manufacturing"), at(100.0, "Construction")],
    Axis { ..below, end: 200.0, depth: 60.0 },
    [Remedy { ..shorten, angle: -45.0 }],
    ten_each,
  )
  expect texts(layout) == ["Manu…", "Constr…"]
}

test "a name may use the room that its neighbor doesn't need" {
  categories = [at(100.0, "Telecommunications"), at(182.0, "IT")]
  layout = arrange(categories, Axis { ..below, end: 300.0, depth: 10.0 }, [shorten], ten_each)
  expect texts(layout) == ["Telecommunica…", "IT"]
}

test "neighbors that compete for room each get up to halfway" {
  categories = [at(100.0, "Telecommunications"), at(182.0, "Construction")]
  layout = arrange(categories, Axis { ..below, end: 300.0, depth: 10.0 }, [shorten], ten_each)
  expect texts(layout) == ["Telecom…", "Constru…"]
}

test "neither passes halfway while the other is only held back by a third" {
  // Each long name is closer to the short one beside it than to the other long one.
  categories = [
    at(100.0, "IT"),
    at(162.0, "Telecommunications"),
    at(244.0, "Construction"),
    at(306.0, "HR"),
  ]
  layout = arrange(categories, Axis { ..below, depth: 10.0 }, [shorten], ten_each)
  expect texts(layout) == ["IT", "Telecom…", "Constru…", "HR"]
}

test "a name passes halfway if it would otherwise be lost" {
  categories = [at(100.0, "North Dakota"), at(162.0, "Texas Hills"), at(224.0, "North Carolina")]
  layout = arrange(categories, Axis { ..below, depth: 10.0 }, [shorten], ten_each)
  expect texts(layout) == ["North D…", "Tex…", "North C…"]
}

test "names that point away from the axis share its length too, for their lines" {
  categories = [at(38.0, "Isle of Man and Calf of Man"), at(62.0, "Isle of Lewis and Harris")]
  layout = arrange(categories, left(100.0, 70.0), [Remedy { ..shorten, max_lines: 3 }], ten_each)
  expect texts(layout) == ["Isle of|Man an…", "Isle of|Lewis…"]
}

fn in_columns(first: Str, second: Str, depth: F64) -> Text {
  categories = [at(10.0, first), at(15.0, second)]
  layout = arrange(categories, left(30.0, depth), [Remedy { ..shorten, rows: 2 }], ten_each)
  texts(layout).join(" ")
}

test "columns share the spare depth, and one may have what the other doesn't need" {
  expect in_columns("Telecommunications", "Construction", 162.0) == "Telecom… Constru…"
  expect in_columns("Telecommunications", "Trade", 162.0) == "Telecommun… Trade"
  expect in_columns("Trade", "Telecommunications", 162.0) == "Trade Telecommun…"
  expect in_columns("Telecommunications", "Construction", 172.0) == "Telecomm… Constru…"
}

test "a row gets another line for its shortened names, if there's depth for it" {
  names = ["Isle of Man and Calf of Man", "Elba", "Isle of Lewis and Harris"]
  categories = List.filled_by(3, i => at(100.0 + 41.0 * F64(i), names[i]))
  remedy = Remedy { ..shorten, rows: 2, max_lines: 2 }
  layout = arrange(categories, Axis { ..below, depth: 32.0 }, [remedy], ten_each)
  expect texts(layout) == ["Isle of|Man and…", "Elba", "Isle of|Lewis a…"] and layout.depth == 32.0
}

test "a name grows into a free part of the next column" {
  categories = [at(10.0, "Telecommunications"), at(50.0, "Construction"), at(55.0, "Trade")]
  layout = arrange(categories, left(70.0, 132.0), [Remedy { ..shorten, rows: 2 }], ten_each)
  expect texts(layout)[0] == "Telecommunic…"
}
