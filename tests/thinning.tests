// Which names are skipped, once no remedy shows them all.
import axislabels { Axis, Category, Remedy, Stride, arrange }
import ./helpers/charts { at, bands, below, copies, indexes, ten_each, texts, upright }

test "with no remedy permitted, names are skipped by an even stride" {
  layout = arrange(copies(10, "Hornbeam"), below, [], ten_each)
  expect indexes(layout) == [0, 3, 6, 9] and layout.stride == Stride { first: 0, step: 3 }
}

test "nothing is skipped if even the last remedy works" {
  layout =
    arrange(copies(25, "Hornbeam"), below, [Remedy.wrap(), Remedy.stagger(), upright], ten_each)
  expect layout.labels.size == 25 and layout.stride == Stride { first: 0, step: 1 }
}

test "the remedy that shows the most names with text is used" {
  layout = arrange(copies(26, "Hornbeam"), below, [Remedy.tilt(-30.0), upright], ten_each)
  expect layout.labels.size == 13 and layout.remedy == upright
}

test "the caller's order settles a tie" {
  layout = arrange(copies(26, "Hornbeam"), below, [Remedy.tilt(-60.0), upright], ten_each)
  expect layout.labels.size == 13 and layout.remedy.angle == -60.0
}

test "the stride starts later if the first name would cross the chart's edge" {
  layout = arrange(copies(10, "Hornbeam"), Axis { ..below, start: 100.0, end: 400.0 }, [], ten_each)
  expect indexes(layout) == [1, 4, 7]
}

test "the stride misses a name that's too long to fit anywhere" {
  layout =
    arrange(bands(["Ash", "Elm", "x".repeat(60), "Oak", "Fir", "Yew"]), below, [upright], ten_each)
  expect indexes(layout) == [1, 3, 5] and layout.remedy == Remedy.plain()
}

test "the only name that fits is found, however far along it is" {
  var categories = copies(100, "x".repeat(60))
  categories[90].name = "Elm"
  expect indexes(arrange(categories, below, [upright], ten_each)) == [90]
}

test "no name is shown if there's no room for any" {
  layout =
    arrange(copies(5, "Elm"), Axis { ..below, depth: 9.0 }, [Remedy.wrap(), upright], ten_each)
  expect layout.labels.is_empty() and layout.stride is none and layout.depth == 0.0
}

test "the names that are left take turns among rows, which close up" {
  layout = arrange(copies(14, "Hornbeam"), below, [Remedy.stagger()], ten_each)
  expect indexes(layout) == [0, 2, 4, 6, 8, 10, 12] and layout.depth == 22.0
  expect layout.labels.map(label => label.anchor.y) == [5.0, 17.0, 5.0, 17.0, 5.0, 17.0, 5.0]
}

test "the names that are left are wrapped to the room that the others gave up" {
  layout = arrange(
    bands([
      "Bornholm Island", "Isle of Lewis", "St Kilda", "Isle of Man", "Isle of Wight", "Guadalcanal",
    ]),
    below,
    [Remedy.wrap()],
    ten_each,
  )
  expect texts(layout) == ["Bornholm|Island", "St Kilda", "Isle of|Wight"]
}

test "of names at one position, only one is shown" {
  categories = List.filled(1000, Category { name: "Elm", position: 250.0 })
  expect indexes(arrange(categories, below, [upright], ten_each)) == [0]
}

test "a longer stride is used if it shows more with text than a shorter one that starts late" {
  // A step of 3 only works from the middle name, which it would show alone.
  layout = arrange(copies(5, "x".repeat(20)), below, [], ten_each)
  expect indexes(layout) == [0, 4]
}

test "a stride is tried from each of the first 16 names" {
  // Each of the first 15 fits, but only by itself, and the next long ones fit nowhere.
  categories = List.filled(15, at(200.0, "x".repeat(40)))
    + [at(210.0, "Elm")]
    + List.filled(15, at(250.0, "x".repeat(60)))
    + [at(300.0, "Oak")]
  expect indexes(arrange(categories, below, [], ten_each)) == [15, 31]
}
