// Required names, and the neighbors that they displace.
import axislabels { Axis, Problem, Remedy, Stride, arrange }
import ./helpers/charts { at, bands, below, copies, indexes, requiring, ten_each, texts, upright }

test "a required name displaces its neighbors, and the rest keep their stride" {
  layout = arrange(requiring(copies(15, "Elm"), [7]), below, [], ten_each)
  expect indexes(layout) == [0, 2, 4, 7, 10, 12, 14]
}

test "the first and last names can both be required" {
  layout = arrange(requiring(copies(12, "Elm"), [0, 11]), below, [], ten_each)
  expect indexes(layout) == [0, 2, 4, 6, 8, 11] and layout.stride == Stride { first: 0, step: 2 }
}

test "a long required name displaces every neighbor that it reaches" {
  var categories = requiring(copies(10, "Ok"), [4])
  categories[4].name = "Horse chestnut"
  layout = arrange(categories, below, [], ten_each)
  expect indexes(layout) == [0, 1, 4, 7, 8, 9] and layout.stride == Stride { first: 0, step: 1 }
}

test "required names that are side by side get a remedy that has room for both" {
  categories = requiring(copies(20, "Hornbeam"), [8, 9])
  layout = arrange(categories, below, [Remedy.tilt(-30.0), Remedy.stagger()], ten_each)
  expect layout.remedy == Remedy.stagger() and indexes(layout).has(8) and indexes(layout).has(9)
}

test "requiring names changes nothing if they all fit" {
  expect arrange(requiring(copies(6, "Hornbeam"), [1, 2]), below, [Remedy.stagger()], ten_each)
    == arrange(copies(6, "Hornbeam"), below, [Remedy.stagger()], ten_each)
}

test "the call fails if required names collide under every remedy" {
  categories = requiring(copies(30, "Elm"), [8, 9])
  expect arrange(categories, below, [upright], ten_each) fails Problem.no_room_for_required
}

test "the call fails if a required name fits nowhere" {
  categories = requiring(bands(["Elm", "x".repeat(60)]), [1])
  expect arrange(categories, below, [upright], ten_each) fails Problem.no_room_for_required
}

test "a stride may start at a name that doesn't fit, if a required name displaces it anyway" {
  categories = requiring(bands(["x".repeat(30), "Ash", "Elm", "Oak", "Fir", "Yew"]), [1])
  expect indexes(arrange(categories, below, [], ten_each)) == [1, 2, 3, 4, 5]
}

test "a required name doesn't displace a neighbor whose turn is in the other row" {
  layout = arrange(requiring(copies(14, "Hornbeam"), [4]), below, [Remedy.stagger()], ten_each)
  expect indexes(layout) == [0, 2, 4, 6, 8, 10, 12]
}

test "required names may take unequal shares of the depth" {
  categories = [at(5.0, "Services"), at(15.0, "IT"), at(25.0, "Administration")]
  axis = Axis { ..below, side: :left, end: 30.0, depth: 110.0 }
  layout = arrange(requiring(categories, [0, 1]), axis, [Remedy.stagger()], ten_each)
  expect indexes(layout) == [0, 1] and layout.depth == 102.0

  expect arrange(
    requiring(categories, [0, 1]),
    Axis { ..axis, depth: 101.0 },
    [Remedy.stagger()],
    ten_each,
  ) fails Problem.no_room_for_required
}

test "required names fit in just the depth that they need, however that was rounded" (part: u8) {
  categories = requiring([at(5.0, "Services"), at(15.0, "IT"), at(25.0, "Administration")], [0, 1])
  gap = 0.1 + F64(part) / 70.0
  axis = Axis { ..below, side: :left, end: 30.0, depth: 100.0 + gap, gap }
  expect indexes(arrange(categories, axis, [Remedy.stagger()], ten_each)) == [0, 1]
}

test "other names are shown in the unequal rows that the required ones needed" {
  names = ["Services", "IT", "Sales", "HR", "Finance", "Administration"]
  categories = requiring(List.filled_by(6, i => at(5.0 + 10.0 * F64(i), names[i])), [0, 1])
  axis = Axis { ..below, side: :left, end: 60.0, depth: 110.0 }
  layout = arrange(categories, axis, [Remedy.stagger()], ten_each)
  expect indexes(layout) == [0, 1, 4] and layout.depth == 102.0
}

test "depth that the required names don't need is shared among their rows" {
  // The last name is deeper than the first, and only clears the one before it by that share.
  categories = [
    at(5.0, "Services"),
    at(15.0, "IT"),
    at(25.0, "Administration"),
    at(45.0, "Law"),
    at(55.0, "Marketing"),
  ]
  axis = Axis { ..below, side: :left, end: 60.0, depth: 122.0 }
  layout = arrange(requiring(categories, [0, 1]), axis, [Remedy.stagger()], ten_each)
  expect indexes(layout) == [0, 1, 3, 4]
}

test "a required name leaves the nearest row to others, if they need it" {
  // The last name reaches the second and the third, so those two have to share a row.
  categories = [at(100.0, "Ash"), at(120.0, "Elm"), at(160.0, "Oak"), at(200.0, "Horse chestnut")]
  layout = arrange(requiring(categories, [0, 1, 2, 3]), below, [Remedy.stagger()], ten_each)
  rows = layout.labels.map(label => label.anchor.y)
  expect rows[0] == rows[3] and rows[1] == rows[2] and layout.depth == 22.0
}

test "a required name is wrapped to clear another at a tilt" {
  categories = [at(100.0, "St Kilda"), at(135.0, "Bornholm"), at(170.0, "Isle of Man")]
  remedy = Remedy { angle: -5.0, max_lines: 3 }
  layout = arrange(requiring(categories, [0, 2]), below, [remedy], ten_each)
  expect texts(layout) == ["St Kilda", "Isle|of Man"]
}

test "a name that isn't required can't cause a refusal by adding a row" {
  // The second name only fits from halfway down, where it lies beside the first.
  categories = [at(100.0, "Whitebeams"), at(120.0, "Elm"), at(300.0, "x".repeat(60))]
  remedy = Remedy { rows: 3, angle: 30.0 }
  layout = arrange(
    requiring(categories[..each(2, 3)], [0, 1]),
    Axis { ..below, depth: 60.0 },
    [remedy],
    ten_each,
  )
  expect indexes(layout) == [0, 1]
}

test "staggering isn't passed over when it shows every name by seating required ones out of turn" {
  categories = [at(100.0, "Ash"), at(120.0, "Elm"), at(160.0, "Oak"), at(200.0, "Horse chestnut")]
  layout = arrange(
    requiring(categories, [0, 1, 2, 3]),
    Axis { ..below, depth: 150.0 },
    [Remedy.stagger(), upright],
    ten_each,
  )
  expect layout.labels.size == 4 and layout.remedy == Remedy.stagger()
}

test "a name that isn't required can't cause a refusal among many rows" {
  sizes = [
    4, 1, 2, 15, 2, 6, 21, 17, 7, 5, 4, 1, 5, 1, 1, 18, 3, 7, 20, 18, 8, 6, 3, 3, 8, 2, 1, 14, 4, 6,
    19, 19, 6, 6, 1, 1,
  ]
  var categories = List.filled_by(sizes.size, i => at(20.0 + 1.426 * F64(i), "x".repeat(sizes[i])))
  for edit category in categories { category.is_required = true }
  if each(false, true) { categories.push(at(450.0, "x".repeat(500))) }

  axis = Axis { ..below, side: :left, depth: 1042.0 }
  expect arrange(categories, axis, [Remedy.stagger(12)], ten_each).labels.size == sizes.size
}

test "a deep required name doesn't displace neighbors from a row that ends up beyond it" {
  var categories = requiring(List.filled_by(12, i => at(5.0 + 4.0 * F64(i), "IT")), [4])
  categories[4].name = "Services"
  axis = Axis { ..below, side: :left, end: 60.0, depth: 110.0 }
  layout = arrange(categories, axis, [Remedy.stagger()], ten_each)
  expect indexes(layout) == [0, 2, 4, 6, 8, 10] and layout.depth == 102.0
}

test "a required name that's on the stride keeps its turn, and so its neighbors" {
  categories = copies(13, "Hornbeam")
  layout = arrange(requiring(categories, [2]), below, [Remedy.stagger()], ten_each)
  expect indexes(layout) == [0, 2, 4, 6, 8, 10, 12]

  // Only the name that's off the stride needs room to be made for it.
  with_another = arrange(requiring(categories, [2, 11]), below, [Remedy.stagger()], ten_each)
  expect indexes(with_another) == [0, 2, 4, 6, 10, 11]
}

test "a name that isn't required can't cause a refusal by changing whose turn it is" {
  // The last name only fits in the first row, and reaches past the one before it.
  var categories = requiring([at(60.0, "A"), at(100.0, "B"), at(108.0, "Hornbeam")], [0, 1, 2])
  if each(false, true) { categories.push(at(20.0, "x".repeat(60))) }

  axis = Axis { ..below, side: :right, depth: 66.0 }
  layout = arrange(categories, axis, [Remedy { rows: 2, angle: -45.0 }], ten_each)
  expect indexes(layout) == [0, 1, 2]
}

test "required names are wrapped for the rows that they'd have had without the others" {
  categories = [at(165.0, "Box elder"), at(180.0, "Red oak"), at(300.0, "x".repeat(60))]
  remedy = Remedy { rows: 4, max_lines: 3, angle: -45.0 }
  layout = arrange(
    requiring(categories[..each(2, 3)], [0, 1]),
    Axis { ..below, depth: 85.0 },
    [remedy],
    ten_each,
  )
  expect indexes(layout) == [0, 1]
}
