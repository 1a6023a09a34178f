// Level and tilted names, and where they stand.
import axislabels { Axis, Category, Label, Point, Remedy, arrange }
import ./helpers/charts { bands, below, copies, indexes, ten_each }

const angles = [Remedy.tilt(-30.0), Remedy.tilt(-60.0), Remedy.tilt(-90.0)]

test "names that fit are left level, and centered on their bands" {
  layout =
    arrange(bands(["Ash", "Birch", "Cedar"]), Axis { ..below, origin: 200.0 }, angles, ten_each)
  expect layout.remedy == Remedy.plain() and layout.depth == 10.0
  expect layout.labels[1] == Label {
    index: 1,
    lines: ["Birch"],
    anchor: Point { x: 250.0, y: 205.0 },
    align: :middle,
    angle: 0.0,
    width: 50.0,
    height: 10.0,
  }
}

fn angle_for(count: Size) -> F64 {
  arrange(copies(count, "Hornbeam"), below, angles, ten_each).remedy.angle
}

// The bands have to be 82 wide for level text, 24 at 30 degrees, 13.9 at 60 and 12 at 90.
test "the names tilt further as they get more crowded" {
  expect angle_for(3) == 0.0
  expect angle_for(4) == -30.0 and angle_for(12) == -30.0
  expect angle_for(13) == -60.0 and angle_for(21) == -60.0
  expect angle_for(22) == -90.0 and angle_for(25) == -90.0
}

test "the caller's order decides among remedies that would all work" {
  expect arrange(copies(6, "Hornbeam"), below, angles.reversed(), ten_each).remedy.angle == -90.0
}

test "an angle is passed over if the first name would cross the chart's edge" {
  axis = Axis { ..below, start: 75.0 }
  expect arrange(copies(6, "Hornbeam"), axis, angles, ten_each).remedy.angle == -60.0
}

test "an angle is passed over if it needs more depth than there is" {
  layout =
    arrange(copies(6, "Hornbeam"), Axis { ..below, depth: 50.0 }, angles.reversed(), ten_each)
  expect layout.remedy.angle == -30.0
  expect layout.depth.is_near(48.66, 0.01)
}

test "names beside a left axis end at it, and those beside a right axis start at it" {
  left = arrange(bands(["Ash"]), Axis { ..below, side: :left, origin: 120.0 }, [], ten_each)
  expect left.labels[0].corners().map(corner => (corner.x, corner.y))
    == [(90.0, 245.0), (120.0, 245.0), (120.0, 255.0), (90.0, 255.0)]

  right = arrange(bands(["Ash"]), Axis { ..below, side: :right, origin: 120.0 }, [], ten_each)
  expect right.labels[0].anchor == Point { x: 120.0, y: 250.0 } and right.labels[0].align == :start
  expect left.depth == 30.0 and right.depth == 30.0
}

test "categories may come in any order" {
  categories = [300.0, 100.0, 200.0].map(position => Category { name: "Elm", position })
  expect indexes(arrange(categories, below, [], ten_each)) == [1, 2, 0]
}

test "an axis with no categories uses no depth" {
  layout = arrange(bands([]), below, angles, ten_each)
  expect layout.labels.is_empty() and layout.depth == 0.0
}
