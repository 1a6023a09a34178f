// Names that take turns among rows.
import axislabels { Axis, Category, Layout, Remedy, arrange }
import ./helpers/charts { at, bands, below, copies, ten_each, texts, upright }

fn heights(layout: Layout) -> List<F64> { layout.labels.map(label => label.anchor.y) }

test "names take turns between two rows that are a gap apart" {
  layout = arrange(copies(5, "Hornbeam"), below, [Remedy.stagger()], ten_each)
  expect heights(layout) == [5.0, 17.0, 5.0, 17.0, 5.0] and layout.depth == 22.0
}

test "rows above a plot go upward" {
  layout =
    arrange(copies(5, "Hornbeam"), Axis { ..below, side: :top }, [Remedy.stagger()], ten_each)
  expect heights(layout) == [-5.0, -17.0, -5.0, -17.0, -5.0] and layout.depth == 22.0
}

test "a third row is used if two aren't enough" {
  layout = arrange(copies(8, "Hornbeam"), below, [Remedy.stagger(), Remedy.stagger(3)], ten_each)
  expect layout.remedy == Remedy.stagger(3) and layout.depth == 34.0
}

test "rows fit in the depth that they were reported to use, however that was rounded" (
  origin: u16,
) {
  axis = Axis { ..below, origin: F64(origin) / 7.0, line_height: 14.4, gap: 0.1 }
  remedies = [Remedy { rows: 3, max_lines: 2 }]
  roomy = arrange(copies(10, "Isle Martin"), axis, remedies, ten_each)
  expect roomy.labels.size == 10 and roomy.depth.is_near(86.6, 1e-9)
  expect arrange(
    copies(10, "Isle Martin"),
    Axis { ..axis, depth: roomy.depth },
    remedies,
    ten_each,
  ).labels == roomy.labels
}

test "wrapped names have the room of two bands when they're staggered too" {
  categories = bands(["Isle of Wight", "St Kilda", "Bornholm", "Sardinia", "Isle of Lewis", "Elba"])
  layout = arrange(categories, below, [Remedy { rows: 2, max_lines: 3 }], ten_each)
  expect texts(layout)
    == ["Isle of|Wight", "St Kilda", "Bornholm", "Sardinia", "Isle of|Lewis", "Elba"]
  expect heights(layout) == [10.0, 27.0, 5.0, 27.0, 10.0, 27.0]
}

test "beside a left axis the rows are columns, each as deep as its longest name" {
  categories = List.filled_by(4, i => Category {
    name: if i % 2 == 0 { "Cypress" } else { "Ug" },
    position: 100.0 + 6.0 * F64(i),
  })

  layout = arrange(categories, Axis { ..below, side: :left }, [Remedy.stagger()], ten_each)
  expect layout.labels.map(label => label.anchor.x) == [0.0, -72.0, 0.0, -72.0]
  expect layout.depth == 92.0
}

test "more rows may be allowed than there are names" {
  layout = arrange(copies(4, "Hornbeam"), below, [Remedy.stagger(Int.max_value())], ten_each)
  expect heights(layout) == [5.0, 17.0, 29.0, 41.0]
}

test "staggering gives way if its rows need more depth than there is" {
  layout = arrange(
    copies(16, "Oak"),
    Axis { ..below, depth: 33.0 },
    [Remedy.stagger(3), upright],
    ten_each,
  )
  expect layout.remedy == upright
}

test "tilted rows clear each other, even where their corners meet" {
  categories = [100.0, 100.0 + each(-9.0, -3.0, 0.0, 3.0, 9.0)].map(position => Category {
    name: "A",
    position,
  })

  remedy = Remedy { rows: 2, angle: -45.0 }
  expect arrange(categories, below, [remedy], ten_each).labels.size == 2
}

test "rounding neither hides an overlap nor invents one, as far from zero as an axis may be" (
  shift: u16,
) {
  far = 1.43e10 + F64(shift) / 7.0
  axis = Axis {
    origin: far,
    start: far,
    end: far + 100.0,
    depth: 43.2,
    line_height: 14.4,
    gap: 0.0,
  }

  categories = List.filled(3, Category { name: "Elm", position: far + 50.0 })
  expect arrange(categories, axis, [Remedy.stagger(2), Remedy.stagger(3)], ten_each).remedy.rows
    == 3
}

test "staggering isn't passed over when a deep name reaches into a free part of the next row" {
  categories = [at(20.0, "Net sales"), at(60.0, "Costs"), at(65.0, "Tax")]
  layout = arrange(
    categories,
    Axis { ..below, side: :left, depth: 110.0 },
    [Remedy.stagger(), Remedy { rows: 2, max_lines: 2 }],
    ten_each,
  )
  expect texts(layout) == ["Net sales", "Costs", "Tax"] and layout.remedy == Remedy.stagger()
}
