// Which names are wrapped, and into how many lines.
import axislabels { Axis, Category, Remedy, arrange }
import ./helpers/charts { bands, below, copies, ten_each, texts }

const islands = bands(["Isle of Man", "St Kilda", "Isle of Wight"])

test "each name gets only as many lines as its band needs" {
  layout = arrange(islands, below, [Remedy.wrap()], ten_each)
  expect texts(layout) == ["Isle|of Man", "St Kilda", "Isle of|Wight"]
  expect layout.remedy == Remedy.wrap() and layout.depth == 20.0
}

test "first lines are level with each other" {
  labels = arrange(
    islands + [Category { name: "Skye", position: 450.0 }],
    below,
    [Remedy.wrap()],
    ten_each,
  ).labels
  expect labels[0].lines.size == 2 and labels[1].lines.size == 1
  expect labels.all(label => label.anchor.y + label.line_offset(0) == 5.0)
  expect labels[0].line_offset(1) == 5.0
}

test "a name is wrapped more tightly than its band, to make room for a long word beside it" {
  layout = arrange(bands(["St Kilda", "Christiansoya", "Elba"]), below, [Remedy.wrap()], ten_each)
  expect texts(layout) == ["St|Kilda", "Christiansoya", "Elba"]
}

test "a name is wrapped to stay inside the chart's edge" {
  layout =
    arrange([Category { name: "St Kilda", position: 30.0 }], below, [Remedy.wrap()], ten_each)
  expect texts(layout) == ["St|Kilda"]
}

test "wrapping gives way if it needs more lines than the remedy or the depth allows" {
  crowded = copies(6, "a bb cc")
  tilt = Remedy.tilt(-30.0)
  expect arrange(crowded, below, [Remedy.wrap(2), tilt], ten_each).remedy == Remedy.wrap(2)

  more_crowded = copies(10, "a bb cc")
  expect arrange(more_crowded, below, [Remedy.wrap(2), tilt], ten_each).remedy == tilt
  expect arrange(more_crowded, Axis { ..below, depth: 30.0 }, [Remedy.wrap()], ten_each).depth
    == 30.0
  expect arrange(more_crowded, Axis { ..below, depth: 29.0 }, [Remedy.wrap()], ten_each).labels.size
    == 5
}

test "names beside a left axis are wrapped to its depth" {
  layout = arrange(islands, Axis { ..below, side: :left, depth: 80.0 }, [Remedy.wrap()], ten_each)
  expect texts(layout) == ["Isle|of Man", "St Kilda", "Isle of|Wight"] and layout.depth == 80.0
}

test "tilted names are wrapped only where they wouldn't fit otherwise" {
  categories = bands(["Isle of Wight", "Bornholm", "St Kilda", "Isle of Man", "Sardinia", "Elba"])
  layout = arrange(categories, below, [Remedy { angle: -90.0, max_lines: 2 }], ten_each)
  expect texts(layout)
    == ["Isle of|Wight", "Bornholm", "St Kilda", "Isle|of Man", "Sardinia", "Elba"]
}

test "a name's own line breaks are kept without any remedy" {
  expect texts(arrange(bands(["Q1\n2027", "Q2"]), below, [], ten_each)) == ["Q1|2027", "Q2"]
}

test "a name that exactly fits its band keeps one line, however that was rounded" (part: u8) {
  gap = 0.1 + F64(part) / 70.0
  categories =
    axislabels.even_bands(["St Kilda", "St Lucia", "Isle of Man"], 100.0, 340.0 + 3.0 * gap)
  layout = arrange(categories, Axis { ..below, gap }, [Remedy.wrap()], ten_each)
  expect texts(layout) == ["St Kilda", "St Lucia", "Isle|of Man"]
}
