// Random charts, which range from roomy to hopeless.
import axislabels { Angle, Axis, Category, Cut, Layout, Mark, Remedy, Shortening, Side }
import random { Rng }

pub data Chart { categories: List<Category>, axis: Axis, remedies: List<Remedy> }

// Letters differ in width, and a space is wider between two w's, so a line isn't the sum of its
// words.
pub fn proportional(line: Str) -> F64 {
  7.3 * F64(line.size) - 4.1 * F64(line.count("i")) + 2.0 * F64(line.count("w w"))
}

pub fn Chart.arranged(self) -> Layout {
  axislabels.arrange(@categories, @axis, @remedies, proportional)
}

// The only blank name in these charts is the empty one.
pub fn Chart.count_with_text(self, layout: Layout) -> Int {
  layout.labels.count(label => not @categories[label.index].name.is_empty())
}

pub fn own_lines(name: Str) -> List<Text> { name.split('\n').map(line => "{line}") }

// A name's own line breaks are kept, however few lines the remedy allows.
pub fn most_lines(name: Str, remedy: Remedy) -> Int { max(remedy.max_lines, own_lines(name).size) }

// The categories are in order along the axis, and none is required.
pub fn random_chart(edit rng: Rng, max_names: Int) -> Chart {
  start = F64(rng.below(200) - 100)
  length = F64(60 + rng.below(500))
  margin = pick(edit rng, [0.0, 0.1, 0.2]) * length
  axis = Axis {
    side: pick(edit rng, [Side.bottom, :bottom, :top, :left, :right]),
    origin: rng.float() * 300.0,
    start,
    end: start + length,
    depth: F64(rng.below(150)),
    line_height: pick(edit rng, [10.0, 14.4]),
    gap: pick(edit rng, [0.0, 0.3, 4.0]),
  }

  names = List.filled_by(rng.below(max_names + 1), _ => random_name(edit rng))
  var categories = axislabels.even_bands(names, start + margin, start + length - margin)
  if rng.below(3) == 0 {
    // Uneven bands, some of which share a position or lie on an edge.
    for edit category in categories {
      category.position = start + (length * F64(rng.below(41)) / 40.0).floor()
    }

    categories.sort_by(category => category.position)
  }

  Chart { categories, axis, remedies: List.filled_by(rng.below(5), _ => random_remedy(edit rng)) }
}

// A few names with about as much room as they need, and one remedy that's likely to combine others.
pub fn crowded_chart(edit rng: Rng, max_names: Int) -> Chart {
  remedy = Remedy {
    max_lines: pick(edit rng, [1, 2, 2, 3, 9]),
    rows: pick(edit rng, [1, 2, 2, 3]),
    angle: pick(edit rng, [0.0, 0.0, -90.0, 90.0, -45.0, 30.0, -5.0, 10.0, 80.0]),
  }

  var chart = Chart { ..random_chart(edit rng, 0), remedies: [remedy] }
  var position = chart.axis.start + F64(rng.below(100))
  band = pick(edit rng, [10, 25, 50, 90])
  for _ in 0..2 + rng.below(max_names - 1) {
    chart.categories.push(Category { name: random_name(edit rng), position })
    position += F64(band / 2 + rng.below(band))
  }

  chart.axis.end = position + F64(rng.below(100))
  chart
}

// Up to 16 names have text, and there are blanks between them and often many before them.
pub fn sparse_chart(edit rng: Rng, max_names: Int) -> Chart {
  var chart = random_chart(edit rng, 0)
  chart.remedies = [Remedy.tilt(random_angle(edit rng))]

  var names = List<Text>.filled(1 + rng.below(max_names), "")
  first = rng.below(names.size)
  for _ in 0..rng.below(17) {
    names[first + rng.below(names.size - first)] = random_name(edit rng)
  }

  Chart { ..chart, categories: axislabels.even_bands(names, chart.axis.start, chart.axis.end) }
}

// They differ in width, and a line may break after the last.
const marks: List<Mark> = ["…", "…", "", "", ".", "[...]", "-"]

// A crowded chart whose one remedy may shorten. Its names are longer, and often begin or end alike.
pub fn shortened_chart(edit rng: Rng, max_names: Int) -> Chart {
  var chart = crowded_chart(edit rng, max_names)
  chart.remedies[0].shortening = Shortening {
    cut: pick(edit rng, Cut.all),
    min_kept: 1 + rng.below(4),
    mark: pick(edit rng, marks),
  }

  for edit category in chart.categories {
    (front, back) = (random_word(edit rng), random_word(edit rng))
    if rng.below(4) > 0 { category.name = "{front}{category.name}{back}" }
  }

  // One name may be the same as another, or be that with more at one end, and be broken elsewhere.
  var twin = chart.categories[1].name
  if rng.below(2) == 0 and twin.replace("\n", " ").cut_last(' ') is (rest, some(last)) {
    twin = "{rest}\n{last}"
  }

  if rng.below(2) == 0 {
    chart.categories[0].name = pick(edit rng, [twin, twin, "{twin}wwww", "wwww{twin}"])
  }

  chart
}

fn random_word(edit rng: Rng) -> Text {
  List.filled_by(rng.below(4), _ => pick(edit rng, ["w", "i", "a", "b", "c"])).join("")
}

// Names that fit by taking turns among rows of different depths, on an axis with depth to spare.
pub fn interleaved_chart(edit rng: Rng, max_rows: Int) -> Chart {
  rows = 2 + rng.below(max_rows - 1)
  longest = List.filled_by(rows, _ => 4 + rng.below(18))
  band = (12.0 + 7.0 * rng.float()) / F64(rows)
  categories = List.filled_by(2 * rows + rng.below(2 * rows), i => Category {
    name: "w".repeat(longest[i % rows] - rng.below(4)),
    position: 20.0 + band * F64(i),
  })

  axis = Axis { side: :left, start: 0.0, end: 150.0, depth: 5000.0, line_height: 10.0, gap: 2.0 }
  Chart { categories, axis, remedies: [Remedy.stagger(rows)] }
}

fn random_name(edit rng: Rng) -> Text {
  words = List.filled_by(
    pick(edit rng, [0, 1, 1, 1, 2, 2, 3, 4]),
    _ => pick(edit rng, ["w", "i", "wi"]).repeat(1 + rng.below(4)),
  )
  name = words.join(" ")

  // Some names have a line break of their own.
  if rng.below(6) == 0 and name.cut(' ') is (first, some(rest)) { "{first}\n{rest}" } else { name }
}

fn random_remedy(edit rng: Rng) -> Remedy {
  Remedy {
    max_lines: pick(edit rng, [1, 1, 2, 9]),
    rows: pick(edit rng, [1, 1, 1, 2, 3]),
    angle: random_angle(edit rng),
  }
}

pub fn random_angle(edit rng: Rng) -> Angle {
  pick(edit rng, [0.0, 0.0, 0.0, -90.0, 90.0, -45.0, 30.0, -5.0, 80.0])
}

pub fn pick<T: Copy>(edit rng: Rng, choices: [T]) -> T { choices[rng.below(choices.size)] }
