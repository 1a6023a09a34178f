// Prints an SVG of bar charts whose names need more and more help.
import axislabels { Axis, Category, Label, Remedy, arrange, even_bands, usual_remedies }
import markup
import unicode

const font_size = 12.0
const panel_width = 480.0
const panel_height = 220.0
const margin = 60.0

const countries: List<Text> = [
  "New Zealand", "South Africa", "United Kingdom", "Costa Rica", "Sri Lanka", "Netherlands",
  "Philippines", "Switzerland", "El Salvador", "Mozambique", "Saudi Arabia", "Madagascar", "Peru",
]

const long_name = "United Kingdom of Great Britain and Northern Ireland"

const reports: List<Text> = [
  "Manufacturing North",
  "Manufacturing South",
  "Manufacturing East",
  "Manufacturing West",
]

// A real program would ask its font. Most monospace fonts are 0.6 of their size wide.
fn measure(line: Str) -> F64 { 0.6 * font_size * F64(unicode.display_width(line)) }

// The dy moves a line's baseline down, so that its middle is at its offset.
fn draw_label(label: Label, name: Str) -> Html {
  var lines = List<Html>()

  // A browser shows a title as a tooltip.
  if label.is_shortened { lines.push("<title>{name}</title>") }
  for i, line in label.lines {
    lines.push("<tspan x='0' y='{label.line_offset(i)}' dy='0.35em'>{line}</tspan>")
  }

  transform = "translate({label.anchor.x} {label.anchor.y}) rotate({label.angle})"
  "<text transform='{transform}' text-anchor='{label.align.name}'>{lines}</text>"
}

// A bar grows from the axis, away from its label. It's darker if the label is shown.
fn draw_bar(axis: Axis, position: F64, thickness: F64, length: F64, is_labeled: Bool) -> Html {
  near = position - thickness / 2.0
  (x, y, width, height) = if axis.side == :left {
    (axis.origin + 5.0, near, 3.0 * length, thickness)
  } else {
    (near, axis.origin - 5.0 - length, thickness, length)
  }

  fill = if is_labeled { "steelblue" } else { "lightsteelblue" }
  "<rect x='{x}' y='{y}' width='{width}' height='{height}' fill='{fill}'/>"
}

fn draw_chart(
  title: Str,
  categories: [Category],
  axis: Axis,
  remedies: [Remedy] = usual_remedies,
) -> Html {
  layout = arrange(categories, axis, remedies, measure)
  thickness = 0.8 * (categories[1].position - categories[0].position)
  var parts = layout.labels.map(label => draw_label(label, categories[label.index].name))
  for i, category in categories {
    is_labeled = layout.labels.any(label => label.index == i)
    parts.push(draw_bar(axis, category.position, thickness, F64(25 + i * 37 % 55), is_labeled))
  }

  "<text x='10' y='14' font-weight='bold'>{title}</text>{parts}"
}

fn in_bands(names: [Text]) -> List<Category> { even_bands(names, margin, panel_width - 20.0) }

fn main() {
  below = Axis { origin: 115.0, start: 0.0, end: panel_width, depth: 95.0, line_height: 14.0 }
  left = Axis { ..below, side: :left, origin: 100.0, end: panel_height }

  var weeks = in_bands(List.filled_by(104, i => "Week {i + 1}"))
  weeks[103].is_required = true

  var members = even_bands(countries[..12], 24.0, panel_height)
  members[2].name = long_name

  charts = [
    draw_chart("Level", in_bands(countries[..3]), below),
    draw_chart("Wrapped", in_bands(countries[..5]), below),
    draw_chart("Staggered", in_bands(countries[..7]), below),
    draw_chart("Tilted", in_bands(countries[..13]), below),
    draw_chart("Thinned, with the last required", weeks, below),
    draw_chart("On the left", even_bands(countries[..6], 24.0, panel_height), left),
    draw_chart("Shortened", members, Axis { ..left, gap: 2.0 }, [Remedy.shorten()]),
    draw_chart("Shortened in the middle", in_bands(reports), below, [
      Remedy.shorten(:end),
      Remedy.shorten(:middle),
    ]),
  ]

  var panels = List<Html>()
  for i, chart in charts {
    transform = "translate({F64(i % 2) * panel_width} {F64(i / 2) * panel_height})"
    panels.push("<g transform='{transform}'>{chart}</g>")
  }

  svg: Html = """
    <svg xmlns='http://www.w3.org/2000/svg' width='{2.0 * panel_width}' height='{4.0 * panel_height}'
      font-family='monospace' font-size='{font_size}'>{panels}</svg>
    """
  Console.print(svg.text())
}
