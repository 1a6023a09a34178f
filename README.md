# axislabels
This package lays out the category names beside a chart's axis. It decides whether they should be wrapped,
staggered, tilted, shortened or thinned, using their true rotated outlines and a limited depth. It only
computes, so you can draw the result with anything.

Add it to your project with `stet add PATH/TO/THIS/FOLDER charts/axislabels`. Then save this as
src/main.stet, and run it with `stet run src/main.stet`:

```stet
import charts/axislabels { Axis, Remedy, arrange, even_bands }

// The width of one line of text. A real program would ask its font.
fn measure(line: Str) -> F64 { 7.0 * F64(line.char_count()) }

fn main() {
  // The bars run from x = 20 to 260 on a chart that's 280 wide, and their labels start at y = 200.
  var categories = even_bands(["Peru", "New Zealand", "United Kingdom"], 20.0, 260.0)
  categories[0].is_required = true
  axis = Axis { origin: 200.0, start: 0.0, end: 280.0, depth: 60.0, line_height: 14.0 }
  remedies = [Remedy.wrap(), Remedy.stagger(), Remedy.tilt(-45.0), Remedy.tilt(-90.0)]

  layout = arrange(categories, axis, remedies, measure)
  for label in layout.labels {
    Console.print("{label.lines.join(" / ")} at {label.anchor.x}, {label.anchor.y}, angle {label.angle}")
  }

  Console.print("depth used: {layout.depth}")
}
```
```
Peru at 60, 207, angle 0
New / Zealand at 140, 214, angle 0
United / Kingdom at 220, 214, angle 0
depth used: 28
```
demo/main.stet draws eight bar charts as SVG. Build it with `stet build demo/main.stet -o tmp/demo`, and
run `tmp/demo > charts.svg`.

## What you pass
Lengths are in any one unit. As on a screen, y grows downward, and angles are in degrees, clockwise.

- **The categories** may be in any order. Each has a `name`, the `position` of its band's middle, and
  perhaps `is_required`. `even_bands` makes them for equal bands.
- **The `Axis`** lets labels go from `start` to `end` along it, so include the chart's margins, and from
  `origin` to `depth` further out. Its `side` is `:bottom`, `:top`, `:left` or `:right`. Labels stay `gap`
  apart, which is 4 unless you set it.
- **The remedies** are in the order that you prefer, and `usual_remedies` suits most charts. Plain, level
  text is always tried first.
- **Your function** measures a line's width. It's asked about the same line more than once, so cache it
  if it's slow. If it fails, `arrange` fails with the same failure.

| Remedy | What it does |
|-|-|
| `Remedy.wrap()`, `Remedy.wrap(2)` | Breaks names between words, into as many lines as fit or at most two. |
| `Remedy.stagger()`, `Remedy.stagger(3)` | Alternates names among two or three rows. |
| `Remedy.tilt(-45.0)` | Turns every name by one angle, from -90 to 90. A negative one rises to the right. |
| `Remedy.shorten()`, `Remedy.shorten(:middle, 6)` | Cuts names at the `:end`, `:start` or `:middle`, keeping at least four characters or six. |
| `Remedy.shorten(mark: "...")` | Marks each cut with your own text in place of "…", or with none. |
| `Remedy { angle: -90.0, max_lines: 2 }` | Combines them. You can set `rows` and `shortening` too. |

The first remedy that shows every name is used. If none does, names are skipped by an even stride, under
the remedy that shows the most names with text. Required names are kept, and displace any neighbors in
their way. A name that fits nowhere is skipped.

## What you get
A `Layout` has the `labels` in order along the axis, the `remedy`, the `depth` used and the `stride`.
To draw a label, move to its `anchor`, turn by its `angle`, and write each of its `lines` with its
vertical middle at `label.line_offset(i)`, aligned as `align` says (`:start`, `:middle` or `:end`).
Its `index` is its category's place in your list, and `corners()` is its outline. If `is_shortened`,
offer the whole name in a tooltip.

| `arrange` fails with | When |
|-|-|
| `Problem.no_room_for_required` | No remedy has room for the required names together, even with the cuts that it allows. |
| `Problem.position_outside(index)` | A band isn't between `start` and `end`. Pass just those in view. |
| `Problem.bad_width(line)` | Your function returned a negative number, an infinity or NaN. |
| `Problem.bad_axis` | `end` is before `start`, the depth or gap is negative, the line height isn't between 1e-9 and 1e9, or another number isn't within a billion line heights of zero. |

## Shortening long names
The usual remedies never cut a name. To permit it, add a remedy that shortens, at the place in your order
where you'd rather have a cut than the remedies after it. To run either example here, put it in place of
the body of `main` above, keep `measure`, and add `Shortening` to the import for the first.

```stet
categories = even_bands(["France", "United Kingdom of Great Britain", "Spain"], 0.0, 120.0)
axis = Axis { side: :left, start: 0.0, end: 120.0, depth: 80.0, line_height: 14.0 }
remedies = [Remedy { max_lines: 2, shortening: Shortening { cut: :end, min_kept: 4 } }]

for label in arrange(categories, axis, remedies, measure).labels {
  tooltip = if label.is_shortened { " ({categories[label.index].name})" } else { "" }
  Console.print("{label.lines.join(" / ")}{tooltip}")
}
```
```
France
United / Kingdom of… (United Kingdom of Great Britain)
Spain
```
A cut is never used if it could stand for a different name in the call, even a skipped one. So there's no
"North…" with both "North Dakota" and "North Carolina". If your names begin alike, list a remedy that cuts
at the start or in the middle too.

The mark is "…" unless you set `mark`, in `Remedy.shorten` or in a `Shortening`. Each remedy has its own:

```stet
categories = even_bands(["Ohio", "Massachusetts"], 0.0, 40.0)
remedies = [Remedy.shorten(mark: "..."), Remedy.shorten(mark: "."), Remedy.shorten(mark: "")]

for depth in [56.0, 35.0, 28.0] {
  axis = Axis { side: :left, start: 0.0, end: 40.0, depth, line_height: 14.0 }
  Console.print(arrange(categories, axis, remedies, measure).labels[1].lines[0])
}
```
```
Massa...
Mass.
Mass
```

## Fine points
- **A blank name,** in which nothing can be seen, keeps its place and its gap, and may be required. It
  counts for nothing once names have to be skipped. To free its room, leave it out.
- **A shortened name** counts as shown, and keeps as much as there's room for in its row. One mark replaces
  one or more characters, with no space or line break beside it. An accented letter or an emoji is never split.
- **A `Mark`** is any text without a space or a line break, and may be empty. One that has either doesn't
  compile, or panics if it's only known at run time, so check a user's setting with `Mark.of(text)`. It
  isn't counted in `min_kept`, but it's measured and wrapped with the label, so a line may break after "-".
- **An empty mark** still sets `is_shortened`, and its cut never spells a different name. If "Virginia" is
  a name too, "Virginia Beach" needs room for "Virginia B", or a later remedy with a mark.
- **Names are compared as they're seen.** What's invisible is ignored, as are spaces at a line's ends, and a
  name's own line break matches any place where a line may break. So "New\nYork" and "New York" are
  identical, and may be cut alike. A label still has its name's own characters and line breaks.

NOTES.md has the exact rules for lines, rows, strides and cuts.

## What's proved, and what's tested
So that labels which fit exactly aren't refused, an outline may cross a limit by a millionth of a
line's height.

These are proved, whatever the mark, for calls that end without a panic:
- All labels have one angle, stay inside the area and are a gap apart, by the package's own geometry.
  Each label is checked for room as it's placed, on every call.
- Each label is anchored at its category's position, and its outline is as high as its lines.
- Remedies are tried in your order, and the trying stops as soon as one shows every name. One that
  shortens is tried with whole names first.
- A name is skipped only after every remedy has been tried, and none of those tries showed more names
  with text than the layout does. The layout has just the names of one of those tries. Counting the names
  with text is only tested.
- A label only has `is_shortened` if the layout's `remedy` permits shortening. This is checked on
  every call.
- Every required name is in the layout. Every other name in it is on the stride, and if none is
  required, the whole stride is there.
- A name on the stride is only left out if, in the row whose turn it was, it would come too close to
  a required name. That goes by the lines and the cut that the package chose for it, so others might
  have fitted. Where labels are shortened, this is checked on every call.
- The package only fails with `no_room_for_required` if a name is required, and it has tried every
  remedy without finding room.

No proof says that a try finds room whenever there is some, so the proofs alone don't rule out an empty
layout or a needless refusal. That and the rest are only tested, with examples and small random charts:
- Separate geometry checks the outlines and the depth. Other checks cover the labels' order, text and
  widths, and that a list gives what the best of its remedies gives alone. So it's only tested that nothing
  is cut unless you permit it.
- Slow searches check that no remedy, required name or better stride is passed over, and that no label has
  needless lines or could keep more in its row. They use at most three rows and 6 to 16 ASCII names with
  text. Thinning wrapped names, or around unequal rows, has only examples.
- Random ASCII names are checked for ambiguous cuts, and random names with accents, emoji and invisible
  characters for labels that look alike. Which of the latter count as identical has only examples.
- It's only tested that a call ends, doesn't panic, and otherwise fails just as the table says.

## Speed and limits
The time is roughly proportional to the amount of text. 100,000 names take one or two seconds, or up to 7
if nearly all are blank and come first. Shortening that many names of 60 characters takes about 3, or 10
to 20 if they're wrapped too. If a remedy with rows, or with wrapping at a slant, doesn't work at once, a
search can take 2 ms a name with a dozen rows, and half a second for a name of 10,000 words. It's repeated
before required names are refused.

The exception is shortening a huge name, which can grow with the square of what the area holds. Two
slightly tilted names of 800 words take 0.2 seconds in 100 lines. If the lines are too narrow for the mark,
it's a second for 3,000 lines of one character, and 6 for 100,000 words in 1,000 lines.

Some searches are cut short, and so can miss a layout:
- A stride is only tried from the first 16 names that it could start at, and the first 16 of those with
  text. On 8% of long random axes, trying every start showed more, usually by one name.
- Requiring a name that's shown anyway can cost other labels, if others are required already, or if the
  names that it displaces use up those 16 starts.
- The search for rows and wrappings keeps the 64 shallowest arrangements at each name, so it may refuse
  required names that only fit out of turn. That has been seen in six rows, and gets likelier with more.
- A deep name may reach into a free part of the next row, but rows that only fit that way aren't searched
  for. So a remedy may be passed over, or required names refused, needlessly.
- Thinning shares the depth equally among rows. So if two rows have room for one line each, and every name
  needs two, the axis is left empty. Require a name, or list a remedy with one row too.
- The search among a name's cuts can miss one if a line gets narrower as it gets longer, by more than the
  mark and two characters. That happens if an icon font draws "arrow_forward" as one character. The whole
  name is always tried.

These can surprise you too:
- A name can be cut so that its neighbor saves a line, since each first gets up to halfway. Permitting cuts
  may turn "Q2 / 2024" and "Equatorial / Guinea", where / separates lines, into "Q2 2024" and "Equator…".
- A cut can read as a whole name. "Telecommunications" may become "Telecom- / cations" with the mark "-",
  and "-1,250,000" may become "1,250,000" with an empty one. Only `is_shortened` says that they were cut.
- A cut can split a joined letter in Sinhala or Kannada, which Unicode counts as two characters.
- A label keeps its name's invisible characters. One with a space after it can get a line that looks
  empty. A cut can keep U+2068, which sets the direction of text, but lose the U+2069 that ends it.

## For the next programmer
A call goes through the files in this order, and repeats steps 2 to 4 for each remedy until one shows
every name.

1. **axislabels.stet** has `arrange`, which tries the remedies and chooses the winner. Its input is defined
   and checked in axis.stet, names.stet and remedy.stet.
2. **draft.stet** applies one remedy to the names. ambiguity.stet finds how much each cut has to keep, and
   tightening.stet gives each name its tightest form.
3. **refitting.stet** tries to place every name, and has packing.stet search other rows and lines if it must.
4. **seating.stet** otherwise seats the required names, and **thinning.stet** skips others around them.
   strides.stet says which strides to try, and scoring.stet compares them.
5. **finishing.stet** undoes needless wrapping and builds what layout.stet defines. deepening.stet spreads
   the rows, and lengthening.stet gives back characters, which rivals.stet shares fairly.

All the steps rely on two groups of files. For text, characters.stet says what can be seen, paragraph.stet
and wrapping.stet break lines, spelling.stet and cutting.stet make cuts, and glyphs.stet reads names for
comparing. For room, frame.stet has the geometry, board.stet refuses overlaps, and occupied.stet and
obstacles.stet find nearby boxes. rules.stet defines the terms of the claims.

| Tests in | What they are |
|-|-|
| NAME.tests | These test NAME.stet from the inside. |
| tests/ | These call the package as a user does. Most are examples, but rules, cuts, listing and model draw random charts. |
| tests/helpers/ | This has the charts, checks and slow models that tests share, and no tests. |
| test/ | These are scripts that lay out huge inputs in an optimized build. `stet test --scripts` runs them. |
