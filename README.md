# axislabels
Decides whether an axis's category names should be wrapped, staggered, tilted, shortened or thinned,
using their true rotated outlines and a limited depth. It only computes, so you can draw the result
with anything.

Add it to your project with `stet add PATH/TO/THIS/FOLDER charts/axislabels`, and then:

```stet
import charts/axislabels { Axis, Remedy, arrange, even_bands }

// The width of one line of text. A real program would ask its font.
fn measure(line: Str) -> F64 { 7.0 * F64(line.char_count()) }

fn main() {
  // The bars run from x = 20 to 260 on a chart that's 280 wide, and their labels start at y = 200.
  var categories = even_bands(["Peru", "New Zealand", "United Kingdom"], 20.0, 260.0)
  categories[0].is_required = true
  axis = Axis { origin: 200.0, start: 0.0, end: 280.0, depth: 60.0, line_height: 14.0 }
  remedies = [Remedy.wrap(), Remedy.stagger(), Remedy.tilt(-45.0), Remedy.tilt(-90.0)]

  layout = arrange(categories, axis, remedies, measure)
  for label in layout.labels {
    Console.print("{label.lines.join(" / ")} at {label.anchor.x}, {label.anchor.y}, angle {label.angle}")
  }

  Console.print("depth used: {layout.depth}")
}
```
```
Peru at 60, 207, angle 0
New / Zealand at 140, 214, angle 0
United / Kingdom at 220, 214, angle 0
depth used: 28
```
demo/main.stet draws eight bar charts as SVG. Build it with `stet build demo/main.stet -o tmp/demo`, and
run `tmp/demo > charts.svg`.

## What you pass
Lengths are in any one unit. As on a screen, y grows downward, and angles are in degrees, clockwise.

- **Categories,** in any order. Each has a `name`, the `position` of its band's middle, and perhaps
  `is_required`. `even_bands` makes them for equal bands.
- **An `Axis`.** Labels may go from `start` to `end` along it, so include the chart's margins, and from
  `origin` to `depth` further out. `side` is `:bottom`, `:top`, `:left` or `:right`. They stay `gap`
  apart, which is 4 unless you set it.
- **Remedies,** in the order that you prefer, or `usual_remedies`. Plain, level text is always tried first.
- **A function** that measures a line's width. It's asked about the same line more than once, so cache
  it if it's slow. If it fails, `arrange` fails with the same failure.

| Remedy | What it does |
|-|-|
| `Remedy.wrap()`, `Remedy.wrap(2)` | Breaks names between words, into as many lines as fit or at most two. |
| `Remedy.stagger()`, `Remedy.stagger(3)` | Alternates names among two or three rows. |
| `Remedy.tilt(-45.0)` | Turns every name by one angle, from -90 to 90. A negative one rises to the right. |
| `Remedy.shorten()`, `Remedy.shorten(:middle, 6)` | Cuts names at the `:end`, `:start` or `:middle`, keeping at least four characters or six. |
| `Remedy.shorten(mark: "...")` | Marks each cut with your own text in place of "…", or with none. |
| `Remedy { angle: -90.0, max_lines: 2 }` | Combines them. You can set `rows` and `shortening` too. |

The first remedy that shows every name is used. If none does, names are skipped by an even stride,
under the remedy that shows the most with text. A blank name keeps its place and its gap, but then counts
for nothing. Required names are kept, and displace any neighbors in their way. A name that fits nowhere
is skipped.

## Shortening long names
The usual remedies never cut a name. To permit it, add a remedy that shortens, at the place in your
order where you'd rather have a cut than the remedies after it:

```stet
categories = even_bands(["France", "United Kingdom of Great Britain", "Spain"], 0.0, 120.0)
axis = Axis { side: :left, start: 0.0, end: 120.0, depth: 80.0, line_height: 14.0 }
remedies = [Remedy { max_lines: 2, shortening: Shortening { cut: :end, min_kept: 4 } }]

for label in arrange(categories, axis, remedies, measure).labels {
  tooltip = if label.is_shortened { " ({categories[label.index].name})" } else { "" }
  Console.print("{label.lines.join(" / ")}{tooltip}")
}
```
```
France
United / Kingdom of… (United Kingdom of Great Britain)
Spain
```
- A shortened name counts as shown, and may be a required one. If the remedy can show every name whole,
  it cuts none. Nor does it if it would show the same names whole without shortening. Otherwise each
  label keeps as much as there's room for in its row, and no name is skipped so that another can be
  longer.
- One mark replaces one or more characters, and the cut leaves no space or line break beside it. An
  accented letter or an emoji is never split.
- A cut is never used if it could stand for a different name in the call, even a skipped one. So there's
  no "North…" with both "North Dakota" and "North Carolina". If your names begin alike, list a remedy
  that cuts at the start or in the middle too.
- Names are compared as they're seen. What's invisible is ignored, as are spaces at a line's ends, and a
  name's own line break matches any place where a line may break. So "New\nYork" and "New York" are
  identical, and may be cut alike. A label still has its name's own characters and line breaks.

### Choosing the mark
The mark is "…" unless you set `mark`, in `Remedy.shorten` or in a `Shortening`. Each remedy has its own:

```stet
categories = even_bands(["Ohio", "Massachusetts"], 0.0, 40.0)
remedies = [Remedy.shorten(mark: "..."), Remedy.shorten(mark: "."), Remedy.shorten(mark: "")]

for depth in [56.0, 35.0, 28.0] {
  axis = Axis { side: :left, start: 0.0, end: 40.0, depth, line_height: 14.0 }
  Console.print(arrange(categories, axis, remedies, measure).labels[1].lines[0])
}
```
```
Massa...
Mass.
Mass
```
- A `Mark` is any text without a space or a line break, and may be empty. One that has either doesn't
  compile, or panics if it's only known at run time. So check a user's setting with `Mark.of(text)`,
  which returns none for it.
- It isn't counted in `min_kept`. It's measured, wrapped and placed as part of the label, so a narrower
  mark leaves room for more of the name, and a line may break after a mark such as "-".
- A label that has lost characters has `is_shortened`, even with an empty mark.
- A cut is never used if it spells a different name. So with an empty mark, "Virginia Beach" isn't cut
  to "Virginia" if that's a name too. It needs room for "Virginia B", or a later remedy with a mark.

## What you get
A `Layout` has the `labels` in order along the axis, the `remedy`, the `depth` used and the `stride`.
To draw a label, move to its `anchor`, turn by its `angle`, and write each of its `lines` with its
vertical middle at `label.line_offset(i)`, aligned as `align` says (`:start`, `:middle` or `:end`).
Its `index` is its category's place in your list, and `corners()` is its outline. If `is_shortened`,
offer the whole name in a tooltip.

| `arrange` fails with | When |
|-|-|
| `Problem.no_room_for_required` | No remedy has room for the required names together, even with the cuts that it allows. |
| `Problem.position_outside(index)` | A band isn't between `start` and `end`. Pass just those in view. |
| `Problem.bad_width(line)` | Your function returned a negative number, an infinity or NaN. |
| `Problem.bad_axis` | `end` is before `start`, the depth or gap is negative, the line height isn't between 1e-9 and 1e9, or another number isn't within a billion line heights of zero. |

The time is roughly proportional to the amount of text. 100,000 names take one or two seconds.
If a remedy with rows, or with wrapping at a slant, doesn't work at once, there's a longer search. It
can take 2 ms a name with a dozen rows, and half a second for a name of 10,000 words. It's made a
second time before required names are refused. Shortening 100,000 names of 60 characters takes about
3 seconds, whatever they have in common, or 10 to 20 if they're wrapped too. If nearly all of them are
blank and come first, thinning can take 7 seconds.

Shortening a huge name can also take time that grows with the square of what the area could hold. Two
names of 800 words at a slight tilt take 0.2 seconds, in an area of 100 lines. If the lines are too narrow
for the mark, it's a second for 3,000 lines of one character, and 6 for 100,000 words in 1,000 lines.

## What's proved, and what's tested
So that labels which fit exactly aren't refused, an outline may cross a limit by a millionth of a
line's height.

Proved, whatever the mark, for calls that end without a panic:
- All labels have one angle, stay inside the area and are a gap apart, by the package's own geometry.
  Each label is checked for room as it's placed, on every call.
- Each label is anchored at its category's position, and its outline is as high as its lines.
- Remedies are tried in your order, and the trying stops as soon as one shows every name. One that
  shortens is tried with whole names first.
- A name is skipped only after every remedy has been tried, and none of those tries showed more names
  with text than the layout does. The layout has just the names of one of those tries. Counting the names
  with text is only tested.
- A label only has `is_shortened` if the layout's `remedy` permits shortening. This is checked on
  every call.
- Every required name is in the layout. Every other name in it is on the stride, and if none is
  required, the whole stride is there.
- A name on the stride is only left out if, in the row whose turn it was, it would come too close to
  a required name. That goes by the lines and the cut that the package chose for it, so others might
  have fitted. Where labels are shortened, this is checked on every call.
- The package only fails with `no_room_for_required` if a name is required, and it has tried every
  remedy without finding room.

No proof says that a try finds room whenever there is some. So the proofs alone don't rule out an empty
layout, or a needless refusal. The tests below look for those.

Only tested:
- That the package's geometry matches the rectangles on the chart, and that the depth is right. Random
  layouts are checked with separate geometry.
- That the layout's `remedy` is plain text or one of yours, and that a list gives what the best of its
  remedies gives alone. So it's only tested that nothing is cut unless you permit it.
- That a label has its whole name, or an allowed cut of it with the remedy's mark and `is_shortened`,
  and that no cut could stand for a different name. Random layouts of ASCII names are checked
  against a list of every allowed cut, with five marks that include the empty one.
- That a shortened label never looks like a label of a name with other letters. Every cut and wrapping is
  compared, for random names with invisible characters, accents, emoji, hyphens and each kind of break.
  Which of such names count as identical has only examples.
- That a label has its measured width, its mark included, and no more lines than it needs, and that the
  labels are in order with none repeated.
- That no label could keep more characters in the row that it's in, that neighbors each get up to
  halfway, and that a remedy works whenever cuts make room. These are compared with a slow search of
  every cut and wrapping, for 6 to 10 ASCII names in up to three rows.
- That nothing is cut if the same remedy without shortening shows the same names whole.
- That a remedy doesn't fail when it could work. This is compared with a slow search of every wrapping,
  for up to 7 names in up to three rows, at level, slanted and upright angles.
- That required names are only refused when they don't fit. This is compared with a slow search of
  every row and wrapping for up to 8 names. A refusal also has to stand without the other names,
  which is tested in up to 16 rows, unless they make a cut ambiguous.
- That a required name displaces no more than it has to. For up to 16 names with none required,
  requiring some that are shown anyway never leaves fewer with text. It can if others are required
  already.
- That the stride shows the most names with text. This is compared with a slow search for up to 16
  unwrapped names in up to three rows, and for up to 60 in one row if the rest are blank. Thinning wrapped
  names, or around unequal rows, has only examples.
- That a call ends, doesn't panic, and fails only as the table says.

## Limits
Two searches are cut short to keep long axes fast, and so can miss a layout. A stride is tried from
16 starting names with text. Of 3,000 random charts with up to 1,500 names, trying every start showed
more in 8%, usually by one name. The search for rows and wrappings keeps the 64 shallowest arrangements
at each name, so it may refuse required names that only fit out of turn. That has been seen in six rows,
and gets likelier with more. Rows that only fit by reaching in between each other aren't searched for
(NOTES.md).

The search among a name's cuts gives up on longer ones once there's no room for what they all keep,
even without the mark and two more characters. So it can miss a cut if kerning or ligatures make a
line narrower by more than that as it gets longer, as an icon font's "arrow_forward" does. The whole name
is always tried.

These can surprise you too. REVIEWS.md has an example of each.
- Requiring a name that's shown anyway can cost a long axis other labels, since the names that it
  displaces use up the 16 starts.
- Thinning shares the depth equally among rows, so an axis can be left empty though a name would fit in
  a deeper row. Require that name, or list a remedy with one row too.
- A name can be cut so that its neighbor saves a line, since each first gets up to halfway.
- A cut can read as a whole name, as "Telecom- / cations" does with the mark "-", or "1,250,000" for
  "-1,250,000" with an empty one. Only `is_shortened` tells them apart.
- A cut can split a joined letter in Sinhala or Kannada, which Unicode counts as two characters.
- A label keeps its name's invisible characters. One with a space after it can get a line that looks
  empty, and a cut can keep a direction mark such as U+2068 but lose the U+2069 that ends it.
