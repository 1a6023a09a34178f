# Reviews
Bugs 1, 2, 4 and 5 have since been mended, as have the findings about wrapped labels that look the same and
about blank names. The rest stay as they are, and README.md gives them as limits.

## 2027-01-07, at 5f1f950
I called the package from a program of my own, and checked about 300,000 random charts against a separate
model of its geometry, cuts and wrapping. They had real names (accents, Chinese, soft hyphens, line breaks),
twelve marks, every side, and up to three rows. I also changed one argument at a time, moved charts far
from zero, built required names from rows that are known to hold them, timed up to 24,000 names, and tried
odd text and README's examples. I saw no overlap, no label outside its area, no panic and no runaway time.

Below, each visible character is 10 wide, a line is 10 high, the gap is 2, and an axis starts at 0. A cut
is at the end, keeps at least 4 and has the mark "…", unless a case says otherwise. A / separates lines.

### Bugs
**1. Something invisible in a name lets different names get the same label.** A left axis to 80 has two
names at 20 and 60, and the remedy is `Remedy.shorten()`.

| Names | Depth | Labels, as they're seen |
|-|-|-|
| `"⭐\u{fe0f} Premium annual"`, `"⭐ Premium monthly"` | 100 | "⭐ Premium…" for both |
| `"⭐\u{fe0f} Premium"`, `"⭐ Premium Plus"`, with an empty mark | 90 | "⭐ Premium" for both |
| `"Auf\u{200c}lage Nord"`, `"Auflage West"` | 80 | "Auflage…" for both |
| `"Total\u{a0}\nsales north"`, `"Total\nsales south"` | 70 | "Total / sales…" for both |
| `"Total \u{200e}\nsales north"`, `"Total\nsales south"` | 70 | "Total / sales…" for both |

These cuts should be refused as ambiguous, as they are without the invisible characters. Rule 8 says that a
shortened label can never be taken for a different name, and NOTES.md that names are compared as they're
drawn. The first two rows are the likeliest, since some keyboards add U+FE0F to an emoji and others don't.

**2. With rows and thinning, permitting cuts shortens a name that there's room to show whole.** In each case,
the same remedy without `shortening` shows the same two names whole, with the other label in the same place.
That's the right answer, since by rule 9 no label could keep more with the others left as they are.
- A bottom axis to 120, of depth 200, has "HR" (required) at 20, "France" at 60 and "Health and Social
  Care" at 100. `Remedy { rows: 2, shortening: Shortening {} }` gives "HR" and "Fran…", and uses a depth of
  10. "France" fits in the empty second row.
- A left axis to 100, of depth 140, has "United Arab Emirates" (required) at 30, "Papua New Guinea" at 50
  and "Virginia Beach" at 70. With `rows: 3, max_lines: 3`, the last is "Virgi…", in the second column. It
  fits whole in the first.
- None is required here. A bottom axis to 350, of depth 140, has "United States" at 125,
  "Research/Development" at 175 and "Virginia" at 225. With `rows: 3, angle: -90.0`, the last is "Virgi…".

**3. Required names that fit in six rows are refused.** A left axis to 80, of depth 340, has the remedy
`Remedy.stagger(6)` and eleven required names, each made of w's. As (letters, position), they are, in order:
(9, 11), (6, 19), (3, 19), (7, 19), (4, 35), (5, 36), (5, 38), (2, 39), (8, 41), (6, 43) and (5, 51).

The call fails with `no_room_for_required`. It should show them all, since NOTES.md lets them take any rows
that hold them, and these six closed-up columns are 340 deep: (9, 11) (8, 41); (7, 19) (5, 36) (5, 51);
(6, 19) (6, 43); (3, 19) (5, 38); (4, 35); and (2, 39). README.md only warned of this for eight rows or more.
Of charts that were built to fit exactly, none was refused in four or five rows, 1 in 8,000 in six, and
1 in 200 in seven. With up to 2 to spare, it was 4 of 200 in eight rows, and 29 of 200 in twelve.

### For the owner to decide
README.md or NOTES.md allows each of these, but they could hurt a user.
- **Wrapping can make two labels the same,** since names are compared unwrapped. On the axis of bug 1, at depth
  50 with two lines, "New\nYork Mills" and "New York City" are both "New / York…". At depth 40 with an empty
  mark, "New\nYork" and "New York City" are both "New / York". Should rule 8 cover what's finally drawn?
- **A cut can read as a whole name.** With two lines at depth 80, a middle cut with the mark "-" gives
  "Telecom- / cations" (the open question in NOTES.md). At depth 90, a cut at the start with an empty mark
  turns "-1,250,000" into "1,250,000". Both do say that they're shortened.
- **A name can be cut so that its neighbor saves a line.** A bottom axis to 220, of depth 250, has "Q2 2024" at
  70, "Construction" at 110 and "Equatorial Guinea" at 150. Three lines give "Q2 / 2024" and "Equatorial /
  Guinea". Permitting cuts too gives "Q2 2024" and "Equator…", as the rule about halfway says.
- **An axis can be left blank though a name fits,** since thinning shares the depth equally among rows. A
  bottom axis to 180, of depth 40, has "Papua New Guinea" at 55 and "Equatorial Guinea" at 125. With
  `rows: 2, max_lines: 2` the layout is empty, but if the first is required, it's shown in a depth of 20.
- **A long ligature can cost a label its text.** If an icon font draws "arrow_forward" as one character,
  "arrow_forward Next quarter" is "arrow_f…" at depth 80, though "arrow_forward Next…" fits.
- Two limits that you've settled still show. On a left axis to 80, of depth 100, `stagger(2)` refuses the
  required "Madagascar", "Germany" and "UK" at 10, 50 and 52, which fit if the rows reach in between each
  other. And trying just 16 starts lost names in 17 of 300 long axes, at worst showing 8 where 10 fit.

## 2027-01-07, at 081b08b
A second review of the same code, from a project that adds the package as README.md says. I compared lists
of remedies with their remedies alone, in over three million small charts. I compared 350,000 more with
themselves mirrored, moved, given more room, or with some of their shown names required.
A third of those used Helvetica's widths. I also tried axes of up to 2,000 dates, ever longer names, 50,000
names at one position, thousands of rows, Asian scripts, blank names and the demo. I saw no panic. I didn't
check overlaps separately, or retry the bugs above. The measurements below are as in the review above.

### Bugs
**4. A name is skipped though a remedy in the list shows them all.** A bottom axis to 150, of depth 70, has
"Construction" at 55, "Q2 2024" (required) at 70 and "Health and Social Care" at 100. Let `cutting` be
`Remedy { angle: -90.0, rows: 2, max_lines: 2, shortening: Shortening {} }`.

| Remedies | Labels |
|-|-|
| `[cutting]` | "Constr…", "Q2 2024" and "Health / and So…" |
| `usual_remedies + [cutting]` | Only "Q2 2024" and "Health / and / Social / Care", by the last usual remedy |
| `[cutting, Remedy { angle: -90.0, shortening: Shortening {} }]` | "Constr…", "Q2 2024" and "Health…", by the second remedy |

All three should give the first answer. SPEC.md skips names only after every permitted remedy has failed,
and rule 4 gives the first remedy that shows every name. The same happens where names have to be skipped,
also in a single tilted row: a list shows fewer than one of its remedies does alone, or a tie goes to the
later one. It's rare, at 149 of 2.6 million charts that were drawn to look for it. Every case had a
required name, and a remedy that shortens with rows or a tilt.

**5. One long name near the chart's edge takes minutes to skip.** A bottom axis to 200, of depth 100, has
`"We " + "like ".repeat(n - 1)` at 5 and "Other" at 100. The remedy is
`Remedy { max_lines: 2, shortening: Shortening {} }`. The answer, just "Other", is right, but in an
optimized build it takes:

| Words, n | 500 | 1,000 | 2,000 | 4,000 | 10,000 |
|-|-|-|-|-|-|
| Seconds | 0.4 | 1.4 | 6 | 26 | 165 |

It should take milliseconds, as 10,000 words do if the name is at 15 or 50. README.md says that the time is
roughly proportional to the amount of text, and its one exception, a mark wider than the whole area, doesn't
apply. Chinese does it too: 4,000 characters at 6, in any number of lines, take 28 seconds.

Long names can also be slow where they're shown. A bottom axis to 2,000, of depth 1,000, has
`"like ".repeat(n) + "it"` at both 1,000 and 1,100, and the remedy cuts, tilts by -10 and permits any
number of lines. It takes 0.3 seconds if n is 400, and 3 if it's 800.

### For the owner to decide
README.md or NOTES.md allows each of these, but they could hurt a user.
- **Blank names can take every label,** since they count as shown. A bottom axis to 270, of depth 10, has
  nine even bands: "January" to "April", with a blank before, between and after them. The usual remedies
  show the five blanks and no text. Without the blanks they show "January" and "March".
- **Requiring a name that's shown anyway can cost a long axis others,** as names that it displaces use up the
  16 starts, even if they'd cross the edge. With 365 dates like "2024-01-01" in even bands from 0 to 730,
  plain text shows seven, at indexes 25, 76, 127 and so on. Requiring 25 leaves six: 25, 106, 159 and so
  on. The worst that I saw was 3 in place of 11, among 2,000 names.
- **A cut can split a joined letter** in Sinhala or Kannada, whose conjuncts Unicode counts as two characters.
  Keeping one character of "ශ්‍රී ලංකා" (Sri Lanka) gives "ශ්‍…".
- **Invisible characters can upset the drawing.** `"\u{feff} France"` at depth 60 of a left axis, in two lines,
  gets a first line that looks empty. A cut of a Hebrew name between U+2068 and U+2069 keeps the first and
  loses the second, which matters if the caller puts other text after the label.
