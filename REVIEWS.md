# Reviews

## 2027-01-07, at 5f1f950
I called the package from a program of my own, and checked about 300,000 random charts against a separate
model of its geometry, cuts and wrapping. They had real names (accents, Chinese, soft hyphens, line breaks),
twelve marks, every side, and up to three rows. I also changed one argument at a time, moved charts far
from zero, built required names from rows that are known to hold them, timed up to 24,000 names, and tried
odd text and README's examples. I saw no overlap, no label outside its area, no panic and no runaway time.

Below, each visible character is 10 wide, a line is 10 high, the gap is 2, and an axis starts at 0. A cut
is at the end, keeps at least 4 and has the mark "…", unless a case says otherwise. A / separates lines.

### Bugs
**1. Something invisible in a name lets different names get the same label.** A left axis to 80 has two
names at 20 and 60, and the remedy is `Remedy.shorten()`.

| Names | Depth | Labels, as they're seen |
|-|-|-|
| `"⭐\u{fe0f} Premium annual"`, `"⭐ Premium monthly"` | 100 | "⭐ Premium…" for both |
| `"⭐\u{fe0f} Premium"`, `"⭐ Premium Plus"`, with an empty mark | 90 | "⭐ Premium" for both |
| `"Auf\u{200c}lage Nord"`, `"Auflage West"` | 80 | "Auflage…" for both |
| `"Total\u{a0}\nsales north"`, `"Total\nsales south"` | 70 | "Total / sales…" for both |
| `"Total \u{200e}\nsales north"`, `"Total\nsales south"` | 70 | "Total / sales…" for both |

These cuts should be refused as ambiguous, as they are without the invisible characters. Rule 8 says that a
shortened label can never be taken for a different name, and NOTES.md that names are compared as they're
drawn. The first two rows are the likeliest, since some keyboards add U+FE0F to an emoji and others don't.

**2. With rows and thinning, permitting cuts shortens a name that there's room to show whole.** In each case,
the same remedy without `shortening` shows the same two names whole, with the other label in the same place.
That's the right answer, since by rule 9 no label could keep more with the others left as they are.
- A bottom axis to 120, of depth 200, has "HR" (required) at 20, "France" at 60 and "Health and Social
  Care" at 100. `Remedy { rows: 2, shortening: Shortening {} }` gives "HR" and "Fran…", and uses a depth of
  10. "France" fits in the empty second row.
- A left axis to 100, of depth 140, has "United Arab Emirates" (required) at 30, "Papua New Guinea" at 50
  and "Virginia Beach" at 70. With `rows: 3, max_lines: 3`, the last is "Virgi…", in the second column. It
  fits whole in the first.
- None is required here. A bottom axis to 350, of depth 140, has "United States" at 125,
  "Research/Development" at 175 and "Virginia" at 225. With `rows: 3, angle: -90.0`, the last is "Virgi…".

**3. Required names that fit in six rows are refused.** A left axis to 80, of depth 340, has the remedy
`Remedy.stagger(6)` and eleven required names, each made of w's. As (letters, position), they are, in order:
(9, 11), (6, 19), (3, 19), (7, 19), (4, 35), (5, 36), (5, 38), (2, 39), (8, 41), (6, 43) and (5, 51).

The call fails with `no_room_for_required`. It should show them all, since NOTES.md lets them take any rows
that hold them, and these six closed-up columns are 340 deep: (9, 11) (8, 41); (7, 19) (5, 36) (5, 51);
(6, 19) (6, 43); (3, 19) (5, 38); (4, 35); and (2, 39). README.md only warned of this for eight rows or more.
Of charts that were built to fit exactly, none was refused in four or five rows, 1 in 8,000 in six, and
1 in 200 in seven. With up to 2 to spare, it was 4 of 200 in eight rows, and 29 of 200 in twelve.

### For the owner to decide
README.md or NOTES.md allows each of these, but they could hurt a user.
- **Wrapping can make two labels the same,** since names are compared unwrapped. On the axis of bug 1, at depth
  50 with two lines, "New\nYork Mills" and "New York City" are both "New / York…". At depth 40 with an empty
  mark, "New\nYork" and "New York City" are both "New / York". Should rule 8 cover what's finally drawn?
- **A cut can read as a whole name.** With two lines at depth 80, a middle cut with the mark "-" gives
  "Telecom- / cations" (the open question in NOTES.md). At depth 90, a cut at the start with an empty mark
  turns "-1,250,000" into "1,250,000". Both do say that they're shortened.
- **A name can be cut so that its neighbor saves a line.** A bottom axis to 220, of depth 250, has "Q2 2024" at
  70, "Construction" at 110 and "Equatorial Guinea" at 150. Three lines give "Q2 / 2024" and "Equatorial /
  Guinea". Permitting cuts too gives "Q2 2024" and "Equator…", as the rule about halfway says.
- **An axis can be left blank though a name fits,** since thinning shares the depth equally among rows. A
  bottom axis to 180, of depth 40, has "Papua New Guinea" at 55 and "Equatorial Guinea" at 125. With
  `rows: 2, max_lines: 2` the layout is empty, but if the first is required, it's shown in a depth of 20.
- **A long ligature can cost a label its text.** If an icon font draws "arrow_forward" as one character,
  "arrow_forward Next quarter" is "arrow_f…" at depth 80, though "arrow_forward Next…" fits.
- Two limits that you've settled still show. On a left axis to 80, of depth 100, `stagger(2)` refuses the
  required "Madagascar", "Germany" and "UK" at 10, 50 and 52, which fit if the rows reach in between each
  other. And trying just 16 starts lost names in 17 of 300 long axes, at worst showing 8 where 10 fit.
