# Notes

## Rules that must always hold
1. No label overlaps another.
2. No label crosses the axis, goes past the chart's edges or is deeper than I allowed, its mark included.
3. All my labels have the same angle.
4. I get the first remedy in my list that shows every name when it's alone, and lose names only if none
   does. I then get the one that shows the most with text when it's alone, and the earlier on a tie. So
   adding a remedy never leaves fewer names with text. A shortened name counts as shown, and no name is
   skipped so that another can be longer.
5. The names that are left follow an even stride, apart from my required names and the neighbors
   that were in their way.
6. A name that I require is shown, or the call fails. The other names only cause that by making the
   cuts that would fit ambiguous.
7. A label stands at its category's band. It says its whole name, or, only if its remedy permits, an
   allowed cut of it. A label that has lost characters says that it was shortened, whatever its mark.
8. A shortened label can never be taken for a different name on my axis, whatever its mark. Two labels
   for different names never look the same if either is shortened, however they're wrapped.
9. Nothing is cut that there's room to show. If a remedy can show every name whole, it cuts none. Nor
   does it if, without shortening, it shows the same names whole. Otherwise no label could keep more
   characters in its row, with the others left as they are, unless that would break rule 5. A required
   name stays cut if showing more of it would cost another name its label.

## Other rules that a user would notice
SPEC.md and README.md give the rest.

### Lines
- The spaces at each line's ends are dropped, and a name's own line breaks are kept unless they're cut out.
- A line may break at a space other than a no-break one, at a hyphen, dash, slash or soft hyphen between
  two visible letters, and between Chinese or Japanese characters. A word is never split otherwise. That
  goes for a cut and its mark too, so Chinese may break at an empty mark, but nothing at "…", "..." or ".".
- Text that runs along the axis gets the fewest lines that keep it within halfway of its neighbors, if
  its row is deep enough. Other text is wrapped only to fit the area, or to clear a neighbor if that
  shows every name or every required one. No name gets a line that doesn't make it narrower.

### Rows
- A remedy has exactly its number of rows, so `stagger(3)` fails where there's only depth for two. Each
  begins one gap beyond the deepest name of the row before, and a little more if it's tilted. Thinned rows
  are closed up like that too, unless the names then wouldn't fit, or a displaced one's place would be empty.
- Names are wrapped and thinned for equal shares of the depth, unless it takes unequal rows to show them
  all, or all the required ones. If any are required, the stride is chosen again in the closed-up rows, in
  case that shows more.
- A stride's names take turns among the rows. One that's left out uses up its turn, and is only displaced
  by a required name that it would come too close to in that row. One that's cut keeps its turn, even if
  another row has room for more of it.
- If the names don't all fit by taking turns, a required name takes the nearest row that has room for
  it, or the row that it would have had as an optional name if that shows more. If that leaves one out,
  they take any rows and lines that hold them, and the other names use just those rows.

### Strides
- A stride is counted along the axis from `start`, begins within its first step, and runs to the last
  name. So it runs back through the blanks before its first name with text, and those have to fit.
- Of strides that show equally many names with text, the earliest wins, and then the shortest. So if no
  text fits, the earliest stride of blanks is shown. If no name fits and none is required, the layout is
  empty, and that isn't a failure.

### Cuts
- A character is what a reader sees as one, and names are counted as they're drawn unwrapped. What's
  invisible, such as a zero-width space, is neither a character nor a space, but a no-break space is both.
- A middle cut keeps equally many characters on each side, with any odd one in front.
- While it's decided which names are shown, each takes its tightest cut. A cut in more lines is only
  considered then if it's narrower than any in fewer.
- Neighbors that compete for room along the axis each get up to halfway before either gets more, unless
  that would lose a name. Text that runs along the axis shares its width in that way, and other text shares
  the room for its lines. Labels in different rows only compete once one reaches the other's row.
- Rows with shortened names are each offered an equal share of the spare depth, and then what's left.
  A shortened name may then also grow into a free part of the next row.

### Ambiguity
- A cut could stand for a different name if that has the same kept beginning and ending, with one or more
  characters between them, or with none if the mark is empty or invisible. The label then has to keep more.
  It also has to if the mark would join the character that tells the two apart, as an accent would, and a
  middle cut may have to where names match by gaps of different lengths.
- An accented letter is the same however it's encoded, and so is every kind of space. What's invisible is
  ignored even if it's attached to a letter or an emoji, but the tags that make one flag England's and
  another Scotland's aren't invisible.
- Different names aren't told apart at a place where they could look the same, and aren't cut if nothing
  else tells them apart. If the remedy permits wrapping, that's any place where a line may break in both,
  or where one has a hyphen and the other a soft one, as with "North- East" and "North-East". Under any
  remedy it's a place where a third name matches both, as "North-\nEast" does, and that isn't cut either.
