# Notes

## Open questions about the spec
- **Should a cut name leave its turn, if another row has room for more of it?** It doesn't, since names
  take turns among the rows. So if some other name can only be shown cut, a label such as "Fran…" may
  still have an empty place in the next row.
- **Should a stride be allowed to pass over the blanks before its first name with text?** It isn't, since a
  blank keeps its place. The stride runs back through them, and can't be used if one of them has no room.

## Rules that must always hold
1. No label overlaps another.
2. No label crosses the axis, goes past the chart's edges or is deeper than I allowed, its mark included.
3. All my labels have the same angle.
4. I get the first remedy in my list that shows every name when it's alone, and lose names only if none
   does. I then get the one that shows the most with text when it's alone, and the earlier on a tie. So
   adding a remedy never leaves fewer names with text. A shortened name counts as shown, and no name is
   skipped so that another can be longer.
5. The names that are left follow an even stride, apart from my required names and the neighbors
   that were in their way.
6. A name that I require is shown, or the call fails. The other names only cause that by making the
   cuts that would fit ambiguous.
7. A label stands at its category's band. It says its whole name, or, only if its remedy permits, an
   allowed cut of it. A label that has lost characters says that it was shortened, whatever its mark.
8. A shortened label can never be taken for a different name on my axis, whatever its mark. Two labels
   for different names never look the same if either is shortened, however they're wrapped.
9. Nothing is cut that there's room to show. If a remedy can show every name whole, it cuts none. Nor
   does it if, without shortening, it shows the same names whole. Otherwise no label could keep more
   characters in its row, with the others left as they are, unless that would break rule 5. A required
   name stays cut if showing more of it would cost another name its label.

## Other rules that a user would notice
- A name's own line breaks are kept unless they're cut out, and the spaces at each line's ends are dropped.
- A line may break at a space other than a no-break one, at a hyphen, dash, slash or soft hyphen
  between two visible letters, and between Chinese or Japanese characters. A word is never split
  otherwise.
- Text that runs along the axis gets the fewest lines that keep it within halfway of its neighbors, if
  its row is deep enough. Other text is wrapped only to fit the area, or to clear a neighbor if that
  shows every name or every required one. No name gets a line that doesn't make it narrower.
- A blank name is one in which nothing can be seen. It's a label like any other: it has its place in the
  stride, keeps its gap and may be required. To free that room, leave it out.
- Once names have to be skipped, strides and remedies are compared by how many names with text they
  show, and a blank counts for nothing. If no text fits, the earliest stride of blanks is still shown.
- Each row begins one gap beyond the deepest name of the row before, and a little more if it's tilted.
  Names are wrapped for an equal share of the depth, unless it takes unequal rows to show them all.
- While a stride is chosen, the rows are taken to share the depth equally, if the required names fit
  that way. If any are required, it's chosen again in the closed-up rows, in case that shows more.
- Thinned rows are closed up, unless the names then wouldn't fit, or a displaced one's place would be empty.
- A stride's names take turns among the rows, and one that's left out still uses up its turn. It's only
  displaced by a required name that it would come too close to in that row.
- A stride is counted along the axis from `start`, begins within its first step, and runs to the last
  name. Of strides that show equally many names, the earliest wins, and then the shortest.
- If the names don't all fit by taking turns, a required name takes the nearest row that has room for
  it, or the row that it would have had as an optional name if that shows more. If that leaves one out,
  they take any rows and lines that hold them, and the other names use just those rows.
- If no name fits and none is required, the layout is empty, and that isn't a failure.
- `stagger(3)` is exactly three rows, so it fails where there's only depth for two.
- A deep name may reach into a free part of the next row, but such rows aren't searched for. So a remedy
  may be passed over, or required names refused, though rows at other depths would hold them.
- A stride is only tried if it starts at one of the first 16 names that it could, or at one of the first
  16 with text, or reaches one of those through blanks. Those blanks have to fit too.
- The remedy's mark, which is "…" unless it's set, replaces one or more characters and doesn't count among
  those that are kept. A cut leaves no space or line break beside that place, even if the mark is empty. A
  middle cut keeps equally many on each side, with any odd one in front.
- A label may be wrapped just where its characters were taken out, as any name could be there. So
  "Mas-tts" may break after its mark "-", and Chinese at an empty mark, but never at "…", "..." or ".".
- A mark is any text without a space or a line break. A no-break space is a space, and a zero-width one
  is just invisible.
- A character is what a reader sees as one. Names are counted as they're drawn unwrapped. What's
  invisible, such as a zero-width space, isn't counted.
- When names are compared, whatever's invisible is ignored, even if it's attached to a letter or an emoji,
  and so is any kind of space at either end of a line. A name's own line break matches a space, and any
  other place where a line may break. An accented letter is the same however it's encoded, and so is
  every kind of space. Names that differ only in those ways are identical. The tags that make one flag
  England's and another Scotland's aren't invisible.
- If the remedy permits wrapping, any two places where a line may break match too, as do a hyphen and a
  soft one. "North- East" and "North-East" are still different names, so neither can then be cut.
- If a name matches two others at a place where they differ, as "North-\nEast" does those two, that place
  doesn't tell them apart either. If nothing else does, none of the three is cut.
- A cut is ambiguous if a different name in the call, shown or skipped, has the same kept beginning and
  ending, with one or more characters between them. Identical names may be cut alike.
- A cut is ambiguous too if it spells a different name, as "Virginia Beach" would be "Virginia" with an
  empty or invisible mark. The label then has to keep more than that cut does. It also has to if the
  mark would join the character that tells it from another name, as an accent would.
- Where names match by gaps of different lengths, a middle cut may have to keep a little more.
- Where text runs along the axis, neighbors that compete for room each get up to halfway before either
  gets more, unless that would lose a name. Labels in different rows only compete once one reaches the
  other's row. Other text shares the room for its lines in the same way.
- While it's decided which names are shown, each takes its tightest cut. A cut in more lines is only
  considered then if it's narrower than any in fewer.
- Rows with shortened names are each offered an equal share of the spare depth, and then what's left.
  A shortened name may then also grow into a free part of the next row.
