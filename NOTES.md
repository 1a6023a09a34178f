# Notes

## Open questions about the spec
- **Should one overlong name cost its neighbors their labels?** The spec lists no truncation, and
  says that skipping follows an even stride. So a name that fits under no remedy makes the axis
  thin, by a stride that misses it. A caller who prefers an ellipsis shortens the name first.
- **Which remedy is used once names have to be skipped?** The spec doesn't say. It's the one that
  shows the most names, and the user's order only settles ties.
- **What if the required names can't all be shown?** The call fails, rather than break another rule.

## Rules that must always hold
1. No label overlaps another.
2. No label crosses the axis, goes past the chart's edges or is deeper than I allowed.
3. All my labels have the same angle.
4. I get the first remedy in my list that shows every name, and lose names only if none does.
5. The names that are left follow an even stride, apart from my required names and the neighbors
   that were in their way.
6. A name that I require is shown, or I'm told that it can't be.
7. A label says its category's whole name, at its category's band.
