// A slow search of every stride, for names that aren't wrapped or cut.
import axislabels { Axis, Remedy }
import ./model { row_gap, unwrapped }
import ./polygons { Corners, are_apart, is_legible, most, outward }
import ./samples { Chart }

pub data Placed { index: Int, row: Int, corners: Corners }

fn all_legible(axis: Axis, shown: [Placed]) -> Bool {
  is_legible(axis, shown.map(label => label.corners))
}

// Where the rows begin if they share the depth equally.
pub fn equal_rows(chart: Chart, remedy: Remedy) -> List<F64> {
  rows = min(remedy.rows, max(chart.categories.size, 1))
  List.filled_by(
    rows,
    row => F64(row) * (chart.axis.depth + row_gap(chart.axis, remedy)) / F64(rows),
  )
}

// Where they begin if each is a gap beyond these names of the row before.
fn closed_rows(chart: Chart, remedy: Remedy, shown: [Placed]) -> List<F64> {
  var offsets: List<F64> = [0.0]
  for row in 0..equal_rows(chart, remedy).size - 1 {
    ends = shown
      .filter(label => label.row == row)
      .map(label => in_row(chart, remedy, offsets, label.index, row).corners)
      .map(corners => most(corners, at => outward(chart.axis, at)) + row_gap(chart.axis, remedy))
    offsets.push(ends.max() else offsets[row])
  }

  offsets
}

// An unwrapped name, in the row whose turn it is.
fn in_row(chart: Chart, remedy: Remedy, offsets: [F64], index: Int, turn: Int) -> Placed {
  row = turn % offsets.size
  corners = unwrapped(chart.axis, chart.categories[index], remedy.angle, offsets[row])
  Placed { index, row, corners }
}

// Each required name in the nearest row that has room for it, or none if one has no such row. If
// it's among `turns`, it comes no nearer than it is there.
pub fn required_in_rows(
  chart: Chart,
  remedy: Remedy,
  offsets: [F64],
  turns: [Placed],
) -> List<Placed>? {
  var shown = List<Placed>()
  for index, category in chart.categories {
    if not category.is_required { continue }

    in_each_row = List.filled_by(offsets.size, row => in_row(chart, remedy, offsets, index, row))
    nearest = turns.first_where(label => label.index == index)?.row else 0
    shown.push(
      try in_each_row[nearest..].first_where(label => all_legible(chart.axis, shown + [label]))
    )
  }

  shown
}

// Every set of names that an even stride could show legibly, with the required names. They're in
// order of where the stride starts, and then of its step. The required names alone come last.
fn legible_selections(
  chart: Chart,
  remedy: Remedy,
  offsets: [F64],
  turns: [Placed],
) -> List<List<Placed>> {
  required = required_in_rows(chart, remedy, offsets, turns) else return []
  count = chart.categories.size
  var selections = List<List<Placed>>()
  for first in 0..count {
    for step in first + 1..=count {
      var shown = copy required, turn = 0
      for index in first..count by step {
        label = in_row(chart, remedy, offsets, index, turn)
        is_clear = required.all(other => are_apart(chart.axis, other.corners, label.corners))
        if is_clear and not chart.categories[index].is_required { shown.push(label) }
        turn += 1
      }

      if shown.size > required.size { selections.push(shown) }
    }
  }

  selections.filter(shown => all_legible(chart.axis, shown)) + [required]
}

// The first that shows every name, or else the first that shows the most with text.
fn best_of(chart: Chart, selections: [List<Placed>]) -> List<Placed>? {
  if selections.first_where(shown => shown.size == chart.categories.size) is some(all) {
    return all
  }

  try selections.min_by(shown => -shown.count(label => chart.categories[label.index].name != ""))
}

// Required names are tried in the nearest rows, and then in those that they'd have if they were
// optional. Each way has a second try, in the rows that the best of the first would close up to.
fn selections_tried(chart: Chart, remedy: Remedy) -> List<List<Placed>> {
  offsets = equal_rows(chart, remedy)
  var optional = copy chart
  for edit category in optional.categories { category.is_required = false }
  free = legible_selections(optional, remedy, offsets, [])
  if optional == chart { return free }

  var tried = List<List<Placed>>()
  for turns in [List<Placed>(), best_of(chart, free) else panic("showing no names is legible")] {
    selections = legible_selections(chart, remedy, offsets, turns)
    best = best_of(chart, selections) else continue
    tried += selections + legible_selections(chart, remedy, closed_rows(chart, remedy, best), turns)
  }

  tried
}

pub fn most_names_by_any_stride(chart: Chart) -> List<Int>? {
  permitted = [Remedy.plain()] + chart.remedies
  selections = permitted.flat_map(remedy => selections_tried(chart, remedy))
  (try best_of(chart, selections)).map(label => label.index).sorted()
}
