// A slow list of every cut that's allowed. The names here are ASCII, so a byte is a character.
import axislabels { Label, Shortening }
import ./model { sensible_wrappings, width_of }
import ./samples { Chart, own_lines }

// A name's own line break matches a space.
pub fn flat(name: Str) -> Text { name.replace("\n", " ") }

// The cuts of a name that the remedy allows, from the shortest, and then the whole name.
pub fn forms_of(chart: Chart, index: Int) -> List<Text> {
  name = chart.categories[index].name
  Shortening { cut, min_kept, mark } =
    chart.remedies[0].shortening else panic("the remedy shortens")
  var forms = List<Text>()
  for kept in min_kept..name.size {
    in_front = match cut {
      :end => kept
      :start => 0
      :middle => (kept + 1) / 2
    }

    (front, back) = (name.first_bytes(in_front), name.last_bytes(kept - in_front))
    form = "{front}{mark}{back}"
    is_ambiguous = chart.categories
      .map(other => flat(other.name))
      .any(
        other => other != flat(name)
          and other.starts_with(flat(front))
          and other.ends_with(flat(back))
          and (other.size > kept or other == flat(form))
      )
    if not is_ambiguous and front == front.trim_end() and back == back.trim_start() {
      forms.push(form)
    }
  }

  forms + [name]
}

// The forms that keep more than the label does.
pub fn longer_forms(chart: Chart, label: Label) -> List<Text> {
  forms = forms_of(chart, label.index)
  shown = label.lines.join(" ").replace("- ", "-")
  at = forms.find_where(form => own_lines(form).join(" ") == shown)
  forms[(at else panic("{label.lines} isn't an allowed cut")) + 1..]
}

// This leaves out a block if any form is as narrow in fewer lines, or narrower in as many.
pub fn tightest_blocks(chart: Chart, index: Int) -> List<List<Text>> {
  all = forms_of(chart, index).flat_map(form => sensible_wrappings(form, chart.remedies[0]))
  var blocks = List<List<Text>>()
  for lines in all.sorted_by(lines => (lines.size, width_of(lines))) {
    if blocks.all(other => width_of(lines) < width_of(other)) { blocks.push(lines) }
  }

  blocks
}
