// Finds how much of each name a cut has to keep, so that it couldn't stand for a different name.
//
// All the names are read together, a glyph at a time, in the order that ever longer cuts keep them.
// Those that still look alike form a group. When a group splits, each of its names has to keep all
// that has been read of it. They can't just be sorted, since a gap may match two that differ.

import ./characters { count_visible }
import ./glyphs { Alphabet, Gap, Glyph }
import ./remedy { Cut }
import ./spelling { Spelling }

// `length` counts the name's characters.
data Reading { glyphs: List<Glyph>, length: Size }

// How many of a name's glyphs have been read from each end.
data Cursor { name: Size, front: Size = 0, back: Size = 0 }

// A gap and the glyph beyond it, which is none if they've all been read.
data Step { from: Cursor, to: Cursor, gap: Gap, code: Int? }

type Comparison { names: List<Reading>, cut: Cut, is_mark_blank: Bool, may_wrap: Bool }

// Returns how many characters each name's cuts have to keep. Any cut that keeps more is unambiguous
// too. A count may be too high for the name to be cut at all.
pub fn fewest_to_keep(names: [Str], cut: Cut, mark: Str, may_wrap: Bool) -> List<Int> {
  var alphabet = Alphabet.new(), readings = List<Reading>()
  for name in names {
    spelled = Spelling(name)
    readings.push(Reading { glyphs: alphabet.read(spelled), length: spelled.length() })
  }

  is_mark_blank = characters.is_blank(mark)
  var counts = Comparison { names: readings, cut, is_mark_blank, may_wrap }.fewest_to_differ()
  may_join = not characters.is_plain_punctuation(mark)
  for i, edit count in counts {
    if count > 0 and may_join { count = past_joins(Spelling(names[i]), count, cut, mark) }
    count = max(count, 1)
  }

  counts
}

// It's 0 for a name that has nothing to be told from.
fn Comparison.fewest_to_differ(self) -> List<Int> {
  var fewest = List.filled(@names.size, 0)
  var groups: List<List<Cursor>> = [List.filled_by(@names.size, name => Cursor { name })]
  while groups.pop() is some(group) {
    if group.size < 2 { continue }

    parts = @split(@next_steps(group))
    if parts.size > 1 { @tell_apart(parts, edit fewest) }

    for part in parts {
      if part[0].code is not none {
        groups.push(part.map(step => step.to))
      } else if not are_identical(part.map(step => @names[step.from.name].glyphs[..])) {
        // These names have ended without being told apart, so none of them can be cut.
        for step in part { fewest[step.from.name] = @to_keep_after(step) }
      }
    }
  }

  fewest
}

// Records what each name has to keep, now that its group has split into these parts. That includes
// the step where they differ, if the mark could stand for another part's step.
fn Comparison.tell_apart(self, parts: [List<Step>], edit fewest: List<Int>) {
  replaceable = parts.count(part => @could_mark_replace(part))
  for part in parts {
    others_replaceable = replaceable - if @could_mark_replace(part) { 1 } else { 0 }
    for step in part {
      fewest[step.from.name] = if others_replaceable > 0 {
        @to_keep_after(step)
      } else {
        @to_keep(step.from)
      }
    }
  }
}

// Whether one of these names goes on with something for the mark to replace. A blank mark needs
// nothing.
fn Comparison.could_mark_replace(self, part: [Step]) -> Bool {
  @is_mark_blank
    or part.any(
      step => step.code is not none
        or glyphs.is_white_space(step.gap)
        or (@may_wrap and step.gap == :soft_hyphen)
    )
}

fn Comparison.next_steps(self, group: [Cursor]) -> List<Step> {
  is_in_front = @is_front_next(group)
  var steps = group.map(cursor => @step(cursor, is_in_front))

  // A soft hyphen is drawn if a line breaks there, so another name's hyphen can't count against it.
  if @may_wrap and steps.any(step => step.gap == :soft_hyphen) {
    for edit step in steps {
      while step.code == Int('-') {
        step = Step { ..@step(step.to, is_in_front), from: step.from, gap: :soft_hyphen }
      }
    }
  }

  steps
}

fn Comparison.is_front_next(self, group: [Cursor]) -> Bool {
  if @cut != :middle { return @cut == :end }

  var before = Int.max_value(), after = Int.max_value()
  for cursor in group {
    unread = @unread(cursor)
    if unread.is_empty() { continue }

    before = min(before, unread[0].before)
    after = min(after, unread[unread.size - 1].after)
  }

  before <= after
}

fn Comparison.unread(self, cursor: Cursor) -> [Glyph] {
  all = @names[cursor.name].glyphs
  all[cursor.front..all.size - cursor.back]
}

fn Comparison.step(self, from: Cursor, is_in_front: Bool) -> Step {
  all = @names[from.name].glyphs
  at = if is_in_front { from.front } else { all.size - from.back }
  gap = if at < all.size { all[at].gap_before } else { Gap.closed }
  if @unread(from).is_empty() { return Step { from, to: from, gap, code: none } }

  if is_in_front {
    Step { from, to: Cursor { ..from, front: from.front + 1 }, gap, code: all[at].code }
  } else {
    Step { from, to: Cursor { ..from, back: from.back + 1 }, gap, code: all[at - 1].code }
  }
}

// Steps stay together if they have the same glyph, and a chain of matches links their gaps.
fn Comparison.split(self, take steps: List<Step>) -> List<List<Step>> {
  if steps.all(step => step.code == steps[0].code and step.gap == steps[0].gap) { return [steps] }

  steps.group_by(step => step.code).values().flat_map(alike => {
    var chains = List<List<Gap>>()
    for gap in Set.of(alike.map(step => step.gap)) {
      linked = chains.filter(chain => chain.any(other => glyphs.may_match(gap, other, @may_wrap)))
      chains.retain(chain => not linked.has(chain))
      chains.push(linked.flat_map(chain => chain) + [gap])
    }

    alike.group_by(step => chains.find_where(chain => chain.has(step.gap))).values()
  })
}

// The shortest cut that keeps all that has been read.
fn Comparison.to_keep(self, cursor: Cursor) -> Int {
  Reading { glyphs: all, length } = @names[cursor.name]
  front = if cursor.front == 0 { 0 } else { length - all[cursor.front - 1].after }
  back = if cursor.back == 0 { 0 } else { length - all[all.size - cursor.back].before }
  if @cut == :middle { max(2 * front - 1, 2 * back) } else { front + back }
}

fn Comparison.to_keep_after(self, step: Step) -> Int {
  if step.code is none { @names[step.from.name].length + 1 } else { @to_keep(step.to) }
}

// Whether every two of these names are.
fn are_identical(names: [[Glyph]]) -> Bool {
  if not names.all(name => name.size == names[0].size) { return false }

  for i, glyph in names[0] {
    var gaps = List<Gap>()
    for name in names {
      if name[i].code != glyph.code { return false }
      gaps.push_unique(name[i].gap_before)
    }

    if not gaps.all(a => gaps.all(b => glyphs.is_same(a, b))) { return false }
  }

  true
}

// A mark such as an accent changes the character beside it, which may be the one that differs. So
// this raises `fewest` past any such cut. Only one cut ends there, or two in the middle.
fn past_joins(spelled: Spelling, fewest: Int, cut: Cut, mark: Str) -> Int {
  for kept in reverse fewest..min(fewest + if cut == :middle { 2 } else { 1 }, spelled.length()) {
    (front, back) = spelled.sides(cut, kept)
    if count_visible("{front}{mark}{back}")
        < count_visible(front) + count_visible(mark) + count_visible(back) {
      return kept + 1
    }
  }

  fewest
}
