// Scores a choice of names, so that strides and remedies can be compared. It also bounds a stride's
// score, which is much quicker than placing its names.

import ./board { Placement }
import ./draft { Draft }
import ./layout { Stride }

pub fn score_of(draft: Draft, placements: [Placement]) -> Int {
  points(draft.count_with_text(placements), placements.size, draft.shapes.size)
}

// Each name with text is a point. A blank counts for nothing, but showing every name beats all
// else.
fn points(with_text: Int, shown: Int, name_count: Size) -> Int {
  with_text + if shown == name_count { 1 } else { 0 }
}

// The most that strides could score, around some required names.
pub type Ceiling { required: Size, required_with_text: Int, may_add_text: List<Bool> }

// No stride can add a name that's ruled out.
pub fn Ceiling.new(draft: Draft, required: [Placement], is_ruled_out: [Bool]) -> Ceiling {
  Ceiling {
    required: required.size,
    required_with_text: draft.count_with_text(required),
    may_add_text: List.filled_by(
      draft.shapes.size,
      rank => not is_ruled_out[rank] and not draft.shapes[rank].is_blank,
    ),
  }
}

pub fn Ceiling.of(self, stride: Stride) -> Int {
  var with_text = 0
  for rank in stride.first..@name_count() by stride.step {
    if @may_add_text[rank] { with_text += 1 }
  }

  @after_adding(with_text, @length_of(stride))
}

// This takes each of the stride's names to have text, so it also bounds any longer step from the
// same first name.
pub fn Ceiling.with_longer_steps(self, stride: Stride) -> Int {
  length = @length_of(stride)
  @after_adding(length, length)
}

fn Ceiling.after_adding(self, with_text: Int, length: Int) -> Int {
  // A name that's both required and on the stride is counted twice.
  most_shown = min(@required + length, @name_count())
  points(@required_with_text + with_text, most_shown, @name_count())
}

fn Ceiling.name_count(self) -> Size { @may_add_text.size }

fn Ceiling.length_of(self, stride: Stride) -> Int {
  (@name_count() - stride.first).ceil_div(stride.step)
}
