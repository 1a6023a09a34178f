// What the caller passes in, and how it's checked and put in order.

import ./axis { Axis }
import ./wrapping { Block }

pub data Category {
  name: Text,
  // The middle of the category's band, along the axis.
  position: F64,
  // A required name is never skipped.
  is_required: Bool = false,
}

// A category, with its index in the caller's list and its measurements before any wrapping.
pub data Name { index: Size, text: Str, position: F64, is_required: Bool, unwrapped: Block }

pub type Problem = bad_axis | position_outside(Size) | bad_width(Text) | no_room_for_required

pub Problem is Shown {
  fn text(self) -> Text {
    match self {
      :bad_axis => "the axis has a measurement that's out of range"
      :position_outside(index) => "category {index} isn't between the chart's edges"
      :bad_width(line) => "the measured width of \"{line}\" is negative or isn't finite"
      :no_room_for_required => "no remedy makes room for all of the required names"
    }
  }
}

// Measures the names, and sorts them by position. Those at the same position keep their order.
pub fn in_axis_order<E>(
  categories: [Category],
  axis: Axis,
  measure: fn(Str) -> F64 fails E,
) -> List<Name> fails Problem | E {
  claim if succeeds {
    result.size == categories.size and every index, category in categories {
      any name in result {
        name.index == index
          and name.is_required == category.is_required
          and identical(name.position, category.position)
      }
    }
  }

  claim if succeeds {
    every name in result {
      name.index < categories.size and identical(name.position, categories[name.index].position)
    }
  }

  claim if succeeds {
    every i in 1..result.size { result[i - 1].position <= result[i].position }
  }

  claim never fails Problem.no_room_for_required

  var names = List<Name>()
  for index, category in categories {
    // It could never be shown, and skipping it would thin out the names that can be.
    if not axis.start <= category.position <= axis.end { fail Problem.position_outside(index) }

    names.push(Name {
      index,
      text: category.name,
      position: category.position,
      is_required: category.is_required,
      unwrapped: wrapping.unwrapped(category.name, measure),
    })
  }

  names.sort_by(name => name.position)
  names
}

pub fn checked_width(line: Str, width: F64) -> F64 fails Problem {
  if not (width.is_finite() and width >= 0.0) { fail :bad_width(line) }
  width
}
