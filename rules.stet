// The terms that the claims about a finished layout are written in. None of this is compiled.

import ./axis { Axis }
import ./board { are_apart }
import ./frame { Frame, Outline, Point }
import ./layout { Label, Layout, Stride }
import ./names { Name }

// Every label has the frame's angle, is inside the area, and is a gap away from every other.
pub spec fn is_legible(layout: Layout, frame: Frame) -> Bool {
  (every label in layout.labels {
    identical(label.angle, frame.angle)
      and label.align == frame.align()
      and frame.contains(outline_of(label))
  })
    and every i in 0..layout.labels.size {
      every j in 0..i {
        are_apart(frame, outline_of(layout.labels[j]), outline_of(layout.labels[i]))
      }
    }
}

spec fn outline_of(label: Label) -> Outline {
  Outline { anchor: label.anchor, width: label.width, height: label.height }
}

pub spec fn along(axis: Axis, point: Point) -> F64 {
  if axis.side is :bottom | :top { point.x } else { point.y }
}

// The label is anchored at this band, and its outline is as high as its lines.
pub spec fn stands_at(label: Label, axis: Axis, position: F64) -> Bool {
  identical(along(axis, label.anchor), position)
    and identical(label.height, F64(label.lines.size) * axis.line_height)
}

pub spec fn shortens_as_permitted(layout: Layout) -> Bool {
  layout.remedy.shortening is not none or every label in layout.labels { not label.is_shortened }
}

pub spec fn is_on(stride: Stride?, rank: Int) -> Bool {
  stride is some(picked) and rank % picked.step == picked.first
}

pub spec fn shows(layout: Layout, index: Int) -> Bool {
  any label in layout.labels { label.index == index }
}

// Every name that's shown is required or on the stride. Every required name is shown, and if there
// are none, so is the whole stride. thinning.stet also says which names a required one may
// displace.
pub spec fn keeps_stride(layout: Layout, ordered: [Name]) -> Bool {
  (every label in layout.labels {
    any rank, name in ordered {
      name.index == label.index and (name.is_required or is_on(layout.stride, rank))
    }
  })
    and (every name in ordered {
      if name.is_required { shows(layout, name.index) }
    })
    and ((any name in ordered { name.is_required }) or every rank, name in ordered {
      if is_on(layout.stride, rank) { shows(layout, name.index) }
    })
}
