// The terms that the claims about a finished layout are written in. None of this is compiled.

import ./board { are_apart }
import ./frame { Frame, Outline }
import ./layout { Label, Layout }

// Every label has the frame's angle, is inside the area, and is a gap away from every other.
pub spec fn is_legible(layout: Layout, frame: Frame) -> Bool {
  (every label in layout.labels {
    identical(label.angle, frame.angle)
      and label.align == frame.align()
      and frame.contains(outline_of(label))
  })
    and every i in 0..layout.labels.size {
      every j in 0..i {
        are_apart(frame, outline_of(layout.labels[j]), outline_of(layout.labels[i]))
      }
    }
}

spec fn outline_of(label: Label) -> Outline {
  Outline { anchor: label.anchor, width: label.width, height: label.height }
}
