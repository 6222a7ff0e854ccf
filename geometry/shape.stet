// A solid's tree as the claims see it, with every cell divided. The real one is proved to agree
// with it, whichever of its cells are looked into, and in whatever order.

import ./dividers { Division }
import ./extent { Extent }
import ./polygon { Polygon }
import ./space { Form }

pub spec type Shape = filled(Bool) | divided(Form, Shape, Shape)

pub spec fn Shape.front(self) -> Shape {
  if self is :divided(_, front, _) { front } else { self }
}

pub spec fn Shape.back(self) -> Shape {
  if self is :divided(_, _, back) { back } else { self }
}

pub spec fn Shape.depth(self) -> Int {
  claim result >= 0

  :divided(_, front, back) = self else return 0
  1 + max(front.depth(), back.depth())
}

// The shape of the solid that some faces enclose.
pub spec fn Shape.of(faces: [Frozen<Polygon>], extent: Extent) -> Shape {
  opaque

  Shape.of_cell(faces, false).fenced(extent.forms())
}

// This shape, with all that's in front of any fence left out.
pub spec fn Shape.fenced(self, fences: [Form]) -> Shape {
  if fences.is_empty() { self } else { :divided(fences[0], :filled(false), @fenced(fences[1..])) }
}

// `is_filled` is for a cell that has no faces in it.
pub spec fn Shape.of_cell(faces: [Frozen<Polygon>], is_filled: Bool) -> Shape {
  decreases faces.size

  if faces.is_empty() { return :filled(is_filled) }
  division = try_divide(faces) else return :filled(false)
  :divided(
    division.plane.form(),
    Shape.of_cell(division.front, not division.is_facing_front),
    Shape.of_cell(division.back, division.is_facing_front),
  )
}

// To a proof, this is none if the call would run out of memory.
fn try_divide(faces: [Frozen<Polygon>]) -> Division? { dividers.divide(faces) }
