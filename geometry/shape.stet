// A solid's tree as the claims see it, with every cell divided. The real one is proved to agree
// with it, whichever of its cells are looked into, and in whatever order.

import ./dividers { Division }
import ./extent { Extent }
import ./polygon { Polygon }
import ./rules { Contact, Filling }
import ./space { Form, Place, Spot }

pub spec type Shape = filled(Bool) | divided(Form, Shape, Shape)

pub spec fn Shape.front(self) -> Shape {
  if self is :divided(_, front, _) { front } else { self }
}

pub spec fn Shape.back(self) -> Shape {
  if self is :divided(_, _, back) { back } else { self }
}

pub spec fn Shape.depth(self) -> Int {
  claim result >= 0

  :divided(_, front, back) = self else return 0
  1 + max(front.depth(), back.depth())
}

// Whether the solid fills the space that's just in front of a spot. It's none if the spot is on a
// line where a dividing plane crosses its own, and those lines have no area.
pub spec fn Shape.fills(self, spot: Spot) -> Bool? {
  match self {
    :filled(is_filled) => is_filled
    :divided(form, front, back) => {
      height = form.height(spot.place)
      if height > 0 or (height == 0 and form.is_like(spot.form)) { return front.fills(spot) }
      if height < 0 or form.is_like(spot.form.reversed()) { back.fills(spot) } else { none }
    }
  }
}

// Whether a place is within a cell, and not on any plane that bounds one.
pub spec fn Shape.is_clear_at(self, place: Place) -> Bool {
  :divided(form, front, back) = self else return true
  height = form.height(place)
  (height > 0 and front.is_clear_at(place)) or (height < 0 and back.is_clear_at(place))
}

pub spec fn Shape.filling(self, spot: Spot) -> Filling? {
  Filling { above: try @fills(spot), below: try @fills(spot.reversed()) }
}

// How a face that's at a spot would meet the solid.
pub spec fn Shape.contact(self, spot: Spot) -> Contact? {
  rules.contact(try @fills(spot), try @fills(spot.reversed()))
}

// The shape of the solid that some faces enclose.
pub spec fn Shape.of(faces: [Frozen<Polygon>], extent: Extent) -> Shape {
  opaque

  Shape.of_cell(faces, false).fenced(extent.forms())
}

// This shape, with all that's in front of any fence left out.
pub spec fn Shape.fenced(self, fences: [Form]) -> Shape {
  if fences.is_empty() { self } else { :divided(fences[0], :filled(false), @fenced(fences[1..])) }
}

// `is_filled` is for a cell that has no faces in it.
pub spec fn Shape.of_cell(faces: [Frozen<Polygon>], is_filled: Bool) -> Shape {
  decreases faces.size

  if faces.is_empty() { return :filled(is_filled) }
  division = try_divide(faces) else return :filled(false)
  :divided(
    division.plane.form(),
    Shape.of_cell(division.front, not division.is_facing_front),
    Shape.of_cell(division.back, division.is_facing_front),
  )
}

// To a proof, this is none if the call would run out of memory.
fn try_divide(faces: [Frozen<Polygon>]) -> Division? { dividers.divide(faces) }
