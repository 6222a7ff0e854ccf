// Solids whose tags say which solid and which face they are, so that a test can see what survived.

import solids { PrismFace, Solid, Vec3 }
import ./shapes { at }

// A solid's name, and which of its faces.
pub type Tag = (Text, PrismFace)

pub fn round(name: Text, start: Vec3, travel: Vec3, radius: F64, sides: Size = 32) -> Solid<Tag> {
  solids.round_prism_tagged_by(start, travel, radius, sides, face => (name, face))
}

pub fn rod() -> Solid<Tag> { round("rod", at(0, 0, 0), at(1, 2, 3), 5.0) }

pub fn has_face(solid: Solid<Tag>, name: Text, face: PrismFace) -> Bool {
  solid.faces().any(each => each.tag == (name, face))
}
