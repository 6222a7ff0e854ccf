// Space as the claims see it, in whole numbers of any size. None of this is ever run.

pub spec data Triple { x: Int, y: Int, z: Int }

pub spec fn Triple.component(self, axis: Int) -> Int {
  if axis == 0 { @x } else if axis == 1 { @y } else { @z }
}

pub spec fn Triple.neg(self) -> Triple { Triple { x: -@x, y: -@y, z: -@z } }

pub spec fn Triple.dot(self, other: Triple) -> Int { @x * other.x + @y * other.y + @z * other.z }

// The position `scaled / weight`, in grid steps.
pub spec data Place { scaled: Triple, weight: Int }

// The plane on which `normal · p + offset` is 0.
pub spec data Form { normal: Triple, offset: Int }

// How far a place is in front of this plane, times some positive number.
pub spec fn Form.height(self, place: Place) -> Int {
  @normal.dot(place.scaled) + @offset * place.weight
}

pub spec fn Form.reversed(self) -> Form { Form { normal: @normal.neg(), offset: -@offset } }

pub spec fn sign_of(number: Int) -> Int {
  if number > 0 { 1 } else if number < 0 { -1 } else { 0 }
}
