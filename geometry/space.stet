// Space as the claims see it, in whole numbers of any size. None of this is ever run.

part proofs/space

pub spec data Triple { x: Int, y: Int, z: Int }

pub spec fn Triple.component(self, axis: Int) -> Int {
  if axis == 0 { @x } else if axis == 1 { @y } else { @z }
}

pub spec fn Triple.leading_sign(self) -> Int {
  sign_of(if @x != 0 { @x } else if @y != 0 { @y } else { @z })
}

pub spec fn Triple.neg(self) -> Triple { Triple { x: -@x, y: -@y, z: -@z } }

pub spec fn Triple.add(self, other: Triple) -> Triple {
  Triple { x: @x + other.x, y: @y + other.y, z: @z + other.z }
}

pub spec fn Triple.sub(self, other: Triple) -> Triple { @add(other.neg()) }

pub spec fn Triple.scale(self, factor: Int) -> Triple {
  Triple { x: @x * factor, y: @y * factor, z: @z * factor }
}

pub spec fn Triple.cross(self, other: Triple) -> Triple {
  Triple {
    x: @y * other.z - @z * other.y,
    y: @z * other.x - @x * other.z,
    z: @x * other.y - @y * other.x,
  }
}

pub spec fn Triple.dot(self, other: Triple) -> Int { @x * other.x + @y * other.y + @z * other.z }

pub spec fn Triple.is_parallel_to(self, other: Triple) -> Bool {
  @cross(other) == Triple { x: 0, y: 0, z: 0 }
}

// It's positive if three positions run counterclockwise, as seen from the tip of an axis.
pub spec fn turn(axis: Triple, a: Triple, b: Triple, c: Triple) -> Int {
  opaque

  axis.dot(b.sub(a).cross(c.sub(a)))
}

// Whether any three corners run counterclockwise, so that an outline has no dent and winds once.
pub spec fn is_convex(corners: [Triple], axis: Triple) -> Bool {
  every k in 0..corners.size {
    every j in 0..k {
      every i in 0..j { turn(axis, corners[i], corners[j], corners[k]) > 0 }
    }
  }
}

// Whether an outline is convex, and is in the plane through a hub that's at right angles to an
// axis.
pub spec fn is_level_outline(corners: [Triple], hub: Triple, axis: Triple) -> Bool {
  is_convex(corners, axis) and every corner in corners { axis.dot(corner) == axis.dot(hub) }
}

// The position `scaled / weight`, in grid steps.
pub spec data Place { scaled: Triple, weight: Int }

// Whether two fractions are equal.
pub spec fn Place.is_same_as(self, other: Place) -> Bool {
  @weight > 0 and other.weight > 0 and @scaled.scale(other.weight) == other.scaled.scale(@weight)
}

pub spec fn Place.moved(self, way: Triple) -> Place {
  Place { scaled: @scaled.add(way.scale(@weight)), weight: @weight }
}

// The plane on which `normal · p + offset` is 0.
pub spec data Form { normal: Triple, offset: Int }

pub spec fn Form.through(place: Place, normal: Triple) -> Form {
  Form { normal: normal.scale(place.weight), offset: -normal.dot(place.scaled) }
}

pub spec fn Form.across(axis: Int, position: Triple) -> Form {
  normal = Triple { x: Int(axis == 0), y: Int(axis == 1), z: Int(axis == 2) }
  Form { normal, offset: -position.component(axis) }
}

// How far a place is in front of this plane, times some positive number.
pub spec fn Form.height(self, place: Place) -> Int {
  opaque

  @normal.dot(place.scaled) + @offset * place.weight
}

pub spec fn Form.reversed(self) -> Form {
  claim every place: Place { result.height(place) == -@height(place) }

  Form { normal: @normal.neg(), offset: -@offset }
}

pub spec fn Form.moved(self, way: Triple) -> Form {
  claim every place: Place { result.height(place.moved(way)) == @height(place) }

  Form { normal: @normal, offset: @offset - @normal.dot(way) }
}

pub spec fn sign_of(number: Int) -> Int {
  if number > 0 { 1 } else if number < 0 { -1 } else { 0 }
}

// Whether three planes have just one place in common, which is this one.
pub spec fn Place.is_meeting_of(self, a: Form, b: Form, c: Form) -> Bool {
  @weight > 0
    and a.height(self) == 0
    and b.height(self) == 0
    and c.height(self) == 0
    and a.normal.cross(b.normal).dot(c.normal) != 0
}

// Whether this place is on the line from one place to another, and short of both ends. Every plane
// then has it between the two.
pub spec fn Place.is_between(self, start: Place, end: Place) -> Bool {
  opaque

  every form: Form {
    (if form.height(start) >= 0 and form.height(end) >= 0 { form.height(self) >= 0 })
      and (if form.height(start) > 0 and form.height(end) >= 0 { form.height(self) > 0 })
      and (if form.height(start) >= 0 and form.height(end) > 0 { form.height(self) > 0 })
  }
}

// Whether two forms have the same plane, with their fronts on the same side.
pub spec fn Form.is_like(self, other: Form) -> Bool {
  opaque

  every place: Place { sign_of(@height(place)) == sign_of(other.height(place)) }
}

// A place on a plane, as seen from that plane's front.
pub spec data Spot { place: Place, form: Form }
  where place.weight > 0 and form.height(place) == 0 and form.normal.dot(form.normal) > 0

// The same place, as seen from the other side.
pub spec fn Spot.reversed(self) -> Spot { Spot { place: @place, form: @form.reversed() } }

// The way from this spot to a place, times some positive number.
spec fn Spot.toward(self, place: Place) -> Triple {
  place.scaled.scale(@place.weight).sub(@place.scaled.scale(place.weight))
}

// Whether the way from one place to another runs counterclockwise around this spot.
pub spec fn Spot.is_left_of(self, start: Place, end: Place) -> Bool {
  opaque

  @form.normal.dot(@toward(start).cross(@toward(end))) > 0
}

// A matrix, by its rows. It takes the way between two places to `times(way)`, over `weight`.
pub spec data Linear { x: Triple, y: Triple, z: Triple, weight: Int }

pub spec fn Linear.times(self, way: Triple) -> Triple {
  Triple { x: @x.dot(way), y: @y.dot(way), z: @z.dot(way) }
}

pub spec fn Linear.diagonal(parts: Triple, weight: Int) -> Linear {
  Linear {
    x: Triple { x: parts.x, y: 0, z: 0 },
    y: Triple { x: 0, y: parts.y, z: 0 },
    z: Triple { x: 0, y: 0, z: parts.z },
    weight,
  }
}

// Whether this is another matrix's inverse, transposed. Dot products then don't change.
pub spec fn Linear.is_dual_of(self, other: Linear) -> Bool {
  opaque

  every normal: Triple {
    every way: Triple {
      @times(normal).dot(other.times(way)) == normal.dot(way) * @weight * other.weight
    }
  }
}

// Whether it makes a right hand into a left one.
pub spec fn Linear.reverses(self) -> Bool {
  opaque

  @x.cross(@y).dot(@z) < 0
}

// A matrix that's its own dual changes no length and no angle.
pub spec fn Linear.is_rigid(self) -> Bool { @is_dual_of(self) }

// Whether it's rigid, and keeps each place's height along an axis, and the axis's own places.
pub spec fn Linear.is_turn_about(self, axis: Triple) -> Bool {
  opaque

  @is_rigid() and not @reverses() and every way: Triple {
    axis.dot(@times(way)) == axis.dot(way) * @weight
      and (if axis.is_parallel_to(way) { @times(way) == way.scale(@weight) })
  }
}

// Whether it's rigid, and sends each place straight along a normal, to the opposite height.
pub spec fn Linear.is_mirror_along(self, normal: Triple) -> Bool {
  opaque

  @is_rigid() and every way: Triple {
    normal.dot(@times(way)) == -normal.dot(way) * @weight
      and normal.cross(@times(way)) == normal.cross(way).scale(@weight)
  }
}
