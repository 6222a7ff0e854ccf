// Copies of a solid: moved, turned, mirrored, scaled, repeated in a row or retagged.

part of solids

// Returns this solid, moved by an offset.
pub fn Solid.moved(self, offset: Vec3) -> Solid<Tag> fails Invalid {
  claim if succeeds { result.is_move_of(self, offset) }

  @placed(Placing.move(snapped(offset)))
}

// Returns this solid, turned about the axis that runs through a point in some direction. A positive
// angle is counterclockwise as seen from the direction's tip. The angle may be off by a trillionth
// of a degree, but no length changes and the axis stays put.
pub fn Solid.turned(self, point: Vec3, direction: Vec3, degrees: F64) -> Solid<Tag> fails Invalid {
  claim if succeeds { result.is_turn_of(self, point, direction) }

  (center, axis) = (snapped(point), snapped(direction))
  angle = grid.to_steps(degrees) else fail :not_finite
  if axis.is_zero() { fail :no_direction }
  @placed(Placing.turn(center, axis, angle))
}

// Returns this solid's image in the plane through a point that's at right angles to a direction.
pub fn Solid.mirrored(self, point: Vec3, direction: Vec3) -> Solid<Tag> fails Invalid {
  claim if succeeds { result.is_mirror_of(self, point, direction) }

  (center, normal) = (snapped(point), snapped(direction))
  if normal.is_zero() { fail :no_direction }
  @placed(Placing.mirror(center, normal))
}

// Returns this solid, stretched away from a point by a factor for each of x, y and z. They have to
// be positive, so use `mirrored` to reverse it.
pub fn Solid.scaled(self, point: Vec3, factors: Vec3) -> Solid<Tag> fails Invalid {
  claim if succeeds { result.is_scale_of(self, point, factors) }

  (center, steps) = (snapped(point), snapped(factors))
  if steps.x.negative or steps.y.negative or steps.z.negative { fail :negative_factor }
  if not steps.is_positive() { fail :no_volume }
  @placed(Placing.scale(center, steps))
}

fn Solid.placed(self, placing: Placing) -> Solid<Tag> fails Invalid {
  claim if succeeds { result.is_image_of(self, placing) }

  if @is_empty() { return Solid.empty() }

  patches = @patches.map(patch => {
    Patch { polygon: Frozen.of(patch.polygon.placed(placing)), tag: patch.tag }
  })

  // The old extent's image would be looser after each turn, so the corners are gone through.
  polygons = patches.map(patch => patch.polygon)
  extent = Extent.holding(polygons)

  // An extent can reach a part of a step further than any corner, so it only rules this out.
  if not extent.is_finite() and not polygons.all(polygon => has_finite_corners(polygon.value)) {
    fail :not_finite
  }

  Solid { patches, extent }
}

fn has_finite_corners(polygon: Polygon) -> Bool {
  polygon.corners.all(corner => corner.point.near().is_finite())
}

// Returns a row of copies of this solid, in which copy i is moved by i times the step. It's their
// union, and lists the faces of each copy in turn. So copies that overlap or are glued lose what's
// buried, and where their faces coincide, the earliest one's tag is kept.
pub fn Solid.repeated(self, step: Vec3, count: Size) -> Solid<Tag> fails Invalid {
  claim if succeeds { result.is_row_of(self, step, count) }
  claim succeeds or fails :not_finite
  claim if succeeds and count == 1 { identical(result.patches, @patches) }

  // The stride is the caller's step, rounded to the grid. Below here, a step means a billionth.
  stride = snapped(step)
  if count == 0 or @is_empty() { return Solid.empty() }

  // If any copy is too far out, the last one is. Making the rest first could fill memory.
  _ = @advanced(stride, count - 1)
  @row(stride, count)
}

// A union goes through all of the faces so far, so the row is doubled, and not grown copy by copy.
fn Solid.row(self, stride: Vector, count: Size) -> Solid<Tag> fails Invalid {
  require count > 0
  decreases count
  claim if succeeds {
    result.is_copied_from(self, stride.value(), count)
  } else {
    fails :not_finite
  }

  claim if count == 1 { succeeds and identical(result, self) }

  proof is_its_own_copy(self, stride.value())
  if count == 1 { return copy self }

  half = count / 2
  near = @row(stride, half)
  far = near.advanced(stride, half)
  doubled = near.union(far)
  proof rows_join(doubled, near, far, near, self, stride.value(), half, half)
  if count % 2 == 0 { return doubled }

  last = @advanced(stride, count - 1)
  whole = doubled.union(last)
  proof rows_join(whole, doubled, last, self, self, stride.value(), count - 1, 1)
  whole
}

fn Solid.advanced(self, stride: Vector, times: Size) -> Solid<Tag> fails Invalid {
  claim if succeeds { result.is_shift_of(self, stride.value().scale(times)) }

  @placed(Placing.move(stride.scale(Integer.from_int(times))))
}

// Returns this solid with a new tag on each face, which a rule gives from the old one.
pub fn Solid.retagged<Tag: Owned + Copy, New: Owned + Copy>(
  self,
  tag_for: fn(Tag) -> New,
) -> Solid<New> {
  claim identical(polygons_of(result.patches), polygons_of(@patches)), result.extent == @extent
  claim every i, patch in result.patches {
    identical(patch.tag.value, tag_for(@patches[i].tag.value))
  }

  patches = @patches.map(patch => {
    Patch { polygon: patch.polygon, tag: Frozen.of(tag_for(patch.tag.value)) }
  })

  Solid { patches, extent: copy @extent }
}
