// What the claims in solids.stet mean.

part of solids

// Whether a round prism's first two faces are its ends. They're convex, have a corner for each
// side, are at right angles to the travel, and look away from each other through its start and its
// finish.
spec fn Solid.has_round_ends(self, start: Vec3, travel: Vec3, sides: Int) -> Bool {
  if @patches.size != sides + 2 or sides < 3 { return false }
  from = grid.snap(start) else return false
  to = grid.snap(start + travel) else return false
  axis = grid.snap(travel) else return false
  (base, top) = (@patches[0].polygon, @patches[1].polygon)
  base.is_end(from.value(), axis.value().neg())
    and base.corners.size == sides
    and top.is_end(to.value(), axis.value())
    and top.corners.size == sides
    and to.value().sub(from.value()).dot(axis.value()) > 0
}

// Whether each face is the exact image of a solid's face, with the same tag and the same number.
spec fn Solid.is_image_of(self, source: Solid<Tag>, placing: Placing) -> Bool {
  opaque

  @patches.size == source.patches.size and every i, patch in @patches {
    identical(patch.tag, source.patches[i].tag)
      and patch.polygon.is_image_of(source.patches[i].polygon.value, placing)
  }
}

spec fn Solid.is_move_of(self, source: Solid<Tag>, offset: Vec3) -> Bool {
  steps = grid.snap(offset) else return false
  @is_shift_of(source, steps.value())
}

// The same, for an offset in grid steps.
spec fn Solid.is_shift_of(self, source: Solid<Tag>, offset: Triple) -> Bool {
  any placing: Placing { @is_image_of(source, placing) and placing.is_move_by(offset) }
}

spec fn Solid.is_turn_of(self, source: Solid<Tag>, point: Vec3, direction: Vec3) -> Bool {
  center = grid.snap(point) else return false
  axis = grid.snap(direction) else return false
  any placing: Placing {
    @is_image_of(source, placing) and placing.is_turn_about(center.value(), axis.value())
  }
}

spec fn Solid.is_mirror_of(self, source: Solid<Tag>, point: Vec3, direction: Vec3) -> Bool {
  center = grid.snap(point) else return false
  normal = grid.snap(direction) else return false
  any placing: Placing {
    @is_image_of(source, placing) and placing.is_mirror_in(center.value(), normal.value())
  }
}

spec fn Solid.is_scale_of(self, source: Solid<Tag>, point: Vec3, factors: Vec3) -> Bool {
  center = grid.snap(point) else return false
  steps = grid.snap(factors) else return false
  any placing: Placing {
    @is_image_of(source, placing) and placing.is_scale_by(center.value(), steps.value())
  }
}

spec fn Solid.is_row_of(self, source: Solid<Tag>, step: Vec3, count: Int) -> Bool {
  stride = grid.snap(step) else return false
  @is_copied_from(source, stride.value(), count)
}

// Whether each face is part of one of a row's copies.
spec fn Solid.is_copied_from(self, source: Solid<Tag>, stride: Triple, count: Int) -> Bool {
  every patch in @patches { source.has_copy_with(patch, stride, count) }
}

spec fn Solid.has_copy_with(self, fragment: Patch<Tag>, stride: Triple, count: Int) -> Bool {
  opaque

  any i in 0..count { @has_original_of(fragment, stride, i) }
}

// Whether a fragment has the tag of one of this solid's faces, and lies on that face once it's
// moved by some number of strides.
spec fn Solid.has_original_of(self, fragment: Patch<Tag>, stride: Triple, times: Int) -> Bool {
  opaque

  any original in @patches {
    identical(fragment.tag, original.tag)
      and fragment.polygon.lies_on(original.polygon.value, stride.scale(times))
  }
}

// Whether each face comes from one of two solids. `is_reversed` applies to those from the second.
spec fn is_traced_to<Tag: Owned + Copy>(
  patches: [Patch<Tag>],
  first: Solid<Tag>,
  second: Solid<Tag>,
  is_reversed: Bool,
) -> Bool {
  every patch in patches {
    first.is_source_of(patch, false) or second.is_source_of(patch, is_reversed)
  }
}

// Whether one of this solid's faces has the tag and the plane of a fragment, and holds all of it.
spec fn Solid.is_source_of(self, fragment: Patch<Tag>, is_reversed: Bool) -> Bool {
  any source in @patches {
    identical(fragment.tag, source.tag)
      and fragment.polygon.is_within(source.polygon.value)
      and if is_reversed {
        fragment.polygon.plane.is_reverse_of(source.polygon.plane.value)
      } else {
        identical(fragment.polygon.plane, source.polygon.plane)
      }
  }
}

// Whether some faces are the surface of an operation's result. There's one at each spot where the
// result's inside meets its outside, which looks outward, and there are none anywhere else. Where
// the first solid has a face too, the tag is that one's.
spec fn bounds_the_result<Tag: Owned + Copy>(
  patches: [Patch<Tag>],
  operation: Operation,
  first: Solid<Tag>,
  second: Solid<Tag>,
) -> Bool {
  every spot: Spot {
    if first.filling(spot) is some(own) and second.filling(spot) is some(other) {
      has_faces_for(patches, spot, own.combined(operation, other))
        and (if own.has_face_up() { has_tags_of(patches, first, spot) })
    }
  }
}

// Which sides of a spot a solid fills, as its tree tells it. It's none on an edge of a face or of a
// cell. It would also be none where the tree and the faces disagreed, and it's only tested that
// they never do.
spec fn Solid.filling(self, spot: Spot) -> Filling? {
  filling = try @shape().filling(spot)
  if has_faces_for(@patches, spot, filling) { filling } else { none }
}

spec fn Solid.shape(self) -> Shape { Shape.of(polygons_of(@patches), @extent) }

// Whether there's one face at a spot if just one side of it is filled, and otherwise no face.
spec fn has_faces_for<Tag: Owned + Copy>(
  patches: [Patch<Tag>],
  spot: Spot,
  filling: Filling,
) -> Bool {
  clip.covers(polygons_of(patches), spot, times: Int(filling.has_face_up()))
    and clip.covers(polygons_of(patches), spot.reversed(), times: Int(filling.has_face_down()))
}

// Whether each face at a spot has the tag of a solid's face there.
spec fn has_tags_of<Tag: Owned + Copy>(
  patches: [Patch<Tag>],
  solid: Solid<Tag>,
  spot: Spot,
) -> Bool {
  every patch in patches {
    if patch.polygon.meets(spot) {
      any source in solid.patches {
        source.polygon.meets(spot) and identical(source.tag, patch.tag)
      }
    }
  }
}

spec fn polygons_of<Tag: Owned + Copy>(patches: [Patch<Tag>]) -> [Frozen<Polygon>] {
  patches.map(patch => patch.polygon)
}

// The rest are the harms that must never happen. They don't mention what an operation should hold.

// How many faces a solid has at a spot that look the way that it does.
spec fn Solid.faces_at(self, spot: Spot) -> Int { clip.count_at(polygons_of(@patches), spot) }

// The same, whichever way they look.
spec fn Solid.layers_at(self, spot: Spot) -> Int { @faces_at(spot) + @faces_at(spot.reversed()) }

spec fn Solid.is_settled_at(self, spot: Spot) -> Bool { @filling(spot) is not none }

// Where faces coincide, at most one copy survives.
spec fn Solid.has_no_copies(self, first: Solid<Tag>, second: Solid<Tag>) -> Bool {
  every spot: Spot {
    if first.is_settled_at(spot) and second.is_settled_at(spot) { @layers_at(spot) <= 1 }
  }
}

// Nothing is left where two solids' faces are back to back, or else where they look the same way.
spec fn Solid.is_open_between(
  self,
  first: Solid<Tag>,
  second: Solid<Tag>,
  are_opposed: Bool,
) -> Bool {
  every spot: Spot {
    second_faces = second.faces_at(if are_opposed { spot.reversed() } else { spot })
    is_shared = first.faces_at(spot) > 0 and second_faces > 0
    if is_shared and first.is_settled_at(spot) and second.is_settled_at(spot) {
      @layers_at(spot) == 0
    }
  }
}

// Nothing is left of a solid.
spec fn Solid.has_nothing_of(self, solid: Solid<Tag>) -> Bool {
  every spot: Spot {
    if solid.is_settled_at(spot) { @layers_at(spot) == 0 }
  }
}
