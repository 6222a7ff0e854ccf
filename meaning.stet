// What the claims on a union, an intersection and a difference mean.

part of solids

// Whether each face comes from one of two solids. `is_reversed` applies to those from the second.
spec fn is_traced_to<Tag: Owned + Copy>(
  patches: [Patch<Tag>],
  first: Solid<Tag>,
  second: Solid<Tag>,
  is_reversed: Bool,
) -> Bool {
  every patch in patches {
    first.is_source_of(patch, false) or second.is_source_of(patch, is_reversed)
  }
}

// Whether one of this solid's faces has the tag and the plane of a fragment, and holds all of it.
spec fn Solid.is_source_of(self, fragment: Patch<Tag>, is_reversed: Bool) -> Bool {
  any source in @patches {
    identical(fragment.tag, source.tag)
      and fragment.polygon.is_within(source.polygon.value)
      and if is_reversed {
        fragment.polygon.plane.is_reverse_of(source.polygon.plane.value)
      } else {
        identical(fragment.polygon.plane, source.polygon.plane)
      }
  }
}

// Whether some faces are the surface of an operation's result. There's one at each spot where the
// result's inside meets its outside, which looks outward, and there are none anywhere else. Where
// the first solid has a face too, the tag is that one's.
spec fn bounds_the_result<Tag: Owned + Copy>(
  patches: [Patch<Tag>],
  operation: Operation,
  first: Solid<Tag>,
  second: Solid<Tag>,
) -> Bool {
  every spot: Spot {
    if first.filling(spot) is some(own) and second.filling(spot) is some(other) {
      has_faces_for(patches, spot, own.combined(operation, other))
        and (if own.has_face_up() { has_tags_of(patches, first, spot) })
    }
  }
}

// Which sides of a spot a solid fills, as its tree tells it. It's none on an edge of a face or of a
// cell. It would also be none where the tree and the faces disagreed, and it's only tested that
// they never do.
spec fn Solid.filling(self, spot: Spot) -> Filling? {
  filling = try @shape().filling(spot)
  if has_faces_for(@patches, spot, filling) { filling } else { none }
}

spec fn Solid.shape(self) -> Shape { Shape.of(polygons_of(@patches), @extent) }

// Whether there's one face at a spot if just one side of it is filled, and otherwise no face.
spec fn has_faces_for<Tag: Owned + Copy>(
  patches: [Patch<Tag>],
  spot: Spot,
  filling: Filling,
) -> Bool {
  clip.covers(polygons_of(patches), spot, times: Int(filling.has_face_up()))
    and clip.covers(polygons_of(patches), spot.reversed(), times: Int(filling.has_face_down()))
}

// Whether each face at a spot has the tag of a solid's face there.
spec fn has_tags_of<Tag: Owned + Copy>(
  patches: [Patch<Tag>],
  solid: Solid<Tag>,
  spot: Spot,
) -> Bool {
  every patch in patches {
    if patch.polygon.meets(spot) {
      any source in solid.patches {
        source.polygon.meets(spot) and identical(source.tag, patch.tag)
      }
    }
  }
}

spec fn polygons_of<Tag: Owned + Copy>(patches: [Patch<Tag>]) -> [Frozen<Polygon>] {
  patches.map(patch => patch.polygon)
}
