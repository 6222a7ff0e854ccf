// Making a solid: boxes, prisms, round prisms and a caller's own faces.

part of solids

// A face of a box, named for the coordinate that's the same all over it.
pub table BoxFace | axis: Axis | is_high: Bool {
  low_x           | 0          | false
  high_x          | 0          | true
  low_y           | 1          | false
  high_y          | 1          | true
  low_z           | 2          | false
  high_z          | 2          | true
}

// A face of a prism. Side i runs along the outline's edge from corner i to the next.
pub type PrismFace = base | top | side(Int)

// Makes the box between any two opposite corners, with the same tag on each face.
pub fn box<Tag: Owned + Copy>(corner: Vec3, opposite: Vec3, tag: Tag) -> Solid<Tag> fails Invalid {
  box_tagged_by(corner, opposite, _ => tag)
}

// Like `box`, but asks for each face's tag.
pub fn box_tagged_by<Tag: Owned + Copy>(
  corner: Vec3,
  opposite: Vec3,
  tag_for: fn(BoxFace) -> Tag,
) -> Solid<Tag> fails Invalid {
  extent = Extent.around([snapped(corner), snapped(opposite)])
  if not extent.has_volume() { fail :no_volume }
  patches = BoxFace.all.map(face => {
    Patch {
      polygon: Frozen.of(extent.side(face.axis, face.is_high)),
      tag: Frozen.of(tag_for(face)),
    }
  })

  Solid { patches, extent }
}

// Makes the solid that a flat, convex outline sweeps out as it moves by `offset`, with the same tag
// on each face. The outline may run either way. A refusal calls it face 0. An offset that's in or
// nearly in its plane is refused as flat, unless rounding leaves a true sliver.
pub fn prism<Tag: Owned + Copy>(base: [Vec3], offset: Vec3, tag: Tag) -> Solid<Tag> fails Invalid {
  claim if is_good_outline(base) { succeeds or fails :no_volume | :not_finite }
  claim never fails :too_few_corners(1..) | :not_flat(1..) | :not_convex(1..)

  prism_tagged_by(base, offset, _ => tag)
}

// Like `prism`, but asks for each face's tag.
pub fn prism_tagged_by<Tag: Owned + Copy>(
  base: [Vec3],
  offset: Vec3,
  tag_for: fn(PrismFace) -> Tag,
) -> Solid<Tag> fails Invalid {
  claim if is_good_outline(base) { succeeds or fails :no_volume | :not_finite }
  claim never fails :too_few_corners(1..) | :not_flat(1..) | :not_convex(1..)

  top = base.map(corner => corner + offset)
  var faces =
    prism_outlines(base, top).map(((face, corners)) => Face { corners, tag: tag_for(face) })

  // Those faces look inward if the offset leads out of the back of the outline.
  if grid.doubled_area(base.map(corner => snapped(corner))).dot(snapped(offset)).sign() < 0 {
    for edit face in faces { face.corners.reverse() }
  }

  outlines = snapped_outlines(faces)
  enclosed_by(outlines, prism_patches(outlines, faces)) catch reason {
    // The caller only gave face 0. If another is at fault, or that one is good, then the prism is
    // too thin to survive the flaws that rounding left.
    if reason is :not_convex(1..) or is_good_outline(base) { fail :no_volume }
    fail reason
  }
}

// Only the base's flaws are measured. The other faces are made from it, and rounding them again can
// take a flaw just past what's allowed.
fn prism_patches<Tag: Owned + Copy>(
  outlines: [List<Vector>],
  faces: [Face<Tag>],
) -> List<Patch<Tag>> fails Invalid {
  claim never fails :too_few_corners(1..) | :not_flat(1..)

  var patches = List<Patch<Tag>>()
  add_patches(edit patches, outline.polygons(outlines[0], face: 0), faces[0].tag)
  for i in 1..faces.size {
    polygons = outline.divided(Ring(outlines[i])) else fail :not_convex(i)
    add_patches(edit patches, polygons, faces[i].tag)
  }

  patches
}

fn is_good_outline(base: [Vec3]) -> Bool {
  outline.is_good(base.map(corner => snapped(corner)) catch _ { return false })
}

// Makes the prism that a `regular_polygon` sweeps out as it travels along its own axis, with the
// same tag on each face. Its ends are exactly flat and at right angles to `travel`, and pass
// through `start` and `start + travel`. So they're flush with any face in those planes, at any
// slant.
pub fn round_prism<Tag: Owned + Copy>(
  start: Vec3,
  travel: Vec3,
  radius: F64,
  sides: Size,
  tag: Tag,
) -> Solid<Tag> fails Invalid {
  claim if succeeds { result.has_round_ends(start, travel, sides) }
  claim if is_below_zero(radius) { fails :negative_radius } else { never fails :negative_radius }

  round_prism_tagged_by(start, travel, radius, sides, _ => tag)
}

// Like `round_prism`, but asks for each face's tag.
pub fn round_prism_tagged_by<Tag: Owned + Copy>(
  start: Vec3,
  travel: Vec3,
  radius: F64,
  sides: Size,
  tag_for: fn(PrismFace) -> Tag,
) -> Solid<Tag> fails Invalid {
  claim if succeeds { result.has_round_ends(start, travel, sides) }
  claim if is_below_zero(radius) { fails :negative_radius } else { never fails :negative_radius }

  rim_radius = Radius(radius)  // A negative one is refused before anything else.

  // The sum is rounded after it's added up, as it will be if another prism starts there. It can
  // then be a step off the axis, which leans the sides by that much, but doesn't tilt the ends.
  (from, to, axis) = (snapped(start), snapped(start + travel), snapped(travel))
  if to.sub(from).dot(axis).sign() <= 0 { fail :no_volume }

  ends = Rim(axis, rim_radius, sides)
  (base, top) = (ends.around(from), ends.around(to))
  extent = Extent.around(base + top).divided_by(ends.weight)
  if not extent.is_finite() { fail :not_finite }

  patches = prism_outlines(base, top).map(((face, corners)) => {
    Patch { polygon: Frozen.of(Polygon(corners, ends.weight)), tag: Frozen.of(tag_for(face)) }
  })

  proof ends_are_level(
    patches[0].polygon.value,
    patches[1].polygon.value,
    base,
    top,
    ends.weight.value(),
    from.value(),
    to.value(),
    axis.value(),
  )
  Solid { patches, extent }
}

// The faces look outward if the base runs counterclockwise as seen from the top.
fn prism_outlines<T: Owned + Copy>(base: [T], top: [T]) -> List<(PrismFace, List<T>)> {
  claim result.size == base.size + 2
  claim identical(result[0].1, base.reversed()) and identical(result[1].1[..], top)

  var outlines: List<(PrismFace, List<T>)> = [(:base, base.reversed()), (:top, copy top)]
  for i in 0..base.size {
    next = (i + 1) % base.size
    outlines.push((:side(i), [base[i], base[next], top[next], top[i]]))
  }

  outlines
}

// Returns the corners of a regular polygon at right angles to `axis`. They're on the circle of that
// radius, and run counterclockwise as seen from the tip of the axis. Corner i is within a few
// billionths of where side i starts, on the `round_prism` with the same numbers. To sweep it along
// that axis, use `round_prism`, since `prism` rounds each corner by itself, which bends a slanted
// end.
pub fn regular_polygon(center: Vec3, axis: Vec3, radius: F64, sides: Size) -> List<Vec3>
    fails Invalid {
  claim if is_below_zero(radius) { fails :negative_radius } else { never fails :negative_radius }

  length = Radius(radius).for_polygon()
  if not (center.is_finite() and axis.is_finite()) { fail :not_finite }
  regular.spokes(regular.rounded_direction(axis), length, sides).map(spoke => center + spoke)
}

// Makes a solid from a closed set of faces. An edge may be met by several shorter ones. A face that
// rounding has left slightly bent becomes triangles, which all have its tag.
pub fn from_faces<Tag: Owned + Copy>(faces: [Face<Tag>]) -> Solid<Tag> fails Invalid {
  if faces.is_empty() { return Solid.empty() }

  outlines = snapped_outlines(faces)
  var patches = List<Patch<Tag>>()
  for i, corners in outlines {
    add_patches(edit patches, outline.polygons(corners, face: i), faces[i].tag)
  }

  enclosed_by(outlines, patches)
}

fn snapped_outlines<Tag: Owned + Copy>(faces: [Face<Tag>]) -> List<List<Vector>> fails Invalid {
  claim succeeds or fails :not_finite

  faces.map(face => face.corners.map(corner => snapped(corner)))
}

// Adds the polygons that one face became, which share its tag.
fn add_patches<Tag: Owned + Copy>(
  edit patches: List<Patch<Tag>>,
  take polygons: List<Polygon>,
  tag: Tag,
) {
  shared_tag = Frozen.of(tag)
  for polygon in take polygons {
    patches.push(Patch { polygon: Frozen.of(polygon), tag: shared_tag })
  }
}

// Returns the solid that some outlines enclose, given the patches that they were divided into.
fn enclosed_by<Tag: Owned + Copy>(
  outlines: [List<Vector>],
  take patches: List<Patch<Tag>>,
) -> Solid<Tag> fails Invalid {
  claim never fails :too_few_corners(_) | :not_flat(_) | :not_convex(_)

  validity.check_closed(outlines)
  solid = Solid { patches, extent: Extent.around(outlines.join([])) }
  validity.check_surface(outlines, solid.polygons(), solid.extent)
  solid
}
