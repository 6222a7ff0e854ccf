// Union, intersection and difference of closed polygon solids, with every resulting face traced to
// the face that it came from. A solid can also be moved, turned, mirrored, scaled, retagged and
// repeated in a row.
//
// Coordinates are rounded to nine decimal places as they come in. All that follows is exact, so
// there's no tolerance to choose, and no error builds up as results are combined again.

pub module

import big { Integer }
import vectors { Axis }
import ./geometry/clip
import ./geometry/extent { Extent }
import ./geometry/grid { Vector }
import ./geometry/invalid
import ./geometry/measure
import ./geometry/outline
import ./geometry/placing { Placing }
import ./geometry/plane { Point }
import ./geometry/polygon { Polygon }
import ./geometry/rim { Rim }
import ./geometry/ring { Ring }
import ./geometry/rules { Filling, Operand, Operation }
import ./geometry/seams
import ./geometry/shape { Shape }
import ./geometry/space { Spot, Triple }
import ./geometry/tree { Tree }
import ./geometry/validity

part meaning, proofs/solids

// A position or a direction, which `vectors.vec3(x, y, z)` makes.
pub type Vec3 = vectors.Vec3<F64>

// Why a solid couldn't be made or placed.
pub type Invalid = invalid.Invalid

// Where a point is: `:inside`, on the `:boundary` or `:outside`.
pub type Location = tree.Location

// A flat, convex face. Its corners run counterclockwise as seen from outside the solid.
pub data Face<Tag: Owned + Copy> { corners: List<Vec3>, tag: Tag }

// A box with its sides at right angles to the axes.
pub data Bounds { low: Vec3, high: Vec3 }

// A closed solid, whose faces each carry a tag of your own type. It may have several parts, and
// hollows inside them.
pub type Solid<Tag: Owned + Copy> {
  patches: List<Patch<Tag>>,
  extent: Extent,  // This holds the solid, and may be larger than it has to be.
}

// A face as it's stored. One that an operation leaves whole is shared with the result.
type Patch<Tag: Owned + Copy> { polygon: Frozen<Polygon>, tag: Frozen<Tag> }

// A face of a box, named for the coordinate that's the same all over it.
pub table BoxFace | axis: Axis | is_high: Bool {
  low_x           | 0          | false
  high_x          | 0          | true
  low_y           | 1          | false
  high_y          | 1          | true
  low_z           | 2          | false
  high_z          | 2          | true
}

// A face of a prism. Side i runs along the outline's edge from corner i to the next.
pub type PrismFace = base | top | side(Int)

// The solid that has no faces and holds nothing.
pub fn Solid.empty() -> Solid<Tag> {
  Solid { patches: [], extent: Extent.around([Vector(0, 0, 0)]) }
}

// Makes the box between any two opposite corners, with the same tag on each face.
pub fn box<Tag: Owned + Copy>(corner: Vec3, opposite: Vec3, tag: Tag) -> Solid<Tag> fails Invalid {
  box_tagged_by(corner, opposite, _ => tag)
}

// Like `box`, but asks for each face's tag.
pub fn box_tagged_by<Tag: Owned + Copy>(
  corner: Vec3,
  opposite: Vec3,
  tag_for: fn(BoxFace) -> Tag,
) -> Solid<Tag> fails Invalid {
  extent = Extent.around([snapped(corner), snapped(opposite)])
  if not extent.has_volume() { fail :no_volume }
  patches = BoxFace.all.map(face => {
    Patch {
      polygon: Frozen.of(extent.side(face.axis, face.is_high)),
      tag: Frozen.of(tag_for(face)),
    }
  })

  Solid { patches, extent }
}

// Makes the solid that a flat, convex outline sweeps out as it moves by `offset`, with the same tag
// on each face. The outline may run either way. A refusal calls it face 0. An offset that's in or
// nearly in its plane is refused as flat, unless rounding leaves a true sliver.
pub fn prism<Tag: Owned + Copy>(base: [Vec3], offset: Vec3, tag: Tag) -> Solid<Tag> fails Invalid {
  claim if is_good_outline(base) { succeeds or fails :no_volume | :not_finite }
  claim never fails :too_few_corners(1..) | :not_flat(1..) | :not_convex(1..)

  prism_tagged_by(base, offset, _ => tag)
}

// Like `prism`, but asks for each face's tag.
pub fn prism_tagged_by<Tag: Owned + Copy>(
  base: [Vec3],
  offset: Vec3,
  tag_for: fn(PrismFace) -> Tag,
) -> Solid<Tag> fails Invalid {
  claim if is_good_outline(base) { succeeds or fails :no_volume | :not_finite }
  claim never fails :too_few_corners(1..) | :not_flat(1..) | :not_convex(1..)

  top = base.map(corner => corner + offset)
  var faces =
    prism_outlines(base, top).map(((face, corners)) => Face { corners, tag: tag_for(face) })

  // Those faces look inward if the offset leads out of the back of the outline.
  if grid.doubled_area(base.map(corner => snapped(corner))).dot(snapped(offset)).sign() < 0 {
    for edit face in faces { face.corners.reverse() }
  }

  enclosed_by(faces, given: 1) catch reason {
    // A good outline only makes bad faces where the prism is too thin to survive their flaws.
    if reason is not :not_finite and is_good_outline(base) { fail :no_volume }
    fail reason
  }
}

fn is_good_outline(base: [Vec3]) -> Bool {
  outline.is_good(base.map(corner => snapped(corner)) catch _ { return false })
}

// Makes the prism that a `regular_polygon` sweeps out as it travels along its own axis, with the
// same tag on each face. Its ends are exactly flat and at right angles to `travel`, and pass
// through `start` and `start + travel`. So they're flush with any face in those planes, at any
// slant.
pub fn round_prism<Tag: Owned + Copy>(
  start: Vec3,
  travel: Vec3,
  radius: F64,
  sides: Size,
  tag: Tag,
) -> Solid<Tag> fails Invalid {
  claim if succeeds { result.has_round_ends(start, travel, sides) }
  claim if is_below_zero(radius) { fails :negative_radius } else { never fails :negative_radius }

  round_prism_tagged_by(start, travel, radius, sides, _ => tag)
}

// Like `round_prism`, but asks for each face's tag.
pub fn round_prism_tagged_by<Tag: Owned + Copy>(
  start: Vec3,
  travel: Vec3,
  radius: F64,
  sides: Size,
  tag_for: fn(PrismFace) -> Tag,
) -> Solid<Tag> fails Invalid {
  claim if succeeds { result.has_round_ends(start, travel, sides) }
  claim if is_below_zero(radius) { fails :negative_radius } else { never fails :negative_radius }

  refuse_if_negative(radius)

  // The sum is rounded after it's added up, as it will be if another prism starts there. It can
  // then be a step off the axis, which leans the sides by that much, but doesn't tilt the ends.
  (from, to, axis) = (snapped(start), snapped(start + travel), snapped(travel))
  if to.sub(from).dot(axis).sign() <= 0 { fail :no_volume }

  ends = Rim(axis, radius, sides)
  (base, top) = (ends.around(from), ends.around(to))
  extent = Extent.around(base + top).divided_by(ends.weight)
  if not extent.is_finite() { fail :not_finite }

  patches = prism_outlines(base, top).map(((face, corners)) => {
    Patch { polygon: Frozen.of(Polygon(corners, ends.weight)), tag: Frozen.of(tag_for(face)) }
  })

  proof ends_are_level(
    patches[0].polygon.value,
    patches[1].polygon.value,
    base,
    top,
    ends.weight.value(),
    from.value(),
    to.value(),
    axis.value(),
  )
  Solid { patches, extent }
}

// The faces look outward if the base runs counterclockwise as seen from the top.
fn prism_outlines<T: Owned + Copy>(base: [T], top: [T]) -> List<(PrismFace, List<T>)> {
  claim result.size == base.size + 2
  claim identical(result[0].1, base.reversed()) and identical(result[1].1[..], top)

  var outlines: List<(PrismFace, List<T>)> = [(:base, base.reversed()), (:top, copy top)]
  for i in 0..base.size {
    next = (i + 1) % base.size
    outlines.push((:side(i), [base[i], base[next], top[next], top[i]]))
  }

  outlines
}

// Returns the corners of a regular polygon at right angles to `axis`. They're on the circle of that
// radius, and run counterclockwise as seen from the tip of the axis. Corner i is within a few
// billionths of where side i starts, on the `round_prism` with the same numbers. To sweep it along
// that axis, use `round_prism`, since `prism` rounds each corner by itself, which bends a slanted
// end.
pub fn regular_polygon(center: Vec3, axis: Vec3, radius: F64, sides: Size) -> List<Vec3>
    fails Invalid {
  claim if is_below_zero(radius) { fails :negative_radius } else { never fails :negative_radius }

  refuse_if_negative(radius)
  if not (center.is_finite() and axis.is_finite() and radius.is_finite()) { fail :not_finite }
  rim.float_spokes(axis, radius, sides).map(spoke => center + spoke)
}

// A negative radius would only give the outline half a turn, which hides the caller's mistake.
fn refuse_if_negative(radius: F64) fails Invalid {
  claim if is_below_zero(radius) { fails :negative_radius } else { succeeds }

  if grid.to_steps(radius) is some(steps) and steps.sign() < 0 { fail :negative_radius }
}

// Makes a solid from a closed set of faces. An edge may be met by several shorter ones. A face that
// rounding has left slightly bent becomes triangles, which all have its tag.
pub fn from_faces<Tag: Owned + Copy>(faces: [Face<Tag>]) -> Solid<Tag> fails Invalid {
  enclosed_by(faces, given: faces.size)
}

// The caller gave only the first few faces. The rest were made from those, so no refusal names
// them.
fn enclosed_by<Tag: Owned + Copy>(faces: [Face<Tag>], given: Size) -> Solid<Tag> fails Invalid {
  claim if given == 1 {
    never fails :too_few_corners(1..) | :not_flat(1..) | :not_convex(1..)
  }

  if faces.is_empty() { return Solid.empty() }

  outlines = faces.map(face => face.corners.map(corner => snapped(corner)))
  var patches = List<Patch<Tag>>()
  for i, corners in outlines {
    tag = Frozen.of(faces[i].tag)
    polygons = if i < given {
      outline.polygons(corners, face: i)
    } else {
      // Its flaws aren't measured, since rounding again can take one a step past the tolerance.
      outline.divided(Ring(corners)) else fail :no_volume
    }

    for polygon in take polygons { patches.push(Patch { polygon: Frozen.of(polygon), tag }) }
  }

  if validity.open_corner(outlines) is some(corner) {
    fail :not_closed(Point.on_grid(corner).near())
  }

  solid = Solid { patches, extent: Extent.around(outlines.join([])) }
  volume = solid.volume()
  if volume > 0.0 and validity.is_surface(solid.polygons(), solid.extent) { return solid }

  // The volume alone doesn't say what's wrong, since a reversed shell's counts against the others'.
  if volume == 0.0 and validity.are_sheets(outlines) { fail :no_volume }
  if volume < 0.0 and solid.is_surface_when_reversed() { fail :inside_out }
  fail :self_intersecting
}

fn Solid.is_surface_when_reversed(self) -> Bool {
  validity.is_surface(@patches.map(patch => Frozen.of(patch.polygon.flipped())), @extent)
}

fn snapped(position: Vec3) -> Vector fails Invalid { grid.snap(position) else fail :not_finite }

// Returns all that's in either solid. Where their faces coincide, this one's tag is kept.
pub fn Solid.union(self, other: Solid<Tag>) -> Solid<Tag> {
  claim is_traced_to(result.patches, self, other, is_reversed: false)
  claim bounds_the_result(result.patches, :union, self, other)
  claim result.has_no_copies(self, other)

  // Solids that are glued face to face keep no wall.
  claim result.is_open_between(self, other, are_opposed: true)

  Solid { patches: @combine(:union, other), extent: @extent.joined(other.extent) }
}

// Returns what's in both solids. Where their faces coincide, this one's tag is kept.
pub fn Solid.intersection(self, other: Solid<Tag>) -> Solid<Tag> {
  claim is_traced_to(result.patches, self, other, is_reversed: false)
  claim bounds_the_result(result.patches, :intersection, self, other)
  claim result.has_no_copies(self, other)

  Solid { patches: @combine(:intersection, other), extent: copy @extent }
}

// Returns what's in this solid and not in the other. The faces that the cut exposes have the
// other's tags.
pub fn Solid.difference(self, other: Solid<Tag>) -> Solid<Tag> {
  claim is_traced_to(result.patches, self, other, is_reversed: true)
  claim bounds_the_result(result.patches, :difference, self, other)
  claim result.has_no_copies(self, other)

  // A cut that's flush with a face leaves no skin, and a solid minus itself has no faces.
  claim result.is_open_between(self, other, are_opposed: false)
  claim if identical(self, other) { result.has_nothing_of(self) }

  Solid { patches: @combine(:difference, other), extent: copy @extent }
}

fn Solid.combine(self, operation: Operation, other: Solid<Tag>) -> List<Patch<Tag>> {
  claim is_traced_to(result, self, other, is_reversed: operation == :difference)
  claim bounds_the_result(result, operation, self, other)

  firsts = @survivors(operation, :first, other)
  seconds = other.survivors(operation, :second, self)
  proof survivors_bound_the_result(firsts, seconds, operation, self, other)
  firsts + seconds
}

// Returns the fragments of this solid's faces that an operation keeps.
fn Solid.survivors(
  self,
  operation: Operation,
  operand: Operand,
  other: Solid<Tag>,
) -> List<Patch<Tag>> {
  claim every survivor in result { @is_source_of(survivor, rules.flips(operation, operand)) }
  claim follows_the_rules(@patches, result, operation, operand, other.shape())

  is_reversed = rules.flips(operation, operand)
  var partition = other.partition(), survivors = List<Patch<Tag>>()
  for i, patch in @patches {
    invariant partition.whole() == other.shape()
    invariant follows_the_rules(@patches[..i], survivors, operation, operand, other.shape())

    kept = clip.fragments(edit partition, patch.polygon, contact => {
      rules.keeps(operation, operand, contact)
    })

    spec before = survivors
    for fragment in kept {
      polygon = if is_reversed { Frozen.of(fragment.flipped()) } else { fragment }
      survivors.push(Patch { polygon, tag: patch.tag })
    }

    proof one_more_face(self, i, kept, before, survivors, operation, operand, other.shape())
  }

  survivors
}

// Returns this solid, moved by an offset.
pub fn Solid.moved(self, offset: Vec3) -> Solid<Tag> fails Invalid {
  claim if succeeds { result.is_move_of(self, offset) }

  @placed(Placing.move(snapped(offset)))
}

// Returns this solid, turned about the axis that runs through a point in some direction. A positive
// angle is counterclockwise as seen from the direction's tip. The angle may be off by a trillionth
// of a degree, but no length changes and the axis stays put.
pub fn Solid.turned(self, point: Vec3, direction: Vec3, degrees: F64) -> Solid<Tag> fails Invalid {
  claim if succeeds { result.is_turn_of(self, point, direction) }

  (center, axis) = (snapped(point), snapped(direction))
  angle = grid.to_steps(degrees) else fail :not_finite
  if axis.is_zero() { fail :no_direction }
  @placed(Placing.turn(center, axis, angle))
}

// Returns this solid's image in the plane through a point that's at right angles to a direction.
pub fn Solid.mirrored(self, point: Vec3, direction: Vec3) -> Solid<Tag> fails Invalid {
  claim if succeeds { result.is_mirror_of(self, point, direction) }

  (center, normal) = (snapped(point), snapped(direction))
  if normal.is_zero() { fail :no_direction }
  @placed(Placing.mirror(center, normal))
}

// Returns this solid, stretched away from a point by a factor for each of x, y and z. They have to
// be positive, so use `mirrored` to reverse it.
pub fn Solid.scaled(self, point: Vec3, factors: Vec3) -> Solid<Tag> fails Invalid {
  claim if succeeds { result.is_scale_of(self, point, factors) }

  (center, steps) = (snapped(point), snapped(factors))
  if steps.x.negative or steps.y.negative or steps.z.negative { fail :negative_factor }
  if not steps.is_positive() { fail :no_volume }
  @placed(Placing.scale(center, steps))
}

fn Solid.placed(self, placing: Placing) -> Solid<Tag> fails Invalid {
  claim if succeeds { result.is_image_of(self, placing) }

  if @is_empty() { return Solid.empty() }

  patches = @patches.map(patch => {
    Patch { polygon: Frozen.of(patch.polygon.placed(placing)), tag: patch.tag }
  })

  // The old extent's image would be looser after each turn, so the corners are gone through.
  polygons = patches.map(patch => patch.polygon)
  extent = Extent.holding(polygons)

  // An extent can reach a part of a step further than any corner, so it only rules this out.
  if not extent.is_finite() and not polygons.all(polygon => has_finite_corners(polygon.value)) {
    fail :not_finite
  }

  Solid { patches, extent }
}

fn has_finite_corners(polygon: Polygon) -> Bool {
  polygon.corners.all(corner => corner.point.near().is_finite())
}

// Returns a row of copies of this solid, in which copy i is moved by i times the step. It's their
// union, and lists the faces of each copy in turn. So copies that overlap or are glued lose what's
// buried, and where their faces coincide, the earliest one's tag is kept.
pub fn Solid.repeated(self, step: Vec3, count: Size) -> Solid<Tag> fails Invalid {
  claim if succeeds {
    grid.snap(step) is some(steps) and result.is_copied_from(self, steps.value(), count)
  }

  claim succeeds or fails :not_finite
  claim if succeeds and count == 1 { identical(result.patches, @patches) }

  stride = snapped(step)
  if count == 0 or @is_empty() { return Solid.empty() }

  // If any copy is too far out, the last one is. Making the rest first could fill memory.
  _ = @stepped(stride, count - 1)
  @row(stride, count)
}

// A union goes through all of the faces so far, so the row is doubled, and not grown copy by copy.
fn Solid.row(self, stride: Vector, count: Size) -> Solid<Tag> fails Invalid {
  require count > 0
  decreases count
  claim if succeeds {
    result.is_copied_from(self, stride.value(), count)
  } else {
    fails :not_finite
  }

  claim if count == 1 { succeeds and identical(result, self) }

  proof is_its_own_copy(self, stride.value())
  if count == 1 { return copy self }

  half = count / 2
  near = @row(stride, half)
  far = near.stepped(stride, half)
  doubled = near.union(far)
  proof rows_join(doubled, near, far, near, self, stride.value(), half, half)
  if count % 2 == 0 { return doubled }

  last = @stepped(stride, count - 1)
  whole = doubled.union(last)
  proof rows_join(whole, doubled, last, self, self, stride.value(), count - 1, 1)
  whole
}

fn Solid.stepped(self, stride: Vector, times: Size) -> Solid<Tag> fails Invalid {
  claim if succeeds { result.is_shift_of(self, stride.value().scale(times)) }

  @placed(Placing.move(stride.scale(Integer.from_int(times))))
}

// Returns this solid with a new tag on each face, which a rule gives from the old one.
pub fn Solid.retagged<Tag: Owned + Copy, New: Owned + Copy>(
  self,
  tag_for: fn(Tag) -> New,
) -> Solid<New> {
  claim identical(polygons_of(result.patches), polygons_of(@patches)), result.extent == @extent
  claim every i, patch in result.patches {
    identical(patch.tag.value, tag_for(@patches[i].tag.value))
  }

  patches = @patches.map(patch => {
    Patch { polygon: patch.polygon, tag: Frozen.of(tag_for(patch.tag.value)) }
  })

  Solid { patches, extent: copy @extent }
}

// Returns the faces, with each corner rounded to the nearest float. They're watertight: a face has
// a corner wherever a neighbor along its edge does, so three of its corners may be in line.
pub fn Solid.faces(self) -> List<Face<Tag>> {
  var faces = List<Face<Tag>>()
  for i, corners in take seams.stitched_outlines(@polygons()) {
    faces.push(Face { corners, tag: @patches[i].tag.value })
  }

  faces
}

pub fn Solid.face_count(self) -> Size { @patches.size }

pub fn Solid.is_empty(self) -> Bool { @patches.is_empty() }

pub fn Solid.volume(self) -> F64 { measure.volume(@polygons()) }

// The area of the whole surface.
pub fn Solid.area(self) -> F64 { @area_where(_ => true) }

// The area of the faces whose tags pass a test.
pub fn Solid.area_where(self, is_wanted: fn(Tag) -> Bool) -> F64 {
  wanted = @patches.filter(patch => is_wanted(patch.tag.value))
  measure.area(wanted.map(patch => patch.polygon), @extent)
}

// Returns the smallest box that holds the solid, or none if it's empty.
pub fn Solid.bounds(self) -> Bounds? {
  start = (try @patches.first()).polygon.corners[0].point.near()
  var low = start, high = start
  for patch in @patches {
    for corner in patch.polygon.corners {
      near = corner.point.near()
      (low, high) = (low.min(near), high.max(near))
    }
  }

  Bounds { low, high }
}

// Whether a point is inside the solid or on its surface.
pub fn Solid.contains(self, point: Vec3) -> Bool { @locate(point) != :outside }

// The point is rounded to nine decimal places, as corners are. One that isn't finite is outside.
// Each call goes through all of the faces, so give many points to `locate_all`.
pub fn Solid.locate(self, point: Vec3) -> Location { @locate_all([point])[0] }

// Locates each point, and sorts the solid's faces only once for all of them.
pub fn Solid.locate_all(self, points: [Vec3]) -> List<Location> {
  var partition = @partition()
  points.map(point => {
    position = grid.snap(point) else return :outside
    partition.locate(Point.on_grid(position))
  })
}

fn Solid.partition(self) -> Tree {
  claim result.whole() == @shape()

  Tree(@polygons(), @extent)
}

fn Solid.polygons(self) -> List<Frozen<Polygon>> { @patches.map(patch => patch.polygon) }
