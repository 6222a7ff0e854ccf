// Union, intersection and difference of closed polygon solids, with every resulting face traced to
// the face that it came from. This file combines solids and measures them. making.stet makes them,
// and copying.stet moves, turns, mirrors, scales, repeats and retags them.
//
// Coordinates are rounded to nine decimal places as they come in. All that follows is exact, so
// there's no tolerance to choose, and no error builds up as results are combined again.

pub module

import big { Integer }
import vectors { Axis }
import ./geometry/clip
import ./geometry/extent { Extent }
import ./geometry/grid { Vector }
import ./geometry/invalid
import ./geometry/measure
import ./geometry/outline
import ./geometry/placing { Placing }
import ./geometry/plane { Point }
import ./geometry/polygon { Polygon }
import ./geometry/radius { Radius, is_below_zero }
import ./geometry/regular
import ./geometry/rim { Rim }
import ./geometry/ring { Ring }
import ./geometry/rules { Filling, Operand, Operation }
import ./geometry/seams
import ./geometry/shape { Shape }
import ./geometry/space { Spot, Triple }
import ./geometry/tree { Tree }
import ./geometry/validity

part making, copying, meaning, proofs/solids

// A position or a direction, which `vectors.vec3(x, y, z)` makes.
pub type Vec3 = vectors.Vec3<F64>

// Why a solid couldn't be made or placed.
pub type Invalid = invalid.Invalid

// Where a point is: `:inside`, on the `:boundary` or `:outside`.
pub type Location = tree.Location

// A flat, convex face. Its corners run counterclockwise as seen from outside the solid.
pub data Face<Tag: Owned + Copy> { corners: List<Vec3>, tag: Tag }

// A box with its sides at right angles to the axes.
pub data Bounds { low: Vec3, high: Vec3 }

// A closed solid, whose faces each carry a tag of your own type. It may have several parts, and
// hollows inside them.
pub type Solid<Tag: Owned + Copy> {
  patches: List<Patch<Tag>>,
  extent: Extent,  // This holds the solid, and may be larger than it has to be.
}

// A face as it's stored. One that an operation leaves whole is shared with the result.
type Patch<Tag: Owned + Copy> { polygon: Frozen<Polygon>, tag: Frozen<Tag> }

// The solid that has no faces and holds nothing.
pub fn Solid.empty() -> Solid<Tag> {
  Solid { patches: [], extent: Extent.around([Vector(0, 0, 0)]) }
}

// Returns all that's in either solid. Where their faces coincide, this one's tag is kept.
pub fn Solid.union(self, other: Solid<Tag>) -> Solid<Tag> {
  claim is_traced_to(result.patches, self, other, is_reversed: false)
  claim bounds_the_result(result.patches, :union, self, other)
  claim result.has_no_copies(self, other)

  // Solids that are glued face to face keep no wall.
  claim result.is_open_between(self, other, are_opposed: true)

  Solid { patches: @combine(:union, other), extent: @extent.joined(other.extent) }
}

// Returns what's in both solids. Where their faces coincide, this one's tag is kept.
pub fn Solid.intersection(self, other: Solid<Tag>) -> Solid<Tag> {
  claim is_traced_to(result.patches, self, other, is_reversed: false)
  claim bounds_the_result(result.patches, :intersection, self, other)
  claim result.has_no_copies(self, other)

  Solid { patches: @combine(:intersection, other), extent: copy @extent }
}

// Returns what's in this solid and not in the other. The faces that the cut exposes have the
// other's tags.
pub fn Solid.difference(self, other: Solid<Tag>) -> Solid<Tag> {
  claim is_traced_to(result.patches, self, other, is_reversed: true)
  claim bounds_the_result(result.patches, :difference, self, other)
  claim result.has_no_copies(self, other)

  // A cut that's flush with a face leaves no skin, and a solid minus itself has no faces.
  claim result.is_open_between(self, other, are_opposed: false)
  claim if identical(self, other) { result.has_nothing_of(self) }

  Solid { patches: @combine(:difference, other), extent: copy @extent }
}

fn Solid.combine(self, operation: Operation, other: Solid<Tag>) -> List<Patch<Tag>> {
  claim is_traced_to(result, self, other, is_reversed: operation == :difference)
  claim bounds_the_result(result, operation, self, other)

  firsts = @survivors(operation, :first, other)
  seconds = other.survivors(operation, :second, self)
  proof survivors_bound_the_result(firsts, seconds, operation, self, other)
  firsts + seconds
}

// Returns the fragments of this solid's faces that an operation keeps.
fn Solid.survivors(
  self,
  operation: Operation,
  operand: Operand,
  other: Solid<Tag>,
) -> List<Patch<Tag>> {
  claim every survivor in result { @is_source_of(survivor, rules.flips(operation, operand)) }
  claim follows_the_rules(@patches, result, operation, operand, other.shape())

  is_reversed = rules.flips(operation, operand)
  var partition = other.partition(), survivors = List<Patch<Tag>>()
  for i, patch in @patches {
    invariant partition.whole() == other.shape()
    invariant follows_the_rules(@patches[..i], survivors, operation, operand, other.shape())

    kept = clip.fragments(edit partition, patch.polygon, contact => {
      rules.keeps(operation, operand, contact)
    })

    spec before = survivors
    for fragment in kept {
      polygon = if is_reversed { Frozen.of(fragment.flipped()) } else { fragment }
      survivors.push(Patch { polygon, tag: patch.tag })
    }

    proof one_more_face(self, i, kept, before, survivors, operation, operand, other.shape())
  }

  survivors
}

// Returns the faces, with each corner rounded to the nearest float. They're watertight: a face has
// a corner wherever a neighbor along its edge does, so three of its corners may be in line.
pub fn Solid.faces(self) -> List<Face<Tag>> {
  var faces = List<Face<Tag>>()
  for i, corners in take seams.stitched_outlines(@polygons()) {
    faces.push(Face { corners, tag: @patches[i].tag.value })
  }

  faces
}

pub fn Solid.face_count(self) -> Size { @patches.size }

pub fn Solid.is_empty(self) -> Bool { @patches.is_empty() }

pub fn Solid.volume(self) -> F64 { measure.volume(@polygons()) }

// The area of the whole surface.
pub fn Solid.area(self) -> F64 { @area_where(_ => true) }

// The area of the faces whose tags pass a test.
pub fn Solid.area_where(self, is_wanted: fn(Tag) -> Bool) -> F64 {
  wanted = @patches.filter(patch => is_wanted(patch.tag.value))
  measure.area(wanted.map(patch => patch.polygon), @extent)
}

// Returns the smallest box that holds the solid, or none if it's empty.
pub fn Solid.bounds(self) -> Bounds? {
  start = (try @patches.first()).polygon.corners[0].point.near()
  var low = start, high = start
  for patch in @patches {
    for corner in patch.polygon.corners {
      near = corner.point.near()
      (low, high) = (low.min(near), high.max(near))
    }
  }

  Bounds { low, high }
}

// Whether a point is inside the solid or on its surface.
pub fn Solid.contains(self, point: Vec3) -> Bool { @locate(point) != :outside }

// The point is rounded to nine decimal places, as corners are. One that isn't finite is outside.
// Each call goes through all of the faces, so give many points to `locate_all`.
pub fn Solid.locate(self, point: Vec3) -> Location { @locate_all([point])[0] }

// Locates each point, and sorts the solid's faces only once for all of them.
pub fn Solid.locate_all(self, points: [Vec3]) -> List<Location> {
  var partition = @partition()
  points.map(point => {
    position = grid.snap(point) else return :outside
    partition.locate(Point.on_grid(position))
  })
}

fn Solid.partition(self) -> Tree {
  claim result.whole() == @shape()

  Tree(@polygons(), @extent)
}

fn Solid.polygons(self) -> List<Frozen<Polygon>> { @patches.map(patch => patch.polygon) }

fn snapped(position: Vec3) -> Vector fails Invalid { grid.snap(position) else fail :not_finite }
