// Divides a long face into slices, each of which is a fan of triangles around its own middle.
//
// From the middle of the whole face, a short edge that's far along it is seen almost end on. A
// little rounding can then hide that edge, or stand its triangle up out of the face, where a
// prism's sides would cross it. From the middle of a short slice, the edge is seen from the side.

import big { Integer }
import ./cover { Cover }
import ./extent { Extent }
import ./grid { Vector }
import ./plane { Fraction }
import ./ring { Ring }

// More triangles are only worth having if they take the slope below this share of what it was.
const worthwhile_share = 0.8

// A slice has to be over this many grid steps long, or rounding could give it any shape.
const least_steps = 8

// A point's position along the face is its dot product with `along`.
type Slicer { normal: Vector, along: Vector }

// The part of a face from one position to another.
data Slice { corners: List<SliceCorner>, low: Integer, high: Integer }

// A cut's corners are exactly on the face's edges, so its neighbors still meet it.
data SliceCorner { point: Fraction, position: Integer }

// A slice that's been cut in two. Each part starts at one end of the cut, and finishes at the
// other.
data Cut {
  near: Slice,
  far: Slice,
  has_inner_corner: Bool,  // Whether the slice had a corner that wasn't at either of its ends.
}

// Returns none if no slices will do, as when the ring crosses itself.
pub fn cover_of(ring: Ring) -> Cover? {
  slicer = Slicer(ring)
  slicer.cover(slicer.whole(ring))
}

// Returns none unless slices lie flatter than a fan of the whole ring, by enough to be worth
// having.
pub fn flatter_than(fan: Cover, ring: Ring) -> Cover? {
  slicer = Slicer(ring)
  slicer.flatter_than(fan, try slicer.cut_midway(slicer.whole(ring)))
}

fn Slicer.new(ring: Ring) -> Slicer {
  Slicer { normal: ring.normal, along: lengthwise(ring.corners, ring.normal) }
}

// Returns the normal of cuts that run about straight across an outline. It's the same wherever that
// starts and whichever way it runs.
fn lengthwise(outline: [Vector], normal: Vector) -> Vector {
  extent = Extent.around(outline)
  longest = extent.high.sub(extent.low).dominant_axis()
  var end_to_end = Vector(0, 0, 0)
  for i, start in outline {
    edge = outline[(i + 1) % outline.size].sub(start)
    end_to_end = end_to_end.add(edge.map(part => part.mul_int(edge.component(longest).sign())))
  }

  exact = normal.cross(end_to_end).cross(normal)
  if exact.is_zero() { return exact }

  // Sixteenths are near enough, and keep the cuts' numbers short.
  forward = exact.simplest_direction()
  forward.map(part => grid.quotient(part.mul_int(16), forward.reach()))
}

// Returns all of a ring as one slice.
fn Slicer.whole(self, ring: Ring) -> Slice {
  corners = ring.corners.map(corner => {
    SliceCorner { point: Fraction.on_grid(corner), position: @along.dot(corner) }
  })

  var low = corners[0].position, high = corners[0].position
  for corner in corners {
    if corner.position.compare(low) < 0 { low = corner.position }
    if corner.position.compare(high) > 0 { high = corner.position }
  }

  Slice { corners, low, high }
}

// A slice is a fan around the middle of its cut, unless there's no such fan or its parts do better.
// allow(deep-input): Each slice is half as long as its parent, and a float has few enough bits.
fn Slicer.cover(self, slice: Slice) -> Cover? {
  decreases (slice.length(), 0)
  claim terminates

  cut = try @cut_midway(slice)
  (points, center) = (slice.corners.map(corner => corner.point), cut.middle())
  if not @sees_every_edge(center, points) { return @cover_parts(cut) }

  fan = Cover.fan(points, center, @normal)
  @flatter_than(fan, cut) else fan
}

fn Slicer.flatter_than(self, fan: Cover, cut: Cut) -> Cover? {
  decreases (cut.longer_part(), 2)

  // Cutting a slice that's already short seldom helps, so that's only tried if its fan is steep.
  if fan.is_gentle() or not (fan.is_steep() or @is_long(cut)) { return none }

  parts = try @cover_parts(cut)
  if parts.slope < fan.slope * worthwhile_share { parts } else { none }
}

fn Slicer.cover_parts(self, cut: Cut) -> Cover? {
  decreases (cut.longer_part(), 1)

  // With no corner between its ends, the slice's sides are straight, and it's cut no further.
  if not cut.has_inner_corner { return none }

  (near, far) = (try @cover(cut.near), try @cover(cut.far))
  slope = max(near.slope, far.slope)
  Cover { triangles: near.triangles + far.triangles, slope }
}

// This looks along the normal. The center is on a cut that's crossed just twice, so there's no need
// to count laps.
fn Slicer.sees_every_edge(self, center: Fraction, corners: [Fraction]) -> Bool {
  spokes = corners.map(corner => {
    corner.scaled.scale(center.weight).sub(center.scaled.scale(corner.weight))
  })

  for i, spoke in spokes {
    if spoke.cross(spokes[(i + 1) % spokes.size]).dot(@normal).sign() <= 0 { return false }
  }

  true
}

// Whether the slice is over twice as long as the cut across it.
fn Slicer.is_long(self, cut: Cut) -> Bool {
  width = cut.end().floor().sub(cut.start().floor()).cross(@along).reach()
  cut.far.high.sub(cut.near.low).compare(width.mul_int(2)) > 0
}

// Returns none if the slice is too short, or wouldn't fall into just two parts.
fn Slicer.cut_midway(self, slice: Slice) -> Cut? {
  claim if result is some(cut) { 0 <= cut.longer_part() < slice.length() }

  (low, high) = (slice.low, slice.high)
  if high.sub(low).compare(@along.length().add_int(1).mul_int(least_steps)) <= 0 { return none }

  midway = grid.quotient(low.add(high), Integer.from_int(2))
  prove low.value() < midway.value() < high.value()

  (near, far) = try parted_at(slice.corners, midway)
  Cut {
    near: Slice { corners: near, low, high: midway },
    far: Slice { corners: far, low: midway, high },
    has_inner_corner: slice.corners.any(each => each.position != low and each.position != high),
  }
}

// Returns an outline's parts up to a position and beyond it, or none unless it crosses there just
// twice.
fn parted_at(corners: [SliceCorner], position: Integer) -> (List<SliceCorner>, List<SliceCorner>)? {
  is_far = corners.map(corner => corner.position.compare(position) > 0)
  var starts = List<Int>()
  for i in 0..corners.size {
    if is_far[i] != is_far[(i + corners.size - 1) % corners.size] { starts.push(i) }
  }

  [first, second] = starts else return none
  var near = copy corners[first..second], far = corners[second..] + corners[..first]
  if is_far[first] { swap(edit near, edit far) }

  out = crossing(near[near.size - 1], far[0], position)
  back = crossing(near[0], far[far.size - 1], position)
  near.insert(0, back)
  near.push(out)
  near.dedup()  // The cut may go through a corner.
  far.insert(0, out)
  far.push(back)
  (near, far)
}

fn Cut.start(self) -> read Fraction { @far.corners[0].point }

fn Cut.end(self) -> read Fraction { @far.corners[@far.corners.size - 1].point }

fn Cut.middle(self) -> Fraction {
  one = Integer.from_int(1)
  weighted_mean(@start(), one, @end(), one)
}

spec fn Slice.length(self) -> Int { @high.value() - @low.value() }

// The length of the longer part.
spec fn Cut.longer_part(self) -> Int { max(@near.length(), @far.length()) }

fn crossing(near: SliceCorner, far: SliceCorner, position: Integer) -> SliceCorner {
  (before, after) = (position.sub(near.position), far.position.sub(position))
  SliceCorner { point: weighted_mean(near.point, after, far.point, before), position }
}

fn weighted_mean(a: Fraction, a_share: Integer, b: Fraction, b_share: Integer) -> Fraction {
  (scaled, weight) = grid.in_lowest_terms(
    a.scaled.scale(a_share.mul(b.weight)).add(b.scaled.scale(b_share.mul(a.weight))),
    a_share.add(b_share).mul(a.weight).mul(b.weight),
  )

  Fraction { scaled, weight }
}
