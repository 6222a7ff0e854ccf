// Divides a long face into slices, each of which is a fan of triangles around its own middle.
//
// From the middle of the whole face, a short edge that's far along it is seen almost end on. A
// little rounding can then hide that edge, or stand its triangle up out of the face, where a
// prism's sides would cross it. From the middle of a short slice, the edge is seen from the side.

import big { Integer }
import ./extent { Extent }
import ./grid { Vector }
import ./plane { Fraction }
import ./polygon { Polygon }

// A triangle's slope is roughly the tangent of its angle to the face. This one is about a degree,
// which only matters to a prism whose offset is nearly in the face's plane.
const gentle_slope = 0.02

// Halving a slice that's already short seldom helps, so that's only tried beyond this slope.
const steep_slope = 1.0

// More triangles are only worth having if they take the slope below this share of what it was.
const worthwhile_share = 0.8

// A slice has to be over this many grid steps long, or rounding could give it any shape.
const least_steps = 8

// A point's position along the face is its dot product with `along`.
type Slicer { normal: Vector, along: Vector }

// A cut's corners are exactly on the face's edges, so its neighbors still meet it.
data Corner { point: Fraction, position: Integer }

// Triangles that cover a slice once. `slope` is that of the steepest.
data Cover { triangles: List<Polygon>, slope: F64 }

// Returns triangles that cover an outline once, or none if no slices will do, as when it crosses
// itself. `fan` covers the whole outline, and is kept unless slices lie flatter.
pub fn triangles(outline: [Vector], normal: Vector, take fan: List<Polygon>?) -> List<Polygon>? {
  whole = if take fan is some(parts) { Cover(parts, normal) } else { none }
  if whole is some(cover) and cover.slope <= gentle_slope { return cover.triangles }

  slicer = Slicer { normal, along: lengthwise(outline, normal) }
  corners = outline.map(scaled => {
    point = Fraction { scaled, weight: Integer.from_int(1) }
    Corner { point, position: slicer.along.dot(scaled) }
  })

  (low, high) = ends_of(corners)
  (try slicer.best_cover(corners, low, high, whole)).triangles
}

fn Cover.new(take parts: List<Polygon>, normal: Vector) -> Cover {
  slopes = parts.map(triangle => {
    facing = triangle.plane.exact.normal
    run = facing.dot(normal)
    if run.sign() > 0 { grid.ratio(facing.cross(normal).reach(), run) } else { F64.infinity() }
  })

  Cover { triangles: parts, slope: slopes.max() else panic("a fan has triangles") }
}

// Returns the normal of cuts that run about straight across an outline. It's the same wherever that
// starts and whichever way it runs.
fn lengthwise(outline: [Vector], normal: Vector) -> Vector {
  extent = Extent.around(outline)
  longest = extent.high.sub(extent.low).dominant_axis()
  var end_to_end = Vector(0, 0, 0)
  for i, start in outline {
    edge = outline[(i + 1) % outline.size].sub(start)
    end_to_end = end_to_end.add(edge.map(part => part.mul_int(edge.component(longest).sign())))
  }

  exact = normal.cross(end_to_end).cross(normal)
  if exact.is_zero() { return exact }

  // Sixteenths are near enough, and keep the cuts' numbers short.
  forward = exact.simplest_direction()
  forward.map(part => grid.quotient(part.mul_int(16), forward.reach()))
}

// The slice runs from `low` to `high`. `known` is a fan of all of it, if one has been made.
// allow(deep-input): Each slice is half as long as its parent, and a float has few enough bits.
fn Slicer.best_cover(
  self,
  slice: [Corner],
  low: Integer,
  high: Integer,
  take known: Cover?,
) -> Cover? {
  decreases high.value() - low.value()
  claim terminates

  length = high.sub(low)
  if length.compare(@along.length().add_int(1).mul_int(least_steps)) <= 0 { return known }
  middle = grid.quotient(low.add(high), Integer.from_int(2))
  (near, far) = halves(slice, middle) else return known

  // The cut runs between these two points.
  (start, end, one) = (far[0].point, far[far.size - 1].point, Integer.from_int(1))
  whole = known else @fan(slice, center: weighted_mean(start, one, end, one))
  width = end.floor().sub(start.floor()).cross(@along).reach()
  is_long = length.compare(width.mul_int(2)) > 0
  enough = if is_long { gentle_slope } else { steep_slope }
  if whole is some(cover) and cover.slope <= enough { return whole }
  if slice.all(corner => corner.position == low or corner.position == high) { return whole }

  first = @best_cover(near, low, middle, none) else return whole
  second = @best_cover(far, middle, high, none) else return whole
  slope = max(first.slope, second.slope)
  if whole is some(cover) and cover.slope * worthwhile_share <= slope { return whole }
  Cover { triangles: first.triangles + second.triangles, slope }
}

// Returns a slice's lowest and highest positions.
fn ends_of(slice: [Corner]) -> (Integer, Integer) {
  var low = slice[0].position, high = slice[0].position
  for corner in slice {
    if corner.position.compare(low) < 0 { low = corner.position }
    if corner.position.compare(high) > 0 { high = corner.position }
  }

  (low, high)
}

// Returns a slice's parts up to a position and beyond it, or none unless its outline crosses there
// just twice. Each part starts at one end of the cut, and finishes at the other.
fn halves(slice: [Corner], position: Integer) -> (List<Corner>, List<Corner>)? {
  is_far = slice.map(corner => corner.position.compare(position) > 0)
  var starts = List<Int>()
  for i in 0..slice.size {
    if is_far[i] != is_far[(i + slice.size - 1) % slice.size] { starts.push(i) }
  }

  [first, second] = starts else return none
  var near = copy slice[first..second], far = slice[second..] + slice[..first]
  if is_far[first] { swap(edit near, edit far) }

  out = crossing(near[near.size - 1], far[0], position)
  back = crossing(near[0], far[far.size - 1], position)
  near.insert(0, back)
  near.push(out)
  near.dedup()  // The cut may go through a corner.
  far.insert(0, out)
  far.push(back)
  (near, far)
}

fn crossing(near: Corner, far: Corner, position: Integer) -> Corner {
  (before, after) = (position.sub(near.position), far.position.sub(position))
  Corner { point: weighted_mean(near.point, after, far.point, before), position }
}

fn weighted_mean(a: Fraction, a_share: Integer, b: Fraction, b_share: Integer) -> Fraction {
  (scaled, weight) = grid.in_lowest_terms(
    a.scaled.scale(a_share.mul(b.weight)).add(b.scaled.scale(b_share.mul(a.weight))),
    a_share.add(b_share).mul(a.weight).mul(b.weight),
  )

  Fraction { scaled, weight }
}

// Returns none if an edge is hidden from the center, as seen along the normal. The center is on a
// cut that's crossed just twice, so there's no need to count the fan's laps.
fn Slicer.fan(self, slice: [Corner], center: Fraction) -> Cover? {
  var parts = List<Polygon>()
  for i, corner in slice {
    (start, end) = (corner.point, slice[(i + 1) % slice.size].point)
    triangle = [
      center.scaled.scale(start.weight.mul(end.weight)),
      start.scaled.scale(end.weight.mul(center.weight)),
      end.scaled.scale(center.weight.mul(start.weight)),
    ]

    if grid.doubled_area(triangle).dot(@normal).sign() <= 0 { return none }
    parts.push(Polygon(triangle, center.weight.mul(start.weight).mul(end.weight)))
  }

  Cover(parts, @normal)
}
