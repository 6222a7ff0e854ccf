// Turns the outline of a caller's face into polygons that are exactly flat and convex.
//
// A slanted face is seldom exactly flat once its corners are rounded. Moving a corner would open a
// gap beside it, so such a face becomes triangles instead. They don't depend on where the outline
// starts or which way it runs, so two solids that share a face still meet exactly.

import big { Integer }
import ./grid { Vector }
import ./invalid { Invalid }
import ./plane { Fraction }
import ./polygon { Polygon }
import ./ring { Ring }
import ./slices

// Divides a caller's face, unless it has a flaw that's too large to be put down to rounding.
pub fn polygons(outline: [Vector], face: Int) -> List<Polygon> fails Invalid {
  if outline.size < 3 { fail :too_few_corners(face) }

  ring = Ring(outline)
  if ring.is_too_bent() { fail :not_flat(face) }
  if ring.is_too_dented() { fail :not_convex(face) }
  divided(ring) else fail :not_convex(face)
}

// Whether an outline is accepted as a face, and doesn't run out along a spike and back.
// A face can ignore a spike, but a prism would get two sides that overlap.
pub fn is_good(outline: [Vector]) -> Bool {
  _ = polygons(outline, face: 0) catch _ { return false }
  not Ring(outline).omits_spike_of(outline)
}

// Returns polygons that cover a ring just once, or none if no way is found.
pub fn divided(ring: Ring) -> List<Polygon>? {
  // A line covers nothing. Any other ring with no area crosses itself, as a bow tie does.
  if ring.is_line() { return [] }
  if ring.normal.is_zero() { return none }

  // A flat, convex face stays whole. A star has no dent either, but it circles twice.
  is_flat = ring.is_exactly_flat()
  if is_flat and not ring.has_dent and ring.circles_once(ring.mean()) {
    return [Polygon(ring.corners)]
  }

  // A bent face with four clear corners becomes two triangles, which need no new corner.
  if ring.corners.size == 4 and ring.has_clear_corners() { return two_triangles(ring) }

  // Many corners along one side pull their mean so near to it that a slight dent can hide an edge.
  var fan = fan_near(ring, ring.mean(), is_flat)
  if fan is none and ring.corners.size > 4 { fan = fan_near(ring, ring.middle(), is_flat) }
  slices.triangles(ring.corners, ring.normal, fan)
}

// Cuts a ring of four along the diagonal from its least corner.
fn two_triangles(ring: Ring) -> List<Polygon> {
  var least = 0
  for i, corner in ring.corners {
    if corner.sub(ring.corners[least]).leading_sign() < 0 { least = i }
  }

  [1, 2].map(i => Polygon([ring.corner(least), ring.corner(least + i), ring.corner(least + i + 1)]))
}

// Returns none if the ring doesn't circle the center.
fn fan_near(ring: Ring, center: Fraction, is_flat: Bool) -> List<Polygon>? {
  if not ring.circles_once(center) { return none }

  // A slanted plane holds few points of the grid, so rounding the center would bend this face.
  if is_flat { return fan_around(ring, center) }

  // This face is bent anyway, and a center that's on the grid comes back unchanged from `faces()`.
  // A very thin ring can miss it.
  rounded = Fraction { scaled: center.floor(), weight: Integer.from_int(1) }
  if ring.circles_once(rounded) { fan_around(ring, rounded) } else { none }
}

// Joins each edge to a center that the ring circles. Diagonals would make slivers where corners are
// nearly in line, and a sliver can tilt any way.
fn fan_around(ring: Ring, center: Fraction) -> List<Polygon> {
  List.filled_by(ring.corners.size, i => {
    (start, end) = (ring.corner(i).scale(center.weight), ring.corner(i + 1).scale(center.weight))
    Polygon([copy center.scaled, start, end], center.weight)
  })
}
