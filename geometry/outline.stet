// Turns the outline of a caller's face into polygons that are exactly flat and convex.
//
// A slanted face is seldom exactly flat once its corners are rounded. Moving a corner would open a
// gap beside it, so such a face becomes triangles instead. They don't depend on where the outline
// starts or which way it runs, so two solids that share a face still meet exactly.

import ./cover { Cover }
import ./grid { Vector }
import ./invalid { Invalid }
import ./plane { Fraction }
import ./polygon { Polygon }
import ./ring { Ring }
import ./slices

// Divides a caller's face, unless it has a flaw that's too large to be put down to rounding.
pub fn polygons(outline: [Vector], face: Int) -> List<Polygon> fails Invalid {
  if outline.size < 3 { fail :too_few_corners(face) }

  ring = Ring(outline)
  if ring.is_too_bent() { fail :not_flat(face) }
  if ring.is_too_dented() { fail :not_convex(face) }
  divided(ring) else fail :not_convex(face)
}

// Whether an outline is accepted as a face, and doesn't run out along a spike and back.
// A face can ignore a spike, but a prism would get two sides that overlap.
pub fn is_good(outline: [Vector]) -> Bool {
  _ = polygons(outline, face: 0) catch _ { return false }
  not Ring(outline).omits_spike_of(outline)
}

// Decides which polygons a face becomes. Returns none if no way is found to cover it just once.
pub fn divided(ring: Ring) -> List<Polygon>? {
  // A line covers nothing. Any other ring with no area crosses itself, as a bow tie does.
  if ring.is_line() { return [] }
  if ring.normal.is_zero() { return none }

  // A flat, convex face stays whole. A star has no dent either, but it circles twice.
  is_flat = ring.is_exactly_flat()
  if is_flat and not ring.has_dent and ring.circles_once(ring.mean()) {
    return [Polygon(ring.corners)]
  }

  // A bent face with four clear corners becomes two triangles, which need no new corner.
  if ring.corners.size == 4 and ring.has_clear_corners() { return two_triangles(ring) }

  // Any other face becomes a fan around its center. If an edge is hidden from there, as on a long
  // face, it's cut into slices that each have their own fan.
  fan = whole_fan(ring, is_flat) else return (try slices.cover_of(ring)).triangles
  if fan.is_gentle() { return fan.triangles }

  // A prism's sides could cross a triangle that stands up out of the face. So a fan with one of
  // those gives way to slices, if they lie flatter.
  (slices.flatter_than(fan, ring) else fan).triangles
}

// Cuts a ring of four along the diagonal from its least corner.
fn two_triangles(ring: Ring) -> List<Polygon> {
  var least = 0
  for i, corner in ring.corners {
    if corner.sub(ring.corners[least]).leading_sign() < 0 { least = i }
  }

  [1, 2].map(i => Polygon([ring.corner(least), ring.corner(least + i), ring.corner(least + i + 1)]))
}

// Returns none if an edge is hidden from each center that's tried.
//
// This looks along the axis that's nearest to the normal, as all of a ring's turns and dents are
// measured. On a flat face, any view gives the same answer. On a bent one, a slanting view adds a
// corner's bend to its dent, which can hide a very short edge. Here that only sends the face on to
// be sliced. Slices are the last resort, so they look along the normal itself.
fn whole_fan(ring: Ring, is_flat: Bool) -> Cover? {
  // Many corners along one side pull their mean so near to it that a slight dent can hide an edge.
  // They don't move the middle. Three or four are too few to crowd like that.
  can_crowd = ring.corners.size > 4
  fan = fan_near(ring, ring.mean(), is_flat)
  if fan is none and can_crowd { fan_near(ring, ring.middle(), is_flat) } else { fan }
}

fn fan_near(ring: Ring, take center: Fraction, is_flat: Bool) -> Cover? {
  if not ring.circles_once(center) { return none }

  // A center that's on the grid comes back unchanged from `faces()`, though a very thin ring can
  // miss it. But a slanted plane holds few points of the grid, so a flat face keeps its exact
  // center.
  if not is_flat {
    center = Fraction.on_grid(center.floor())
    if not ring.circles_once(center) { return none }
  }

  Cover.fan(ring.corners.map(Fraction.on_grid), center, ring.normal)
}
