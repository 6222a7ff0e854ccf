// The outline of a round prism's ends.
//
// A slanted plane holds few points of the grid, so rounding each corner to one would bend an end,
// and it would miss a face that it should be flush with. A rim's corners are fractions of a step
// instead, and are exactly in the plane.

import big { Integer }
import math { pi }
import ./grid { Vector }
import ./invalid { Invalid }
import ./radius { Radius }
import ./regular
import ./space { Triple }

part proofs/rim

// Each spoke leads from the center to a corner, in grid steps times `weight`. They're all at right
// angles to the axis, and run counterclockwise as seen from its tip.
pub type Rim {
  pub readonly spokes: List<Vector>,
  pub readonly weight: Integer,
  pub readonly axis: Vector,
}
  claim @spokes.size >= 3 and space.is_convex(grid.values(@spokes), @axis.value())
  claim every spoke in @spokes { @axis.value().dot(spoke.value()) == 0 }

// Rounding can take 2.5 steps off how far a corner stands out from the line between its neighbors.
const least_bulge = 4.0 / F64(grid.steps_per_unit)

// The corners depend only on the axis's line and the rounded radius, so prisms that share those
// have the same sides.
pub fn Rim.new(axis: Vector, radius: Radius, sides: Size) -> Rim fails Invalid {
  require not axis.is_zero()
  claim if succeeds { result.axis == axis and result.spokes.size == sides }
  claim never fails :negative_radius

  if sides < 3 { fail :too_few_corners(0) }
  length = radius.for_prism()

  bits = extra_bits(length, sides)
  outline = regular.spokes(regular.direction_of(axis), length * (2.0).powi(bits), sides)
  normal = axis.simplest_direction()
  steepest = normal.dominant_axis()
  upward = Vector.unit(steepest).map(part => part.mul_int(normal.component(steepest).sign()))
  on_grid = outline.map(spoke => grid.snap(spoke) else fail Invalid.not_finite)
  spokes = on_grid.map(spoke => leveled(spoke, normal, upward))

  // Nothing is proved of sines, so what they've led to is checked.
  if not is_convex_outline(spokes, axis) { panic("the extra bits keep the outline convex") }

  // Leveling made the spokes square to the normal, and so they're square to the axis too.
  prove every spoke in spokes { normal.value().dot(spoke.value()) == 0 }
  proof parallels_are_square_alike(normal.value(), axis.value())
  Rim { spokes, weight: normal.dot(upward).shl(bits), axis }
}

// Returns the corners of an end, in grid steps times `weight`.
pub fn Rim.around(self, center: Vector) -> List<Vector> {
  claim result.size == @spokes.size
  claim space.is_level_outline(
    grid.values(result),
    center.value().scale(@weight.value()),
    @axis.value(),
  )

  hub = center.scale(@weight)
  corners = @spokes.map(spoke => hub.add(spoke))
  proof moving_keeps_outline(grid.values(@spokes), grid.values(corners), hub.value(), @axis.value())
  corners
}

// Turning left at each corner isn't enough, since a star does that too.
fn is_convex_outline(corners: [Vector], axis: Vector) -> Bool {
  claim if result { space.is_convex(grid.values(corners), axis.value()) }

  for i in 2..corners.size {
    if not turns_left(axis, corners[0], corners[1], corners[i]) { return false }
    if not turns_left(axis, corners[0], corners[i - 1], corners[i]) { return false }
    if not turns_left(axis, corners[i - 2], corners[i - 1], corners[i]) { return false }
  }

  proof outline_is_convex(grid.values(corners), axis.value())
  true
}

fn turns_left(axis: Vector, a: Vector, b: Vector, c: Vector) -> Bool {
  claim result == (space.turn(axis.value(), a.value(), b.value(), c.value()) > 0)

  axis.dot(b.sub(a).cross(c.sub(a))).sign() > 0
}

// Returns how many times to halve the grid's step, so that rounding to it can't dent the outline.
// That's 0 unless the sides are very short.
fn extra_bits(radius: F64, sides: Size) -> Size {
  var bits = 0, bulge = radius.abs() * 2.0 * (pi / F64(sides)).sin().powi(2)
  while bulge < least_bulge { (bits, bulge) = (bits + 1, bulge * 2.0) }
  bits
}

// Slides a spoke along `upward` until it's at right angles to the normal. The result is multiplied
// by `normal.dot(upward)`, which keeps it whole.
fn leveled(spoke: Vector, normal: Vector, upward: Vector) -> Vector {
  claim normal.value().dot(result.value()) == 0

  spoke.scale(normal.dot(upward)).sub(upward.scale(normal.dot(spoke)))
}
