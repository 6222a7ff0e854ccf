// The outline of a round prism's ends.
//
// A slanted plane holds few points of the grid, so rounding each corner to one would bend an end,
// and it would miss a face that it should be flush with. A rim's corners are fractions of a step
// instead, and are exactly in the plane.

import big { Integer }
import math { pi, tau }
import vectors { Vec3 }
import ./grid { Vector }
import ./invalid { Invalid }
import ./space { Triple }

part proofs/rim

// Each spoke leads from the center to a corner, in grid steps times `weight`. They're all at right
// angles to the axis, and run counterclockwise as seen from its tip.
pub type Rim {
  pub readonly spokes: List<Vector>,
  pub readonly weight: Integer,
  pub readonly axis: Vector,
}
  claim @spokes.size >= 3 and space.is_convex(grid.values(@spokes), @axis.value())
  claim every spoke in @spokes { @axis.value().dot(spoke.value()) == 0 }

// Rounding can take 2.5 steps off how far a corner stands out from the line between its neighbors.
const least_bulge = 4.0 / F64(grid.steps_per_unit)

// The corners depend only on the axis's line and the rounded radius, so prisms that share those
// have the same sides.
pub fn Rim.new(axis: Vector, radius: F64, sides: Size) -> Rim fails Invalid {
  require not axis.is_zero()
  claim if succeeds { result.axis == axis and result.spokes.size == sides }
  claim never fails :negative_radius

  if sides < 3 { fail :too_few_corners(0) }
  if not radius.is_finite() { fail :not_finite }
  length = rounded_radius(radius) else fail :no_volume

  bits = extra_bits(length, sides)
  outline = regular_spokes(direction_of(axis), length * (2.0).powi(bits), sides)
  normal = axis.simplest_direction()
  steepest = normal.dominant_axis()
  upward = Vector.unit(steepest).map(part => part.mul_int(normal.component(steepest).sign()))
  on_grid = outline.map(spoke => grid.snap(spoke) else fail Invalid.not_finite)
  spokes = on_grid.map(spoke => leveled(spoke, normal, upward))

  // Nothing is proved of sines, so what they've led to is checked.
  if not is_convex_outline(spokes, axis) { panic("the extra bits keep the outline convex") }
  prove normal.value().dot(normal.value()) > 0

  // Leveling made the spokes square to the normal, and so they're square to the axis too.
  prove every spoke in spokes { normal.value().dot(spoke.value()) == 0 }
  proof parallels_are_square_alike(normal.value(), axis.value())
  Rim { spokes, weight: normal.dot(upward).shl(bits), axis }
}

// Returns the corners of an end, in grid steps times `weight`.
pub fn Rim.around(self, center: Vector) -> List<Vector> {
  claim result.size == @spokes.size
  claim space.is_level_outline(
    grid.values(result),
    center.value().scale(@weight.value()),
    @axis.value(),
  )

  hub = center.scale(@weight)
  corners = @spokes.map(spoke => hub.add(spoke))
  proof moving_keeps_outline(grid.values(@spokes), grid.values(corners), hub.value(), @axis.value())
  corners
}

// Turning left at each corner isn't enough, since a star does that too.
fn is_convex_outline(corners: [Vector], axis: Vector) -> Bool {
  claim if result { space.is_convex(grid.values(corners), axis.value()) }

  for i in 2..corners.size {
    if not turns_left(axis, corners[0], corners[1], corners[i]) { return false }
    if not turns_left(axis, corners[0], corners[i - 1], corners[i]) { return false }
    if not turns_left(axis, corners[i - 2], corners[i - 1], corners[i]) { return false }
  }

  proof outline_is_convex(grid.values(corners), axis.value())
  true
}

fn turns_left(axis: Vector, a: Vector, b: Vector, c: Vector) -> Bool {
  claim result == (space.turn(axis.value(), a.value(), b.value(), c.value()) > 0)

  axis.dot(b.sub(a).cross(c.sub(a))).sign() > 0
}

// Returns a rim's spokes as floats, to within a few steps. The axis and the radius have to be
// finite. They're rounded as a rim's are, since the least change to an axis can make the first
// corner jump. One that's too short for a rim is taken as it is.
pub fn float_spokes(axis: Vec3<F64>, radius: F64, sides: Size) -> List<Vec3<F64>> fails Invalid {
  direction = if grid.snap(axis) is some(steps) and not steps.is_zero() {
    direction_of(steps)
  } else {
    axis
  }

  regular_spokes(direction, rounded_radius(radius) else radius, sides)
}

// Gives the same floats for all axes that point the same way.
fn direction_of(axis: Vector) -> Vec3<F64> { axis.over(axis.reach()) }

// Rounds a radius to nine decimals. Returns none if that leaves nothing, or if it isn't finite.
fn rounded_radius(radius: F64) -> F64? {
  steps = try grid.to_steps(radius)
  if steps.is_zero() { none } else { grid.ratio(steps, Integer.from_int(grid.steps_per_unit)) }
}

// Returns the offsets from a regular polygon's center to its corners. The axis has to be finite.
// The opposite one gives the very same floats, from the same first corner and the other way round.
fn regular_spokes(axis: Vec3<F64>, radius: F64, sides: Size) -> List<Vec3<F64>> fails Invalid {
  claim if succeeds { result.size == sides }

  // The axis is scaled first, since its length could overflow or underflow.
  forward = (axis / axis.max_abs_component()).normalize() else fail :no_volume
  first = forward.unit_perpendicular() else panic("a unit vector has a perpendicular")
  second = forward.cross(first)
  List.filled_by(sides, i => {
    // Each corner is reached the shorter way round. A sine's last bit could differ the longer way,
    // and round the corner to another step.
    angle = tau * F64(min(i, sides - i)) / F64(sides)
    way = F64((sides - 2 * i).sign())
    (first * angle.cos() + second * (way * angle.sin())) * radius
  })
}

// Returns how many times to halve the grid's step, so that rounding to it can't dent the outline.
// That's 0 unless the sides are very short.
fn extra_bits(radius: F64, sides: Size) -> Size {
  var bits = 0, bulge = radius.abs() * 2.0 * (pi / F64(sides)).sin().powi(2)
  while bulge < least_bulge { (bits, bulge) = (bits + 1, bulge * 2.0) }
  bits
}

// Slides a spoke along `upward` until it's at right angles to the normal. The result is multiplied
// by `normal.dot(upward)`, which keeps it whole.
fn leveled(spoke: Vector, normal: Vector, upward: Vector) -> Vector {
  claim normal.value().dot(result.value()) == 0

  spoke.scale(normal.dot(upward)).sub(upward.scale(normal.dot(spoke)))
}
