// A regular polygon's corners, in floats. `regular_polygon` returns them, and a round prism's rim
// starts from them, so the two agree.

import math { tau }
import vectors { Vec3 }
import ./grid { Vector }
import ./invalid { Invalid }

// Returns the offsets from a regular polygon's center to its corners. The axis has to be finite.
// The opposite one gives the very same floats, from the same first corner and the other way round.
pub fn spokes(axis: Vec3<F64>, radius: F64, sides: Size) -> List<Vec3<F64>> fails Invalid {
  claim if succeeds { result.size == sides }

  // The axis is scaled first, since its length could overflow or underflow.
  forward = (axis / axis.max_abs_component()).normalize() else fail :no_volume
  first = forward.unit_perpendicular() else panic("a unit vector has a perpendicular")
  second = forward.cross(first)
  List.filled_by(sides, i => {
    // Each corner is reached the shorter way round. A sine's last bit could differ the longer way,
    // and round the corner to another step.
    angle = tau * F64(min(i, sides - i)) / F64(sides)
    way = F64((sides - 2 * i).sign())
    (first * angle.cos() + second * (way * angle.sin())) * radius
  })
}

// Gives the same floats for all axes that point the same way.
pub fn direction_of(axis: Vector) -> Vec3<F64> { axis.over(axis.reach()) }

// Rounds an axis as a round prism's is, since the least change to it can make the first corner
// jump. One that's too short for a prism is taken as it is.
pub fn rounded_direction(axis: Vec3<F64>) -> Vec3<F64> {
  if grid.snap(axis) is some(steps) and not steps.is_zero() { direction_of(steps) } else { axis }
}
