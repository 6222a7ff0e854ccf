// Exact points and planes. Each keeps a float copy of itself, which settles nearly every question
// without any big arithmetic.
//
// A cut makes new points but never a new plane, and each point is worked out afresh from three
// planes. So the numbers don't grow, however many times a solid is combined.

import big { Integer }
import vectors { Axis, Vec3 }
import ./grid { Vector, ratio, steps_per_unit }

// The position `scaled / weight`, in grid steps.
pub data Fraction { scaled: Vector, weight: Integer } where weight.sign() > 0

// The positions p, in grid steps, for which `normal · p + offset` is 0. It's positive in front.
pub data Equation { normal: Vector, offset: Integer }

// `near` is the nearest float to each coordinate, in the caller's units.
pub type Point { pub readonly near: Vec3<F64>, pub readonly exact: Frozen<Fraction> }

// `normal` and `offset` are the equation in the caller's units, scaled so that the normal's largest
// component is 1 or -1.
pub type Plane { pub readonly normal: Vec3<F64>, offset: F64, pub readonly exact: Equation }

pub type Side = front | on | back

pub fn Point.new(take exact: Fraction) -> Point {
  Point { near: exact.scaled.over(exact.weight.mul_int(steps_per_unit)), exact: Frozen.of(exact) }
}

pub fn Point.on_grid(position: Vector) -> Point {
  Point(Fraction { scaled: position, weight: Integer.from_int(1) })
}

// Returns the one point that three planes share. No line can be parallel to all three.
pub fn Point.meeting(a: Plane, b: Plane, c: Plane) -> Point {
  Point(solve(a.exact, b.exact, c.exact))
}

// Returns the direction of the line where two planes meet, and its moment about the origin.
pub fn Equation.line_with(self, other: Equation) -> (Vector, Vector) {
  (@normal.cross(other.normal), @normal.scale(other.offset).sub(other.normal.scale(@offset)))
}

// This is Cramer's rule.
fn solve(a: Equation, b: Equation, c: Equation) -> Fraction {
  (along, moment) = a.line_with(b)
  scaled = moment.cross(c.normal).sub(along.scale(c.offset))
  weight = along.dot(c.normal)
  if weight.sign() < 0 {
    return Fraction { scaled: scaled.neg(), weight: weight.neg() }
  }

  Fraction { scaled, weight }
}

pub fn Plane.through(position: Vector, take normal: Vector) -> Plane {
  require not normal.is_zero()

  reach = normal.reach()
  offset = normal.dot(position).neg()
  Plane {
    normal: normal.over(reach),
    offset: ratio(offset, reach.mul_int(steps_per_unit)),
    exact: Equation { normal, offset },
  }
}

// The plane at right angles to an axis, whose front is toward higher coordinates.
pub fn Plane.across(axis: Axis, position: Vector) -> Plane {
  Plane.through(position, Vector.unit(axis))
}

// The same plane, with its front and back exchanged.
pub fn Plane.flipped(self) -> Plane {
  exact = Equation { normal: @exact.normal.neg(), offset: @exact.offset.neg() }
  Plane { normal: -@normal, offset: -@offset, exact }
}

// Whether two parallel planes have their fronts on the same side.
pub fn Plane.faces_same_way(self, other: Plane) -> Bool { @normal.dot(other.normal) > 0.0 }

pub inline fn Plane.side(self, point: Point) -> Side {
  match @rough_side(point.near) {
    :on => @exact.side(point.exact.value)
    side => side
  }
}

// Like `side`, but says `on` for any point that's too close for floats to tell.
pub inline fn Plane.rough_side(self, near: Vec3<F64>) -> Side {
  // Each term of the height is rounded at most six times, by 1.2e-16 of its size, and no part of
  // the normal is over 1. The last term covers underflow. An overflow makes both tests false.
  error = 1e-15 * (near.x.abs() + near.y.abs() + near.z.abs() + @offset.abs()) + 1e-300
  height = @normal.dot(near) + @offset
  if height > error { :front } else if height < -error { :back } else { :on }
}

fn Equation.side(self, point: Fraction) -> Side {
  sign = @normal.dot(point.scaled).add(@offset.mul(point.weight)).sign()
  if sign > 0 { :front } else if sign < 0 { :back } else { :on }
}
