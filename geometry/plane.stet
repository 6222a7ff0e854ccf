// Exact points and planes. Each keeps a float copy of itself, which settles nearly every question
// without any big arithmetic.
//
// A cut makes new points but never a new plane, and each point is worked out afresh from three
// planes. So the numbers don't grow, however many times a solid is combined.

import big { Integer }
import vectors { Axis, Vec3 }
import ./grid { Vector, ratio, steps_per_unit }

// The position `scaled / weight`, in grid steps.
pub data Fraction { scaled: Vector, weight: Integer } where weight.sign() > 0

// The positions p, in grid steps, for which `normal · p + offset` is 0. It's positive in front.
pub data Equation { normal: Vector, offset: Integer }

// A set of axes, with one bit for each.
type Axes = u8

const all_axes: Axes = 0b111

// Within this distance of the origin, no two steps of the grid round to the same float.
const float_reach = 1e6

pub type Point {
  pub readonly exact: Frozen<Fraction>,
  pub readonly near: Vec3<F64>,  // The nearest floats, in the caller's units.
  whole_axes: Axes,              // These coordinates are known to be whole numbers of steps.
}

// `normal` and `offset` are the equation in the caller's units, scaled so that the normal's largest
// component is 1 or -1.
pub type Plane {
  pub readonly exact: Equation,
  pub readonly normal: Vec3<F64>,
  offset: F64,
  whole_axes: Axes,  // This has an axis if the plane fixes that coordinate at a whole step.
}

pub type Side = front | on | back

fn Fraction.is_in_steps(self) -> Bool { @weight.to_int() == 1 }

fn Point.new(take exact: Fraction, whole_axes: Axes = 0) -> Point {
  near = exact.scaled.over(exact.weight.mul_int(steps_per_unit))
  Point { exact: Frozen.of(exact), near, whole_axes }
}

pub fn Point.on_grid(position: Vector) -> Point {
  Point(Fraction { scaled: position, weight: Integer.from_int(1) }, all_axes)
}

pub fn Point.at(take position: Fraction) -> Point {
  whole_axes = if position.is_in_steps() { all_axes } else { 0 }
  Point(position, whole_axes)
}

// Returns the one point that three planes share. No line can be parallel to all three.
pub fn Point.meeting(a: Plane, b: Plane, c: Plane) -> Point {
  Point(solve(a.exact, b.exact, c.exact), a.whole_axes | b.whole_axes | c.whole_axes)
}

// Returns the direction of the line where two planes meet, and its moment about the origin.
pub fn Equation.line_with(self, other: Equation) -> (Vector, Vector) {
  (@normal.cross(other.normal), @normal.scale(other.offset).sub(other.normal.scale(@offset)))
}

// This is Cramer's rule.
fn solve(a: Equation, b: Equation, c: Equation) -> Fraction {
  claim a.height(result) == 0 and b.height(result) == 0 and c.height(result) == 0

  (along, moment) = a.line_with(b)
  scaled = moment.cross(c.normal).sub(along.scale(c.offset))
  weight = along.dot(c.normal)
  prove a.normal.value().dot(scaled.value()) + a.offset.value() * weight.value() == 0
  prove b.normal.value().dot(scaled.value()) + b.offset.value() * weight.value() == 0
  prove c.normal.value().dot(scaled.value()) + c.offset.value() * weight.value() == 0
  if weight.is_zero() { panic("an edge is only cut by a plane that crosses it") }
  if weight.sign() < 0 {
    return Fraction { scaled: scaled.neg(), weight: weight.neg() }
  }

  Fraction { scaled, weight }
}

pub fn Plane.through(position: Vector, take normal: Vector) -> Plane {
  require not normal.is_zero()

  whole_axes = sole_axis(normal)
  Plane(Equation { offset: normal.dot(position).neg(), normal }, whole_axes)
}

// Like `through`, for a position that may be between the points of the grid.
pub fn Plane.through_fraction(position: Fraction, take normal: Vector) -> Plane {
  require not normal.is_zero()

  if position.is_in_steps() { return Plane.through(position.scaled, normal) }
  offset = normal.dot(position.scaled).neg()
  Plane(Equation { normal: normal.scale(position.weight), offset })
}

fn Plane.new(take exact: Equation, whole_axes: Axes = 0) -> Plane {
  reach = exact.normal.reach()
  Plane {
    normal: exact.normal.over(reach),
    offset: ratio(exact.offset, reach.mul_int(steps_per_unit)),
    whole_axes,
    exact,
  }
}

// Returns the axis that a vector lies along, or no axes if it's slanted.
fn sole_axis(vector: Vector) -> Axes {
  match (vector.x.is_zero(), vector.y.is_zero(), vector.z.is_zero()) {
    (false, true, true) => 0b001
    (true, false, true) => 0b010
    (true, true, false) => 0b100
    else => 0
  }
}

// The plane at right angles to an axis, whose front is toward higher coordinates.
pub fn Plane.across(axis: Axis, position: Vector) -> Plane {
  Plane.through(position, Vector.unit(axis))
}

// The same plane, with its front and back exchanged.
pub fn Plane.flipped(self) -> Plane {
  claim result.is_reverse_of(self)

  exact = Equation { normal: @exact.normal.neg(), offset: @exact.offset.neg() }
  Plane { normal: -@normal, offset: -@offset, whole_axes: @whole_axes, exact }
}

pub spec fn Plane.is_reverse_of(self, other: Plane) -> Bool {
  @exact.normal.x.value() == -other.exact.normal.x.value()
    and @exact.normal.y.value() == -other.exact.normal.y.value()
    and @exact.normal.z.value() == -other.exact.normal.z.value()
    and @exact.offset.value() == -other.exact.offset.value()
}

// Whether two parallel planes have their fronts on the same side.
pub fn Plane.faces_same_way(self, other: Plane) -> Bool { @normal.dot(other.normal) > 0.0 }

pub inline fn Plane.side(self, point: Point) -> Side {
  // Each term of the height is rounded at most six times, by 1.2e-16 of its size, and no part of
  // the normal is over 1. The last term covers underflow. An overflow makes both tests false.
  near = point.near
  error = 1e-15 * (near.x.abs() + near.y.abs() + near.z.abs() + @offset.abs()) + 1e-300
  height = @normal.dot(near) + @offset
  if height > error { return :front }
  if height < -error { return :back }

  // Machined parts have many corners in planes across an axis, where floats can show that too.
  is_whole = (@whole_axes & point.whole_axes) != 0
  if is_whole and height == 0.0 and @offset.abs() < float_reach { return :on }
  @exact.side(point.exact.value)
}

fn Equation.side(self, point: Fraction) -> Side {
  claim (result == :front) == (@height(point) > 0) and (result == :back) == (@height(point) < 0)

  height = @normal.dot(point.scaled).add(@offset.mul(point.weight))

  // Without this step, the proof takes a long search.
  prove height.value() == @height(point)

  sign = height.sign()
  if sign > 0 { :front } else if sign < 0 { :back } else { :on }
}

// How far a point is in front of a plane, times some positive number.
spec fn Equation.height(self, point: Fraction) -> Int {
  @normal.value().dot(point.scaled.value()) + @offset.value() * point.weight.value()
}
