// Exact points and planes. Each keeps a rough copy of itself, which settles nearly every question
// without any big arithmetic.
//
// A cut makes new points, but no plane is made from those until they're rounded, and each point is
// worked out afresh from three planes. So the numbers don't grow, however many times a solid is
// combined. Only placing it makes them longer.

import big { Integer }
import vectors { Axis, Vec3 }
import ./grid { Vector, steps_per_unit }
import ./rough { RoughPlane, RoughPoint }
import ./space { Form, Place }

// The position `scaled / weight`, in grid steps.
pub data Fraction { scaled: Vector, weight: Integer } where weight.sign() > 0

// The positions p, in grid steps, for which `normal · p + offset` is 0. It's positive in front.
pub data Equation { normal: Vector, offset: Integer }

pub type Point { pub readonly exact: Frozen<Fraction>, rough: RoughPoint }
  claim @rough.place == @exact.place()

pub type Plane { pub readonly exact: Equation, rough: RoughPlane }
  claim @rough.form == @exact.form()

pub type Side = front | on | back

pub spec fn Fraction.place(self) -> Place {
  Place { scaled: @scaled.value(), weight: @weight.value() }
}

pub spec fn Equation.form(self) -> Form {
  Form { normal: @normal.value(), offset: @offset.value() }
}

pub spec fn Point.place(self) -> Place {
  opaque

  claim result.weight > 0

  @exact.place()
}

pub spec fn Plane.form(self) -> Form {
  opaque

  @exact.form()
}

pub fn Fraction.on_grid(position: Vector) -> Fraction {
  Fraction { scaled: position, weight: Integer.from_int(1) }
}

// Rounds each coordinate down onto the grid.
pub fn Fraction.floor(self) -> Vector { @scaled.map(part => grid.quotient(part, @weight)) }

pub fn Point.new(take exact: Fraction) -> Point {
  claim result.place() == exact.place()

  Point { rough: RoughPoint(exact.scaled, exact.weight), exact: Frozen.of(exact) }
}

// The nearest floats, in the caller's units. They aren't stored, since most cuts are thrown away.
pub fn Point.near(self) -> Vec3<F64> { @exact.scaled.over(@exact.weight.mul_int(steps_per_unit)) }

pub fn Point.on_grid(position: Vector) -> Point { Point(Fraction.on_grid(position)) }

// Returns the one point that three planes share. No line can be parallel to all three.
pub fn Point.meeting(a: Plane, b: Plane, c: Plane) -> Point {
  claim result.place().is_meeting_of(a.form(), b.form(), c.form())

  Point(solve(a.exact, b.exact, c.exact))
}

// Returns the direction of the line where two planes meet, and its moment about the origin.
pub fn Equation.line_with(self, other: Equation) -> (Vector, Vector) {
  (@normal.cross(other.normal), @normal.scale(other.offset).sub(other.normal.scale(@offset)))
}

// This is Cramer's rule.
fn solve(a: Equation, b: Equation, c: Equation) -> Fraction {
  claim result.place().is_meeting_of(a.form(), b.form(), c.form())

  (along, moment) = a.line_with(b)
  scaled = moment.cross(c.normal).sub(along.scale(c.offset))
  weight = along.dot(c.normal)
  proof space.cramer_solves(a.form(), b.form(), c.form(), Place {
    scaled: scaled.value(),
    weight: weight.value(),
  })

  if weight.is_zero() { panic("an edge is only cut by a plane that crosses it") }
  if weight.sign() < 0 {
    return Fraction { scaled: scaled.neg(), weight: weight.neg() }
  }

  Fraction { scaled, weight }
}

pub fn Plane.through(position: Vector, take normal: Vector) -> Plane {
  require not normal.is_zero()

  Plane(Equation { offset: normal.dot(position).neg(), normal })
}

// Like `through`, for a position that may be between the points of the grid.
pub fn Plane.through_fraction(position: Fraction, take normal: Vector) -> Plane {
  require not normal.is_zero()
  claim result.form() == Form.through(position.place(), normal.value())

  if position.weight.to_int() == 1 { return Plane.through(position.scaled, normal) }
  offset = normal.dot(position.scaled).neg()
  Plane(Equation { normal: normal.scale(position.weight), offset })
}

pub fn Plane.new(take exact: Equation) -> Plane {
  claim result.form() == exact.form()

  Plane { rough: RoughPlane(exact.normal, exact.offset), exact }
}

// The plane at right angles to an axis, whose front is toward higher coordinates.
pub fn Plane.across(axis: Axis, position: Vector) -> Plane {
  claim result.form() == Form.across(axis, position.value())

  Plane.through(position, Vector.unit(axis))
}

// The same plane, with its front and back exchanged.
pub fn Plane.flipped(self) -> Plane {
  claim result.is_reverse_of(self)

  exact = Equation { normal: @exact.normal.neg(), offset: @exact.offset.neg() }
  Plane { exact, rough: @rough.flipped() }
}

pub spec fn Plane.is_reverse_of(self, other: Plane) -> Bool { @form() == other.form().reversed() }

// Whether two parallel planes have their fronts on the same side.
pub fn Plane.faces_same_way(self, other: Plane) -> Bool {
  claim result == (@form().normal.leading_sign() == other.form().normal.leading_sign())

  @exact.normal.leading_sign() == other.exact.normal.leading_sign()
}

pub inline fn Plane.side(self, point: Point) -> Side {
  claim result == side_at(@form().height(point.place()))

  sign = @rough.sign_at(point.rough) else @exact.sign_at(point.exact.value)
  if sign > 0 { :front } else if sign < 0 { :back } else { :on }
}

pub spec fn side_at(height: Int) -> Side {
  if height > 0 { :front } else if height < 0 { :back } else { :on }
}

fn Equation.sign_at(self, point: Fraction) -> Int {
  claim result == space.sign_of(@form().height(point.place()))

  if @small_height(point) is some(height) { return Int(height.sign()) }
  @normal.dot(point.scaled).add(@offset.mul(point.weight)).sign()
}

// Returns none unless all of the arithmetic fits in machine integers, which need no allocation.
fn Equation.small_height(self, point: Fraction) -> i128? {
  claim if result is some(height) { height == @form().height(point.place()) }

  offset = try small_product(@offset, point.weight)
  x = try small_product(@normal.x, point.scaled.x)
  y = try small_product(@normal.y, point.scaled.y)
  z = try small_product(@normal.z, point.scaled.z)
  (try x.checked_add(y)).checked_add(try z.checked_add(offset))
}

fn small_product(a: Integer, b: Integer) -> i128? {
  claim if result is some(product) { product == a.value() * b.value() }

  (try a.to_i128()).checked_mul(try b.to_i128())
}
