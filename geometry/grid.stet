// Whole-number vectors of any size. Every coordinate that a caller gives is rounded once onto a
// grid of billionths, and all later decisions are made exactly, in steps of that grid.

import big { Integer }
import vectors { Axis, Vec3, vec3 }
import ./space { Place, Triple }

// The grid is decimal, so that lengths which add up on paper, as 0.1 + 0.2 = 0.3, do so here too.
pub const steps_per_unit = 1_000_000_000

pub data Vector { x: Integer, y: Integer, z: Integer }

// A vector's value, for claims.
pub spec fn Vector.value(self) -> Triple { Triple { x: @x.value(), y: @y.value(), z: @z.value() } }

pub spec fn values(all: [Vector]) -> [Triple] { all.map(vector => vector.value()) }

pub spec fn Vector.at(self, weight: Integer) -> Place {
  Place { scaled: @value(), weight: weight.value() }
}

pub fn Vector.new(x: Int, y: Int, z: Int) -> Vector {
  Vector { x: Integer.from_int(x), y: Integer.from_int(y), z: Integer.from_int(z) }
}

// The vector of length 1 along an axis.
pub fn Vector.unit(axis: Axis) -> Vector { Vector(Int(axis == 0), Int(axis == 1), Int(axis == 2)) }

// Returns the grid point that's nearest to a position, or none if the position isn't finite.
pub fn snap(position: Vec3<F64>) -> Vector? {
  Vector { x: try to_steps(position.x), y: try to_steps(position.y), z: try to_steps(position.z) }
}

// The whole part is scaled as an Integer, since a float could overflow or lose digits there.
pub fn to_steps(coordinate: F64) -> Integer? {
  whole = try Integer.from_float(coordinate)
  fraction = try ((coordinate - coordinate.trunc()) * F64(steps_per_unit)).round().to_int()
  whole.mul_int(steps_per_unit).add_int(fraction)
}

// Returns the float that's nearest to a fraction, which is an infinity if it's too large for one.
pub fn ratio(numerator: Integer, denominator: Integer) -> F64 {
  require denominator.sign() > 0

  numerator.divide_to_float(denominator) else { F64.infinity() * F64(numerator.sign()) }
}

// Divides, and rounds down.
pub fn quotient(numerator: Integer, denominator: Integer) -> Integer {
  require denominator.sign() > 0

  (numerator.div_rem_floor(denominator) else panic("the denominator isn't 0")).quotient
}

// Divides by a common divisor. Nothing is proved of finding those, so it's checked here.
pub fn exact_quotient(numerator: Integer, divisor: Integer) -> Integer {
  require divisor.sign() > 0
  claim result.value() * divisor.value() == numerator.value()

  division = numerator.div_rem_floor(divisor) else panic("the divisor isn't 0")
  if not division.remainder.is_zero() { panic("a common divisor leaves no remainder") }
  division.quotient
}

// Divides out all that a point's or a plane's four numbers have in common. One has to be nonzero.
pub fn in_lowest_terms(vector: Vector, number: Integer) -> (Vector, Integer) {
  common = number.magnitude.gcd(vector.x.magnitude).gcd(vector.y.magnitude).gcd(vector.z.magnitude)
  divisor = common.to_integer()
  (vector.divided_by(divisor), exact_quotient(number, divisor))
}

pub fn Vector.over(self, denominator: Integer) -> Vec3<F64> {
  vec3(ratio(@x, denominator), ratio(@y, denominator), ratio(@z, denominator))
}

pub fn Vector.component(self, axis: Axis) -> read Integer {
  if axis == 0 { @x } else if axis == 1 { @y } else { @z }
}

// Returns the axis that this vector goes furthest along.
pub fn Vector.dominant_axis(self) -> Axis {
  first: Axis = if @x.magnitude.compare(@y.magnitude) >= 0 { 0 } else { 1 }
  if @component(first).magnitude.compare(@z.magnitude) >= 0 { first } else { 2 }
}

// Returns how far this vector goes along its dominant axis. That stands in for its length, which
// is at most 1.74 times as much.
pub fn Vector.reach(self) -> Integer { @component(@dominant_axis()).abs() }

// It's rounded down. Most faces of most parts look along an axis, and those need no square root.
pub fn Vector.length(self) -> Integer {
  if Int(@x.is_zero()) + Int(@y.is_zero()) + Int(@z.is_zero()) == 2 { return @reach() }
  @dot(self).magnitude.sqrt().to_integer()
}

// The sign of the first component that isn't 0.
pub fn Vector.leading_sign(self) -> Int {
  if not @x.is_zero() { @x.sign() } else if not @y.is_zero() { @y.sign() } else { @z.sign() }
}

// Gives the same answer for all vectors that are parallel.
pub fn Vector.simplest_direction(self) -> Vector {
  claim result.value().is_parallel_to(@value()), result.is_zero() == @is_zero()

  divisor = @x.magnitude.gcd(@y.magnitude).gcd(@z.magnitude).to_integer()
  simplest = @divided_by(divisor)
  if @leading_sign() < 0 { simplest.neg() } else { simplest }
}

pub fn Vector.is_zero(self) -> Bool { @x.is_zero() and @y.is_zero() and @z.is_zero() }

pub fn Vector.is_positive(self) -> Bool { @x.sign() > 0 and @y.sign() > 0 and @z.sign() > 0 }

pub fn Vector.map(self, change: fn(Integer) -> Integer) -> Vector {
  Vector { x: change(@x), y: change(@y), z: change(@z) }
}

pub fn Vector.neg(self) -> Vector { Vector { x: @x.neg(), y: @y.neg(), z: @z.neg() } }

pub fn Vector.add(self, other: Vector) -> Vector {
  claim result.value() == @value().add(other.value())

  Vector { x: @x.add(other.x), y: @y.add(other.y), z: @z.add(other.z) }
}

pub fn Vector.sub(self, other: Vector) -> Vector {
  claim result.value() == @value().sub(other.value())

  Vector { x: @x.sub(other.x), y: @y.sub(other.y), z: @z.sub(other.z) }
}

pub fn Vector.scale(self, factor: Integer) -> Vector {
  claim result.value() == @value().scale(factor.value())

  Vector { x: @x.mul(factor), y: @y.mul(factor), z: @z.mul(factor) }
}

// The divisor has to go into each part.
pub fn Vector.divided_by(self, divisor: Integer) -> Vector {
  require divisor.sign() > 0
  claim result.value().scale(divisor.value()) == @value()

  if divisor.to_int() == 1 { return copy self }
  @map(part => exact_quotient(part, divisor))
}

pub fn Vector.dot(self, other: Vector) -> Integer {
  claim result.value() == @value().dot(other.value())

  @x.mul(other.x).add(@y.mul(other.y)).add(@z.mul(other.z))
}

pub fn Vector.cross(self, other: Vector) -> Vector {
  claim result.value() == @value().cross(other.value())

  Vector {
    x: @y.mul(other.z).sub(@z.mul(other.y)),
    y: @z.mul(other.x).sub(@x.mul(other.z)),
    z: @x.mul(other.y).sub(@y.mul(other.x)),
  }
}

// Returns a vector that's twice as long as an outline's area, and points to the side from which
// its corners run counterclockwise.
pub fn doubled_area(corners: [Vector]) -> Vector {
  var total = Vector(0, 0, 0)
  for i in 2..corners.size {
    total = total.add(corners[i - 1].sub(corners[0]).cross(corners[i].sub(corners[0])))
  }

  total
}
