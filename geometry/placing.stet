// Exact maps of space, which put a solid somewhere else without rounding it.

import big { Integer }
import ./grid { Vector }
import ./plane { Equation, Fraction }
import ./rotation { Quaternion }
import ./space { Form, Linear, Place, Triple }

part proofs/placing

// A matrix of fractions. Each row gives one part of a product, times `weight`.
data Matrix { x: Vector, y: Vector, z: Vector, weight: Integer } where weight.sign() > 0

spec fn Matrix.value(self) -> Linear {
  Linear { x: @x.value(), y: @y.value(), z: @z.value(), weight: @weight.value() }
}

// Takes a position p to `to + positions × (p - from)`, in grid steps. `normals` is the inverse of
// `positions`, transposed, which keeps a normal at right angles to its plane.
pub type Placing {
  from: Vector,
  to: Vector,
  positions: Matrix,
  normals: Matrix,
  pub readonly is_mirror: Bool = false,
}
  claim @normals.value().is_dual_of(@positions.value())
  claim @is_mirror == @positions.value().reverses()

// Whether one place's image is another.
pub spec fn Placing.takes(self, start: Place, end: Place) -> Bool {
  opaque

  start.weight > 0 and end.is_same_as(@image(start))
}

spec fn Placing.image(self, place: Place) -> Place {
  weight = place.weight * @positions.weight.value()
  way = @positions.value().times(place.scaled.sub(@from.value().scale(place.weight)))
  Place { scaled: way.add(@to.value().scale(weight)), weight }
}

// Whether one plane's image is another, so that each place stays in front, on it or behind.
pub spec fn Placing.carries(self, form: Form, image: Form) -> Bool {
  opaque

  every start: Place {
    every end: Place {
      if @takes(start, end) {
        space.sign_of(image.height(end)) == space.sign_of(form.height(start))
      }
    }
  }
}

pub spec fn Placing.is_move_by(self, offset: Triple) -> Bool {
  every place: Place {
    @image(place) == Place { ..place, scaled: place.scaled.add(offset.scale(place.weight)) }
  }
}

pub spec fn Placing.is_scale_by(self, center: Triple, factors: Triple) -> Bool {
  @is_about(center) and @positions.value() == Linear.diagonal(factors, grid.steps_per_unit)
}

// It says nothing of the angle.
pub spec fn Placing.is_turn_about(self, center: Triple, axis: Triple) -> Bool {
  @is_about(center) and @positions.value().is_turn_about(axis)
}

pub spec fn Placing.is_mirror_in(self, center: Triple, normal: Triple) -> Bool {
  @is_about(center) and @positions.value().is_mirror_along(normal)
}

spec fn Placing.is_about(self, center: Triple) -> Bool { @from.value() == center == @to.value() }

pub fn Placing.move(take offset: Vector) -> Placing {
  claim result.is_move_by(offset.value())

  same = Matrix.diagonal(Vector(1, 1, 1), Integer.from_int(1))
  Placing { from: Vector(0, 0, 0), to: offset, positions: same, normals: same }
}

// The factors are in billionths, as coordinates are.
pub fn Placing.scale(center: Vector, factors: Vector) -> Placing {
  require factors.is_positive()
  claim result.is_scale_by(center.value(), factors.value())

  (x, y, z, one) = (factors.x, factors.y, factors.z, Integer.from_int(grid.steps_per_unit))
  inverses = Vector { x: y.mul(z), y: z.mul(x), z: x.mul(y) }.scale(one)
  (positions, normals) = (Matrix.diagonal(factors, one), Matrix.diagonal(inverses, x.mul(y).mul(z)))
  proof scale_has_a_dual(positions.value(), normals.value(), factors.value(), one.value())
  Placing { from: center, to: center, positions, normals }
}

// The axis passes through `center`, and the angle is in billionths of a degree.
pub fn Placing.turn(center: Vector, direction: Vector, angle: Integer) -> Placing {
  require not direction.is_zero()
  claim result.is_turn_about(center.value(), direction.value())

  Quaternion { along, rest } = rotation.quaternion(direction, angle)
  (along_squared, rest_squared) = (along.dot(along), rest.mul(rest))
  matrix = Matrix.of(rest_squared.add(along_squared), row => {
    swing = along.scale(along.dot(row)).add(row.cross(along).scale(rest))
    row.scale(rest_squared.sub(along_squared)).add(swing).add(swing)
  })

  proof quaternion_turns(matrix.value(), along.value(), rest.value(), direction.value())
  Placing { from: center, to: center, positions: matrix, normals: matrix }
}

// The plane is the one through `center` that's at right angles to `direction`.
pub fn Placing.mirror(center: Vector, direction: Vector) -> Placing {
  require not direction.is_zero()
  claim result.is_mirror_in(center.value(), direction.value())

  normal = direction.simplest_direction()
  weight = normal.dot(normal)
  matrix = Matrix.of(weight, row => row.scale(weight).sub(normal.scale(normal.dot(row).mul_int(2))))
  proof normal_mirrors(matrix.value(), normal.value(), direction.value())
  Placing { from: center, to: center, positions: matrix, normals: matrix, is_mirror: true }
}

pub fn Placing.point(self, point: Fraction) -> Fraction {
  claim @takes(point.place(), result.place())

  weight = point.weight.mul(@positions.weight)
  way = @positions.times(point.scaled.sub(@from.scale(point.weight)))
  scaled = way.add(@to.scale(weight))
  divisor = @common_factor(scaled, weight)
  image = Fraction {
    scaled: scaled.divided_by(divisor),
    weight: grid.exact_quotient(weight, divisor),
  }

  proof space.reducing_keeps_a_place(image.place(), @image(point.place()), divisor.value())
  image
}

// What was in front of the plane is in front of its image.
pub fn Placing.plane(self, plane: Equation) -> Equation {
  claim @carries(plane.form(), result.form())

  normal = @normals.times(plane.normal)
  offset = plane.normal.dot(@from).add(plane.offset).mul(@normals.weight).sub(normal.dot(@to))
  divisor = @common_factor(normal, offset)
  image = Equation {
    normal: normal.divided_by(divisor),
    offset: grid.exact_quotient(offset, divisor),
  }

  proof sides_are_kept(self, plane.form(), image.form(), divisor.value())
  image
}

// Returns any factor that this placing has given to all four numbers of a point or a plane. Unless
// it's divided out, they grow even when one placing undoes another. It divides the product of the
// weights, and starting from that keeps this quick when the numbers are long.
fn Placing.common_factor(self, vector: Vector, number: Integer) -> Integer {
  var common = @positions.weight.magnitude.mul(@normals.weight.magnitude)
  for axis in 0..3 {
    if common.to_u64() == 1 { return common.to_integer() }
    common = common.gcd(vector.component(axis).magnitude)
  }

  common.gcd(number.magnitude).to_integer()
}

// Works out each row from the same row of the identity.
fn Matrix.of(weight: Integer, row_for: fn(Vector) -> Vector) -> Matrix {
  Matrix {
    x: row_for(Vector.unit(0)),
    y: row_for(Vector.unit(1)),
    z: row_for(Vector.unit(2)),
    weight,
  }
}

fn Matrix.diagonal(parts: Vector, weight: Integer) -> Matrix {
  claim result.value() == Linear.diagonal(parts.value(), weight.value())

  Matrix.of(weight, row => row.scale(row.dot(parts)))
}

// The result is multiplied by `weight`.
fn Matrix.times(self, vector: Vector) -> Vector {
  claim result.value() == @value().times(vector.value())

  Vector { x: @x.dot(vector), y: @y.dot(vector), z: @z.dot(vector) }
}
