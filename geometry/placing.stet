// Exact maps of space, which put a solid somewhere else without rounding it.

import big { Integer }
import ./grid { Vector }
import ./plane { Equation, Fraction }
import ./rotation { Quaternion }

// A matrix of fractions. Each row gives one part of a product, times `weight`.
data Matrix { x: Vector, y: Vector, z: Vector, weight: Integer } where weight.sign() > 0

// Takes a position p to `to + positions × (p - from)`, in grid steps. `normals` is the inverse of
// `positions`, transposed, which keeps a normal at right angles to its plane.
pub type Placing {
  from: Vector,
  to: Vector,
  positions: Matrix,
  normals: Matrix,
  pub readonly is_mirror: Bool = false,
}

pub fn Placing.move(take offset: Vector) -> Placing {
  same = Matrix.diagonal(Vector(1, 1, 1), Integer.from_int(1))
  Placing { from: Vector(0, 0, 0), to: offset, positions: same, normals: same }
}

// The factors are in billionths, as coordinates are.
pub fn Placing.scale(center: Vector, factors: Vector) -> Placing {
  require factors.is_positive()

  (x, y, z, one) = (factors.x, factors.y, factors.z, Integer.from_int(grid.steps_per_unit))
  inverses = Vector { x: y.mul(z), y: z.mul(x), z: x.mul(y) }.scale(one)
  Placing {
    from: center,
    to: center,
    positions: Matrix.diagonal(factors, one),
    normals: Matrix.diagonal(inverses, x.mul(y).mul(z)),
  }
}

// The axis passes through `center`, and the angle is in billionths of a degree.
pub fn Placing.turn(center: Vector, direction: Vector, angle: Integer) -> Placing {
  require not direction.is_zero()

  Quaternion { along, rest } = rotation.quaternion(direction, angle)
  (along_squared, rest_squared) = (along.dot(along), rest.mul(rest))
  matrix = Matrix.of(rest_squared.add(along_squared), row => {
    swing = along.scale(along.dot(row)).add(row.cross(along).scale(rest))
    row.scale(rest_squared.sub(along_squared)).add(swing).add(swing)
  })

  Placing { from: center, to: center, positions: matrix, normals: matrix }
}

// The plane is the one through `center` that's at right angles to `direction`.
pub fn Placing.mirror(center: Vector, direction: Vector) -> Placing {
  require not direction.is_zero()

  normal = direction.simplest_direction()
  weight = normal.dot(normal)
  matrix = Matrix.of(weight, row => row.scale(weight).sub(normal.scale(normal.dot(row).mul_int(2))))
  Placing { from: center, to: center, positions: matrix, normals: matrix, is_mirror: true }
}

pub fn Placing.point(self, point: Fraction) -> Fraction {
  weight = point.weight.mul(@positions.weight)
  way = @positions.times(point.scaled.sub(@from.scale(point.weight)))
  (scaled, least) = @reduced(way.add(@to.scale(weight)), weight)
  Fraction { scaled, weight: least }
}

// What was in front of the plane is in front of its image.
pub fn Placing.plane(self, plane: Equation) -> Equation {
  turned = @normals.times(plane.normal)
  height = plane.normal.dot(@from).add(plane.offset)
  (normal, offset) = @reduced(turned, height.mul(@normals.weight).sub(turned.dot(@to)))
  Equation { normal, offset }
}

// Divides out any factor that this placing has given to all four numbers of a point or a plane.
// Otherwise they'd grow even when one placing undoes another. Such a factor divides the product of
// the weights, and starting from that keeps this quick when the numbers are long.
fn Placing.reduced(self, take vector: Vector, take number: Integer) -> (Vector, Integer) {
  var common = @positions.weight.magnitude.mul(@normals.weight.magnitude)
  for axis in 0..3 {
    if common.to_u64() == 1 { return (vector, number) }
    common = common.gcd(vector.component(axis).magnitude)
  }

  divisor = common.gcd(number.magnitude).to_integer()
  (vector.map(part => grid.quotient(part, divisor)), grid.quotient(number, divisor))
}

// Works out each row from the same row of the identity.
fn Matrix.of(weight: Integer, row_for: fn(Vector) -> Vector) -> Matrix {
  Matrix {
    x: row_for(Vector.unit(0)),
    y: row_for(Vector.unit(1)),
    z: row_for(Vector.unit(2)),
    weight,
  }
}

fn Matrix.diagonal(parts: Vector, weight: Integer) -> Matrix {
  Matrix.of(weight, row => row.scale(row.dot(parts)))
}

// The result is multiplied by `weight`.
fn Matrix.times(self, vector: Vector) -> Vector {
  Vector { x: @x.dot(vector), y: @y.dot(vector), z: @z.dot(vector) }
}
