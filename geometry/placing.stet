// Exact maps of space, which put a solid somewhere else without rounding it.

import big { Integer }
import ./grid { Vector }
import ./plane { Equation, Fraction }

// A matrix of fractions. Each row gives one part of a product, times `weight`.
data Matrix { x: Vector, y: Vector, z: Vector, weight: Integer } where weight.sign() > 0

// Takes a position p to `to + positions × (p - from)`, in grid steps. `normals` is the inverse of
// `positions`, transposed, which keeps a normal at right angles to its plane.
pub type Placing { from: Vector, to: Vector, positions: Matrix, normals: Matrix }

pub fn Placing.move(take offset: Vector) -> Placing {
  same = Matrix {
    x: Vector.unit(0),
    y: Vector.unit(1),
    z: Vector.unit(2),
    weight: Integer.from_int(1),
  }

  Placing { from: Vector(0, 0, 0), to: offset, positions: same, normals: same }
}

pub fn Placing.point(self, point: Fraction) -> Fraction {
  weight = point.weight.mul(@positions.weight)
  way = @positions.times(point.scaled.sub(@from.scale(point.weight)))
  Fraction { scaled: way.add(@to.scale(weight)), weight }
}

// What was in front of the plane is in front of its image.
pub fn Placing.plane(self, plane: Equation) -> Equation {
  normal = @normals.times(plane.normal)
  height = plane.normal.dot(@from).add(plane.offset)
  Equation { offset: height.mul(@normals.weight).sub(normal.dot(@to)), normal }
}

// The result is multiplied by `weight`.
fn Matrix.times(self, vector: Vector) -> Vector {
  Vector { x: @x.dot(vector), y: @y.dot(vector), z: @z.dot(vector) }
}
