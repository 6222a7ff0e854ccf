// Areas and volumes. They're worked out in whole numbers on a much finer grid than the corners came
// from, since floats would lose a thin solid's volume, or that of one far from the origin.

import big { Integer }
import ./grid { Vector, ratio }
import ./polygon { Polygon }

const extra_bits = 96

// A volume that's being added up, from the cones between the origin and each face. It's each cone
// that's rounded, and not its corners, since their error would grow with the cone's height.
pub type Volume { sixfold: Integer }

pub fn Volume.new() -> Volume { Volume { sixfold: Integer.from_int(0) } }

pub fn Volume.add_face(edit self, polygon: Polygon) {
  corners = polygon.corners.map(corner => corner.point.exact)
  for i in 2..corners.size {
    (a, b, c) = (corners[0], corners[i - 1], corners[i])
    cone = a.scaled.dot(b.scaled.cross(c.scaled))

    // Rounding toward 0 lets faces that are back to back cancel out.
    size = grid.quotient(cone.abs().shl(extra_bits), a.weight.mul(b.weight).mul(c.weight))
    @sixfold = @sixfold.add(size.mul_int(cone.sign()))
  }
}

// It's negative if the faces look inward.
pub fn Volume.total(self) -> F64 {
  ratio(@sixfold, Integer.from_int(grid.steps_per_unit).pow(3).shl(extra_bits).mul_int(6))
}

pub fn area(polygon: Polygon) -> F64 {
  shadows = grid.doubled_area(fine_corners(polygon)).over(fine_unit().pow(2).mul_int(2))
  shadows.x.hypot(shadows.y).hypot(shadows.z)
}

fn fine_unit() -> Integer { Integer.from_int(grid.steps_per_unit).shl(extra_bits) }

fn fine_corners(polygon: Polygon) -> List<Vector> {
  polygon.corners.map(corner => {
    exact = corner.point.exact
    exact.scaled.map(part => grid.quotient(part.shl(extra_bits), exact.weight))
  })
}
