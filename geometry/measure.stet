// Areas and volumes. They're worked out in whole numbers on a much finer grid than the corners came
// from, since floats would lose a thin solid's volume, or that of one far from the origin.

import big { Integer }
import ./grid { Vector, ratio }
import ./polygon { Polygon }

const extra_bits = 96

// A volume that's being added up, from the cones between the origin and each face.
pub type Volume { sixfold: Integer }

pub fn Volume.new() -> Volume { Volume { sixfold: Integer.from_int(0) } }

pub fn Volume.add_face(edit self, polygon: Polygon) {
  corners = fine_corners(polygon)
  @sixfold = @sixfold.add(grid.doubled_area(corners).dot(corners[0]))
}

// It's negative if the faces look inward.
pub fn Volume.total(self) -> F64 { ratio(@sixfold, fine_unit().pow(3).mul_int(6)) }

pub fn area(polygon: Polygon) -> F64 {
  shadows = grid.doubled_area(fine_corners(polygon)).over(fine_unit().pow(2).mul_int(2))
  shadows.x.hypot(shadows.y).hypot(shadows.z)
}

fn fine_unit() -> Integer { Integer.from_int(grid.steps_per_unit).shl(extra_bits) }

fn fine_corners(polygon: Polygon) -> List<Vector> {
  polygon.corners.map(corner => {
    exact = corner.point.exact
    exact.scaled.map(part => grid.quotient(part.shl(extra_bits), exact.weight))
  })
}
