// Areas and volumes. Each is the float that's nearest to the exact answer, so it's the same
// wherever the solid is put, and however its faces are cut up.
//
// They're worked out in whole numbers on a much finer grid than the corners came from, since floats
// would lose a thin solid's volume, or that of one far from the origin.

import big { Integer }
import ./extent { Extent }
import ./grid { Vector, ratio }
import ./polygon { Polygon }

// How many times the grid's step is halved, at each try. The first nearly always settles it. At the
// last, the error is far less than the smallest float, even for the largest solid.
const extra_bits: [Size; 3] = [96, 576, 3456]

// The exact answer is within `error` of `total`, and there are `unit` of those to the caller's one.
data Estimate { total: Integer, error: Integer, unit: Integer }

// It's negative if the faces look inward.
pub fn volume(faces: [Frozen<Polygon>]) -> F64 { nearest(bits => estimate_volume(faces, bits)) }

// The extent has to hold the faces.
pub fn area(faces: [Frozen<Polygon>], extent: Extent) -> F64 {
  nearest(bits => estimate_area(faces, extent, bits))
}

fn nearest(estimate_to: fn(Size) -> Estimate) -> F64 {
  var low = 0.0, high = 0.0
  for bits in extra_bits {
    Estimate { total, error, unit } = estimate_to(bits)
    (low, high) = (ratio(total.sub(error), unit), ratio(total.add(error), unit))
    if low == high { return high }
  }

  // It's halfway between two floats, and a tie goes to the even one.
  if low.bits() % 2 == 0 { low } else { high }
}

// Adds up the cones between the origin and each face. It's each cone that's rounded, and not its
// corners, since their error would grow with the cone's height.
fn estimate_volume(faces: [Frozen<Polygon>], bits: Size) -> Estimate {
  var sixfold = Integer.from_int(0), cones = 0
  for face in faces {
    for i in 2..face.corners.size {
      a = face.corners[0].point.exact
      (b, c) = (face.corners[i - 1].point.exact, face.corners[i].point.exact)
      cone = a.scaled.dot(b.scaled.cross(c.scaled))
      sixfold = sixfold.add(grid.quotient(cone.shl(bits), a.weight.mul(b.weight).mul(c.weight)))
      cones += 1
    }
  }

  unit = Integer.from_int(grid.steps_per_unit).pow(3).shl(bits).mul_int(6)
  Estimate { total: sixfold, error: Integer.from_int(cones), unit }
}

fn estimate_area(faces: [Frozen<Polygon>], extent: Extent, bits: Size) -> Estimate {
  var doubled = Integer.from_int(0), corners = 0
  for face in faces {
    doubled = doubled.add(grid.doubled_area(fine_corners(face.value, bits)).length())
    corners += face.corners.size
  }

  // Rounding moves a corner by less than √3 fine steps, and its neighbors are at most √3 times the
  // extent's reach apart. The rest allows for their moving too, and for rounding each length.
  per_corner = extent.high.sub(extent.low).reach().shl(bits).mul_int(3).add_int(4)
  unit = Integer.from_int(grid.steps_per_unit).shl(bits).pow(2).mul_int(2)
  Estimate { total: doubled, error: per_corner.mul_int(corners), unit }
}

fn fine_corners(polygon: Polygon, bits: Size) -> List<Vector> {
  polygon.corners.map(corner => {
    exact = corner.point.exact
    if exact.weight.to_int() == 1 { return exact.scaled.map(part => part.shl(bits)) }
    exact.scaled.map(part => grid.quotient(part.shl(bits), exact.weight))
  })
}
