// Triangles that cover a face, or a slice of one, and how flat they lie in it.

import ./grid { Vector }
import ./plane { Fraction }
import ./polygon { Polygon }

// A triangle's slope is roughly the tangent of its angle to the face. This one is about a degree,
// which only matters to a prism whose offset is nearly in the face's plane.
const gentle_slope = 0.02

// This one is about 45 degrees.
const steep_slope = 1.0

// `slope` is that of the steepest triangle.
pub data Cover { triangles: List<Polygon>, slope: F64 }

// Joins each edge to a center, which has to see them all. Diagonals would make slivers where
// corners are nearly in line, and a sliver can tilt any way.
pub fn Cover.fan(corners: [Fraction], center: Fraction, normal: Vector) -> Cover {
  triangles = List.filled_by(corners.size, i => {
    triangle_of(center, corners[i], corners[(i + 1) % corners.size])
  })

  slopes = triangles.map(triangle => slope_of(triangle, normal))
  Cover { triangles, slope: slopes.max() else panic("a fan has triangles") }
}

pub fn Cover.is_gentle(self) -> Bool { @slope <= gentle_slope }

pub fn Cover.is_steep(self) -> Bool { @slope > steep_slope }

fn triangle_of(a: Fraction, b: Fraction, c: Fraction) -> Polygon {
  (ab, bc, ca) = (a.weight.mul(b.weight), b.weight.mul(c.weight), c.weight.mul(a.weight))
  Polygon([a.scaled.scale(bc), b.scaled.scale(ca), c.scaled.scale(ab)], ab.mul(c.weight))
}

fn slope_of(triangle: Polygon, normal: Vector) -> F64 {
  facing = triangle.plane.exact.normal
  run = facing.dot(normal)
  if run.sign() > 0 { grid.ratio(facing.cross(normal).reach(), run) } else { F64.infinity() }
}
