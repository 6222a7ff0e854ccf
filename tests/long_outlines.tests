// Long, convex outlines that are finely drawn, and that rounding has bent and dented.

import math { pi }
import solids { Vec3 }
import vectors { vec3 }
import ./shapes { at, swept_faces, to_six_decimals }

// It runs along x, and has half-round ends of some number of edges.
fn strip(edges: Size, length: F64, radius: F64) -> List<Vec3> {
  [1.0, -1.0].flat_map(end => List.filled_by(edges + 1, i => {
    angle = pi * (F64(i) / F64(edges) - 0.5)
    vec3(length / 2.0 + radius * angle.cos(), radius * angle.sin(), 0.0) * end
  }))
}

// Lays an outline's x along `u` and its y along `v`, and writes it to six decimals.
fn laid(outline: [Vec3], u: Vec3, v: Vec3) -> List<Vec3> {
  outline.map(corner => to_six_decimals(u * corner.x + v * corner.y))
}

fn laid_flat(outline: [Vec3], degrees: Int) -> List<Vec3> {
  angle = F64(degrees).to_radians()
  laid(outline, vec3(angle.cos(), angle.sin(), 0.0), vec3(-angle.sin(), angle.cos(), 0.0))
}

test "a finely drawn strip is accepted, for a prism or as a face" {
  outline = laid_flat(strip(256, 1.0, 0.002), degrees: 30)
  expect solids.prism(outline, at(0, 0, 1), 0).volume().to_fixed(6) == "0.004012"
  expect solids.from_faces(swept_faces(outline, at(0, 0, 1))).volume().to_fixed(6) == "0.004012"

  small = laid_flat(strip(64, 0.1, 0.0005), degrees: 22)
  expect solids.prism(small, at(0, 0, 1), 0).volume().to_fixed(7) == "0.0001007"
}

test "a finely drawn strip is accepted at every whole angle" {
  set_time_limit(300s)
  outline = laid_flat(strip(256, 1.0, 0.002), degrees: each(0..90))
  expect solids.prism(outline, at(0, 0, 1), 0).volume().to_fixed(5) == "0.00401"
}

test "a slanted strip's thick prism isn't called flat, and is glued to the next" {
  set_time_limit(120s)
  offset = at(-3, 6, -2)
  base = laid(strip(256, 1.0, 0.002), at(2, 3, 6) / 7, at(6, 2, -3) / 7)
  first = solids.prism_tagged_by(base, offset, face => (1, face))
  expect first.volume().to_fixed(6) == "0.028087"

  far_end = (base[100..] + base[..100]).reversed().map(corner => corner + offset)
  stack = first.union(solids.prism_tagged_by(far_end, offset, face => (2, face)))
  expect stack.volume().to_fixed(6) == "0.056174"
  expect stack.area_where(tag => tag is (1, :top) | (2, :base)) == 0.0
}
