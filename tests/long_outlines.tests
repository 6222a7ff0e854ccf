// Long, convex outlines that are finely drawn, and that rounding has bent and dented.

import math { pi, tau }
import random
import solids { Vec3 }
import vectors { vec3 }
import ./helpers/checks
import ./helpers/shapes { at, swept_faces, tilted, to_six_decimals }

// It runs along x, and has half-round ends of some number of edges.
fn strip(edges: Size, length: F64, radius: F64) -> List<Vec3> {
  [1.0, -1.0].flat_map(end => List.filled_by(edges + 1, i => {
    angle = pi * (F64(i) / F64(edges) - 0.5)
    vec3(length / 2.0 + radius * angle.cos(), radius * angle.sin(), 0.0) * end
  }))
}

// Lays an outline's x along `u` and its y along `v`, and writes it to six decimals.
fn laid(outline: [Vec3], u: Vec3, v: Vec3) -> List<Vec3> {
  outline.map(corner => to_six_decimals(u * corner.x + v * corner.y))
}

fn laid_flat(outline: [Vec3], degrees: Int) -> List<Vec3> {
  angle = F64(degrees).to_radians()
  laid(outline, vec3(angle.cos(), angle.sin(), 0.0), vec3(-angle.sin(), angle.cos(), 0.0))
}

test "a finely drawn strip is accepted, for a prism or as a face" {
  outline = laid_flat(strip(256, 1.0, 0.002), degrees: 30)
  expect solids.prism(outline, at(0, 0, 1), 0).volume().to_fixed(6) == "0.004012"
  expect solids.from_faces(swept_faces(outline, at(0, 0, 1))).volume().to_fixed(6) == "0.004012"

  small = laid_flat(strip(64, 0.1, 0.0005), degrees: 22)
  expect solids.prism(small, at(0, 0, 1), 0).volume().to_fixed(7) == "0.0001007"
}

test "a finely drawn strip is accepted at every whole angle" {
  set_time_limit(300s)
  outline = laid_flat(strip(256, 1.0, 0.002), degrees: each(0..90))
  expect solids.prism(outline, at(0, 0, 1), 0).volume().to_fixed(5) == "0.00401"
}

test "a slanted strip's thick prism isn't called flat, and is glued to the next" {
  set_time_limit(120s)
  offset = at(-3, 6, -2)
  base = laid(strip(256, 1.0, 0.002), at(2, 3, 6) / 7, at(6, 2, -3) / 7)
  first = solids.prism_tagged_by(base, offset, face => (1, face))
  expect first.volume().to_fixed(6) == "0.028087"

  far_end = (base[100..] + base[..100]).reversed().map(corner => corner + offset)
  stack = first.union(solids.prism_tagged_by(far_end, offset, face => (2, face)))
  expect stack.volume().to_fixed(6) == "0.056174"
  expect stack.area_where(tag => tag is (1, :top) | (2, :base)) == 0.0
}

test "a slanted strip is accepted, though its corners are barely further apart than their rounding" {
  angle = F64(each(90..100)).to_radians()
  (u, v) = (tilted(at(2, 3, 6) / 7, angle), tilted(at(6, 2, -3) / 7, angle))
  expect solids.prism(laid(strip(64, 1.0, 0.000032), u, v), u.cross(v), 0) succeeds
}

// A strip, a triangle or a rectangle that's about 1 long and of any slenderness. Its corners are
// rounded off, by edges that are from 3 to 100 millionths long. Its last edge is its whole bottom.
fn random_outline(edit rng: random.Rng) -> List<Vec3> {
  width = (10.0).pow(-4.0 * rng.float())
  hubs: List<Vec3> = match rng.below(3) {
    0 => [at(1, 0, 0), at(0, 0, 0)]
    1 => [at(1, 0, 0), vec3(rng.float(), width, 0.0), at(0, 0, 0)]
    else => [at(1, 0, 0), vec3(1.0, width, 0.0), vec3(0.0, width, 0.0), at(0, 0, 0)]
  }

  step = tau / F64(rng.between(16, 48))
  radius = 3e-6 * (33.0).pow(rng.float()) / step
  var outline = List<Vec3>(), from = 0.0
  for i, hub in hubs {
    onward = hubs[(i + 1) % hubs.size] - hub
    to = if i + 1 == hubs.size { tau } else { (onward.y.atan2(onward.x) + tau) % tau }
    edges = ((to - from) / step).to_int() else panic("it's small")
    for j in 0..=edges {
      heading = from + step * F64(j)
      outline.push(hub + vec3(heading.sin(), -heading.cos(), 0.0) * radius)
    }

    from = to
  }

  outline
}

// Returns where x and y go. Half of the time they stay level, so that rounding can't bend a face.
fn random_slant(edit rng: random.Rng) -> (Vec3, Vec3) {
  (angle, tilt) = (tau * rng.float(), if rng.chance(0.5) { 0.0 } else { tau * rng.float() })
  u = vec3(angle.cos(), angle.sin(), 0.0)
  (tilted(u, tilt), tilted(at(0, 0, 1).cross(u), tilt))
}

test "a convex outline makes a prism, however long, finely drawn and slanted it is" (seed: Int) {
  set_time_limit(120s)
  var rng = random.new(seed)
  (u, v) = random_slant(edit rng)
  base = laid(random_outline(edit rng), u, v)
  offset = to_six_decimals(u.cross(v) + u * (rng.float() - 0.5) + v * (rng.float() - 0.5))
  first = solids.prism_tagged_by(base, offset, face => (1, face))

  var volume = 0.0
  for i, corner in base {
    volume += corner.cross(base[(i + 1) % base.size]).dot(offset) / 2.0
  }

  expect first.volume().is_near(volume, 1e-12) and checks.is_watertight(first.faces())

  start = rng.below(base.size)
  far_end = (base[start..] + base[..start]).reversed().map(corner => corner + offset)
  stack = first.union(solids.prism_tagged_by(far_end, offset, face => (2, face)))
  expect stack.area_where(tag => tag is (1, :top) | (2, :base)) == 0.0
}

test "a long, finely drawn outline is refused if it has a deep dent, and only then" (seed: Int) {
  var rng = random.new(seed)
  (u, v) = random_slant(edit rng)
  (outline, x) = (strip(32, 1.0, 0.002), 0.5 - (10.0).pow(-0.01 - 4.0 * rng.float()))
  (deep, slight) = (3e-4 * (10.0).pow(rng.float()), 3e-5 * rng.float())
  expect solids.prism(
    laid(outline + [vec3(x, deep - 0.002, 0.0)], u, v),
    u.cross(v),
    0,
  ) fails :not_convex(0)
  expect solids.prism(laid(outline + [vec3(x, slight - 0.002, 0.0)], u, v), u.cross(v), 0) succeeds
}
