// Outlines of many corners, each of which is nearly in line with its neighbors.

import math { pi, tau }
import random
import solids { Vec3 }
import vectors { vec3 }
import ./helpers/shapes { at, swept_faces, tilted, to_six_decimals }

// Returns a closed curve's points at equal angles.
fn traced(count: Size, point_at: fn(F64) -> Vec3) -> List<Vec3> {
  List.filled_by(count, i => point_at(tau * F64(i) / F64(count)))
}

// It's 20 by 10, and one long side sags inward in a parabola of some number of edges.
fn sagging_plate(depth: F64, edges: Size = 200) -> List<Vec3> {
  [at(0, 0, 0), at(20, 0, 0)] + List.filled_by(edges + 1, i => {
    share = F64(i) / F64(edges)
    vec3(20.0 - 20.0 * share, 10.0 - depth * (1.0 - (2.0 * share - 1.0).powi(2)), 0.0)
  })
}

test "a peanut is refused, however many corners it has" {
  peanut = traced(each(256, 512, 1024, 4096), t => {
    vec3(t.cos(), t.sin(), 0.0) * (10.0 + 5.0 * (2.0 * t).cos())
  })

  expect solids.prism(peanut, at(0, 0, 1), 1) fails :not_convex(0)
  expect solids.prism_tagged_by(peanut, at(0, 0, 1), face => face) fails :not_convex(0)
}

test "a smooth dent is refused unless it's slight" {
  expect solids.prism(sagging_plate(0.02), at(0, 0, 1), 1) fails :not_convex(0)
  plate = solids.prism(sagging_plate(0.0005), at(0, 0, 1), 1)
  expect plate.volume().is_near(199.9933335, 1e-9)
  expect plate.locate_all([vec3(10.0, 9.9994, 0.5), vec3(10.0, 9.9996, 0.5)]) == [:inside, :outside]
}

// It's 10 wide, and has a notch with square walls in one side.
fn notched_square(depth: F64) -> List<Vec3> {
  notch = [at(1, 0, 0), vec3(1.0, depth, 0.0), vec3(2.0, depth, 0.0), at(2, 0, 0)]
  [at(10, 0, 0), at(10, 10, 0), at(0, 10, 0), at(0, 0, 0)] + notch
}

test "a slight notch keeps its shape, and a deep one is refused" {
  plate = solids.prism(notched_square(0.00001), at(0, 0, 1), 1)
  expect plate.volume() == 99.99999 and plate.area() == 240.0
  expect plate.locate(vec3(1.5, 0.000005, 0.5)) == :outside
  expect plate.locate(vec3(1.5, 0.00001, 0.5)) == :boundary
  expect solids.prism(notched_square(0.01), at(0, 0, 1), 1) fails :not_convex(0)
}

test "a face with a smooth dent is named" {
  faces = swept_faces(sagging_plate(0.02), at(0, 0, 1))
  expect solids.from_faces(faces) fails :not_convex(203)
}

test "a slanted circle of many corners is accepted, though it's written to six decimals" {
  set_time_limit(120s)
  circle = traced(4096, t => to_six_decimals(vec3(6.0 * t.cos(), 10.0 * t.sin(), 8.0 * t.cos())))
  expect solids.prism(circle, at(-4, 0, 3), 1).volume().to_fixed(3) == "1570.796"
}

test "a thin plate is accepted, though nearly all of its corners are on one side" {
  strip = sagging_plate(0.0, edges: each(20, 1000)).map(corner => {
    to_six_decimals(tilted(vec3(corner.x, corner.y / 1000.0, 0.0), 0.6))
  })

  expect solids.prism(strip, tilted(at(0, 0, 1), 0.6), 1).volume().is_near(0.2, 1e-4)
}

// A regular polygon of width 2, with a dent in one side. Ripples give the dent convex corners of
// its own, which a shorter bridge could rest on.
fn dented_polygon(edit rng: random.Rng, depth: F64, edges: Size) -> List<Vec3> {
  corners = traced(rng.between(3, 6), t => vec3(t.cos(), t.sin(), 0.0))
  (start, along) = (corners[corners.size - 1], corners[0] - corners[corners.size - 1])
  inward = at(0, 0, 1).cross(along) / along.length()
  ripples = F64(rng.below(10))
  shares = List.filled_by(edges - 1, i => F64(i + 1) / F64(edges))
  sags = shares.map(share => (pi * share).sin() * (4.0 + (tau * ripples * share).cos()))
  deepest = sags.max() else panic("a dent has a corner")
  corners + List.filled_by(sags.size, i => {
    start + along * shares[i] + inward * (depth * sags[i] / deepest)
  })
}

// Gives an outline any slant, size, first corner and direction. Returns it with its normal.
fn scrambled(edit rng: random.Rng, outline: [Vec3]) -> (List<Vec3>, Vec3) {
  (first, second) = (tau * rng.float(), tau * rng.float())
  (size, start) = ((10.0).powi(rng.between(-2, 6)), rng.below(outline.size))
  var corners = (outline[start..] + outline[..start]).map(corner => {
    tilted(tilted(corner, first), second) * size
  })

  if rng.chance(0.5) { corners.reverse() }
  (corners, tilted(tilted(at(0, 0, 1), first), second) * size)
}

test "only a dent's depth decides whether it's refused, at any slant and size" (seed: Int) {
  var rng = random.new(seed)
  edges = 2 + rng.below(each(5, 100))
  (deep, normal) =
    scrambled(edit rng, dented_polygon(edit rng, 4e-4 * (10.0).pow(rng.float()), edges))
  expect solids.prism(deep, normal, 1) fails :not_convex(0)

  (slight, offset) = scrambled(edit rng, dented_polygon(edit rng, 5e-5 * rng.float(), edges))
  expect solids.prism(slight, offset, 1) succeeds
}
