// Outlines of many corners, each of which is nearly in line with its neighbors.

import math { tau }
import solids { Vec3 }
import vectors { vec3 }
import ./shapes { at, numbered }

// Returns a closed curve's points at equal angles.
fn traced(count: Size, point_at: fn(F64) -> Vec3) -> List<Vec3> {
  List.filled_by(count, i => point_at(tau * F64(i) / F64(count)))
}

// It's 20 by 10, and one long side sags inward in a parabola of some number of edges.
fn sagging_plate(depth: F64, edges: Size = 200) -> List<Vec3> {
  [at(0, 0, 0), at(20, 0, 0)] + List.filled_by(edges + 1, i => {
    share = F64(i) / F64(edges)
    vec3(20.0 - 20.0 * share, 10.0 - depth * (1.0 - (2.0 * share - 1.0).powi(2)), 0.0)
  })
}

fn to_six_decimals(corner: Vec3) -> Vec3 {
  vec3((corner.x * 1e6).round(), (corner.y * 1e6).round(), (corner.z * 1e6).round()) / 1e6
}

test "a peanut is refused, however many corners it has" {
  peanut = traced(each(256, 512, 1024, 4096), t => {
    vec3(t.cos(), t.sin(), 0.0) * (10.0 + 5.0 * (2.0 * t).cos())
  })

  expect solids.prism(peanut, at(0, 0, 1), 1) fails :not_convex(0)
  expect solids.prism_tagged_by(peanut, at(0, 0, 1), face => face) fails :not_convex(0)
}

test "a smooth dent is refused unless it's slight" {
  expect solids.prism(sagging_plate(0.02), at(0, 0, 1), 1) fails :not_convex(0)
  plate = solids.prism(sagging_plate(0.0005), at(0, 0, 1), 1)
  expect plate.volume().is_near(199.9933335, 1e-9)
  expect plate.locate_all([vec3(10.0, 9.9994, 0.5), vec3(10.0, 9.9996, 0.5)]) == [:inside, :outside]
}

test "a face with a smooth dent is named" {
  base = sagging_plate(0.02)
  top = base.map(corner => corner + at(0, 0, 1))
  sides: List<List<Vec3>> = List.filled_by(base.size, i => {
    next = (i + 1) % base.size
    [base[i], base[next], top[next], top[i]]
  })

  expect solids.from_faces(numbered(sides + [base.reversed(), top])) fails :not_convex(203)
}

test "a slanted circle of many corners is accepted, though it's written to six decimals" {
  set_time_limit(120s)
  circle = traced(4096, t => to_six_decimals(vec3(6.0 * t.cos(), 10.0 * t.sin(), 8.0 * t.cos())))
  expect solids.prism(circle, at(-4, 0, 3), 1).volume().to_fixed(3) == "1570.796"
}
