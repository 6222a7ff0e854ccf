// Making a round prism: its faces, and when it's refused.

import random
import solids { PrismFace, Vec3 }
import vectors { vec3 }
import ./helpers/checks { expect_closed }
import ./helpers/named { rod, round }
import ./helpers/shapes { at, origin, polygon_area, up }

test "each end and side is one face with its own tag, on a regular polygon's corners" {
  (start, travel) = (at(1, 2, 3) / 7, at(each(0, 4), each(0, -2), each(1, -1)) / 3)
  base = solids.regular_polygon(start, travel, 2.0, 5)
  top = base.map(corner => corner + travel)
  var expected: List<(PrismFace, List<Vec3>)> = [(:base, base.reversed()), (:top, top)]
  for i in 0..5 {
    expected.push((:side(i), [base[i], base[(i + 1) % 5], top[(i + 1) % 5], top[i]]))
  }

  faces = solids.round_prism_tagged_by(start, travel, 2.0, 5, face => face).faces()
  expect faces.size == expected.size
  for i, (tag, corners) in expected {
    expect faces[i].tag == tag and faces[i].corners.size == corners.size
    for j, corner in corners { expect (faces[i].corners[j] - corner).length() < 1e-8 }
  }
}

test "a round prism can point any way" (x: i8, y: i8, z: i8) {
  travel = at(x, y, z) / 7
  if travel.length() == 0.0 { return }
  volume = solids.round_prism(at(1, 2, 3), travel, 2.0, 12, 0).volume()
  expect volume.is_near(polygon_area(2.0, 12) * travel.length(), 1e-6)
}

test "along an axis, a round prism has the faces of a regular polygon's prism" {
  (start, travel) = (vec3(0.1, -20.0, 3.5), each(at(3, 0, 0), at(0, -1, 0), at(0, 0, 7)) / 10)
  (radius, sides) = (each(1.5, (2.0).sqrt()), each(3, 4, 32))
  outline = solids.regular_polygon(start, travel, radius, sides)
  expect solids.round_prism_tagged_by(start, travel, radius, sides, face => face).faces()
    == solids.prism_tagged_by(outline, travel, face => face).faces()
}

test "a round prism is still convex when its sides are too narrow for the grid" (seed: Int) {
  var rng = random.new(seed)
  travel = vec3(rng.float() - 0.5, rng.float() - 0.5, rng.float() - 0.5)
  (radius, sides) = (1e-9 * (1000.0).pow(rng.float()), rng.between(3, 100))
  needle = round("needle", at(1, 2, 3), travel, radius, sides)
  expect needle.face_count() == sides + 2 and checks.is_watertight(needle.faces())
  expect needle.locate_all([at(1, 2, 3), at(1, 2, 3) + travel]) == [:boundary, :boundary]

  // A dented face would be cut by its neighbors' planes, and lose a part.
  expect needle.difference(needle).is_empty()
  expect needle.intersection(needle).face_count() == sides + 2
}

test "the faces of a slanted round prism make a solid again" {
  expect_closed(solids.from_faces(rod().faces()), area: rod().area(), volume: rod().volume())
}

test "a round prism that's flat or endless is refused" {
  (start, travel, huge) = (at(0, 0, 0), at(1, 2, 3), vec3(1e308, 0.0, 0.0))
  bad = each(F64.nan(), F64.infinity())
  expect solids.round_prism(start, travel * each(0.0, 1e-10), 1.0, 6, 1) fails :no_volume
  expect solids.round_prism(at(1, 1, 1) * 1e20, travel, 1.0, 6, 1) fails :no_volume
  expect solids.round_prism(start, travel, each(0.0, 4e-10), 6, 1) fails :no_volume
  expect solids.round_prism(start, travel, 1.0, each(0, 1, 2), 1) fails :too_few_corners(0)
  expect solids.round_prism(travel * bad, travel, 1.0, 6, 1) fails :not_finite
  expect solids.round_prism(start, travel * bad, 1.0, 6, 1) fails :not_finite
  expect solids.round_prism(start, travel, bad, 6, 1) fails :not_finite
  expect solids.round_prism(huge, huge, 1.0, 6, 1) fails :not_finite
  expect solids.round_prism(huge, at(0, 0, 1), 1e308, 6, 1) fails :not_finite
}

test "a round prism is refused for the first reason that applies" {
  nowhere = vec3(F64.nan(), 0.0, 0.0)
  expect solids.round_prism(nowhere, origin, -1.0, 2, 0) fails :negative_radius
  expect solids.round_prism(nowhere, origin, 1.0, 2, 0) fails :not_finite
  expect solids.round_prism(origin, origin, 1.0, 2, 0) fails :no_volume
  expect solids.round_prism(origin, up, 1.0, 2, 0) fails :too_few_corners(0)
  expect solids.round_prism(origin, up, 1.0, 4, 0).volume() == 2.0
}
