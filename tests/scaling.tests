import solids { Solid }
import vectors { vec3 }
import ./helpers/checks { is_same }
import ./helpers/shapes { at, origin }

test "a box is scaled about a point, by a factor for each axis" {
  cube = solids.box(at(1, 1, 1), at(2, 2, 2), 0)
  in_inches = cube.scaled(origin, vec3(25.4, 25.4, 25.4))
  expect is_same(in_inches, solids.box(vec3(25.4, 25.4, 25.4), vec3(50.8, 50.8, 50.8), 0))

  stretched = cube.scaled(at(1, 1, 1), vec3(2.0, 3.0, 0.5))
  expect is_same(stretched, solids.box(at(1, 1, 1), vec3(3.0, 4.0, 1.5), 0))
}

test "what's scaled to be thinner than a billionth stays" {
  foil = solids.box(origin, vec3(1.0, 1.0, 1e-9), 0).scaled(origin, vec3(0.001, 0.001, 0.001))
  expect foil.face_count() == 6 and foil.volume() == 1e-18
  expect foil.contains(origin) and not foil.contains(vec3(0.0, 0.0, 1e-9))
  expect solids.box(origin, at(1, 1, 1), 1).intersection(foil).volume() == 1e-18
}

test "a slanted face is stretched with its corners, and keeps its tag" {
  faces = shapes.tetrahedron(at(1, 0, 0), at(6, 1, 0), at(0, 3, 1), at(1, 1, 4))
  stretched = shapes.map_corners(faces, corner => {
    vec3(corner.x * 2.0 - 1.0, corner.y * 3.0 - 4.0, corner.z * 0.5 + 1.5)
  })

  scaled = solids.from_faces(faces).scaled(at(1, 2, 3), vec3(2.0, 3.0, 0.5))
  expect scaled.faces() == stretched and is_same(scaled, solids.from_faces(stretched))
}

test "a factor is rounded to nine decimals" {
  cube = solids.box(origin, at(1000, 1000, 1000), 0)
  expect cube.scaled(origin, vec3(1.0 / 3.0, 6e-10, 1.0)).bounds()?.high
    == vec3(333.333333, 1e-6, 1000.0)
}

test "scaling is refused for the first reason that applies, even for the empty solid" {
  solid = each(solids.box(origin, at(2, 2, 2), 0), Solid<Int>.empty())
  expect solid.scaled(vec3(F64.nan(), 0.0, 0.0), at(1, -1, 0)) fails :not_finite
  expect solid.scaled(origin, vec3(-1.0, 0.0, -F64.infinity())) fails :not_finite
  expect solid.scaled(
    origin,
    each(at(1, -1, 0), at(-1, -1, 1), vec3(0.0, 1e308, -6e-10)),
  ) fails :negative_factor
  expect solid.scaled(
    origin,
    each(vec3(1.0, 1.0, -1e-10), vec3(1e308, 4e-10, 1.0), at(0, 1, 1)),
  ) fails :no_volume
  expect "{solids.Invalid.negative_factor}" == "a factor is negative"
}

test "scaling is refused if it takes a corner too far out for a float" {
  factors = vec3(1.0, 1e308, 1.0)
  expect solids.box(origin, at(2, 2, 2), 0).scaled(origin, factors) fails :not_finite
  expect Solid<Int>.empty().scaled(origin, factors).is_empty()
}

test "a corner is only too far out once it would round to infinity" {
  // Halfway from the largest float to the next power of two is the first that does.
  (largest, half_gap) = (vec3(F64.max_value(), 0.0, 0.0), vec3((2.0).powi(970), 0.0, 0.0))
  foil = solids.box(origin, vec3(-1e-9, 1.0, 1.0), 0).scaled(origin, vec3(0.5, 1.0, 1.0))
  expect foil.moved(largest).moved(half_gap) fails :not_finite

  just_short = foil.scaled(vec3(-1e-9, 0.0, 0.0), vec3(0.5, 1.0, 1.0))
  expect just_short.moved(largest).moved(half_gap).bounds()?.high == largest + at(0, 1, 1)
}
