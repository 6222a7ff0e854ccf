// Round prisms whose ends are flush with other faces, at a slant.

import random
import solids { Invalid, PrismFace, Solid, Vec3 }
import vectors { vec3 }
import ./helpers/checks
import ./helpers/shapes { at }

// A solid's name, and which of its faces.
type Tag = (Text, PrismFace)

fn round(name: Text, start: Vec3, travel: Vec3, radius: F64, sides: Size = 32) -> Solid<Tag> {
  solids.round_prism_tagged_by(start, travel, radius, sides, face => (name, face))
}

fn rod() -> Solid<Tag> { round("rod", at(0, 0, 0), at(1, 2, 3), 5.0) }

fn wedge() -> Solid<Tag> {
  triangle = [at(0, 0, 0), at(4, 0, 0), at(0, 3, 0)]
  solids.prism_tagged_by<Tag>(triangle, at(0, 0, 3), face => ("wedge", face))
}

fn has_face(solid: Solid<Tag>, name: Text, face: PrismFace) -> Bool {
  solid.faces().any(each => each.tag == (name, face))
}

fn expect_closed(solid: Solid<Tag>, area: F64, volume: F64) {
  expect solid.area().is_near(area, 1e-5)
  expect solid.volume().is_near(volume, 1e-5)
  expect checks.is_watertight(solid.faces())
}

test "a slanted tube is open at both ends" {
  tube = rod().difference(round("bore", at(0, 0, 0), at(1, 2, 3), 4.0))
  expect_closed(tube, area: 267.432030, volume: 105.114405)
  expect tube.locate_all([at(0, 0, 0), at(1, 2, 3)]) == [:outside, :outside]
  expect not has_face(tube, "bore", :base) and not has_face(tube, "bore", :top)
}

test "a tube at 30 degrees is open at both ends" {
  angle = (30.0).to_radians()
  (start, travel) = (at(0, 0, 0), vec3(10.0 * angle.cos(), 0.0, 10.0 * angle.sin()))
  tube = round("rod", start, travel, 5.0).difference(round("bore", start, travel, 4.0))
  expect_closed(tube, area: 620.764741, volume: 280.930064)
  expect tube.locate_all([start, start + travel]) == [:outside, :outside]
}

test "a stepped shaft has no wall at its step" {
  step = round("step", at(1, 2, 3), at(1, 2, 3), 4.0)
  shaft = rod().union(step)
  expect_closed(shaft, area: 367.318275, volume: 478.854511)
  expect shaft.locate(at(1, 2, 3)) == :inside
  expect rod().intersection(step).face_count() == 0
}

test "a pocket in a slope has no lid" {
  start = vec3(2.0, 1.5, 1.5)
  drilled = wedge().difference(round("pocket", start, vec3(-0.3, -0.4, 0.0), 0.5))
  expect_closed(drilled, area: 49.568274, volume: 17.609819)
  expect drilled.locate(start) == :outside
}

test "a boss is glued to a slope" {
  start = vec3(2.0, 1.5, 1.5)
  glued = wedge().union(round("boss", start, vec3(0.3, 0.4, 0.0), 0.5))
  expect_closed(glued, area: 49.568274, volume: 18.390181)
  expect glued.locate(start) == :inside
}

test "a blind hole that's off center is open at its mouth" {
  drilled = rod().difference(round("hole", at(2, -1, 0), vec3(0.5, 1.0, 1.5), 1.0))
  expect_closed(drilled, area: 285.167046, volume: 286.144769)
  expect drilled.locate_all([at(2, -1, 0), vec3(2.5, 0.0, 1.5)]) == [:outside, :boundary]
}

test "a thin floor stays" {
  cup = rod().difference(round("bore", at(0, 0, 0), vec3(0.999999, 1.999998, 2.999997), 4.0))
  expect_closed(cup, area: 367.318181, volume: 105.114592)
  expect cup.locate_all([at(0, 0, 0), vec3(0.9999995, 1.999999, 2.9999985)]) == [:outside, :inside]
}

test "each end and side is one face with its own tag, on a regular polygon's corners" {
  (start, travel) = (at(1, 2, 3) / 7, at(each(0, 4), each(0, -2), each(1, -1)) / 3)
  base = solids.regular_polygon(start, travel, 2.0, 5)
  top = base.map(corner => corner + travel)
  var expected: List<(PrismFace, List<Vec3>)> = [(:base, base.reversed()), (:top, top)]
  for i in 0..5 {
    expected.push((:side(i), [base[i], base[(i + 1) % 5], top[(i + 1) % 5], top[i]]))
  }

  faces = solids.round_prism_tagged_by(start, travel, 2.0, 5, face => face).faces()
  expect faces.size == expected.size
  for i, (tag, corners) in expected {
    expect faces[i].tag == tag and faces[i].corners.size == corners.size
    for j, corner in corners { expect (faces[i].corners[j] - corner).length() < 1e-8 }
  }
}

test "a round prism that's flat or endless is refused" {
  (start, travel, huge) = (at(0, 0, 0), at(1, 2, 3), vec3(1e308, 0.0, 0.0))
  bad = each(F64.nan(), F64.infinity())
  expect solids.round_prism(start, travel * each(0.0, 1e-10), 1.0, 6, 1) fails :no_volume
  expect solids.round_prism(at(1, 1, 1) * 1e20, travel, 1.0, 6, 1) fails :no_volume
  expect solids.round_prism(start, travel, each(0.0, 4e-10), 6, 1) fails :no_volume
  expect solids.round_prism(start, travel, 1.0, each(0, 1, 2), 1) fails :too_few_corners(0)
  expect solids.round_prism(travel * bad, travel, 1.0, 6, 1) fails :not_finite
  expect solids.round_prism(start, travel * bad, 1.0, 6, 1) fails :not_finite
  expect solids.round_prism(start, travel, bad, 6, 1) fails :not_finite
  expect solids.round_prism(huge, huge, 1.0, 6, 1) fails :not_finite
  expect solids.round_prism(huge, at(0, 0, 1), 1e308, 6, 1) fails :not_finite
}

test "a negative radius is refused" {
  (start, travel, radius) = (at(0, 0, 0), at(0, 0, 10), each(-1.0, -0.000000001))
  expect solids.round_prism(start, travel, radius, 4, 1) fails :negative_radius
  expect solids.round_prism_tagged_by(start, travel, radius, 4, face => face) fails :negative_radius
  expect solids.regular_polygon(start, travel, radius, 4) fails :negative_radius
  expect "{Invalid.negative_radius}" == "the radius is negative"
}

test "a radius that rounds to zero or isn't finite isn't called negative" {
  (start, travel, nothing) = (at(0, 0, 0), at(0, 0, 10), 0.3 - (0.1 + 0.2))
  expect solids.round_prism(start, travel, 1.0, 4, 1).volume() == 20.0
  expect solids.round_prism(start, travel, nothing, 4, 1) fails :no_volume
  expect solids.regular_polygon(start, travel, nothing, 4).size == 4
  expect solids.round_prism(start, travel, -F64.infinity(), 4, 1) fails :not_finite
  expect solids.regular_polygon(start, travel, -F64.infinity(), 4) fails :not_finite
}

test "a radius of any size is refused if it's negative, and not if it's positive" (seed: Int) {
  var rng = random.new(seed)
  (start, travel) = (at(1, 2, 3), vec3(rng.float() - 0.5, rng.float() - 0.5, 1.0))
  size = 6e-10 * (10.0).pow(each(1.0, 12.0, 300.0) * rng.float())
  sides = rng.between(3, 12)
  expect solids.round_prism(start, travel, -size, sides, 1) fails :negative_radius
  expect solids.regular_polygon(start, travel, -size, sides) fails :negative_radius
  expect solids.round_prism(start, travel, size, sides, 1) succeeds
  expect solids.regular_polygon(start, travel, size, sides) succeeds
}

test "along an axis, a round prism has the faces of a regular polygon's prism" {
  (start, travel) = (vec3(0.1, -20.0, 3.5), each(at(3, 0, 0), at(0, -1, 0), at(0, 0, 7)) / 10)
  (radius, sides) = (each(1.5, (2.0).sqrt()), each(3, 4, 32))
  outline = solids.regular_polygon(start, travel, radius, sides)
  expect solids.round_prism_tagged_by(start, travel, radius, sides, face => face).faces()
    == solids.prism_tagged_by(outline, travel, face => face).faces()
}

test "a slanted round prism is cut short by one as wide, from either end" {
  half = vec3(0.5, 1.0, 1.5)
  (start, travel) = each((at(0, 0, 0), half), (half, half * 3), (at(1, 2, 3), -half))
  stub = rod().difference(round("cutter", start, travel, 5.0))
  expect stub.area_where(tag => tag.0 == "cutter" and tag.1 is :side(_)) == 0.0
  expect has_face(stub, "rod", :base) != has_face(stub, "rod", :top)
  expect stub.volume().is_near(rod().volume() / 2.0, 1e-12)
}

test "a slanted tube is open far from the origin too" {
  (start, travel) = (vec3(999_990.123456789, -999_990.7, 0.000000001), vec3(0.1, -0.7, 2.000000003))
  tube = round("rod", start, travel * 2, 5.0).difference(round("bore", start + travel, travel, 4.0))
  expect has_face(tube, "bore", :base) and not has_face(tube, "bore", :top)
}

test "a round prism is still convex when its sides are too narrow for the grid" (seed: Int) {
  var rng = random.new(seed)
  travel = vec3(rng.float() - 0.5, rng.float() - 0.5, rng.float() - 0.5)
  (radius, sides) = (1e-9 * (1000.0).pow(rng.float()), rng.between(3, 100))
  needle = round("needle", at(1, 2, 3), travel, radius, sides)
  expect needle.face_count() == sides + 2 and checks.is_watertight(needle.faces())
  expect needle.locate_all([at(1, 2, 3), at(1, 2, 3) + travel]) == [:boundary, :boundary]

  // A dented face would be cut by its neighbors' planes, and lose a part.
  expect needle.difference(needle).is_empty()
  expect needle.intersection(needle).face_count() == sides + 2
}

test "the faces of a slanted round prism make a solid again" {
  expect_closed(solids.from_faces(rod().faces()), area: rod().area(), volume: rod().volume())
}

test "slanted prisms that are given the same corners still meet" {
  travel = at(1, 2, 3) / 7
  base = solids.regular_polygon(at(0, 0, 0), travel, 5.0, 12)
  top = base.map(corner => corner + travel)
  stack = solids
    .prism_tagged_by(base, travel, face => (1, face))
    .union(solids.prism_tagged_by(top, travel, face => (2, face)))
  expect stack.area_where(tag => tag is (1, :top) | (2, :base)) == 0.0
}

// The slope is the plane x + y = 4. Its second corner is a third of the way along an edge, to six
// decimals, which dents the outline but leaves it flat.
test "a hole is open in a slope that's flat but slightly dented" {
  slope = [
    at(0, 4, 0),
    vec3(1.0, 3.0, 0.333334),
    at(3, 1, 1),
    at(3, 1, 4),
    at(2, 2, 5),
    at(1, 3, 5),
    at(0, 4, 4),
  ]

  (start, travel) = (vec3(1.5, 2.5, 2.5), at(-1, -1, 0))
  slab = solids.prism_tagged_by<Tag>(slope, travel, face => ("slab", face))
  drilled = slab.difference(round("hole", start, travel, 0.5))
  expect not has_face(drilled, "hole", :base) and not has_face(drilled, "hole", :top)
  expect drilled.locate_all([start, start + travel]) == [:outside, :outside]
}

test "a drilled rod keeps its volume very far from the origin" {
  volumes = [0.0, 1e40].map(x => {
    hole = round("hole", vec3(x, 0.3, 0.0), at(0, 3, 1), 1.0, sides: 5)
    round("rod", vec3(x, 0.0, 0.0), at(0, 1, 2), 2.0, sides: 7).difference(hole).volume()
  })

  expect volumes[1].is_near(volumes[0], 1e-12)
}

// Nothing travels along the axis that they're moved on, since a float that large would lose it.
test "moving solids any distance changes no measurement, even if only one part moves" (seed: Int) {
  var rng = random.new(seed)
  units = [at(1, 0, 0), at(0, 1, 0), at(0, 0, 1)]
  axis = rng.below(3)
  (u, v) = (units[(axis + 1) % 3], units[(axis + 2) % 3])
  travels = List.filled_by(2, _ => u * (0.5 + rng.float()) + v * (4.0 * rng.float() - 2.0))
  far = units[axis] * (10.0).pow(2.0 + 305.0 * rng.float()) * (if rng.chance(0.5) { 1 } else { -1 })

  [here, there] = [at(0, 0, 0), far].map(start => {
    hole = round("hole", start + u * 0.3, travels[1], 1.0, sides: 5)
    round("rod", start, travels[0], 2.0, sides: 7).difference(hole)
  }) else panic("there are 2")

  expect there.volume().is_near(here.volume(), 1e-12) and there.area().is_near(here.area(), 1e-12)
  expect here.union(there).volume().is_near(2.0 * here.volume(), 1e-12)
}

test "a round prism is refused for the first reason that applies" {
  (nowhere, zero, up) = (vec3(F64.nan(), 0.0, 0.0), at(0, 0, 0), at(0, 0, 1))
  expect solids.round_prism(nowhere, zero, -1.0, 2, 0) fails :negative_radius
  expect solids.round_prism(nowhere, zero, 1.0, 2, 0) fails :not_finite
  expect solids.round_prism(zero, zero, 1.0, 2, 0) fails :no_volume
  expect solids.round_prism(zero, up, 1.0, 2, 0) fails :too_few_corners(0)
  expect solids.round_prism(zero, up, 1.0, 4, 0).volume() == 2.0
}
