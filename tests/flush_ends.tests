// Round prisms whose ends are flush with other faces, at a slant. A skin or a wall has next to no
// volume, so these tests look at areas and tags too.

import math { pi, tau }
import random
import solids { PrismFace, Solid, Vec3 }
import vectors { vec3 }
import ./helpers/checks { expect_closed }
import ./helpers/draws { random_vector }
import ./helpers/named { Tag, has_face, rod, round }
import ./helpers/shapes { at, polygon_area }

fn wedge() -> Solid<Tag> {
  triangle = [at(0, 0, 0), at(4, 0, 0), at(0, 3, 0)]
  solids.prism_tagged_by<Tag>(triangle, at(0, 0, 3), face => ("wedge", face))
}

test "a slanted tube is open at both ends" {
  tube = rod().difference(round("bore", at(0, 0, 0), at(1, 2, 3), 4.0))
  expect_closed(tube, area: 267.432030, volume: 105.114405)
  expect tube.locate_all([at(0, 0, 0), at(1, 2, 3)]) == [:outside, :outside]
  expect not has_face(tube, "bore", :base) and not has_face(tube, "bore", :top)
}

test "a tube at 30 degrees is open at both ends" {
  angle = (30.0).to_radians()
  (start, travel) = (at(0, 0, 0), vec3(10.0 * angle.cos(), 0.0, 10.0 * angle.sin()))
  tube = round("rod", start, travel, 5.0).difference(round("bore", start, travel, 4.0))
  expect_closed(tube, area: 620.764741, volume: 280.930064)
  expect tube.locate_all([start, start + travel]) == [:outside, :outside]
}

test "a slanted tube is open far from the origin too" {
  (start, travel) = (vec3(999_990.123456789, -999_990.7, 0.000000001), vec3(0.1, -0.7, 2.000000003))
  tube = round("rod", start, travel * 2, 5.0).difference(round("bore", start + travel, travel, 4.0))
  expect has_face(tube, "bore", :base) and not has_face(tube, "bore", :top)
}

test "a stepped shaft has no wall at its step" {
  step = round("step", at(1, 2, 3), at(1, 2, 3), 4.0)
  shaft = rod().union(step)
  expect_closed(shaft, area: 367.318275, volume: 478.854511)
  expect shaft.locate(at(1, 2, 3)) == :inside
  expect rod().intersection(step).face_count() == 0
}

test "a pocket in a slope has no lid" {
  start = vec3(2.0, 1.5, 1.5)
  drilled = wedge().difference(round("pocket", start, vec3(-0.3, -0.4, 0.0), 0.5))
  expect_closed(drilled, area: 49.568274, volume: 17.609819)
  expect drilled.locate(start) == :outside
}

test "a boss is glued to a slope" {
  start = vec3(2.0, 1.5, 1.5)
  glued = wedge().union(round("boss", start, vec3(0.3, 0.4, 0.0), 0.5))
  expect_closed(glued, area: 49.568274, volume: 18.390181)
  expect glued.locate(start) == :inside
}

test "a blind hole that's off center is open at its mouth" {
  drilled = rod().difference(round("hole", at(2, -1, 0), vec3(0.5, 1.0, 1.5), 1.0))
  expect_closed(drilled, area: 285.167046, volume: 286.144769)
  expect drilled.locate_all([at(2, -1, 0), vec3(2.5, 0.0, 1.5)]) == [:outside, :boundary]
}

test "a thin floor stays" {
  cup = rod().difference(round("bore", at(0, 0, 0), vec3(0.999999, 1.999998, 2.999997), 4.0))
  expect_closed(cup, area: 367.318181, volume: 105.114592)
  expect cup.locate_all([at(0, 0, 0), vec3(0.9999995, 1.999999, 2.9999985)]) == [:outside, :inside]
}

// The slope is the plane x + y = 4. Its second corner is a third of the way along an edge, to six
// decimals, which dents the outline but leaves it flat.
test "a hole is open in a slope that's flat but slightly dented" {
  slope = [
    at(0, 4, 0),
    vec3(1.0, 3.0, 0.333334),
    at(3, 1, 1),
    at(3, 1, 4),
    at(2, 2, 5),
    at(1, 3, 5),
    at(0, 4, 4),
  ]

  (start, travel) = (vec3(1.5, 2.5, 2.5), at(-1, -1, 0))
  slab = solids.prism_tagged_by<Tag>(slope, travel, face => ("slab", face))
  drilled = slab.difference(round("hole", start, travel, 0.5))
  expect not has_face(drilled, "hole", :base) and not has_face(drilled, "hole", :top)
  expect drilled.locate_all([start, start + travel]) == [:outside, :outside]
}

// The rest draw round prisms of any slant, radius and number of sides.

// What a round prism is made from. The methods give what it should be, in plain floats.
data Round { name: Text, start: Vec3, travel: Vec3, radius: F64, sides: Size }

fn Round.solid(self) -> Solid<Tag> { round(@name, @start, @travel, @radius, @sides) }

fn Round.end(self) -> Vec3 { @start + @travel }

fn Round.end_area(self) -> F64 { polygon_area(@radius, @sides) }

fn Round.side_area(self) -> F64 {
  2.0 * F64(@sides) * @radius * (pi / F64(@sides)).sin() * @travel.length()
}

fn Round.is_on(self, face: PrismFace, point: Vec3) -> Bool {
  corners = solids.regular_polygon(@start, @travel, @radius, @sides)
  (origin, normal) = match face {
    :base => (@start, @travel)
    :top => (@end(), @travel)
    :side(i) => (corners[i], (corners[(i + 1) % @sides] - corners[i]).cross(@travel))
  }

  ((point - origin).dot(normal) / normal.length()).abs() < 1e-7
}

// Expects a result to be closed, and to have all of a round prism's sides and just the given ends.
fn Round.expect_in(self, solid: Solid<Tag>, ends: [PrismFace]) {
  faces = solid.faces()
  expect checks.is_watertight(faces)

  own = faces.filter(face => face.tag.0 == @name)
  expect own.all(face => face.corners.all(corner => @is_on(face.tag.1, corner)))
  expect own.all(face => face.tag.1 is :side(_) or ends.has(face.tag.1))
  expect area_of(solid, @name).is_near(@side_area() + F64(ends.size) * @end_area(), 1e-6)
}

fn area_of(solid: Solid<Tag>, name: Text) -> F64 { solid.area_where(tag => tag.0 == name) }

fn random_sides(edit rng: random.Rng) -> Size { rng.between(3, 12) }

// Returns a vector that a caller could write out exactly.
fn random_written(edit rng: random.Rng, most_decimals: Int = 9) -> Vec3 {
  random_vector(edit rng, most: 3, decimals: rng.between(0, most_decimals), longer_than: 0.5)
}

// Returns a vector that nine decimals can't hold.
fn random_computed(edit rng: random.Rng) -> Vec3 {
  shapes.tilted(random_written(edit rng), rng.float() * tau)
}

// Returns two vectors at right angles to a third, which need no more decimals than it does. They're
// at least 60 degrees apart, and over half as long as it is.
fn across(normal: Vec3) -> (Vec3, Vec3) {
  axis = normal.dominant_axis()
  units = [at(1, 0, 0), at(0, 1, 0), at(0, 0, 1)]
  (normal.cross(units[(axis + 1) % 3]), normal.cross(units[(axis + 2) % 3]))
}

// A slanted slab, which is twice as thick as `step` is long. `start` is on its base, and is at
// least `room` from the edges.
data Slab { solid: Solid<Tag>, start: Vec3, step: Vec3, room: F64 }

fn random_slab(edit rng: random.Rng) -> Slab {
  is_dented = rng.chance(0.3)
  center = random_written(edit rng)
  step = random_written(edit rng, most_decimals: if is_dented { 4 } else { 9 })
  (u, v) = across(step)
  var outline = [u + v, v - u, -u - v, u - v].map(spoke => center + spoke * 2)

  // The dent takes five more decimals, so the outline is still exactly flat.
  if is_dented {
    outline.extend([
      center + u * 1.99999 - v * 0.1,
      center + u * 2 + v * 0.3,
      center + u * 2.00001 + v,
    ])
  }

  Slab {
    solid: solids.prism_tagged_by<Tag>(outline, step * 2, face => ("slab", face)),
    start: center + u * F64(rng.between(-1, 1)) + v * F64(rng.between(-1, 1)),
    step,
    room: step.length() / 2.0,
  }
}

// Returns a round prism that runs between two levels of the slab, which are counted in its steps.
fn Slab.random_round(self, edit rng: random.Rng, from: Int, to: Int) -> Round {
  Round {
    name: "round",
    start: @start + @step * F64(from),
    travel: @step * F64(to - from),
    radius: @room * (0.2 + 0.7 * rng.float()),
    sides: random_sides(edit rng),
  }
}

test "a round hole is open wherever it starts or ends flush with a face" (seed: Int) {
  var rng = random.new(seed)
  slab = random_slab(edit rng)
  (from, to) = [(0, 2), (2, 0), (0, 1), (1, 0), (2, 1), (1, 2)][rng.below(6)]
  hole = slab.random_round(edit rng, from, to)
  drilled = slab.solid.difference(hole.solid())

  floors: List<PrismFace> = if from == 1 { [:base] } else if to == 1 { [:top] } else { [] }
  hole.expect_in(drilled, floors)
  mouths = F64(2 - floors.size) * hole.end_area()
  expect area_of(drilled, "slab").is_near(slab.solid.area() - mouths, 1e-6)
  expect drilled.locate_all([hole.start, hole.end()])
    == [from, to].map(level => if level == 1 { solids.Location.boundary } else { :outside })
}

test "a round prism that stands on a face is glued to it, by either end" (seed: Int) {
  var rng = random.new(seed)
  slab = random_slab(edit rng)
  (from, to) = [(0, -1), (-1, 0), (2, 3), (3, 2)][rng.below(4)]
  boss = slab.random_round(edit rng, from, to)
  glued = slab.solid.union(boss.solid())

  (foot, free_end) = if from is 0 | 2 {
    (boss.start, PrismFace.top)
  } else {
    (boss.end(), PrismFace.base)
  }

  boss.expect_in(glued, [free_end])
  expect area_of(glued, "slab").is_near(slab.solid.area() - boss.end_area(), 1e-6)
  expect glued.locate(foot) == :inside
  expect slab.solid.intersection(boss.solid()).is_empty()
}

test "a round prism that's a billionth away from a face keeps its gap or its lid" (seed: Int) {
  var rng = random.new(seed)
  slab = random_slab(edit rng)
  inward = slab.step.map(part => if part == 0.0 { 0.0 } else { 1e-9 * part / part.abs() })

  boss = Round { ..slab.random_round(edit rng, 0, -1), start: slab.start - inward }
  boss.expect_in(slab.solid.union(boss.solid()), [:base, :top])

  cavity = Round { ..slab.random_round(edit rng, 0, 1), start: slab.start + inward }
  cavity.expect_in(slab.solid.difference(cavity.solid()), [:base, :top])
}

fn random_computed_rod(edit rng: random.Rng) -> Round {
  Round {
    name: "rod",
    start: random_computed(edit rng),
    travel: random_computed(edit rng),
    radius: 1.0 + rng.float(),
    sides: random_sides(edit rng),
  }
}

// Returns one with the same start and travel that fits inside this one, even if that's a triangle.
fn Round.random_core(self, edit rng: random.Rng) -> Round {
  radius = @radius * (0.1 + 0.3 * rng.float())
  Round { ..self, name: "core", radius, sides: random_sides(edit rng) }
}

test "round prisms with the same computed start and travel share both ends" (seed: Int) {
  var rng = random.new(seed)
  rod = random_computed_rod(edit rng)
  core = rod.random_core(edit rng)

  tube = rod.solid().difference(core.solid())
  core.expect_in(tube, [])
  expect tube.locate_all([rod.start, rod.end()]) == [:outside, :outside]

  // Where the ends coincide, the first solid's tags survive.
  expect area_of(rod.solid().union(core.solid()), "core") == 0.0
  core.expect_in(core.solid().intersection(rod.solid()), [:base, :top])
}

test "a round prism is glued to one that starts at its computed end" (seed: Int) {
  var rng = random.new(seed)
  rod = random_computed_rod(edit rng)
  step = Round { ..rod.random_core(edit rng), start: rod.end() }
  shaft = rod.solid().union(step.solid())
  step.expect_in(shaft, [:top])
  expect shaft.locate(rod.end()) == :inside
  expect rod.solid().intersection(step.solid()).is_empty()

  // One that's just as wide leaves no ledge.
  extension = Round { ..rod, name: "extension", start: rod.end() }
  longer = rod.solid().union(extension.solid())
  rod.expect_in(longer, [:base])
  extension.expect_in(longer, [:top])
}

// Half of a computed travel rounds to a slightly different axis, so the two cross in slivers.
test "results stay closed when round prisms only nearly coincide" (seed: Int) {
  var rng = random.new(seed)
  rod = random_computed_rod(edit rng)
  half = Round { ..rod, name: "half", travel: rod.travel / 2 }
  (a, b) = (rod.solid(), half.solid())
  (either, both, only_a) = (a.union(b), a.intersection(b), a.difference(b))
  expect [either, both, only_a].all(solid => checks.is_watertight(solid.faces()))
  expect (either.volume() + both.volume()).is_near(a.volume() + b.volume(), 1e-12)
  expect (only_a.volume() + both.volume()).is_near(a.volume(), 1e-12)
}
