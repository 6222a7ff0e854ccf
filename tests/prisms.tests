// Prisms that sweep a caller's outline: making them, refusing them and combining them.

import random
import solids { PrismFace, Solid, Vec3 }
import vectors { vec3 }
import ./helpers/checks
import ./helpers/draws { random_point }
import ./helpers/shapes { at, polygon_area }

fn triangle() -> List<Vec3> { [at(0, 0, 0), at(4, 0, 0), at(0, 3, 0)] }

// Unlike a round prism's, each of its corners is rounded by itself, which bends a slanted end.
fn swept_rod(center: Vec3, offset: Vec3, radius: F64, sides: Size) -> Solid<Text> {
  solids.prism<Text>(solids.regular_polygon(center, offset, radius, sides), offset, "rod")
}

test "a prism's outline may run either way, and its offset may lean" {
  outline = if each(true, false) { triangle() } else { triangle().reversed() }
  prism = solids.prism(outline, at(each(0, 5), 0, each(2, -2)), 1)
  expect prism.face_count() == 5 and prism.volume() == 12.0
}

test "each face of a prism has its own tag" {
  prism = solids.prism_tagged_by(triangle(), at(0, 0, each(2, -2)), face => face)
  tags: List<PrismFace> = [:base, :top, :side(0), :side(1), :side(2)]
  expect tags.map(tag => prism.area_where(face => face == tag)) == [6.0, 6.0, 8.0, 10.0, 6.0]
  expect prism.faces()
    .all(face => (face.tag == :base) == face.corners.all(corner => corner.z == 0.0))
}

test "a prism that's flat, dented or endless is refused" {
  expect solids.prism(triangle(), at(each(0, 1), 0, 0), 1) fails :no_volume
  expect solids.prism(triangle()[..each(0, 1, 2)], at(0, 0, 1), 1) fails :too_few_corners(0)
  expect solids.prism(
    triangle().first_items(2) + [at(1, 1, 0), at(0, 3, 0)],
    at(0, 0, 1),
    1,
  ) fails :not_convex(0)
  expect solids.prism(triangle(), vec3(0.0, 0.0, F64.nan()), 1) fails :not_finite
}

test "a flat prism is called flat, though its outline is slanted and slightly dented" {
  outline = [
    at(0, 4, 0),
    vec3(1.0, 3.0, 0.333334),
    at(3, 1, 1),
    at(3, 1, 4),
    at(2, 2, 5),
    at(1, 3, 5),
    at(0, 4, 4),
  ]
  expect solids.prism(outline, at(1, -1, 2) * each(0.0, 1.0), 1) fails :no_volume
}

// A square on the slope z = (x + y) / 3, which rounding bends.
fn sloping_square(width: Int) -> List<Vec3> {
  [(0, 0), (width, 0), (width, width), (0, width)].map(((x, y)) => on_slope(x, y))
}

fn on_slope(x: Int, y: Int) -> Vec3 { vec3(F64(x), F64(y), F64(x + y) / 3.0) }

test "a slanted outline that's swept along its own plane is called flat" {
  (width, offset) = each((2, on_slope(3, 1)), (2, on_slope(1, 0)), (4, on_slope(1, 0)))
  expect solids.prism(sloping_square(width), offset, 1) fails :no_volume
  expect solids.prism_tagged_by(sloping_square(width), offset, face => face) fails :no_volume
}

test "a good outline makes a prism or is called flat, however it's swept" (seed: Int) {
  var rng = random.new(seed)
  (center, axis) = (random_point(edit rng, -5.0, 5.0), random_point(edit rng, -5.0, 5.0))
  (radius, sides) = (0.1 + rng.float(), rng.between(3, 8))
  outline = solids.regular_polygon(center, axis, radius, sides)

  // Along an edge, a side has no width either.
  along = each(outline[1] - outline[0], axis.cross(random_point(edit rng, -5.0, 5.0)) / 10)
  height = each(0.0, 1e-9, 1e-8, 1e-3) * (rng.float() + 0.5)
  offset = along + axis / axis.length() * (if rng.chance(0.5) { height } else { -height })
  prism = solids.prism(outline, offset, 1) catch :no_volume {
    expect height < 1e-4
    return
  }

  expect prism.volume().is_near(height * polygon_area(radius, sides), 1e-7)
}

test "a sliver is accepted" {
  square = [at(0, 0, 0), at(1, 0, 0), at(1, 1, 0), at(0, 1, 0)]
  expect solids.prism(square, vec3(5.0, 0.0, 0.000000001), 1).volume() == 0.000000001
}

test "a bad outline isn't called flat" {
  (a, b, c, up) = (at(0, 0, 0), at(4, 0, 0), at(0, 4, 0), at(0, 0, 1))
  offset = each(up, at(1, 0, 0))
  expect solids.prism([a, b, at(1, 1, 0), c], offset, 1) fails :not_convex(0)
  expect solids.prism([a, b, at(4, 4, 1), c], offset, 1) fails :not_flat(0)

  // This one runs out along a spike and back, so two of its sides overlap.
  spike = each(at(5, 0, 0), at(1, 1, 0))
  expect solids.prism([a, b, spike, b, c], up, 1) fails :self_intersecting
}

test "a regular polygon can be swept along its axis, whichever way that points" (
  x: i8,
  y: i8,
  z: i8,
) {
  offset = at(x, y, z) / 7
  if offset.length() == 0.0 { return }
  volume = swept_rod(at(1, 2, 3), offset, 2.0, 12).volume()
  expect volume.is_near(polygon_area(2.0, 12) * offset.length(), 1e-6)
}

test "prisms stacked by thirds keep no walls" {
  step = vec3(0.0, 0.0, 1.0 / 3.0)
  var stack = Solid<Text>.empty()
  for i in 0..3 { stack = stack.union(swept_rod(step * F64(i), step, 1.0, 7)) }
  expect stack.face_count() == 2 + 3 * 7
}

test "slanted prisms that are given the same corners still meet" {
  travel = at(1, 2, 3) / 7
  base = solids.regular_polygon(at(0, 0, 0), travel, 5.0, 12)
  top = base.map(corner => corner + travel)
  stack = solids
    .prism_tagged_by(base, travel, face => (1, face))
    .union(solids.prism_tagged_by(top, travel, face => (2, face)))
  expect stack.area_where(tag => tag is (1, :top) | (2, :base)) == 0.0
}

test "a hole is drilled right through a plate, even by a drill that's flush with it" {
  plate = solids.box<Text>(at(0, 0, 0), at(10, 10, 2), "plate")
  overhang = each(0, 1)
  drilled = plate.difference(swept_rod(at(5, 5, -overhang), at(0, 0, 2 + 2 * overhang), 3.0, 32))
  expect drilled.volume().is_near(200.0 - 2.0 * polygon_area(3.0, 32), 1e-7)
  expect drilled.faces().count(face => face.tag == "rod") == 32
  expect drilled.locate_all([at(5, 5, 0), at(5, 5, 1), at(8, 5, 1), at(9, 5, 1)])
    == [:outside, :outside, :boundary, :inside]
  expect checks.is_watertight(drilled.faces())
}

test "a block is glued to part of a slope, when its corners are on the slope in decimals" {
  wedge = solids.prism(triangle(), at(0, 0, 3), "wedge")
  pad = [vec3(0.4, 2.7, 1.0), vec3(2.8, 0.9, 1.0), vec3(2.8, 2.7, 1.0)]
  glued = wedge.union(solids.prism(pad, at(0, 0, 1), "pad"))
  expect glued.area_where(tag => tag == "wedge").is_near(wedge.area() - 3.0, 1e-12)
  expect glued.locate(vec3(1.6, 1.8, 1.5)) == :inside
}

test "a block stays sound while many slanted holes are drilled through each other" {
  set_time_limit(120s)
  var rng = random.new(7), block = solids.box<Text>(at(-5, -5, -5), at(5, 5, 5), "block")
  points = List.filled_by(500, _ => random_point(edit rng, -5.0, 5.0))
  var is_left = List.filled(points.size, true), removed = 0.0
  for _ in 0..12 {
    along = random_point(edit rng, -5.0, 5.0) * 4
    drill = swept_rod(random_point(edit rng, -5.0, 5.0) / 3 - along, along * 2, 1.0, 12)
    for i, location in drill.locate_all(points) {
      if location != :outside { is_left[i] = false }
    }

    removed += block.intersection(drill).volume()
    block = block.difference(drill)
  }

  expect block.face_count() > 1000 and checks.is_watertight(block.faces())
  expect block.volume().is_near(1000.0 - removed, 1e-10)
  expect block.locate_all(points).map(location => location == :inside) == is_left
  expect block.difference(block).is_empty()
}
