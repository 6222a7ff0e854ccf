import random
import solids { Solid, Vec3 }
import vectors { vec3 }
import ./helpers/checks { is_same }
import ./helpers/draws { random_vector }
import ./helpers/shapes { at, origin, up }

fn lump() -> Solid<Int> {
  solids.from_faces(shapes.tetrahedron(at(1, 0, 0), at(6, 1, 0), at(0, 3, 1), at(1, 1, 4)))
}

// Its parts are whole, so that it can be multiplied exactly, and have up to 12 digits.
fn random_axis(edit rng: random.Rng) -> Vec3 {
  random_vector(edit rng, most: (10).pow(rng.below(13)))
}

// It has nine decimals, and is often very close to a multiple of 90.
fn random_angle(edit rng: random.Rng) -> F64 {
  limit = 90 * (10).pow(rng.below(10))
  F64(rng.between(-3, 3) * 90_000_000_000 + rng.between(-limit, limit)) / 1e9
}

test "a quarter turn about an upright axis is exact" {
  (direction, degrees) = each((up, 90.0), (up, 450.0), (up, -270.0), (at(0, 0, -7), -90.0))
  block = solids.box_tagged_by(origin, at(3, 2, 1), face => face)
  turned = block.turned(at(1, 0, 0), direction, degrees)
  expect is_same(turned, solids.box(at(-1, -1, 0), at(1, 2, 1), solids.BoxFace.low_x))
  expect turned.faces()
      .filter(face => face.corners.all(each => each.y == 2.0))
      .map(face => face.tag)
    == [:high_x]
}

test "so are those about x and y" {
  block = solids.box(origin, at(3, 2, 1), 0)
  expect is_same(block.turned(origin, at(5, 0, 0), 90.0), solids.box(origin, at(3, -1, 2), 0))
  expect is_same(block.turned(origin, at(0, 5, 0), 90.0), solids.box(origin, at(1, 2, -3), 0))
}

test "a cube that's turned on a slab is still glued to it, and can be turned back" {
  cube = solids.box(origin, at(2, 2, 2), 0)
  turned = cube.turned(origin, up, 30.0)
  bounds = turned.bounds() else panic("it isn't empty")
  expect turned.face_count() == 6 and (bounds.low - at(-1, 0, 0)).length() < 1e-13
  expect (bounds.high - vec3(1.732050808, 2.732050808, 2.0)).max_abs_component() < 5e-10

  both = turned.union(solids.box(at(-5, -5, -1), at(5, 5, 0), 1))
  expect both.volume() == 108.0 and both.area() == 256.0
  expect is_same(turned.turned(origin, up, -30.0), cube)
}

test "the angle is within a trillionth of a degree, and counterclockwise" (seed: Int) {
  var rng = random.new(seed)
  (direction, degrees) = (random_axis(edit rng), random_angle(edit rng))
  (axis, angle) = (direction / direction.length(), degrees.to_radians())
  expected = shapes.map_corners(lump().faces(), corner => {
    way = corner - at(1, 1, 1)
    level = way - axis * axis.dot(way)
    corner + level * (angle.cos() - 1.0) + axis.cross(level) * angle.sin()
  })

  for i, face in lump().turned(at(1, 1, 1), direction, degrees).faces() {
    for j, corner in face.corners {
      // The floats here are good to a few parts in 1e15.
      radius = axis.cross(corner - at(1, 1, 1)).length()
      expect (corner - expected[i].corners[j]).length() < radius * (1e-12).to_radians() + 5e-15
    }
  }
}

test "a direction's length and whole turns make no difference, and opposites undo" (seed: Int) {
  var rng = random.new(seed)
  (point, direction, degrees) = (at(1, 2, 3), random_axis(edit rng), random_angle(edit rng))
  turned = lump().turned(point, direction, degrees)
  for same in [
    lump().turned(point, direction * F64(rng.between(2, 999)), degrees),
    lump().turned(point + direction, direction, degrees),
    lump().turned(point, direction, degrees + 360.0 * F64(rng.between(-99, 99))),
    lump().turned(point, -direction, -degrees),
  ] {
    expect is_same(same, turned)
  }

  expect is_same(turned.turned(point, direction, -degrees), lump())
  expect is_same(turned.turned(point, -direction, degrees), lump())
}

test "a multiple of 180 is exact about any direction" (seed: Int) {
  var rng = random.new(seed)
  (point, direction) = (at(1, 2, 3), random_axis(edit rng))
  whole_turns = 360.0 * F64(rng.between(-3, 3))
  expect is_same(lump().turned(point, direction, whole_turns), lump())

  // Half a turn is a mirror along the axis, and then one along each of x, y and z.
  var expected = lump().mirrored(point, direction)
  for normal in [at(1, 0, 0), at(0, 1, 0), up] { expected = expected.mirrored(point, normal) }
  expect is_same(lump().turned(point, direction, whole_turns + 180.0), expected)
}

test "an angle is rounded to nine decimals, however large it is" {
  expect is_same(lump().turned(origin, up, 4e-10), lump())
  expect not is_same(lump().turned(origin, up, 6e-10), lump())
  expect is_same(lump().turned(origin, up, 1e22), lump().turned(origin, up, 280.0))
}

test "a direction can be as long and as lopsided as floats allow" {
  direction = vec3(F64.max_value(), 1e-9, -1e100)
  turned = lump().turned(origin, direction, 90.0)
  expect turned.contains(at(2, -1, 1)) and is_same(turned.turned(origin, -direction, 90.0), lump())
}

test "points on the axis stay put, and a face that's square to it stays flush" (seed: Int) {
  var rng = random.new(seed)
  (start, travel) = (at(1, 2, 3), random_axis(edit rng))
  degrees = random_angle(edit rng)
  peg = solids.round_prism(start, travel, 1.0, 4, 1).turned(start, travel, degrees)
  base = solids.round_prism(start, -travel, 2.0, 4, 0)
  expect peg.locate_all([start, start + travel]) == [:boundary, :boundary]
  expect peg.union(base).locate(start) == :inside and peg.intersection(base).is_empty()
}

test "a turn is refused for the first reason that applies, even for the empty solid" {
  solid = each(solids.box(origin, at(2, 2, 2), 0), Solid<Int>.empty())
  expect solid.turned(origin, origin, each(F64.infinity(), F64.nan())) fails :not_finite
  expect solid.turned(vec3(F64.nan(), 0.0, 0.0), origin, 30.0) fails :not_finite
  expect solid.turned(origin, vec3(F64.infinity(), 0.0, 0.0), 30.0) fails :not_finite
  expect solid.turned(origin, vec3(0.0, 0.0, 1e-10), each(0.0, 30.0)) fails :no_direction
}

test "a turn is refused if it takes a corner too far out for a float" {
  slab = solids.box(origin, vec3(1.5e308, 1.5e308, 1.0), 0)
  expect slab.turned(origin, up, 45.0) fails :not_finite
  expect slab.turned(origin, up, 90.0).face_count() == 6
  expect Solid<Int>.empty().turned(vec3(1e308, 0.0, 0.0), up, 180.0).is_empty()
}
