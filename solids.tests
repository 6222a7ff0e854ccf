// The claims on the operations suppose that a solid's tree agrees with its faces. So here every
// kind of solid goes through the checks that only a caller's own faces get, on its exact corners.

import big
import random
import vectors { vec3 }
import ./tests/helpers/draws { random_corner, random_point, random_solid }

fn expect_sound(solid: Solid<Int>) {
  polygons = solid.polygons()
  expect validity.is_surface(polygons, solid.extent)
  expect is_closed(polygons)
  expect polygons.all(each => is_convex(each.value))
  for wall in solid.extent.planes() {
    expect polygons.all(each => each.lie(wall.value) is :back | :coplanar)
  }
}

// Returns the way from one point to another, times some positive number.
fn way(start: Point, end: Point) -> Vector {
  end.exact.scaled.scale(start.exact.weight).sub(start.exact.scaled.scale(end.exact.weight))
}

// Whether each corner is to the left of every edge that it isn't an end of.
fn is_convex(face: Polygon) -> Bool {
  points = face.corners.map(corner => corner.point)
  for i, start in points {
    inward = face.plane.exact.normal.cross(way(start, points[(i + 1) % points.size]))
    for j in 2..points.size {
      if inward.dot(way(start, points[(i + j) % points.size])).sign() <= 0 { return false }
    }
  }

  points.size >= 3
}

// Whether as many edges arrive at each corner as leave it, along each line.
fn is_closed(polygons: [Frozen<Polygon>]) -> Bool {
  var balances = Map<(Vector, big.Integer, Vector), Int>()
  for face in polygons {
    for i, corner in face.corners {
      end = face.corners[(i + 1) % face.corners.size].point
      line = way(corner.point, end).simplest_direction()
      for (point, change) in [(corner.point, -1), (end, 1)] {
        (scaled, weight) = in_lowest_terms(point)
        balances.get_or_insert((scaled, weight, line), 0) += change
      }
    }
  }

  balances.all((_, balance) => balance == 0)
}

fn in_lowest_terms(point: Point) -> (Vector, big.Integer) {
  (scaled, weight) = (point.exact.scaled, point.exact.weight)
  common = weight.magnitude.gcd(scaled.x.magnitude).gcd(scaled.y.magnitude).gcd(scaled.z.magnitude)
  divisor = common.to_integer()
  (scaled.map(part => grid.quotient(part, divisor)), grid.quotient(weight, divisor))
}

test "each solid is sound, however it's made and combined" (seed: Int) {
  var rng = random.new(seed)
  scale = [1.0, 1.0, 1e-9, 1e12][rng.below(4)]
  var solid = random_solid(edit rng, scale: scale)
  expect_sound(solid)
  for _ in 0..2 {
    other = random_solid(edit rng, scale: scale)
    results = [solid.union(other), solid.difference(other), solid.intersection(other)]
    for result in results { expect_sound(result) }
    solid = results[rng.below(2)]
  }

  expect solid.difference(solid).is_empty()
}

test "so is one that's placed, and what's made from that" (seed: Int) {
  var rng = random.new(seed)
  var solid = random_solid(edit rng).union(random_solid(edit rng))
  for _ in 0..2 {
    (point, direction) = (random_corner(edit rng) / 3, random_corner(edit rng) * 3 - 1.0)
    solid = match rng.below(4) {
      0 => solid.moved(point)
      1 => solid.turned(point, direction, F64(15 * rng.below(24)))
      2 => solid.mirrored(point, direction)
      else => solid.scaled(point, random_corner(edit rng) / 2 + 1e-9)
    }

    expect_sound(solid)
  }

  expect_sound(solid.difference(random_solid(edit rng)))
}

test "so is a row or a grid, whether its copies are apart, touch or overlap" (seed: Int) {
  var rng = random.new(seed)
  var solid = random_solid(edit rng)
  for _ in 0..2 {
    solid = solid.repeated(random_corner(edit rng) - random_corner(edit rng), rng.between(2, 3))
    expect_sound(solid)
  }
}

test "a round prism is sound at any slant, size and distance" (seed: Int) {
  var rng = random.new(seed)
  [start, travel] = List.filled_by(2, _ => {
    random_point(edit rng, -0.5, 0.5) * (10.0).powi(rng.between(-10, 9))
  }) else panic("there are 2")

  (radius, sides) = ((10.0).pow(rng.float() * 18.0 - 9.0), rng.between(3, 12))
  rod = round_prism(start, travel, radius, sides, 0) catch :no_volume {
    // Only a travel that rounding can lose is refused.
    expect travel.length() < 2e-9 + start.length() * 1e-15
    return
  }

  expect_sound(rod)
}

// The length in bits of the longest number that a solid's corners and planes are kept in.
fn longest_number(solid: Solid<Int>) -> Int {
  var numbers = List<big.Integer>()
  for polygon in solid.polygons() {
    for corner in polygon.corners {
      point = corner.point.exact
      numbers.extend([point.scaled.reach(), point.weight])
      for plane in [polygon.plane, corner.edge] {
        numbers.extend([plane.exact.normal.reach(), plane.exact.offset])
      }
    }
  }

  numbers.map(number => number.magnitude.bit_length()).max() else 0
}

test "a solid's numbers don't grow when one placing undoes another" (seed: Int) {
  var rng = random.new(seed)
  solid = random_solid(edit rng).union(random_solid(edit rng))
  point = random_corner(edit rng) / 7
  direction = random_corner(edit rng) - 1.0 / 3.0
  for back in [
    solid.scaled(point, vec3(0.1, 2.5, 8.0)).scaled(point, vec3(10.0, 0.4, 0.125)),
    solid.mirrored(point, direction).mirrored(point, direction),
    solid.turned(point, direction, 37.0).turned(point, direction, -37.0),
  ] {
    expect longest_number(back) <= longest_number(solid)
  }
}
