// Negative radii, which a round prism and a regular polygon refuse alike.

import random
import solids { Invalid }
import vectors { vec3 }
import ./helpers/shapes { at }

test "a negative radius is refused" {
  (start, travel, radius) = (at(0, 0, 0), at(0, 0, 10), each(-1.0, -0.000000001))
  expect solids.round_prism(start, travel, radius, 4, 1) fails :negative_radius
  expect solids.round_prism_tagged_by(start, travel, radius, 4, face => face) fails :negative_radius
  expect solids.regular_polygon(start, travel, radius, 4) fails :negative_radius
  expect "{Invalid.negative_radius}" == "the radius is negative"
}

test "a radius that rounds to zero or isn't finite isn't called negative" {
  (start, travel, nothing) = (at(0, 0, 0), at(0, 0, 10), 0.3 - (0.1 + 0.2))
  expect solids.round_prism(start, travel, 1.0, 4, 1).volume() == 20.0
  expect solids.round_prism(start, travel, nothing, 4, 1) fails :no_volume
  expect solids.regular_polygon(start, travel, nothing, 4).size == 4
  expect solids.round_prism(start, travel, -F64.infinity(), 4, 1) fails :not_finite
  expect solids.regular_polygon(start, travel, -F64.infinity(), 4) fails :not_finite
}

test "a radius of any size is refused if it's negative, and not if it's positive" (seed: Int) {
  var rng = random.new(seed)
  (start, travel) = (at(1, 2, 3), vec3(rng.float() - 0.5, rng.float() - 0.5, 1.0))
  size = 6e-10 * (10.0).pow(each(1.0, 12.0, 300.0) * rng.float())
  sides = rng.between(3, 12)
  expect solids.round_prism(start, travel, -size, sides, 1) fails :negative_radius
  expect solids.regular_polygon(start, travel, -size, sides) fails :negative_radius
  expect solids.round_prism(start, travel, size, sides, 1) succeeds
  expect solids.regular_polygon(start, travel, size, sides) succeeds
}
