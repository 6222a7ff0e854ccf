// A measure is the float that's nearest to the exact one. So these compare them to the last digit.

import random
import solids { Solid, Vec3 }
import vectors { vec3 }
import ./helpers/draws { random_point }
import ./helpers/shapes { at, origin }

// Returns the volume, the whole area and each tag's area.
fn measures(solid: Solid<Int>) -> List<F64> {
  [solid.volume(), solid.area()] + List.filled_by(7, i => solid.area_where(tag => tag == i))
}

fn expect_same_measures_anywhere(edit rng: random.Rng, solid: Solid<Int>) {
  point = random_point(edit rng, -0.5, 0.5) * (10.0).powi(rng.between(0, 40))
  direction = random_point(edit rng, -0.5, 0.5)
  for placed in [
    solid.moved(point),
    solid.turned(point, direction, rng.float() * 360.0),
    solid.mirrored(point, direction),
  ] {
    expect measures(placed) == measures(solid)
  }
}

test "moving, turning and mirroring change no measure, at any size or thinness" (seed: Int) {
  var rng = random.new(seed)
  (start, travel) = (random_point(edit rng, -0.25, 0.25), random_point(edit rng, -4.5, 4.5))
  drill = solids.round_prism(start, travel, 0.4, 5, 6)
  var solid = solids.box_tagged_by(at(-1, -1, -1), at(1, 1, 1), face => Int(face)).difference(drill)
  for _ in 0..rng.below(8) {
    [x, y, z] = List.filled_by(3, _ => [1e-9, 1e-9, 0.7, 3e8][rng.below(4)]) else panic("3 of them")
    solid = solid.scaled(random_point(edit rng, -0.5, 0.5), vec3(x, y, z))
  }

  expect solid.volume() > 0.0
  expect_same_measures_anywhere(edit rng, solid)
}

test "nor do they change one that's just halfway between two floats" (seed: Int) {
  var rng = random.new(seed)

  // The product is odd, and has 54 bits.
  (length, width) = ((1 << 27) + 2 * rng.below(999) + 1, (1 << 26) + 2 * rng.below(999) + 1)
  slab = solids.box_tagged_by(origin, at(length, width, 1), face => Int(face))
  expect slab.volume() == F64(length) * F64(width)
  expect slab.area_where(tag => tag == 5) == F64(length) * F64(width)
  expect_same_measures_anywhere(edit rng, slab)
}

test "a speck is measured for as long as a float can hold the answer" {
  var speck = solids.box(origin, at(1, 1, 1), 0).turned(origin, at(1, 2, 3), 37.0)
  var found = List<(F64, F64)>()
  for _ in 0..40 {
    speck = speck.scaled(at(5, 6, 7), vec3(1e-9, 1e-9, 1e-9))
    found.push((speck.volume(), speck.area()))
  }

  expect found[2] == (1e-81, 6e-54) and found[10] == (1e-297, 6e-198)
  expect found[16] == (0.0, 6e-306) and found[39] == (0.0, 0.0) and speck.faces().size == 6
}
