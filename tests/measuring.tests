// Volumes and areas, at any size and distance. A measure is the float that's nearest to the exact
// one, so a placed solid's are compared to the last digit.

import random
import solids { Solid }
import vectors { vec3 }
import ./helpers/draws { random_point }
import ./helpers/named { round }
import ./helpers/shapes { at, origin }

// Returns the volume, the whole area and each tag's area.
fn measures(solid: Solid<Int>) -> List<F64> {
  [solid.volume(), solid.area()] + List.filled_by(7, i => solid.area_where(tag => tag == i))
}

fn expect_same_measures_anywhere(edit rng: random.Rng, solid: Solid<Int>) {
  point = random_point(edit rng, -0.5, 0.5) * (10.0).powi(rng.between(0, 40))
  direction = random_point(edit rng, -0.5, 0.5)
  for placed in [
    solid.moved(point),
    solid.turned(point, direction, rng.float() * 360.0),
    solid.mirrored(point, direction),
  ] {
    expect measures(placed) == measures(solid)
  }
}

test "moving, turning and mirroring change no measure, at any size or thinness" (seed: Int) {
  var rng = random.new(seed)
  (start, travel) = (random_point(edit rng, -0.25, 0.25), random_point(edit rng, -4.5, 4.5))
  drill = solids.round_prism(start, travel, 0.4, 5, 6)
  var solid = solids.box_tagged_by(at(-1, -1, -1), at(1, 1, 1), face => Int(face)).difference(drill)
  for _ in 0..rng.below(8) {
    [x, y, z] = List.filled_by(3, _ => [1e-9, 1e-9, 0.7, 3e8][rng.below(4)]) else panic("3 of them")
    solid = solid.scaled(random_point(edit rng, -0.5, 0.5), vec3(x, y, z))
  }

  expect solid.volume() > 0.0
  expect_same_measures_anywhere(edit rng, solid)
}

test "nor do they change one that's just halfway between two floats" (seed: Int) {
  var rng = random.new(seed)

  // The product is odd, and has 54 bits.
  (length, width) = ((1 << 27) + 2 * rng.below(999) + 1, (1 << 26) + 2 * rng.below(999) + 1)
  slab = solids.box_tagged_by(origin, at(length, width, 1), face => Int(face))
  expect slab.volume() == F64(length) * F64(width)
  expect slab.area_where(tag => tag == 5) == F64(length) * F64(width)
  expect_same_measures_anywhere(edit rng, slab)
}

test "a speck is measured for as long as a float can hold the answer" {
  var speck = solids.box(origin, at(1, 1, 1), 0).turned(origin, at(1, 2, 3), 37.0)
  var found = List<(F64, F64)>()
  for _ in 0..40 {
    speck = speck.scaled(at(5, 6, 7), vec3(1e-9, 1e-9, 1e-9))
    found.push((speck.volume(), speck.area()))
  }

  expect found[2] == (1e-81, 6e-54) and found[10] == (1e-297, 6e-198)
  expect found[16] == (0.0, 6e-306) and found[39] == (0.0, 0.0) and speck.faces().size == 6
}

test "a drilled rod keeps its volume very far from the origin" {
  volumes = [0.0, 1e40].map(x => {
    hole = round("hole", vec3(x, 0.3, 0.0), at(0, 3, 1), 1.0, sides: 5)
    round("rod", vec3(x, 0.0, 0.0), at(0, 1, 2), 2.0, sides: 7).difference(hole).volume()
  })

  expect volumes[1].is_near(volumes[0], 1e-12)
}

// Nothing travels along the axis that they're moved on, since a float that large would lose it.
test "moving solids any distance changes no measurement, even if only one part moves" (seed: Int) {
  var rng = random.new(seed)
  units = [at(1, 0, 0), at(0, 1, 0), at(0, 0, 1)]
  axis = rng.below(3)
  (u, v) = (units[(axis + 1) % 3], units[(axis + 2) % 3])
  travels = List.filled_by(2, _ => u * (0.5 + rng.float()) + v * (4.0 * rng.float() - 2.0))
  far = units[axis] * (10.0).pow(2.0 + 305.0 * rng.float()) * (if rng.chance(0.5) { 1 } else { -1 })

  [here, there] = [at(0, 0, 0), far].map(start => {
    hole = round("hole", start + u * 0.3, travels[1], 1.0, sides: 5)
    round("rod", start, travels[0], 2.0, sides: 7).difference(hole)
  }) else panic("there are 2")

  expect there.volume().is_near(here.volume(), 1e-12) and there.area().is_near(here.area(), 1e-12)
  expect here.union(there).volume().is_near(2.0 * here.volume(), 1e-12)
}
