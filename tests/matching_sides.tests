// Round prisms on one line, whose sides have to coincide.

import random
import solids { Solid }
import vectors { vec3 }
import ./helpers/draws { random_vector }
import ./helpers/named { has_face, rod, round }
import ./helpers/shapes { at }

fn height_of(solid: Solid<Int>) -> F64? { solid.bounds().map(bounds => bounds.high.z) }

// Returns what's left of a bar that's 10 high, once a cutter has come halfway down it.
fn cut_from_above(bar_radius: F64, cutter_radius: F64, sides: Size) -> Solid<Int> {
  bar = solids.round_prism(at(0, 0, 0), at(0, 0, 10), bar_radius, sides, 0)
  bar.difference(solids.round_prism(at(0, 0, 10), at(0, 0, -5), cutter_radius, sides, 1))
}

test "a bar that's cut short from its far end keeps no fin" {
  stub = cut_from_above(7.505553499, 7.505553499, sides: 6)
  expect stub.face_count() == 8 and height_of(stub) == 5.0
  expect stub.volume().to_fixed(3) == "731.791" and stub.area().to_fixed(3) == "517.883"
  expect height_of(cut_from_above(88.6, 88.6, sides: 32)) == 5.0

  for width in 1..=100 {
    radius = (F64(width) / (3.0).sqrt() * 1e9).round() / 1e9
    expect height_of(cut_from_above(radius, radius, sides: 6)) == 5.0
  }
}

test "a slanted round prism is cut short by one as wide, from either end" {
  half = vec3(0.5, 1.0, 1.5)
  (start, travel) = each((at(0, 0, 0), half), (half, half * 3), (at(1, 2, 3), -half))
  stub = rod().difference(round("cutter", start, travel, 5.0))
  expect stub.area_where(tag => tag.0 == "cutter" and tag.1 is :side(_)) == 0.0
  expect has_face(stub, "rod", :base) != has_face(stub, "rod", :top)
  expect stub.volume().is_near(rod().volume() / 2.0, 1e-12)
}

test "a cutter that's a billionth too narrow leaves a fin" {
  expect height_of(cut_from_above(7.505553499, 7.505553498, sides: 6)) == 10.0
}

test "a computed radius matches one that's written to nine decimals" {
  bar = solids.round_prism(at(0, 0, 0), at(0, 6, 8), 13.0 / (3.0).sqrt(), 6, 0)
  (start, travel) = each((at(0, 3, 4), at(0, 3, 4)), (at(0, 6, 8), at(0, -3, -4)))
  stub = bar.difference(solids.round_prism(start, travel, 7.505553499, 6, 1))
  expect stub.volume().to_fixed(3) == "731.791" and stub.area().to_fixed(3) == "517.883"
}

// A plain slant puts many corners halfway between two billionths, where a float's last bit decides
// how they round. So does a large radius, at any slant.
test "round prisms on one line have the same sides, if their radii round alike" (seed: Int) {
  var rng = random.new(seed)
  start = random_vector(edit rng, (10).pow(rng.below(15))) / 1e9
  step = random_vector(edit rng, each(1, 5, 10_000)) / F64((10).pow(rng.below(10)))
  billionths = F64(rng.between(1, (10).pow(rng.between(1, 15))))
  sides = rng.between(1, 4) * rng.between(3, 6)
  [bar, cutter] = [(0, 2), (1, 2)].map(((low, high)) => {
    (from, to) = if rng.chance(0.5) { (low, high) } else { (high, low) }
    radius = (billionths + F64(rng.between(-1, 1)) * 0.3) / 1e9
    solids.round_prism(start + step * F64(from), step * F64(to - from), radius, sides, low)
  }) else panic("there are 2")

  // The cutter is just one half of the bar, and what's left is the other.
  expect cutter.difference(bar).is_empty()
  expect bar.difference(cutter).area() == cutter.area()
}
