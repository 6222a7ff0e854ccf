// Round prisms on one line, whose sides have to coincide.

import solids { Solid }
import ./shapes { at }

fn height_of(solid: Solid<Int>) -> F64? { solid.bounds().map(bounds => bounds.high.z) }

// Returns what's left of a bar that's 10 high, once a cutter has come halfway down it.
fn cut_from_above(bar_radius: F64, cutter_radius: F64, sides: Size) -> Solid<Int> {
  bar = solids.round_prism(at(0, 0, 0), at(0, 0, 10), bar_radius, sides, 0)
  bar.difference(solids.round_prism(at(0, 0, 10), at(0, 0, -5), cutter_radius, sides, 1))
}

test "a bar that's cut short from its far end keeps no fin" {
  stub = cut_from_above(7.505553499, 7.505553499, sides: 6)
  expect stub.face_count() == 8 and height_of(stub) == 5.0
  expect stub.volume().to_fixed(3) == "731.791" and stub.area().to_fixed(3) == "517.883"
  expect height_of(cut_from_above(88.6, 88.6, sides: 32)) == 5.0

  for width in 1..=100 {
    radius = (F64(width) / (3.0).sqrt() * 1e9).round() / 1e9
    expect height_of(cut_from_above(radius, radius, sides: 6)) == 5.0
  }
}

test "a cutter that's a billionth too narrow leaves a fin" {
  expect height_of(cut_from_above(7.505553499, 7.505553498, sides: 6)) == 10.0
}

test "a computed radius matches one that's written to nine decimals" {
  bar = solids.round_prism(at(0, 0, 0), at(0, 6, 8), 13.0 / (3.0).sqrt(), 6, 0)
  (start, travel) = each((at(0, 3, 4), at(0, 3, 4)), (at(0, 6, 8), at(0, -3, -4)))
  stub = bar.difference(solids.round_prism(start, travel, 7.505553499, 6, 1))
  expect stub.volume().to_fixed(3) == "731.791" and stub.area().to_fixed(3) == "517.883"
}
