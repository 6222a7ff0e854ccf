// Outlines that are bent or dented by about as much as they may be.

import solids { Invalid, Vec3 }
import vectors { vec3 }
import ./shapes { at, swept_faces }

// The outline from each of its corners, and each way round.
fn listings(outline: [Vec3]) -> List<List<Vec3>> {
  forward = List.filled_by(outline.size, i => outline[i..] + outline[..i])
  forward + forward.map(listing => listing.reversed())
}

fn refusal(outline: [Vec3], offset: Vec3 = at(0, 0, 1)) -> Invalid? {
  _ = solids.prism(outline, offset, 0) catch reason { return reason }
  none
}

// Its peak is lifted out of the plane of its other corners.
fn gable(lift: F64) -> List<Vec3> {
  [at(10, 6, 0), vec3(5.0, 10.0, lift), at(0, 6, 0), at(0, 0, 0), at(10, 0, 0)]
}

test "a slight bend is accepted from every corner, and a deep one from none" {
  for outline in listings(gable(0.0005)) {
    expect solids.prism(outline, at(0, 0, 1), 0).volume() == 80.0
  }

  for outline in listings(gable(0.02)) { expect refusal(outline) == :not_flat(0) }
}

test "a bend that's near the allowance gets the same answer from every corner" {
  outline = gable(each(0.001, 0.0015, 0.002, 0.003, 0.005))
  answer = refusal(outline)
  expect answer is none or answer == :not_flat(0)
  for listing in listings(outline) { expect refusal(listing) == answer }
}
