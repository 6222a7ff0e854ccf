// A regular polygon says where the corners of the round prism with the same numbers are.

import random
import solids { Vec3 }
import vectors { vec3 }
import ./helpers/draws { random_point }
import ./helpers/shapes { at }

// Returns where each of a round prism's sides starts, and expects the polygon's corners there.
fn matching_corners(start: Vec3, axis: Vec3, radius: F64, sides: Size) -> List<Vec3> {
  corners = solids.regular_polygon(start, axis, radius, sides)
  faces = solids.round_prism_tagged_by(start, axis, radius, sides, face => face).faces()
  List.filled_by(sides, i => {
    side = faces.first_where(face => face.tag == :side(i)) else panic("each side is a face")
    expect (side.corners[0] - corners[i]).length() < 4e-9
    side.corners[0]
  })
}

test "a regular polygon matches its round prism, for a computed axis at 45 degrees" {
  angle = (45.0).to_radians()
  axis = each(vec3(0.0, angle.sin(), angle.cos()), vec3(0.0, 0.3, 0.1 + 0.2))
  expect matching_corners(at(0, 0, 0), axis, 1.0, 6).map(corner => corner.x).max() == 1.0
}

test "a triangle points the way that its round prism does" {
  corners = matching_corners(at(0, 0, 0), vec3(0.3, 0.1 + 0.2, 0.0), 1.0, 3)
  expect corners.map(corner => corner.x).min()?.to_fixed(6) == "-0.707107"
}

test "a round prism's first corner is toward y, or toward x if its axis is within 45 degrees of y" {
  (axis, toward) = each(
    (at(1, 0, 0), at(0, 1, 0)),
    (at(0, 0, 1), at(0, 1, 0)),
    (at(1, 2, 3), at(-1, 5, -3)),
    (at(0, 1, 0), at(1, 0, 0)),
    (at(2, 3, 1), at(5, -3, -1)),
  )

  corners = matching_corners(at(0, 0, 0), axis * each(1.0, -1.0), toward.length(), 5)
  expect (corners[0] - toward).length() < 4e-9
}

// Small whole numbers give the slants at which the first corner jumps, and the noise tips an axis
// to either side of one. Rounding turns a short axis by a lot, and a large radius shows any turn.
test "a regular polygon matches its round prism, whatever rounding does to the axis" (seed: Int) {
  var rng = random.new(seed)
  slant = at(rng.between(-2, 2), rng.between(-2, 2), rng.between(-2, 2))
  if slant.length() == 0.0 { return }

  noise = random_point(edit rng, -0.5, 0.5) * each(1e-15, 9e-10)
  axis = slant * (10.0).powi(rng.between(-9, 3)) + noise
  radius = (10.0).pow(14.0 * rng.float() - 9.0)
  (start, sides) = (at(1, 2, 3) / 7, rng.between(3, 12))

  // The two ends of a very short travel can round into one plane.
  if (in_billionths(start + axis) - in_billionths(start)).dot(in_billionths(axis)) == 0.0 {
    expect solids.round_prism(start, axis, radius, sides, 0) fails :no_volume
  } else {
    _ = matching_corners(start, axis, radius, sides)
  }
}

fn in_billionths(point: Vec3) -> Vec3 { point.map(part => (part * 1e9).round()) }

test "a regular polygon takes an axis or a radius that's too short for a round prism" {
  axis = at(1, 2, 2)
  corners = solids.regular_polygon(at(0, 0, 0), axis * 1e-10, 1e-10, 5)
  for i, corner in matching_corners(at(0, 0, 0), axis, 1.0, 5) {
    expect (corners[i] * 1e10 - corner).length() < 4e-9
  }
}

test "only the direction of a regular polygon's axis matters" {
  axis = at(1, 2, 2)
  expected = solids.regular_polygon(at(0, 0, 0), axis, 1.0, 5)
  expect solids.regular_polygon(at(0, 0, 0), axis * each(1e-200, 1e200), 1.0, 5) == expected
}

test "a regular polygon with no axis, or a radius that isn't finite, is refused" {
  expect solids.regular_polygon(at(0, 0, 0), at(0, 0, 0), 1.0, 6) fails :no_volume
  expect solids.regular_polygon(at(0, 0, 0), at(0, 0, 1), F64.nan(), 6) fails :not_finite
}
