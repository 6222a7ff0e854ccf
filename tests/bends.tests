// Outlines that are bent or dented by about as much as they may be.

import math { tau }
import random
import solids { Invalid, Vec3 }
import vectors { vec3 }
import ./helpers/shapes { at, numbered, tilted }

// The outline from each of its corners, and each way round.
fn listings(outline: [Vec3]) -> List<List<Vec3>> {
  forward = List.filled_by(outline.size, i => outline[i..] + outline[..i])
  forward + forward.map(listing => listing.reversed())
}

fn refusal(outline: [Vec3], offset: Vec3 = at(0, 0, 1)) -> Invalid? {
  _ = solids.prism(outline, offset, 0) catch reason { return reason }
  none
}

// Its peak is lifted out of the plane of its other corners.
fn gable(lift: F64) -> List<Vec3> {
  [at(10, 6, 0), vec3(5.0, 10.0, lift), at(0, 6, 0), at(0, 0, 0), at(10, 0, 0)]
}

test "a slight bend is accepted from every corner, and a deep one from none" {
  for outline in listings(gable(0.0005)) {
    expect solids.prism(outline, at(0, 0, 1), 0).volume() == 80.0
  }

  for outline in listings(gable(0.02)) { expect refusal(outline) == :not_flat(0) }
}

test "a bend that's near the allowance gets the same answer from every corner" {
  outline = gable(each(0.001, 0.0015, 0.002, 0.003, 0.005))
  answer = refusal(outline)
  expect answer is none or answer == :not_flat(0)
  for listing in listings(outline) { expect refusal(listing) == answer }
}

// It's a thousandth wide, and rises from one corner to the opposite one.
fn small_slope(halfway: F64, top: F64) -> List<Vec3> {
  [at(0, 0, 0), vec3(0.001, 0.0, halfway), vec3(0.001, 0.001, top), vec3(0.0, 0.001, halfway)]
}

test "a small, slanted face is too bent at six decimals, and not at nine" {
  expect refusal(small_slope(0.000333, 0.000667)) == :not_flat(0)
  expect solids.prism(small_slope(0.000333333, 0.000666667), at(0, 0, 1), 0).volume() == 0.000001
}

// The same, for a caller's own face. It's the base of a pyramid.
fn own_refusal(outline: [Vec3], apex: Vec3) -> Invalid? {
  sides: List<List<Vec3>> =
    List.filled_by(outline.size, i => [outline[(i + 1) % outline.size], outline[i], apex])
  _ = solids.from_faces(numbered([copy outline] + sides)) catch reason {
    // That's only for the way that the outline runs.
    return if reason is :inside_out { none } else { reason }
  }

  none
}

// A slanted regular polygon, and a way for each corner to stray from it.
data Flawed { corners: List<Vec3>, flaws: List<Vec3>, normal: Vec3 }

fn random_flawed(edit rng: random.Rng, is_bent: Bool) -> Flawed {
  normal = tilted(at(0, 0, 1), tau * rng.float())
  var corners = solids.regular_polygon(at(0, 0, 0), normal, 1.0, rng.between(4, 6))
  var flaws = corners.map(_ => normal * (if is_bent { rng.float() } else { 0.0 }))
  middle = corners[0].mix(corners[corners.size - 1], 0.1 + 0.8 * rng.float())
  corners.push(middle * (if is_bent { 1.1 } else { 1.0 }))
  flaws.push(if is_bent { normal * 9.0 } else { -middle })
  Flawed { corners, flaws, normal }
}

fn Flawed.outline(self, depth: F64) -> List<Vec3> {
  List.filled_by(@corners.size, i => @corners[i] + @flaws[i] * depth)
}

// The offset isn't a whole number of billionths, so the far end is rounded another way.
test "on either side of the allowance, every listing gets one answer, about face 0" (seed: Int) {
  set_time_limit(120s)
  var rng = random.new(seed), slight = 0.0, deep = 0.001
  is_bent = each(true, false)
  shape = random_flawed(edit rng, is_bent)
  while deep - slight > 1e-10 {
    depth = (slight + deep) / 2.0
    if refusal(shape.outline(depth), shape.normal) is none { slight = depth } else { deep = depth }
  }

  reason: Invalid = if is_bent { :not_flat(0) } else { :not_convex(0) }
  for listing in listings(shape.outline(slight)) {
    expect refusal(listing, shape.normal) is none and own_refusal(listing, shape.normal) is none
  }

  for listing in listings(shape.outline(deep)) {
    expect refusal(listing, shape.normal) == reason and own_refusal(listing, shape.normal) == reason
  }
}
