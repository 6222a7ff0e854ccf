import big { Integer }
import math { tau }
import random
import ./plane { Fraction, Plane }

// A square that's some steps wide, whose corners have this height at one corner and 0 at the rest.
fn bent_square(width: Int, height: Int) -> List<Vector> {
  [Vector(0, 0, 0), Vector(width, 0, 0), Vector(width, width, height), Vector(0, width, 0)]
}

// A flat square, with a corner added partway along one side and pushed in.
fn dented_square(width: Int, depth: Int) -> List<Vector> {
  bent_square(width, 0) + [Vector(depth, width / 2, 0)]
}

test "a face may be bent or dented by about a ten-thousandth of its width, and no more" {
  width = each(1_000_000, 1_000_000_000_000)
  expect polygons(bent_square(width, width / 10_000), face: 7).size == 2
  expect polygons(dented_square(width, width / 10_000), face: 7).size == 5
  expect polygons(bent_square(width, width / 3000), face: 7) fails :not_flat(7)
  expect polygons(dented_square(width, width / 5000), face: 7) fails :not_convex(7)
}

test "a small face may be bent or dented by a few steps, and no more" {
  expect polygons(bent_square(1000, 4), face: 7).size == 2
  expect polygons(dented_square(1000, 4), face: 7).size == 5
  expect polygons(bent_square(1000, 30), face: 7) fails :not_flat(7)
  expect polygons(dented_square(1000, 10), face: 7) fails :not_convex(7)
}

test "far from the origin, a face may be bent by a float's last few bits" {
  far = Vector(1_000_000_000_000_000_000, 0, 0)
  expect polygons(bent_square(100_000, 500).map(corner => corner.add(far)), face: 7).size == 2
  expect polygons(bent_square(100_000, 500), face: 7) fails :not_flat(7)
}

test "an outline is good unless it's refused as a face, or doubles back by more than a flaw" {
  square = bent_square(1000, 0)
  expect is_good(square + square[..1]) and is_good(dented_square(1000, 4))
  expect not is_good(dented_square(1000, 10)) and not is_good(bent_square(1000, 30))
  expect not is_good(square[..2])
  expect is_good(square + [Vector(0, -1, 0)])
  expect not is_good(square + [Vector(0, -100, 0), Vector(0, 0, 0)])
}

fn random_vector(edit rng: random.Rng) -> Vector {
  Vector(rng.between(-99, 99), rng.between(-99, 99), rng.between(-99, 99))
}

// Each corner is pushed a little way in or out, or is left in line with its neighbors.
test "a flat outline stays in its plane, at any slant and however it's divided" (seed: Int) {
  var rng = random.new(seed)
  (origin, u, v) = (random_vector(edit rng), random_vector(edit rng), random_vector(edit rng))
  if u.cross(v).is_zero() { return }

  var outline = List<Vector>()
  for (x, y) in [(1, 0), (1, 1), (0, 1), (-1, 1), (-1, 0), (-1, -1), (0, -1), (1, -1)] {
    if (x == 0 or y == 0) and rng.chance(0.3) { continue }
    size = 1_000_000 + rng.between(-1, 1)
    (along_u, along_v) = (Integer.from_int(x * size), Integer.from_int(y * size))
    outline.push(origin.add(u.scale(along_u)).add(v.scale(along_v)))
  }

  flat = Plane.through(origin, u.cross(v))
  parts = polygons(outline, face: 7)
  expect not parts.is_empty() and parts.all(part => part.lie(flat) == :coplanar)
}

// Returns a number that each corner's weight goes into.
fn common_weight(parts: [Polygon]) -> Integer {
  var common = Integer.from_int(1)
  for (_, weight) in points_of(parts) { common = common.mul(weight) }
  common
}

fn times(position: Fraction, factor: Integer) -> Vector {
  position.scaled.scale(factor).divided_by(position.weight)
}

// The tolerance is wider than these outlines, so it's the later checks that have to sort them out.
test "a tiny outline is refused, or becomes polygons that fill it without a fold" (seed: Int) {
  var rng = random.new(seed)
  for _ in 0..30 {
    (count, height) = (rng.between(3, 6), rng.between(1, 2))
    outline = List.filled_by(count, _ => Vector(rng.below(6), rng.below(6), rng.below(height)))

    // A bow tie's halves cancel out, and can leave it facing sideways, where it isn't flat.
    parts = polygons(outline, face: 7) catch :not_convex(7) | :not_flat(7) { continue }

    area = grid.doubled_area(outline)
    (axis, scale) = (area.dominant_axis(), common_weight(parts))
    var total = Vector(0, 0, 0)
    for part in parts {
      corners = part.corners.map(corner => times(corner.point.exact.value, scale))
      for i, corner in corners {
        turn = grid.doubled_area([
          corner,
          corners[(i + 1) % corners.size],
          corners[(i + 2) % corners.size],
        ])
        expect turn.component(axis).sign() == area.component(axis).sign()
      }

      total = total.add(grid.doubled_area(corners))
    }

    expect total == area.scale(scale.mul(scale))
  }
}

// Tries every line through two corners. One with no corner outside it bridges those between them.
fn has_dent_of(corners: [(Int, Int)], depth: Int) -> Bool {
  for i, (x, y) in corners {
    onward = corners[i..] + corners[..i]
    for span in 2..corners.size {
      (dx, dy) = (onward[span].0 - x, onward[span].1 - y)
      heights = onward.map(corner => dx * (corner.1 - y) - dy * (corner.0 - x))
      is_bridge = heights.all(height => height >= 0)
      if is_bridge and heights[..span].any(height => height >= depth * max(dx.abs(), dy.abs())) {
        return true
      }
    }
  }

  false
}

fn whole(x: F64) -> Int { x.to_int() else panic("it's small") }

// These outlines are so small that a dent of 8 steps is the least that's refused.
test "a rough outline is refused just when a corner is too far behind some bridge" (seed: Int) {
  var rng = random.new(seed), radius = 800.0
  (count, roughness) = (rng.between(8, 80), 16.0 * rng.float())
  corners = List.filled_by(count, i => {
    angle = tau * F64(i) / F64(count)
    radius += roughness * (rng.float() - 0.5)

    // It's a square, since a circle's own curve would hide most of the dents.
    scale = radius / max(angle.cos().abs(), angle.sin().abs())
    (whole(angle.cos() * scale), whole(angle.sin() * scale))
  })

  outline = match each(0..3) {
    0 => corners.map(((x, y)) => Vector(x, y, 0))
    1 => corners.map(((x, y)) => Vector(0, x, y))
    else => corners.map(((x, y)) => Vector(x, 0, y))
  }

  if has_dent_of(corners, depth: 8) {
    expect polygons(outline, face: 7) fails :not_convex(7)
  } else {
    expect polygons(outline, face: 7) succeeds
  }
}

// Returns a side's corners from `start` up to `end`. All but the first are moved by up to `flaw`.
fn rough_side(edit rng: random.Rng, start: Vector, end: Vector, flaw: Vector) -> List<Vector> {
  count = [1, 1, 10, 300][rng.below(4)]
  List.filled_by(count, i => {
    along = end.sub(start).map(part => grid.quotient(part.mul_int(i), Integer.from_int(count)))
    start.add(along).add(flaw.map(part => part.mul_int(if i == 0 { 0 } else { rng.below(2) })))
  })
}

test "a convex outline is accepted however its corners are spread along its sides" (seed: Int) {
  var rng = random.new(seed)
  (length, width) = (1_000_000_000, rng.between(100_000, 1_000_000))
  corners = [Vector(0, 0, 0), Vector(length, 0, 0), Vector(rng.below(length), width, 0)]
  flaw = Vector(0, rng.between(-width, width) / 5000, each(0, 3))
  outline =
    List.filled_by(3, i => rough_side(edit rng, corners[i], corners[(i + 1) % 3], flaw)).join([])

  // Two solids that share this face start it at different corners, and run opposite ways.
  start = rng.below(outline.size)
  parts = polygons(outline, face: 7)
  others = polygons((outline[start..] + outline[..start]).reversed(), face: 7)
  expect points_of(parts) == points_of(others)
  if flaw.z.is_zero() {
    expect parts.all(part => part.lie(Plane.across(2, corners[0])) == :coplanar)
  }
}

fn points_of(parts: [Polygon]) -> Set<(Vector, Integer)> {
  points = parts.flat_map(part => part.corners.map(corner => corner.point.exact))
  Set.of(points.map(point => grid.in_lowest_terms(point.scaled, point.weight)))
}

// The allowance is 9 steps. The bottom wanders in short, steep edges, which the middle can't see.
test "a long outline is refused just when a corner is too far behind some bridge" (seed: Int) {
  var rng = random.new(seed), y = 0
  (start, roughness) = (rng.below(9000), rng.between(1, 4))
  bottom = List.filled_by(rng.between(3, 30), i => {
    y += rng.between(-roughness, roughness)
    (start + 10 * i, y)
  })

  corners = bottom + [(10_000, 0), (10_000, 200), (-10, 200), (-10, 0)]
  outline = corners.map(corner => Vector(corner.0, corner.1, 0))
  if has_dent_of(corners, depth: 9) {
    expect polygons(outline, face: 7) fails :not_convex(7)
  } else {
    expect polygons(outline, face: 7)
      .all(part => part.lie(Plane.across(2, outline[0])) == :coplanar)
  }
}
