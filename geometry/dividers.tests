import math { tau }
import random
import vectors
import ./grid { Vector }

// The sides of a round prism.
fn tube(sides: Int) -> List<Frozen<Polygon>> {
  List.filled_by(sides, i => {
    corners = [(i, 0.0), (i + 1, 0.0), (i + 1, 1.0), (i, 1.0)].map(((step, z)) => {
      angle = tau * F64(step) / F64(sides)
      grid.snap(vectors.vec3(angle.cos(), angle.sin(), z)) else panic("it's finite")
    })

    Frozen.of(Polygon(corners))
  })
}

test "a convex surface is divided about evenly" {
  faces = tube(each(50, 1000))
  counts = tally(faces, choose(faces).value)
  expect counts.front > faces.size / 3 and counts.back > faces.size / 3
}

test "faces that are all in one plane are divided by that plane" {
  faces = List.filled_by(50, i => {
    Frozen.of(Polygon([Vector(i, 0, 0), Vector(i + 1, 0, 0), Vector(i, 1, 0)]))
  })

  expect tally(faces, choose(faces).value) == Tally {}
}

// The two sides of a convex lens, whose top curves along x and whose bottom curves along y. So each
// strip of one side runs across every strip of the other. `place` moves each corner.
fn lens(strips: Int, place: fn(Int, Int, Int) -> Vector) -> List<Frozen<Polygon>> {
  var faces = List<Frozen<Polygon>>()
  for i in -strips..strips by 2 {
    corners = [(i, -strips), (i + 2, -strips), (i + 2, strips), (i, strips)].map(((a, b)) => {
      (5 * strips * a, 5 * strips * b, 2 * strips * strips - a * a)
    })

    faces.push(Frozen.of(Polygon(corners.map(((x, y, z)) => place(x, y, z)))))
    faces.push(Frozen.of(Polygon(corners.map(((x, y, z)) => place(y, x, -z)))))
  }

  faces
}

// How many planes there are on the longest way down the tree that some faces are sorted into.
fn depth(faces: [Frozen<Polygon>]) -> Int {
  if faces.is_empty() { return 0 }
  division = divide(faces)
  1 + max(depth(division.front), depth(division.back))
}

test "a lens whose two sides curve different ways has a shallow tree" {
  expect depth(lens(500, (x, y, z) => Vector(x, y, z))) < 30
}

fn random_vector(edit rng: random.Rng) -> Vector {
  Vector(rng.between(-9, 9), rng.between(-9, 9), rng.between(-9, 9))
}

// Halving 200 faces each time would take 8 planes, and taking them off one by one about 60.
test "a tree is shallow at any slant, and whatever order its faces come in" (seed: Int) {
  set_time_limit(120s)
  var rng = random.new(seed)
  (u, v, w) = (random_vector(edit rng), random_vector(edit rng), random_vector(edit rng))
  if u.cross(v).dot(w).is_zero() { return }

  var faces = lens(rng.between(80, 100), (x, y, z) => {
    position = Vector(x, y, z)
    Vector { x: u.dot(position), y: v.dot(position), z: w.dot(position) }
  })

  // Without one of its sides, a lens is part of a tube.
  if rng.chance(0.2) { faces = List.filled_by(faces.size / 2, i => faces[2 * i]) }
  if rng.chance(0.5) { rng.shuffle(edit faces) }
  expect depth(faces) < 30
}
