// Compares solids made of tetrahedra with a model that tests a point against each of their faces.
// Their corners come from a small lattice, so that many faces share a plane, an edge or a corner.

import random
import solids { Face, Solid, Vec3 }
import ./helpers/checks
import ./helpers/draws { random_corner, random_point, random_tetrahedron }
import ./helpers/shapes { at }

// A tetrahedron's number, and which of its faces.
type Tag = (Int, Int)

type Formula =
  | shape(List<Face<Int>>)
  | either(Formula, Formula)
  | both(Formula, Formula)
  | without(Formula, Formula)

fn Formula.holds(self, point: Vec3) -> Bool {
  match self {
    :shape(faces) => faces.all(face => area_vector(face.corners).dot(point - face.corners[0]) < 0.0)
    :either(a, b) => a.holds(point) or b.holds(point)
    :both(a, b) => a.holds(point) and b.holds(point)
    :without(a, b) => a.holds(point) and not b.holds(point)
  }
}

fn area_vector(corners: [Vec3]) -> Vec3 {
  var total = at(0, 0, 0)
  for i in 2..corners.size {
    total = total + (corners[i - 1] - corners[0]).cross(corners[i] - corners[0])
  }

  total / 2
}

fn solid_of(faces: [Face<Int>], number: Int) -> Solid<Tag> {
  solids.from_faces(faces.map(face => Face { corners: face.corners, tag: (number, face.tag) }))
}

fn lies_on(point: Vec3, triangle: [Vec3]) -> Bool {
  normal = area_vector(triangle)
  normal.dot(point - triangle[0]).abs() < 1e-12
    and [0, 1, 2].all(
      i => area_vector([triangle[i], triangle[(i + 1) % 3], point]).dot(normal) > -1e-12
    )
}

// The weights are random, so that the point doesn't fall where another solid's edge touches.
fn point_within(edit rng: random.Rng, corners: [Vec3]) -> Vec3 {
  var total = at(0, 0, 0), weights = 0.0
  for corner in corners {
    weight = 1.0 + rng.float()
    (total, weights) = (total + corner * weight, weights + weight)
  }

  total / weights
}

fn bounds_of(corners: [Vec3]) -> solids.Bounds? {
  var low = try corners.first(), high = low
  for corner in corners { (low, high) = (low.min(corner), high.max(corner)) }
  solids.Bounds { low, high }
}

test "tetrahedra combine as the model says, and each face lies on the one it's tagged with" (
  seed: Int,
) {
  var rng = random.new(seed)
  inputs = List.filled_by(5, _ => random_tetrahedron(edit rng))
  var made = List.filled_by(inputs.size, i => (solid_of(inputs[i], i), Formula.shape(inputs[i])))
  for _ in 0..5 {
    (a, a_formula) = made[made.size - 1]
    (b, b_formula) = made[rng.below(made.size - 1)]
    (solid, formula) = match rng.below(5) {
      0 | 1 => (a.union(b), Formula.either(a_formula, b_formula))
      2 | 3 => (a.difference(b), Formula.without(a_formula, b_formula))
      else => (a.intersection(b), Formula.both(a_formula, b_formula))
    }

    faces = solid.faces()
    expect checks.is_watertight(faces)
    for face in faces {
      expect face.corners.all(corner => lies_on(corner, inputs[face.tag.0][face.tag.1].corners))

      // A wall would have the solid on both sides.
      point = point_within(edit rng, face.corners)
      nudge = area_vector(face.corners) / area_vector(face.corners).length() * 1e-11
      expect formula.holds(point - nudge) and not formula.holds(point + nudge)
    }

    expect solid.bounds() == bounds_of(faces.flat_map(face => face.corners))

    points = List.filled_by(40, _ => random_point(edit rng, 0.0, 2.0))
    expect solid.locate_all(points)
      == points.map(point => if formula.holds(point) { solids.Location.inside } else { :outside })
    made.push((solid, formula))
  }
}

// Turning bends every plane a little, so what coincided now misses by about a billionth.
test "the laws of sets hold exactly, even for faces that nearly coincide" (seed: Int) {
  var rng = random.new(seed)
  angle = rng.float()
  parts = List.filled_by(3, i => {
    solid_of(
      shapes.map_corners(random_tetrahedron(edit rng), corner => shapes.tilted(corner, angle)),
      i,
    )
  })

  (a, b) = (parts[0].union(parts[1]), parts[2])
  (either, both, only_a) = (a.union(b), a.intersection(b), a.difference(b))
  expect (either.volume() + both.volume()).is_near(a.volume() + b.volume(), 1e-14)
  expect (only_a.volume() + both.volume()).is_near(a.volume(), 1e-14)
  expect [either, both, only_a].all(solid => checks.is_watertight(solid.faces()))
  expect [either, both, only_a].all(solid => solid.difference(solid).is_empty())
  expect either.difference(b.union(a)).is_empty() and only_a.intersection(b).is_empty()

  // The two parts are glued back together.
  whole = only_a.union(both)
  expect whole.area().is_near(a.area(), 1e-12)
  expect whole.difference(a).is_empty() and a.difference(whole).is_empty()
}

// Returns tetrahedra that may touch, but share no space and no part of a face.
fn random_heap(edit rng: random.Rng) -> List<List<Face<Int>>> {
  var shells = List<List<Face<Int>>>(), heap = Solid<Int>.empty()
  for _ in 0..8 {
    shift = random_corner(edit rng)
    shell = shapes.map_corners(random_tetrahedron(edit rng), corner => corner + shift)
    part = solids.from_faces(shell)
    larger = heap.union(part)
    if not larger.area().is_near(heap.area() + part.area(), 1e-9) { continue }
    shells.push(shell)
    heap = larger
  }

  shells
}

test "a heap of tetrahedra is accepted, unless any one of them is inside out" (seed: Int) {
  var rng = random.new(seed)
  shells = random_heap(edit rng)
  expect solids.from_faces(shells.join([])).face_count() == 4 * shells.size
  expect solids.from_faces(shapes.reversed(shells.join([]))) fails :inside_out
  if shells.size == 1 { return }  // Reversing the only one is reversing them all.

  for i, shell in shells {
    faces = shells[..i].join([]) + shapes.reversed(shell) + shells[i + 1..].join([])
    expect solids.from_faces(faces) fails :self_intersecting
  }
}
