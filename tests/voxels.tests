// Compares solids made of boxes with a model that's a set of unit cubes. The world is so small that
// faces, edges and corners coincide all the time.

import random
import solids { Location, Solid }
import vectors { vec3 }
import ./helpers/checks
import ./helpers/shapes

const world = 4

type Cube = [Int; 3]

// The unit square on the low side of a cube, across an axis.
data Square { cube: Cube, axis: Int }

// A box's number, and which of its faces.
type Tag = (Int, Int)

data Marking { tag: Tag, looks_up: Bool }

data Model { cubes: Set<Cube>, surface: Map<Square, Marking> }

fn all_cubes() -> List<Cube> {
  side = world + 1
  List.filled_by(side * side * side, i => [i % side, i / side % side, i / side / side])
}

// A face is wherever a filled cube meets an empty one.
fn model_of(is_filled: fn(Cube) -> Bool, tag_at: fn(Square, Bool) -> Tag) -> Model {
  var surface = Map<Square, Marking>()
  for cube in all_cubes() {
    for axis in 0..3 {
      var below = copy cube
      below[axis] -= 1
      if is_filled(cube) == is_filled(below) { continue }
      square = Square { cube, axis }
      surface[square] = Marking {
        tag: tag_at(square, is_filled(below)),
        looks_up: is_filled(below),
      }
    }
  }

  Model { cubes: Set.of(all_cubes().filter(is_filled)), surface }
}

fn Model.combined(self, other: Model, holds: fn(Bool, Bool) -> Bool) -> Model {
  model_of(
    cube => holds(@cubes.has(cube), other.cubes.has(cube)),
    (square, _) => {
      (@surface.get(square) else other.surface.get(square) else panic("a face from nowhere")).tag
    },
  )
}

fn position(cube: Cube) -> solids.Vec3 { vec3(F64(cube[0]), F64(cube[1]), F64(cube[2])) }

fn random_box(edit rng: random.Rng, number: Int) -> (Solid<Tag>, Model) {
  low: Cube = [rng.below(world), rng.below(world), rng.below(world)]
  ends = low.map(start => rng.between(start + 1, world))
  high: Cube = [ends[0], ends[1], ends[2]]
  solid = solids.box_tagged_by(position(low), position(high), face => (number, Int(face)))
  model = model_of(
    cube => [0, 1, 2].all(axis => low[axis] <= cube[axis] < high[axis]),
    (square, looks_up) => (number, 2 * square.axis + Int(looks_up)),
  )

  (solid, model)
}

// Returns the unit squares that the faces cover, and expects none to be covered twice.
fn surface_of(solid: Solid<Tag>) -> Map<Square, Marking> {
  var surface = Map<Square, Marking>()
  for face in solid.faces() {
    var low = face.corners[0], high = face.corners[0], normal = vec3(0.0, 0.0, 0.0)
    for i, corner in face.corners {
      (low, high) = (low.min(corner), high.max(corner))
      normal = normal + corner.cross(face.corners[(i + 1) % face.corners.size])
    }

    axis = normal.dominant_axis()
    covered = all_cubes().filter(cube => {
      center =
        position(cube) + vec3(F64(Int(axis != 0)), F64(Int(axis != 1)), F64(Int(axis != 2))) / 2
      center.min(high) == center and center.max(low) == center
    })

    expect F64(covered.size) == normal.length() / 2.0
    for cube in covered {
      expect not surface.has(Square { cube, axis })
      surface[Square { cube, axis }] = Marking {
        tag: face.tag,
        looks_up: normal.component(axis) > 0.0,
      }
    }
  }

  surface
}

// Locates the low corner of a cube, from the eight cubes around it.
fn Model.locate(self, cube: Cube) -> Location {
  around = List.filled_by(8, i => [cube[0] - i % 2, cube[1] - i / 2 % 2, cube[2] - i / 4])
  match around.count(neighbor => @cubes.has(neighbor)) {
    0 => :outside
    8 => :inside
    else => :boundary
  }
}

test "boxes combine as sets of cubes do, with each face there once and rightly tagged" (seed: Int) {
  var rng = random.new(seed)
  var made = List.filled_by(5, number => random_box(edit rng, number))
  for _ in 0..8 {
    (a, a_model) = made[made.size - 1 - rng.below(2)]
    (b, b_model) = made[rng.below(made.size)]
    (solid, model) = match rng.below(5) {
      0 | 1 => (a.union(b), a_model.combined(b_model, (in_a, in_b) => in_a or in_b))
      2 | 3 => (a.difference(b), a_model.combined(b_model, (in_a, in_b) => in_a and not in_b))
      else => (a.intersection(b), a_model.combined(b_model, (in_a, in_b) => in_a and in_b))
    }

    expect surface_of(solid) == model.surface and checks.is_watertight(solid.faces())
    expect solid.volume() == F64(model.cubes.size) and solid.area() == F64(model.surface.size)
    expect solid.locate_all(all_cubes().map(position))
      == all_cubes().map(cube => model.locate(cube))
    made.push((solid, model))
  }
}

test "a heap of boxes' faces is accepted just when it's the surface of a solid" (seed: Int) {
  var rng = random.new(seed)
  var faces = List<solids.Face<Int>>(), windings = Map<Cube, Int>(), covers = Map<Square, Int>()

  // A shell that's refused is left out, so that the next is tried among several good ones.
  for number in 0..12 {
    (box, model) = random_box(edit rng, number)
    is_reversed = rng.chance(0.3)
    shell = shapes.numbered(box.faces().map(face => face.corners))
    new_faces = faces + if is_reversed { shapes.reversed(shell) } else { shell }
    var new_windings = copy windings, new_covers = copy covers
    for cube in model.cubes {
      new_windings.get_or_insert(cube, 0) += if is_reversed { -1 } else { 1 }
    }

    for square, _ in model.surface { new_covers.increment(square) }

    is_covered_once = new_covers.all((_, count) => count == 1)
    if is_covered_once and new_windings.all((_, count) => count is 0 | 1) {
      expect solids.from_faces(new_faces).volume() == F64(new_windings.values().sum())
      (faces, windings, covers) = (new_faces, new_windings, new_covers)
    } else if is_covered_once and new_windings.all((_, count) => count is 0 | -1) {
      // Reversing every face would make these a solid.
      expect solids.from_faces(new_faces) fails :inside_out
    } else {
      expect solids.from_faces(new_faces) fails :self_intersecting
    }
  }
}
