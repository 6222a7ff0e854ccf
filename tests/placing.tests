// Placing solids alike and then combining them gives just what combining and then placing does.

import random
import solids { Solid, Vec3 }
import vectors { vec3 }
import ./helpers/checks { is_same }
import ./helpers/draws { random_point, random_solid }
import ./helpers/shapes { at, origin, up }

type Step = move(Vec3) | turn(Vec3, Vec3, F64) | mirror(Vec3, Vec3) | scale(Vec3, Vec3)

fn placed(solid: Solid<Int>, steps: [Step]) -> Solid<Int> {
  var result = copy solid
  for step in steps {
    result = match step {
      :move(offset) => result.moved(offset)
      :turn(point, direction, degrees) => result.turned(point, direction, degrees)
      :mirror(point, direction) => result.mirrored(point, direction)
      :scale(point, factors) => result.scaled(point, factors)
    }
  }

  result
}

fn random_steps(edit rng: random.Rng) -> List<Step> {
  List.filled_by(rng.between(1, 3), _ => {
    (point, direction) = (random_point(edit rng, -4.5, 4.5), random_point(edit rng, -0.5, 0.5))
    match rng.below(4) {
      0 => Step.move(point * [1.0, 1e20][rng.below(2)])
      1 => :turn(point, direction, rng.float() * 360.0)
      2 => :mirror(point, direction)
      else =>
        :scale(point, random_point(edit rng, 0.0, 1.0) * [1e-8, 3.0, 1e9][rng.below(3)] + 1e-9)
    }
  })
}

// Many faces of these are flush, and some miss by a billionth. Each has its own tag, of the six
// from `first_tag` on.
fn nudged_solid(edit rng: random.Rng, first_tag: Int) -> Solid<Int> {
  solid = random_solid(edit rng, [:box, :tetrahedron])
  solid.moved(vec3([0.0, 0.0, 1e-9][rng.below(3)], 0.0, 0.0)).retagged(i => first_tag + i)
}

fn combinations(a: Solid<Int>, b: Solid<Int>) -> List<Solid<Int>> {
  [a.union(b), a.intersection(b), a.difference(b)]
}

fn areas_by_tag(solid: Solid<Int>) -> List<F64> {
  List.filled_by(18, i => solid.area_where(tag => tag == i))
}

test "it makes no difference whether solids are placed before or after they're combined" (
  seed: Int,
) {
  var rng = random.new(seed)
  a = nudged_solid(edit rng, 0).union(nudged_solid(edit rng, 6))
  b = nudged_solid(edit rng, 12)
  steps = random_steps(edit rng)
  placed_first = combinations(placed(a, steps), placed(b, steps))
  for i, combined in combinations(a, b) {
    placed_last = placed(combined, steps)
    expect is_same(placed_first[i], placed_last)
    expect areas_by_tag(placed_first[i]) == areas_by_tag(placed_last)
    expect checks.is_watertight(placed_last.faces())
  }
}

test "a flush hole stays open, and a skin of a billionth stays, wherever they're put" (seed: Int) {
  var rng = random.new(seed)
  steps = random_steps(edit rng)
  block = placed(solids.box_tagged_by(origin, at(4, 4, 4), face => Int(face)), steps)
  drill = solids.round_prism_tagged_by(at(2, 2, 4), -up, 1.0, rng.between(3, 9), face => {
    if face is :base { 6 } else { 7 }
  })

  expect block.difference(placed(drill, steps)).area_where(tag => tag == 6) == 0.0
  expect block.difference(placed(drill.moved(up * -1e-9), steps)).area_where(tag => tag == 6) > 0.0
}

test "a block and its flush drill can be turned and moved, and then drilled" {
  block = solids.box(origin, at(10, 10, 10), 0)
  drill = solids.round_prism(at(5, 5, 10), at(0, 0, -4), radius: 2.0, sides: 4, tag: 1)
  steps: List<Step> = [:turn(at(1, 1, 1), at(1, 2, 3), 37.0), :move(vec3(0.1, 0.2, 0.3))]
  drilled = placed(block, steps).difference(placed(drill, steps))
  expect drilled.volume() == 968.0 and drilled.area().to_fixed(6) == "645.254834"
  expect drilled.area_where(tag => tag == 1).to_fixed(6) == "53.254834"
  expect is_same(drilled, placed(block.difference(drill), steps))
}

test "one drill makes a circle of holes, each with its own tag" {
  var plate = solids.box(at(-20, -20, 0), at(20, 20, 5), 0)
  drill = solids.round_prism(at(10, 0, 0), at(0, 0, 5), radius: 2.0, sides: 4, tag: "bore")
  for i in 1..=6 {
    plate = plate.difference(drill.turned(origin, up, 60.0 * F64(i)).retagged(_ => i))
  }

  expect plate.volume() == 7760.0 and plate.area().to_fixed(6) == "4243.411255"
  for i in 1..=6 {
    expect plate.area_where(tag => tag == i).to_fixed(6) == "56.568542"
  }
}

test "a long chain of turns changes no measure, and can be undone" {
  block = solids.box(origin, at(1, 2, 3), 0)
  axes = List.filled_by(100, i => at(i % 3, 1, 2))
  tumbled = placed(block, axes.map(axis => Step.turn(up, axis, 37.0)))
  expect tumbled.volume() == 6.0 and tumbled.area() == 22.0
  expect placed(tumbled, axes.reversed().map(axis => Step.turn(up, axis, -37.0))).faces()
    == block.faces()
}
