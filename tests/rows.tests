import random
import solids { Bounds, Solid }
import vectors { vec3 }
import ./helpers/checks { is_same }
import ./helpers/shapes { at, origin, up }

const largest_count = 1 << 56

fn block() -> Solid<Int> { solids.box_tagged_by(origin, at(1, 2, 3), face => Int(face)) }

fn tags(solid: Solid<Int>) -> List<Int> { solid.faces().map(face => face.tag) }

test "a row has each copy's faces and tags in turn" {
  row = block().repeated(at(2, 0, 0), 4)
  expect row.volume() == 24.0 and row.area() == 88.0
  expect row.bounds() == Bounds { low: origin, high: at(7, 2, 3) }
  expect tags(row) == List.filled_by(24, i => i % 6)
  expect row.locate_all([vec3(6.5, 1.0, 1.0), vec3(5.5, 1.0, 1.0)]) == [:inside, :outside]
}

test "a step is rounded once, and its multiples are exact" {
  cube = solids.box(origin, vec3(0.1, 0.1, 0.1), 0)
  expect cube.repeated(vec3(0.3333333333, 0.0, -0.5), 4).bounds()
    == Bounds { low: vec3(0.0, 0.0, -1.5), high: vec3(1.099999999, 0.1, 0.1) }
}

test "each copy is just where moving the solid that many times puts it" (seed: Int) {
  var rng = random.new(seed)
  rod = solids.round_prism_tagged_by(origin, at(1, 2, 3), 0.5, 3, face => face)
  way = vec3(rng.float() - 0.5, rng.float() - 0.5, rng.float() + 1.0)
  (step, count) = (way * [5.0, -5.0, 1e7, -1e20][rng.below(4)], rng.between(1, 12))

  var last = copy rod, expected = rod.faces()
  for _ in 1..count {
    last = last.moved(step)
    expected += last.faces()
  }

  row = rod.repeated(step, count)
  expect row.faces() == expected
  expect last.difference(row).is_empty()  // Far out, floats would hide a drift.
}

test "a row of a row is a grid, which perforates a plate" {
  drill = solids.round_prism(vec3(0.5, 0.5, 0.0), up, radius: 0.25, sides: 4, tag: "bore")
  drills = drill.repeated(at(1, 0, 0), 40).repeated(at(0, 1, 0), 40)
  expect drills.face_count() == 9600

  plate = solids.box(origin, at(40, 40, 1), "plate").difference(drills)
  expect plate.volume() == 1400.0 and plate.area().to_fixed(6) == "5222.741700"
  expect plate.area_where(tag => tag == "bore").to_fixed(6) == "2262.741700"
  expect plate.locate(vec3(39.5, 39.5, 1.0)) == :outside
}

test "slanted fins stay whole, though their bounds overlap" {
  fin = solids.box(origin, vec3(100.0, 0.2, 5.0), 0).turned(origin, up, 30.0)
  fins = fin.repeated(at(1, 0, 0), 500)
  expect fins.face_count() == 3000 and fins.volume() == 50000.0 and fins.area() == 521000.0
}

test "a solid that's thinner than a billionth can be repeated" {
  foil = solids.box(origin, vec3(1.0, 1.0, 1e-9), 0).scaled(origin, vec3(0.001, 0.001, 0.001))
  row = foil.repeated(up, 3)
  expect row.face_count() == 18 and row.volume() == 3e-18
}

test "a count of 1 gives the solid, and a count of 0 or the empty solid gives nothing" {
  expect block().repeated(at(2, 0, 0), 1).faces() == block().faces()
  expect block().repeated(at(2, 0, 0), 0).is_empty()
  expect Solid<Int>.empty().repeated(at(2, 0, 0), 5).is_empty()
  expect Solid<Int>.empty().repeated(vec3(1e308, 0.0, 0.0), largest_count).is_empty()
}

test "a step that isn't finite is refused, even if there's nothing to copy" {
  step = vec3(2.0, each(F64.infinity(), -F64.infinity(), F64.nan()), 0.0)
  expect each(block(), Solid<Int>.empty()).repeated(step, each(0, 1, 3)) fails :not_finite
}

test "a row is refused if a copy is too far out for a float, however many come before it" {
  sign = each(1.0, -1.0)
  expect block().repeated(vec3(sign * 1e308, 0.0, 0.0), 2).volume() == 12.0
  expect block().repeated(vec3(sign * 1e308, 0.0, 0.0), 3) fails :not_finite
  expect block().repeated(vec3(sign * 1e295, 0.0, 0.0), largest_count) fails :not_finite
}

test "a row may be longer than a float can hold, if its corners fit" {
  step = vec3(1e308, 0.0, 0.0)
  expect block().moved(-step).repeated(step, 3).volume() == 18.0
}

test "copies that are glued keep no wall, and a gap of a billionth stays" {
  glued = block().repeated(at(1, 0, 0), 3)
  expect glued.volume() == 18.0 and glued.area() == 42.0
  expect glued.locate_all([at(1, 1, 1), at(2, 1, 1)]) == [:inside, :inside]
  expect block().repeated(vec3(1.000000001, 0.0, 0.0), 3).area() == 66.0
}

test "copies that touch along an edge or at a corner keep all of their faces" {
  expect tags(block().repeated(each(at(1, 2, 0), at(1, 2, 3)), 3)) == List.filled_by(18, i => i % 6)
}

test "cutters that overlap make one slot" {
  cutters = block().repeated(vec3(0.25, 0.0, 0.0), 13)
  expect cutters.volume() == 24.0 and cutters.area() == 52.0
  slotted = solids.box(at(-1, -1, 0), at(5, 3, 3), 6).difference(cutters)
  expect slotted.volume() == 48.0 and slotted.area_where(tag => tag < 6) == 36.0
}

test "where the faces of two copies coincide, the earlier copy's tag is kept" {
  pair = solids.box(origin, at(1, 1, 1), 1).union(solids.box(at(2, 0, 0), at(3, 1, 1), 2))
  (step, areas) = each((at(2, 0, 0), (6.0, 18.0)), (at(-2, 0, 0), (18.0, 6.0)))
  row = pair.repeated(step, 3)
  expect row.face_count() == 24 and row.volume() == 4.0
  expect (row.area_where(tag => tag == 1), row.area_where(tag => tag == 2)) == areas
}

test "a step that rounds to 0 gives the solid as it was" {
  step = each(origin, vec3(4e-10, -4e-10, 0.0))
  expect block().repeated(step, each(2, 3, largest_count - 1)).faces() == block().faces()
}

// It has two parts, so that a copy can miss its neighbor and meet a later one, and so that faces
// with different tags can coincide. Each face has its own tag, from 0 to 11.
fn random_pair(edit rng: random.Rng) -> Solid<Int> {
  first = solids.box_tagged_by(origin, at(1, rng.between(1, 2), 1), face => Int(face))
  wedge = solids.from_faces(shapes.tetrahedron(origin, at(2, 0, 0), at(0, 1, 0), up))
  second = if rng.chance(0.5) { wedge } else { first }
  first.union(second.moved(at(rng.below(5), rng.below(2), 0)).retagged(tag => tag + 6))
}

// The order of the tags, however the faces are cut up.
fn tag_runs(solid: Solid<Int>) -> List<Int> {
  var runs = tags(solid)
  runs.dedup()
  runs
}

test "a row has the space and tags that adding its copies one by one gives" (seed: Int) {
  var rng = random.new(seed)
  solid = random_pair(edit rng)
  step = at(rng.between(-4, 4), rng.between(-1, 1), Int(rng.chance(0.25))) / 2
  count = rng.below(8)

  var next = copy solid, model = Solid<Int>.empty()
  for _ in 0..count { (model, next) = (model.union(next), next.moved(step)) }

  row = solid.repeated(step, count)
  expect is_same(row, model) and row.volume() == model.volume()
  expect tag_runs(row) == tag_runs(model) and checks.is_watertight(row.faces())
  for i in 0..12 {
    expect row.area_where(tag => tag == i) == model.area_where(tag => tag == i)
  }
}
