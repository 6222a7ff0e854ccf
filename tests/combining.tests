import solids { Solid }
import vectors { vec3 }
import ./helpers/checks

fn cube(x: F64, y: F64, z: F64, size: F64, tag: Str) -> Solid<Text> {
  solids.box<Text>(vec3(x, y, z), vec3(x + size, y + size, z + size), tag)
}

test "two cubes that overlap at a corner" {
  a = cube(0.0, 0.0, 0.0, 2.0, "a")
  b = cube(1.0, 1.0, 1.0, 2.0, "b")
  expect a.union(b).volume() == 15.0 and a.union(b).area() == 42.0
  expect a.intersection(b).volume() == 1.0 and a.intersection(b).face_count() == 6
  expect a.difference(b).volume() == 7.0 and a.difference(b).area_where(tag => tag == "b") == 3.0
}

test "a solid minus itself has no faces" {
  a = cube(0.0, 0.0, 0.0, 2.0, "a").union(cube(1.0, 1.0, 1.0, 2.0, "b"))
  expect a.difference(a).faces().is_empty()
}

test "where faces coincide, the first solid's copy survives" {
  a = cube(0.0, 0.0, 0.0, 1.0, "a")
  b = cube(0.0, 0.0, 0.0, 1.0, "b")
  expect a.union(b).faces() == a.faces() and b.intersection(a).faces() == b.faces()
}

test "solids glued face to face keep no wall, even if their floats differ in the last digit" {
  a = solids.box<Text>(vec3(0.0, 0.0, 0.0), vec3(0.3, 1.0, 1.0), "a")
  b = cube(0.1 + 0.2, 0.0, 0.0, 1.0, "b")
  expect a.union(b).face_count() == 10 and a.union(b).locate(vec3(0.3, 0.5, 0.5)) == :inside
  expect a.intersection(b).is_empty() and a.difference(b).faces() == a.faces()
}

test "a gap of one billionth is still a gap" {
  both = cube(0.0, 0.0, 0.0, 1.0, "a").union(cube(1.000000001, 0.0, 0.0, 1.0, "b"))
  expect both.face_count() == 12
}

test "a solid can be hollow, and be filled again" {
  core = cube(1.0, 1.0, 1.0, 1.0, "core")
  shell = cube(0.0, 0.0, 0.0, 3.0, "block").difference(core)
  expect shell.face_count() == 12
    and shell.volume() == 26.0
    and not shell.contains(vec3(1.5, 1.5, 1.5))
  expect shell.union(core).faces() == cube(0.0, 0.0, 0.0, 3.0, "block").faces()
}

test "the empty solid combines like the empty set" {
  a = cube(-1.0, -1.0, 0.0, 2.0, "a")
  empty = Solid<Text>.empty()
  expect [a.union(empty), empty.union(a), a.difference(empty)].all(
    same => same.faces() == a.faces()
  )
  expect [a.intersection(empty), empty.intersection(a), empty.difference(a)].all(Solid.is_empty)
}

test "a face that wasn't cut gains the corners of the fragments beside it" {
  faces = cube(0.0, 0.0, 0.0, 3.0, "block").difference(cube(1.0, 1.0, 2.0, 1.0, "pocket")).faces()
  expect checks.is_watertight(faces) and faces.any(face => face.corners.size == 6)
}
