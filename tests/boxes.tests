import solids { Bounds, BoxFace, Solid }
import vectors { vec3 }
import ./helpers/shapes { origin }

test "a box is measured" {
  box = solids.box(vec3(0.1, 0.1, 0.1), vec3(0.2, 0.3, 0.4), "box")
  expect box.face_count() == 6 and box.volume() == 0.006 and box.area().is_near(0.22, 1e-15)
  expect box.bounds() == Bounds { low: vec3(0.1, 0.1, 0.1), high: vec3(0.2, 0.3, 0.4) }
}

test "any two opposite corners make the same box" {
  box = solids.box(vec3(0.0, 0.0, 0.0), vec3(1.0, 2.0, 3.0), 1)
  expect solids.box(vec3(1.0, 0.0, 3.0), vec3(0.0, 2.0, 0.0), 1).faces() == box.faces()
}

test "each face of a box has its own tag, and looks outward" {
  box = solids.box_tagged_by(vec3(0.0, 0.0, 0.0), vec3(1.0, 2.0, 3.0), face => face)
  expect box.faces().map(face => face.tag) == BoxFace.all
  for face in box.faces() {
    normal = (face.corners[1] - face.corners[0]).cross(face.corners[2] - face.corners[0])
    expect (normal.component(face.tag.axis) > 0.0) == face.tag.is_high
    expect face.corners.all(corner => (corner.component(face.tag.axis) > 0.0) == face.tag.is_high)
  }

  expect box.area_where(face => face == :high_x) == 6.0
  expect box.area_where(face => face == :low_z) == 2.0
}

test "a thin box far from the origin keeps its volume" {
  expect solids.box(vec3(1e15, 1e15, 0.0), vec3(1e15 + 1.0, 1e15 + 2.0, 1e-9), 1).volume() == 2e-9
}

test "a box that's flat or endless is refused" {
  expect solids.box(origin, vec3(1.0, each(0.0, 1e-10), 1.0), 1) fails :no_volume
  expect solids.box(origin, vec3(1.0, each(F64.nan(), F64.infinity()), 1.0), 1) fails :not_finite
}

test "the empty solid measures nothing" {
  empty = Solid<Int>.empty()
  expect empty.is_empty() and empty.faces().is_empty() and empty.bounds() is none
  expect empty.volume() == 0.0 and empty.area() == 0.0
}
