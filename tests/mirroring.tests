import solids { Solid }
import vectors { vec3 }
import ./helpers/checks { is_same }
import ./helpers/shapes { at }

test "a tetrahedron that's mirrored in its slanted face is glued to its image" {
  solid = solids.from_faces(shapes.tetrahedron(at(0, 0, 0), at(6, 0, 0), at(0, 3, 0), at(0, 0, 2)))
  image = solid.mirrored(at(6, 0, 0), at(1, 2, 3))
  expect image.volume() == 6.0
  expect image.faces().any(face => face.corners.has(at(6, 12, 18) / 7))

  both = solid.union(image)
  expect both.face_count() == 6 and both.volume() == 12.0 and both.area() == 36.0
  expect both.locate(at(1, 1, 1)) == :inside
  expect is_same(image.mirrored(at(6, 0, 0), at(1, 2, 3)), solid)
}

test "each face of an image keeps its tag, and looks outward" {
  block = solids.box_tagged_by(at(0, 0, 0), at(3, 2, 1), face => face)
  image = block.mirrored(at(5, 9, 9), at(1, 0, 0))
  expect is_same(image, solids.box(at(7, 0, 0), at(10, 2, 1), solids.BoxFace.low_x))
  expect image.faces().map(face => face.tag) == block.faces().map(face => face.tag)
  expect image.faces().all(face => (face.tag == :low_x) == face.corners.all(each => each.x == 10.0))
  expect solids.from_faces(image.faces()).volume() == 6.0
}

test "a mirror is the same for any point in its plane, and any length of its direction" {
  rod = solids.round_prism(at(1, 2, 3), at(3, 1, 2), 0.5, 7, 0)
  direction = each(at(-1, -2, -4), vec3(1e-9, 2e-9, 4e-9), at(1, 2, 4) * 1e300)
  expect rod.mirrored(at(2, 1, -1), direction).faces()
    == rod.mirrored(at(0, 0, 0), at(1, 2, 4)).faces()
}

test "a mirror is refused for the first reason that applies, even for the empty solid" {
  solid = each(solids.box(at(0, 0, 0), at(2, 2, 2), 0), Solid<Int>.empty())
  expect solid.mirrored(vec3(F64.infinity(), 0.0, 0.0), at(0, 0, 0)) fails :not_finite
  expect solid.mirrored(at(0, 0, 0), vec3(0.0, F64.nan(), 0.0)) fails :not_finite
  expect solid.mirrored(at(0, 0, 0), vec3(0.0, 0.0, 1e-10)) fails :no_direction
  expect "{solids.Invalid.no_direction}" == "there's no direction, to nine decimal places"
}

test "a mirror is refused if it takes a corner too far out for a float" {
  far = vec3(1e308, 0.0, 0.0)
  expect solids.box(at(0, 0, 0), at(2, 2, 2), 0).mirrored(far, at(1, 0, 0)) fails :not_finite
  expect Solid<Int>.empty().mirrored(far, at(1, 0, 0)).is_empty()
}
