import solids { Solid }
import vectors { vec3 }
import ./helpers/checks { is_same }
import ./helpers/shapes { at }

test "a box that's moved up to another is glued to it, and a gap of a billionth stays" {
  slab = solids.box(at(0, 0, 0), vec3(0.1, 1.0, 1.0), 0)
  block = solids.box(vec3(0.3, 0.0, 0.0), at(1, 1, 1), 1)
  glued = slab.moved(vec3(0.2, 0.0, 0.0)).union(block)
  expect glued.volume() == 0.8 and glued.area() == 5.2
  expect glued.locate(vec3(0.3, 0.5, 0.5)) == :inside
  expect slab.moved(vec3(0.199999999, 0.0, 0.0)).union(block).area() == 7.2
}

test "each face of a moved solid keeps its place in the list, its tag and its way round" {
  faces = shapes.tetrahedron(at(0, 0, 0), at(6, 0, 0), at(0, 3, 0), at(0, 0, 2))
  expect solids.from_faces(faces).moved(at(1, -2, 3)).faces()
    == shapes.map_corners(faces, corner => corner + at(1, -2, 3))
}

test "an offset is rounded to nine decimals" {
  cube = solids.box(at(0, 0, 0), at(1, 1, 1), 0)
  expect is_same(cube.moved(vec3(4e-10, -4e-10, 0.0)), cube)
  expect cube.moved(vec3(6e-10, 0.0, 0.0)).bounds()?.low == vec3(1e-9, 0.0, 0.0)
}

test "a solid can be moved far beyond what floats can tell apart, and back" {
  rod = solids.round_prism(at(1, 2, 3), at(3, 1, 2), 0.5, 7, 0)
  far = vec3(1e300, -1e200, 1e100)
  expect rod.moved(far).moved(-far).faces() == rod.faces()
}

test "a moved cutter leaves the same fragments as one that's made in place" {
  block = solids.box(at(0, 0, 0), at(4, 4, 4), 0)
  moved = solids.box(at(0, 0, 0), at(1, 1, 4), 1).moved(at(1, 1, 0))
  expect block.difference(moved).faces()
    == block.difference(solids.box(at(1, 1, 0), at(2, 2, 4), 1)).faces()
}

test "an offset that isn't finite is refused, even for the empty solid" {
  solid = each(solids.box(at(0, 0, 0), at(2, 2, 2), 0), Solid<Int>.empty())
  expect solid.moved(vec3(0.0, each(F64.nan(), F64.infinity()), 0.0)) fails :not_finite
}

test "a move is refused if it takes a corner too far out for a float" {
  far = vec3(each(1e308, -1e308), 0.0, 0.0)
  expect solids.box(at(0, 0, 0), far + at(0, 1, 1), 0).moved(far) fails :not_finite
  expect Solid<Int>.empty().moved(far).is_empty()
}

test "only the corners that a result has left can be too far out" {
  long = solids.box(at(0, 0, 0), vec3(1e308, 1.0, 1.0), 0)
  stub = long.intersection(solids.box(at(0, 0, 0), at(1, 1, 1), 0))
  expect stub.moved(vec3(1e308, 0.0, 0.0)).volume() == 1.0
}
