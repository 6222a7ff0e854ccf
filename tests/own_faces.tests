import solids { Face, Invalid, Vec3 }
import vectors { vec3 }
import ./helpers/checks
import ./helpers/shapes { at, box_faces, map_corners, numbered, tetrahedron, tilted }

fn cube() -> List<Face<Int>> { box_faces(at(0, 0, 0), at(2, 2, 2)) }

// The cube's top, which is its last face, is replaced by other faces.
fn cube_with_top(outlines: [List<Vec3>]) -> List<Face<Int>> { cube()[..5] + numbered(outlines) }

test "a tetrahedron keeps its faces and their tags" {
  faces = tetrahedron(at(0, 0, 0), at(3, 0, 0), at(0, 3, 0), at(0, 0, 3))
  solid = solids.from_faces(faces)
  expect solid.faces() == faces and solid.volume() == 4.5
  expect solid.locate_all([vec3(1.0, 1.0, 0.9), at(1, 1, 1), at(1, 1, 2)])
    == [:inside, :boundary, :outside]
}

test "no faces make the empty solid" { expect solids.from_faces<Int>([]).is_empty() }

test "an edge may be met by two shorter ones" {
  faces = cube_with_top([
    [at(0, 0, 2), at(1, 0, 2), at(1, 2, 2), at(0, 2, 2)],
    [at(1, 0, 2), at(2, 0, 2), at(2, 2, 2), at(1, 2, 2)],
  ])

  expect solids.from_faces(faces).volume() == 8.0
}

test "but their corner has to be on it, to the last billionth" {
  (o, a, b, c) = (at(0, 0, 0), at(3, 0, 0), at(0, 1, 0), at(0, 0, 2))
  [met, missed] = [vec3(1.5, 0.5, 0.0), vec3(1.5, 0.500000001, 0.0)].map(m => {
    numbered([[o, b, a], [o, a, c], [o, c, b], [a, m, c], [m, b, c]])
  }) else panic("there are 2")

  solid = solids.from_faces(met)
  expect solid.face_count() == 5 and solid.volume() == 1.0 and solid.area() == 9.0
  expect solids.from_faces(missed) fails :not_closed(_)
}

test "corners may be repeated or in line, and a face may be just a line" {
  faces = cube_with_top([
    [
      at(1, 0, 2),
      at(1, 0, 2),
      at(2, 0, 2),
      at(2, 1, 2),
      at(2, 2, 2),
      at(0, 2, 2),
      at(0, 0, 2),
      at(1, 0, 2),
    ],
    [at(0, 0, 2), at(1, 0, 2), at(2, 0, 2)],
  ])

  expect solids.from_faces(faces).face_count() == 6 and solids.from_faces(faces).volume() == 8.0
}

test "turned solids that share a face are glued, though rounding has bent it" (degrees: u8) {
  angle = F64(degrees).to_radians()
  a = solids.from_faces(map_corners(cube(), corner => tilted(corner, angle)))
  b = solids.from_faces(
    map_corners(box_faces(at(2, 0, 0), at(3, 2, 2)), corner => tilted(corner, angle))
  )
  expect a.union(b).volume().is_near(12.0, 1e-7) and a.union(b).area().is_near(32.0, 1e-7)
  expect a.intersection(b).is_empty()
}

test "a result can be turned and made into a solid again" (degrees: u8) {
  pocket = solids.box(at(1, 1, 2), at(2, 2, 3), 9)
  faces = solids.box(at(0, 0, 0), at(3, 3, 3), 1).difference(pocket).faces()
  solid = solids.from_faces(map_corners(faces, corner => tilted(corner, F64(degrees).to_radians())))
  expect solid.volume().is_near(26.0, 1e-7) and solid.area_where(tag => tag == 9).is_near(5.0, 1e-7)
  expect checks.is_watertight(solid.faces())
}

test "any finite size will do" {
  size = each(1e-6, 1e12, 1e200, 1e307)
  solid = solids.from_faces(map_corners(cube(), corner => tilted(corner, 0.3) * size))
  half = solid.difference(solids.box(at(0, -4, -4) * size, at(4, 4, 4) * size, 9))
  expect checks.is_watertight(half.faces())
  points = [vec3(0.1, 1.8, 1.0), vec3(1.8, 0.1, 1.0)].map(point => tilted(point, 0.3) * size)
  expect half.locate_all(points) == [:inside, :outside]
}

test "a missing, reversed or doubled face is refused" {
  expect solids.from_faces(cube()[..5]) fails :not_closed(_)
  expect solids.from_faces(cube()[..5] + shapes.reversed(cube()[5..])) fails :not_closed(_)
  expect solids.from_faces(cube() + cube()[5..]) fails :not_closed(_)
}

test "faces that look inward or enclose nothing are refused" {
  expect solids.from_faces(shapes.reversed(cube())) fails :inside_out
  expect solids.from_faces(cube()[..1] + shapes.reversed(cube()[..1])) fails :no_volume
  expect solids.from_faces(numbered([[at(0, 0, 0), at(1, 0, 0), at(2, 0, 0)]])) fails :no_volume
}

test "a solid may have separate parts, parts that share an edge, and hollows" {
  expect solids.from_faces(cube() + box_faces(at(5, 5, 5), at(6, 6, 6))).volume() == 9.0
  expect solids.from_faces(cube() + box_faces(at(2, 2, 0), at(3, 3, 1))).volume() == 9.0
  hollow = box_faces(at(-1, -1, -1), at(3, 3, 3)) + shapes.reversed(cube())
  expect solids.from_faces(hollow).volume() == 56.0
}

test "shells that cross, overlap, nest or face the wrong way are refused" {
  others = [
    cube(),
    box_faces(at(1, 1, 1), at(3, 3, 3)),
    box_faces(at(2, 0, 0), at(3, 2, 2)),
    box_faces(at(-1, -1, -1), at(3, 3, 3)),
    shapes.reversed(box_faces(at(5, 5, 5), at(6, 6, 6))),
    tetrahedron(vec3(1.0, 1.0, 1.999999999), at(0, 0, 5), at(3, 0, 5), at(0, 3, 5)),
  ]

  expect solids.from_faces(cube() + others[each(0..6)]) fails :self_intersecting
}

// An edge's plane parts these shells in the tree, and then each of them looks right by itself.
test "a reversed shell is refused when no face's plane parts it from the others" {
  large = tetrahedron(at(2, 3, 3), at(2, 0, 0), at(1, 1, 4), at(3, 0, 1))
  small = tetrahedron(at(3, 1, 0), at(5, 3, 3), at(4, 1, 3), at(5, 2, 1))
  expect solids.from_faces(large + small) succeeds
  expect solids.from_faces(large + shapes.reversed(small)) fails :self_intersecting
}

test "a bad face is named" {
  bent = [at(0, 0, 2), at(2, 0, 2), vec3(2.0, 2.0, 2.01), at(0, 2, 2)]
  dented = [at(0, 0, 2), at(2, 0, 2), vec3(1.99, 1.0, 2.0), at(2, 2, 2), at(0, 2, 2)]
  bow_tie = [at(0, 0, 2), at(2, 2, 2), at(2, 0, 2), at(0, 2, 2)]
  star = [at(0, 3, 2), at(-2, -3, 2), at(3, 1, 2), at(-3, 1, 2), at(2, -3, 2)]
  expect solids.from_faces(cube_with_top([bent])) fails :not_flat(5)
  expect solids.from_faces(cube_with_top([dented])) fails :not_convex(5)
  expect solids.from_faces(cube_with_top([bow_tie])) fails :not_convex(5)
  expect solids.from_faces(cube_with_top([star])) fails :not_convex(5)
  expect solids.from_faces(cube_with_top([[at(0, 0, 2), at(2, 0, 2)]])) fails :too_few_corners(5)
  expect solids.from_faces(map_corners(cube(), corner => corner / 0.0)) fails :not_finite
}

test "the first bad face is the one that's named, unless any corner isn't finite" {
  bent = numbered([[at(0, 0, 0), at(4, 0, 0), at(4, 4, 1), at(0, 4, 0)]])
  short = numbered([[at(0, 0, 0), at(1, 0, 0)]])
  endless = numbered([[at(0, 0, 0), at(1, 0, 0), vec3(0.0, F64.infinity(), 0.0)]])
  expect solids.from_faces(bent + short) fails :not_flat(0)
  expect solids.from_faces(short + bent) fails :too_few_corners(0)
  expect solids.from_faces(each(bent + short, short + bent) + endless) fails :not_finite
}

test "a refusal says where to look" {
  expect "{Invalid.not_convex(5)}" == "face 5 isn't convex"
  expect "{Invalid.not_closed(vec3(0.5, 0.0, 2.0))}"
    == "a face is missing or reversed at (0.5, 0, 2)"
}

test "a refusal says what's wrong" {
  expect "{Invalid.not_finite}" == "a coordinate isn't a finite number"
  expect "{Invalid.no_volume}" == "the solid is flat, to nine decimal places"
  expect "{Invalid.too_few_corners(0)}" == "face 0 has fewer than three corners"
  expect "{Invalid.not_flat(0)}" == "the corners of face 0 aren't in one plane"
  expect "{Invalid.inside_out}" == "the faces look inward, so reverse the order of their corners"
  expect "{Invalid.self_intersecting}"
    == "some faces cross or overlap, or one shell faces the wrong way"
}
