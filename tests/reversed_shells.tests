// The reasons for refusing closed faces, some or all of which look the wrong way.

import random
import solids { Face }
import vectors { vec3 }
import ./helpers/shapes { at, box_faces, map_corners, numbered, reversed, tetrahedron, tilted }

test "one reversed box of two is said to face the wrong way, whichever is larger" {
  right = box_faces(at(1, 0, 0), at(2, 1, 1))
  left = box_faces(vec3(-1.0 - each(0.5, 1.0, 2.0), 0.0, 0.0), at(-1, 1, 1))
  expect solids.from_faces(right + reversed(left)) fails :self_intersecting
  expect solids.from_faces(reversed(right + left)) fails :inside_out
}

test "a hollow box is said to look inward if all of its faces are reversed" {
  hollow = box_faces(at(0, 0, 0), at(3, 3, 3)) + reversed(box_faces(at(1, 1, 1), at(2, 2, 2)))
  expect solids.from_faces(hollow).volume() == 26.0
  expect solids.from_faces(reversed(hollow)) fails :inside_out
}

test "a hollow may have an island in it, which has to look outward" {
  hollow = box_faces(at(0, 0, 0), at(5, 5, 5)) + reversed(box_faces(at(1, 1, 1), at(4, 4, 4)))
  island = box_faces(at(2, 2, 2), at(3, 3, 3))
  solid = solids.from_faces(hollow + island)
  expect solid.volume() == 99.0 and solid.area() == 210.0
  expect solid.locate_all([0.5, 1.5, 2.5].map(x => vec3(x, x, x))) == [:inside, :outside, :inside]
  expect solids.from_faces(hollow + reversed(island)) fails :self_intersecting
  expect solids.from_faces(reversed(hollow + island)) fails :inside_out
}

fn both_ways(faces: [Face<Int>]) -> List<Face<Int>> { faces + reversed(faces) }

test "a square that's given each way round is flat, and a cube isn't" {
  square = numbered([[at(0, 0, 0), at(1, 0, 0), at(1, 1, 0), at(0, 1, 0)]])
  expect solids.from_faces(both_ways(square)) fails :no_volume
  expect solids.from_faces(both_ways(box_faces(at(0, 0, 0), at(1, 1, 1)))) fails :self_intersecting
}

// There are few sizes, so that the volumes often cancel out. Some shells touch along an edge.
test "shells of any size look inward if all are reversed, and are never called flat" (seed: Int) {
  var rng = random.new(seed), faces = List<Face<Int>>()
  height = each(1.0, 1e-9)
  shell = each(
    box_faces(at(0, 0, 0), at(1, 1, 1)),
    tetrahedron(at(0, 0, 0), at(1, 0, 0), at(1, 1, 0), at(0, 0, 1)),
  )

  is_reversed = List.filled_by(rng.between(1, 3), _ => rng.chance(0.5))
  for i in 0..is_reversed.size {
    size = vec3(F64(rng.between(1, 2)), 1.0, height)
    outward = map_corners(shell, corner => corner.times(size) + at(2 * i, i, 0))
    faces.append(if is_reversed[i] { reversed(outward) } else { outward })
  }

  rng.shuffle(edit faces)
  match (is_reversed.has(true), is_reversed.has(false)) {
    (true, true) => expect solids.from_faces(faces) fails :self_intersecting
    (true, false) => expect solids.from_faces(faces) fails :inside_out
    (false, _) => expect solids.from_faces(faces) succeeds
  }
}

test "a sheet with faces on both sides is flat, though rounding has bent it" (seed: Int) {
  var rng = random.new(seed), squares = List<List<solids.Vec3>>()
  (columns, rows, angle) = (rng.between(1, 4), rng.between(1, 4), each(0.0, 6.0) * rng.float())
  for x in 0..columns {
    for y in 0..rows {
      squares.push([at(x, y, 0), at(x + 1, y, 0), at(x + 1, y + 1, 0), at(x, y + 1, 0)])
    }
  }

  sheet = map_corners(numbered(squares), corner => tilted(corner, angle))
  expect solids.from_faces(both_ways(sheet)) fails :no_volume
}

test "sheets are flat though they're folded, apart, or cut up differently on each side" {
  (a, b, c, d) = (at(0, 0, 5), at(1, 0, 5), at(1, 1, 5), at(0, 1, 5))
  square = numbered([[a, b, c, d], [c, b, a], [a, d, c]])
  tray = both_ways(box_faces(at(0, 0, 0), at(1, 1, 1))[..each(0..6)])
  expect solids.from_faces(square + tray) fails :no_volume
}
