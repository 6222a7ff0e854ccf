// The reasons for refusing closed faces, some or all of which look the wrong way.

import solids { Face }
import vectors { vec3 }
import ./shapes { at, box_faces, numbered, reversed }

test "one reversed box of two is said to face the wrong way, whichever is larger" {
  right = box_faces(at(1, 0, 0), at(2, 1, 1))
  left = box_faces(vec3(-1.0 - each(0.5, 1.0, 2.0), 0.0, 0.0), at(-1, 1, 1))
  expect solids.from_faces(right + reversed(left)) fails :self_intersecting
  expect solids.from_faces(reversed(right + left)) fails :inside_out
}

test "a hollow box is said to look inward if all of its faces are reversed" {
  hollow = box_faces(at(0, 0, 0), at(3, 3, 3)) + reversed(box_faces(at(1, 1, 1), at(2, 2, 2)))
  expect solids.from_faces(hollow).volume() == 26.0
  expect solids.from_faces(reversed(hollow)) fails :inside_out
}

fn both_ways(faces: [Face<Int>]) -> List<Face<Int>> { faces + reversed(faces) }

test "a square that's given each way round is flat, and a cube isn't" {
  square = numbered([[at(0, 0, 0), at(1, 0, 0), at(1, 1, 0), at(0, 1, 0)]])
  expect solids.from_faces(both_ways(square)) fails :no_volume
  expect solids.from_faces(both_ways(box_faces(at(0, 0, 0), at(1, 1, 1)))) fails :self_intersecting
}
