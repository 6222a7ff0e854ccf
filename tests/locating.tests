import solids { Solid }
import vectors { vec3 }

fn block() -> Solid<Int> { solids.box(vec3(0.0, 0.0, 0.0), vec3(0.3, 1.0, 1.0), 1) }

test "a point is inside, on the boundary or outside" {
  points = [vec3(0.1, 0.5, 0.5), vec3(0.1 + 0.2, 0.5, 0.5), vec3(0.300000001, 0.5, 0.5)]
  expect block().locate_all(points) == [:inside, :boundary, :outside]
  expect points.map(point => block().contains(point)) == [true, true, false]
}

test "faces, edges and corners are on the boundary" {
  expect block().locate(vec3(each(0.0, 0.3), each(0.0, 0.5, 1.0), each(0.0, 0.5, 1.0))) == :boundary
}

test "a point in a face's plane but beyond the face is outside" {
  expect block().locate(vec3(0.3, each(-1.0, 2.0), each(0.0, 0.5))) == :outside
}

test "a point that isn't finite is in no solid" {
  expect not block().contains(vec3(each(F64.nan(), F64.infinity()), 0.5, 0.5))
}

test "the empty solid contains nothing" {
  expect Solid<Int>.empty().locate(vec3(each(0.0, 1.0), 0.0, 0.0)) == :outside
}
