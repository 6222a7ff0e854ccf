test "lengths that add up on paper meet on the grid" {
  expect snap(vec3(0.1 + 0.2, 100.1 - 100.0, -0.7 - 0.1)) == snap(vec3(0.3, 0.1, -0.8))
  expect snap(vec3(1.5, -2e-9, 4e-10)) == Vector(1_500_000_000, -2, 0)
}

test "only finite positions are on the grid" {
  expect snap(vec3(0.0, each(F64.nan(), F64.infinity(), -F64.infinity()), 0.0)) is none
}

test "a position moves by less than a step, however large it is" (x: F64) {
  point = snap(vec3(x, F64.max_value(), 0.3)) else return
  position = point.over(Integer.from_int(steps_per_unit))
  expect position.x.is_near(x, 1e-9) and position.y == F64.max_value() and position.z == 0.3
}

test "an outline's area points to the side that sees it counterclockwise" {
  corners = [Vector(1, 1, 5), Vector(4, 1, 5), Vector(4, 3, 5), Vector(1, 3, 5)]
  expect doubled_area(corners) == Vector(0, 0, 12)
  expect doubled_area(corners.reversed()) == Vector(0, 0, -12)
}

test "the dominant axis ignores signs" {
  expect Vector(1, -7, 3).dominant_axis() == 1 and Vector(1, -7, 3).reach() == Integer.from_int(7)
}

test "a length is rounded down, along an axis or not" {
  (vector, length) = each((Vector(0, -7, 0), 7), (Vector(3, 0, -4), 5), (Vector(1, 1, 1), 1))
  expect vector.length() == Integer.from_int(length)
}
