fn outline(corners: [(Int, Int)]) -> List<Vector> { corners.map(((x, y)) => Vector(x, y, 0)) }

test "only an outline that's convex and counterclockwise passes the check" {
  up = Vector(0, 0, 1)
  pentagon = outline([(0, 3), (-3, 1), (-2, -3), (2, -3), (3, 1)])
  start = each(0..5)
  expect is_convex_outline(pentagon[start..] + pentagon[..start], up)

  star = [0, 2, 4, 1, 3].map(i => pentagon[i])
  dented = outline([(0, 0), (4, 0), (4, 4), (2, 3), (0, 4)])
  in_line = outline([(0, 0), (2, 0), (4, 0), (4, 4), (0, 4)])
  for corners in [pentagon.reversed(), star, dented, in_line, outline([(0, 0); 5])] {
    expect not is_convex_outline(corners[start..] + corners[..start], up)
  }
}
