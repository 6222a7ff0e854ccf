fn at(x: Int, y: Int) -> Vector { Vector(x * grid.steps_per_unit, y * grid.steps_per_unit, 0) }

fn square() -> Polygon { Polygon([at(0, 0), at(4, 0), at(4, 4), at(0, 4)]) }

fn Polygon.outline(self) -> List<(F64, F64)> {
  @corners.map(corner => (corner.point.near().x, corner.point.near().y))
}

// Whether each edge's plane holds both of its ends, and no other corner.
fn Polygon.is_sound(self) -> Bool {
  count = @corners.size
  for i, corner in @corners {
    if @plane.side(corner.point) != :on { return false }
    for j, other in @corners {
      if (corner.edge.side(other.point) == :on) != (j == i or j == (i + 1) % count) { return false }
    }
  }

  count >= 3
}

test "a polygon that touches a plane doesn't lie across it" {
  expect square().lie(Plane.across(0, at(0, 0))) == :front
  expect square().lie(Plane.through(at(4, 4), Vector(1, 1, 0))) == :back
  expect square().lie(Plane.across(0, at(1, 0))) == :across
  expect square().lie(Plane.across(2, at(0, 0))) == :coplanar
}

test "a cut can pass through a corner and an edge" {
  (front, back) = square().split(Frozen.of(Plane.through(at(0, 0), Vector(1, -2, 7))))
  expect front.outline() == [(0.0, 0.0), (4.0, 0.0), (4.0, 2.0)]
  expect back.outline() == [(0.0, 0.0), (4.0, 2.0), (4.0, 4.0), (0.0, 4.0)]
}

test "a flipped polygon runs the other way" {
  flipped = square().flipped()
  expect flipped.outline() == [(0.0, 0.0), (0.0, 4.0), (4.0, 4.0), (4.0, 0.0)]
  expect flipped.plane.exact.normal == square().plane.exact.normal.neg() and flipped.is_sound()
}

type Small = Int where -4 <= it <= 4
data Cut { x: Small, y: Small, normal_x: Small, normal_y: Small, flips: Bool }

test "parts stay sound and on their own side, however often they're cut" (cuts: List<Cut>) {
  var parts: List<Polygon> = [square()]
  for cut in cuts {
    cutter = Frozen.of(Plane.through(at(cut.x, cut.y), Vector(cut.normal_x, cut.normal_y, 1)))
    parts = parts.flat_map(part => {
      if part.lie(cutter.value) != :across { return [part] }
      (front, back) = part.split(cutter)
      expect front.lie(cutter.value) == :front and back.lie(cutter.value) == :back
      [front, if cut.flips { back.flipped() } else { back }]
    })
  }

  expect parts.all(part => part.is_sound())
}

test "polygons overlap only if they share some area" {
  expect square().overlaps(square().flipped())
  expect square().overlaps(Polygon([at(1, 1), at(2, 1), at(1, 2)]))
  expect not square().overlaps(Polygon([at(4, 0), at(6, 0), at(4, 9)]))
  expect not square().overlaps(Polygon([at(3, 5), at(5, 3), at(5, 5)]))
}
