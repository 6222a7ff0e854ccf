import random
import vectors { vec3 }

test "a point is in front of a plane, on it or behind it" {
  plane = Plane.through(Vector(1, 1, 1), Vector(1, 2, 3))
  expect plane.side(Point.on_grid(Vector(2, 1, 1))) == :front
  expect plane.side(Point.on_grid(Vector(3, 0, 1))) == :on
  expect plane.side(Point.on_grid(Vector(1, 1, 0))) == :back
  expect plane.flipped().side(Point.on_grid(Vector(1, 1, 0))) == :front
  expect plane.faces_same_way(plane) and not plane.faces_same_way(plane.flipped())
}

test "planes can meet between the points of the grid" {
  origin = Vector(0, 0, 0)
  slope = Plane.through(Vector(0, steps_per_unit, 0), Vector(3, 1, 0))
  point = Point.meeting(slope, Plane.across(1, origin), Plane.across(2, origin))
  expect point.near() == vec3(1.0 / 3.0, 0.0, 0.0)
}

fn random_vector(edit rng: random.Rng, bits: Size) -> Vector {
  Vector(0, 0, 0).map(_ => Integer.from_int(rng.between(-(1 << 60), 1 << 60)).shl(bits).shr(60))
}

// The largest size is beyond the range of a float.
test "rough copies never change the side of a point that's on a plane or next to it" (seed: Int) {
  var rng = random.new(seed)
  for bits in [20, 50, 55, 60, 200, 1100] {
    planes = List.filled_by(3, _ => {
      Plane.through(random_vector(edit rng, bits), random_vector(edit rng, 60))
    })

    point = Point.meeting(planes[0], planes[1], planes[2])
    for plane in planes {
      expect plane.side(point) == :on
      step = Vector.unit(plane.exact.normal.dominant_axis())
      for nudge in [step, step.neg(), step.scale(point.exact.weight)] {
        moved =
          Point(Fraction { scaled: point.exact.scaled.add(nudge), weight: point.exact.weight })
        expect plane.side(moved)
          == if plane.exact.normal.dot(nudge).sign() > 0 { :front } else { :back }
      }
    }
  }
}

test "a plane across an axis tells apart points that round to the same float" {
  x = each(steps_per_unit, 999_999_999_999_999, 1 << 62)
  plane = Plane.across(0, Vector(x, 0, 0))
  expect [x - 1, x, x + 1].map(at => plane.side(Point.on_grid(Vector(at, 5, 7))))
    == [:back, :on, :front]

  // This point's y and z are whole, but its x is a tiny part of a step past the plane.
  slope = Plane.through(Vector(x, 1, 0), Vector(1 << 60, 1, 0))
  point = Point.meeting(slope, Plane.across(1, Vector(0, 0, 0)), Plane.across(2, Vector(0, 0, 0)))
  expect plane.side(point) == :front and plane.flipped().side(point) == :back
}
