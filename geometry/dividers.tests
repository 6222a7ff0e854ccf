import math { tau }
import vectors
import ./grid { Vector }

// The sides of a round prism.
fn tube(sides: Int) -> List<Frozen<Polygon>> {
  List.filled_by(sides, i => {
    corners = [(i, 0.0), (i + 1, 0.0), (i + 1, 1.0), (i, 1.0)].map(((step, z)) => {
      angle = tau * F64(step) / F64(sides)
      grid.snap(vectors.vec3(angle.cos(), angle.sin(), z)) else panic("it's finite")
    })

    Frozen.of(Polygon(corners))
  })
}

test "a convex surface is divided about evenly" {
  faces = tube(each(50, 1000))
  counts = tally(faces, choose(faces).value)
  expect counts.front > faces.size / 3 and counts.back > faces.size / 3
}

test "faces that are all in one plane are divided by that plane" {
  faces = List.filled_by(50, i => {
    Frozen.of(Polygon([Vector(i, 0, 0), Vector(i + 1, 0, 0), Vector(i, 1, 0)]))
  })

  expect tally(faces, choose(faces).value) == Tally {}
}
