// Why each placing is what it's called, and keeps each place on its side of each plane.

part of placing

proof fn scale_has_a_dual(positions: Linear, normals: Linear, factors: Triple, one: Int) {
  (x, y, z) = (factors.x, factors.y, factors.z)

  require x > 0, y > 0, z > 0, positions == Linear.diagonal(factors, one)
  require normals == Linear.diagonal(Triple { x: y * z, y: z * x, z: x * y }.scale(one), x * y * z)

  claim normals.is_dual_of(positions), not positions.reverses()
}

spec fn turning(along: Triple, rest: Int) -> Linear {
  Triple { x, y, z } = along
  level = rest * rest - along.dot(along)
  Linear {
    x: Triple { x: level + 2 * x * x, y: 2 * (x * y - z * rest), z: 2 * (x * z + y * rest) },
    y: Triple { x: 2 * (x * y + z * rest), y: level + 2 * y * y, z: 2 * (y * z - x * rest) },
    z: Triple { x: 2 * (x * z - y * rest), y: 2 * (y * z + x * rest), z: level + 2 * z * z },
    weight: rest * rest + along.dot(along),
  }
}

proof fn quaternion_turns(matrix: Linear, along: Triple, rest: Int, axis: Triple) {
  require matrix == turning(along, rest), matrix.weight > 0
  require along.is_parallel_to(axis), axis != Triple { x: 0, y: 0, z: 0 }
  claim matrix.is_rigid(), not matrix.reverses(), matrix.is_turn_about(axis)

  prove matrix.is_rigid()
  prove matrix.x.cross(matrix.y).dot(matrix.z) == matrix.weight * matrix.weight * matrix.weight
  prove every way: Triple {
    axis.dot(matrix.times(way)) == axis.dot(way) * matrix.weight
      and (if axis.is_parallel_to(way) { matrix.times(way) == way.scale(matrix.weight) })
  } by {
    turn_keeps_its_axis(along, rest, axis, way)
  }
}

proof fn turn_keeps_its_axis(along: Triple, rest: Int, axis: Triple, way: Triple) {
  matrix = turning(along, rest)

  require along.is_parallel_to(axis), axis != Triple { x: 0, y: 0, z: 0 }

  claim axis.dot(matrix.times(way)) == axis.dot(way) * matrix.weight
  claim if axis.is_parallel_to(way) { matrix.times(way) == way.scale(matrix.weight) }

  if axis.is_parallel_to(way) { space.parallels_of_a_line_are_parallel(along, axis, way) }
}

spec fn mirroring(normal: Triple) -> Linear {
  weight = normal.dot(normal)
  Linear {
    x: Triple { x: weight, y: 0, z: 0 }.sub(normal.scale(2 * normal.x)),
    y: Triple { x: 0, y: weight, z: 0 }.sub(normal.scale(2 * normal.y)),
    z: Triple { x: 0, y: 0, z: weight }.sub(normal.scale(2 * normal.z)),
    weight,
  }
}

proof fn normal_mirrors(matrix: Linear, normal: Triple, direction: Triple) {
  require matrix == mirroring(normal), matrix.weight > 0, normal.is_parallel_to(direction)
  claim matrix.is_rigid(), matrix.reverses(), matrix.is_mirror_along(direction)

  prove matrix.is_rigid()
  prove matrix.x.cross(matrix.y).dot(matrix.z) == -matrix.weight * matrix.weight * matrix.weight
  prove every way: Triple {
    direction.dot(matrix.times(way)) == -direction.dot(way) * matrix.weight
      and direction.cross(matrix.times(way)) == direction.cross(way).scale(matrix.weight)
  } by {
    off = normal.cross(direction)

    // The two sides differ by a multiple of `off`, which is 0 for parallel vectors.
    prove direction.cross(matrix.times(way))
      == direction.cross(way).scale(matrix.weight).add(off.scale(2 * normal.dot(way)))
  }
}

spec fn Placing.form_image(self, form: Form) -> Form {
  normal = @normals.value().times(form.normal)
  height = form.normal.dot(@from.value()) + form.offset
  Form { normal, offset: height * @normals.weight.value() - normal.dot(@to.value()) }
}

proof fn sides_are_kept(placing: Placing, form: Form, image: Form, divisor: Int) {
  require divisor > 0
  require placing.form_image(form)
    == Form { normal: image.normal.scale(divisor), offset: image.offset * divisor }
  claim placing.carries(form, image)

  prove every start: Place {
    every end: Place {
      if placing.takes(start, end) {
        space.sign_of(image.height(end)) == space.sign_of(form.height(start))
      }
    }
  } by {
    exact = placing.image(start)
    height_is_kept(placing, form, start)
    prove placing.form_image(form).height(exact) == image.height(exact) * divisor
    space.same_places_have_one_side(end, exact, image)
  }
}

proof fn height_is_kept(placing: Placing, form: Form, place: Place) {
  (height, after) = (form.height(place), placing.form_image(form).height(placing.image(place)))
  claim space.sign_of(after) == space.sign_of(height)

  (normals, positions) = (placing.normals.value(), placing.positions.value())
  way = place.scaled.sub(placing.from.value().scale(place.weight))
  weights = normals.weight * positions.weight

  // The two matrices cancel, and leave only their weights.
  prove normals.times(form.normal).dot(positions.times(way)) == form.normal.dot(way) * weights
  prove after == height * weights
}

pub proof fn move_takes_a_place(placing: Placing, offset: Triple, place: Place) {
  require placing.is_move_by(offset), place.weight > 0
  claim placing.takes(place, place.moved(offset))
}

pub proof fn move_keeps_a_side(
  placing: Placing,
  offset: Triple,
  form: Form,
  start: Place,
  end: Place,
) {
  require placing.is_move_by(offset), placing.takes(start, end)
  claim space.sign_of(form.moved(offset).height(end)) == space.sign_of(form.height(start))

  space.same_places_have_one_side(end, start.moved(offset), form.moved(offset))
}
