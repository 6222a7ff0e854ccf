// Why a rough height has the sign of the exact one.

part of rough

proof fn product_is_near(a: Int, a_over: Int, a_under: Int, b: Int, b_over: Int, b_under: Int) {
  require a_under > 0, -full_tilt <= a <= full_tilt, is_near(a, 1, a_over, a_under)
  require b_under > 0, -(1 << 62) <= b <= 1 << 62, is_near(b, 1, b_over, b_under)
  claim is_near(a * b, 1 << 63, a_over * b_over, a_under * b_under)

  (a_off, b_off) = (a_over - a * a_under, b_over - b * b_under)
  product_is_within(a_off, a_under, b_off, b_under)
  product_is_within(a_off, a_under, b * b_under, (1 << 62) * b_under)
  product_is_within(a * a_under, full_tilt * a_under, b_off, b_under)
}

proof fn product_is_within(a: Int, a_limit: Int, b: Int, b_limit: Int) {
  require -a_limit <= a <= a_limit, -b_limit <= b <= b_limit
  claim -a_limit * b_limit <= a * b <= a_limit * b_limit
}

proof fn scaled_is_near(guess: Int, error: Int, over: Int, under: Int, factor: Int) {
  require is_near(guess, error, over, under), factor > 0
  claim is_near(guess, error, over * factor, under * factor)
}

proof fn halved_is_near(half: Int, guess: Int, times: Int, error: Int, over: Int, under: Int) {
  require is_halved(half, guess, times), is_near(guess, error, over, under), error >= 0, under > 0
  claim is_near(half, error + 1, over, under * big.power(2, times))
}

spec fn rough_dot(plane: RoughPlane, point: RoughPoint) -> Int {
  plane.normal[0] * point.parts[0]
    + plane.normal[1] * point.parts[1]
    + plane.normal[2] * point.parts[2]
}

// A rough height counts in units of this over `full_tilt * fine_steps`.
spec fn unit(plane: RoughPlane, point: RoughPoint, shift: Int) -> Int {
  plane.reach.value() * point.place.weight * big.power(2, shift)
}

proof fn term_is_near(plane: RoughPlane, point: RoughPoint, axis: Int) {
  require 0 <= axis < 3
  claim is_near(
    plane.normal[axis] * point.parts[axis],
    1 << 63,
    plane.form.normal.component(axis) * point.place.scaled.component(axis) * full_tilt * fine_steps,
    unit(plane, point, point.shift),
  )

  product_is_near(
    plane.normal[axis],
    plane.form.normal.component(axis) * full_tilt,
    plane.reach.value(),
    point.parts[axis],
    point.place.scaled.component(axis) * fine_steps,
    point.place.weight * big.power(2, point.shift),
  )
}

proof fn height_is_near(plane: RoughPlane, point: RoughPoint, along: Int, offset: Int) {
  shift = max(plane.shift, point.shift)

  require is_halved(along, rough_dot(plane, point), shift - point.shift)
  require is_halved(offset, plane.offset, shift - plane.shift)

  claim if along + offset > max_error { plane.form.height(point.place) > 0 }
  claim if along + offset < -max_error { plane.form.height(point.place) < 0 }

  exact_dot = plane.form.normal.dot(point.place.scaled) * full_tilt * fine_steps
  prove is_near(rough_dot(plane, point), 3 << 63, exact_dot, unit(plane, point, point.shift)) by {
    term_is_near(plane, point, 0)
    term_is_near(plane, point, 1)
    term_is_near(plane, point, 2)
  }

  exact_offset = plane.form.offset * full_tilt * fine_steps * point.place.weight
  prove is_near(plane.offset, 1, exact_offset, unit(plane, point, plane.shift)) by {
    under = plane.reach.value() * big.power(2, plane.shift)
    over = plane.form.offset * full_tilt * fine_steps
    scaled_is_near(plane.offset, 1, over, under, point.place.weight)
  }

  units_multiply(plane, point, point.shift, shift - point.shift)
  units_multiply(plane, point, plane.shift, shift - plane.shift)
  halved_is_near(
    along,
    rough_dot(plane, point),
    shift - point.shift,
    3 << 63,
    exact_dot,
    unit(plane, point, point.shift),
  )
  halved_is_near(
    offset,
    plane.offset,
    shift - plane.shift,
    1,
    exact_offset,
    unit(plane, point, plane.shift),
  )
  signs_agree(along, exact_dot, offset, exact_offset, unit(plane, point, shift))
}

proof fn units_multiply(plane: RoughPlane, point: RoughPoint, shift: Int, more: Int) {
  require shift >= 0, more >= 0
  claim unit(plane, point, shift) > 0, unit(plane, point, shift + more) > 0
  claim unit(plane, point, shift + more) == unit(plane, point, shift) * big.power(2, more)

  big.exponents_add(2, shift, more)
}

proof fn signs_agree(a: Int, a_over: Int, b: Int, b_over: Int, under: Int) {
  require under > 0, is_near(a, (3 << 63) + 1, a_over, under), is_near(b, 2, b_over, under)
  claim if a + b > max_error { a_over + b_over > 0 }
  claim if a + b < -max_error { a_over + b_over < 0 }
}

proof fn height_is_exact(plane: RoughPlane, point: RoughPoint, axis: Int) {
  require 0 <= axis < 3, plane.exact_axis == axis, point.is_exact[axis], plane.shift == point.shift
  require rough_dot(plane, point) + plane.offset == 0
  claim plane.form.height(point.place) == 0

  (reach, weight, factor) = (plane.reach.value(), point.place.weight, big.power(2, plane.shift))
  (tilt, coordinate) = (plane.form.normal.component(axis), point.place.scaled.component(axis))
  prove every other in 0..3 {
    other == axis or (plane.normal[other] == 0 and plane.form.normal.component(other) == 0)
  }

  prove plane.form.height(point.place) == tilt * coordinate + plane.form.offset * weight

  prove plane.normal[axis] * point.parts[axis] + plane.offset == 0
  prove tilt * full_tilt == plane.normal[axis] * reach
  prove coordinate * fine_steps == point.parts[axis] * weight * factor
}
