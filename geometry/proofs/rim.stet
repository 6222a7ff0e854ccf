// Why a few tests on each corner show that a whole outline is convex.

part of rim

// Whether each corner passes the tests in `is_convex_outline`, up to some position.
spec fn turns_left_up_to(corners: [Triple], axis: Triple, end: Int) -> Bool {
  require end <= corners.size

  every i in 2..end {
    space.turn(axis, corners[0], corners[1], corners[i]) > 0
      and space.turn(axis, corners[0], corners[i - 1], corners[i]) > 0
      and space.turn(axis, corners[i - 2], corners[i - 1], corners[i]) > 0
  }
}

// How the turns between four directions from one pivot are tied together.
proof fn turns_are_tied(axis: Triple, pivot: Triple, w: Triple, a: Triple, b: Triple, c: Triple) {
  claim space.turn(axis, pivot, a, c) * space.turn(axis, pivot, w, b)
    == space.turn(axis, pivot, a, b) * space.turn(axis, pivot, w, c)
      + space.turn(axis, pivot, b, c) * space.turn(axis, pivot, w, a)
}

proof fn order_decides_turn(axis: Triple, a: Triple, b: Triple, c: Triple) {
  claim space.turn(axis, b, c, a) == space.turn(axis, a, b, c)
  claim space.turn(axis, c, a, b) == space.turn(axis, a, b, c)
  claim space.turn(axis, b, a, c) == -space.turn(axis, a, b, c)
  claim space.turn(axis, c, b, a) == -space.turn(axis, a, b, c)
}

// As seen from the first corner, the others are in order.
proof fn fans_out(corners: [Triple], axis: Triple, i: Int, j: Int) {
  require turns_left_up_to(corners, axis, corners.size), 0 < i < j < corners.size
  decreases j
  claim space.turn(axis, corners[0], corners[i], corners[j]) > 0

  if i > 1 and j > i + 1 {
    fans_out(corners, axis, i, j - 1)
    turns_are_tied(axis, corners[0], corners[1], corners[i], corners[j - 1], corners[j])
  }
}

proof fn any_three_turn_left(corners: [Triple], axis: Triple, i: Int, j: Int, k: Int) {
  require turns_left_up_to(corners, axis, corners.size), 0 <= i < j < k < corners.size
  decreases k - i
  claim space.turn(axis, corners[i], corners[j], corners[k]) > 0

  if i == 0 {
    fans_out(corners, axis, j, k)
    return
  }

  if k - i == 2 { return }
  (first, a, b, c) = (corners[0], corners[i], corners[j], corners[k])

  // The first corner is the landmark that tells, from b, the earlier corners from the later ones.
  fans_out(corners, axis, i, j)
  fans_out(corners, axis, j, k)  // The later corners need that as much as the earlier ones.
  if j - i > 1 {
    any_three_turn_left(corners, axis, i, j - 1, j)
    any_three_turn_left(corners, axis, j - 1, j, k)
    skips_earlier_corner(axis, first, a, corners[j - 1], b, c)
  } else {
    any_three_turn_left(corners, axis, i, j, j + 1)
    any_three_turn_left(corners, axis, j, j + 1, k)
    skips_later_corner(axis, first, a, b, corners[j + 1], c)
  }
}

proof fn skips_earlier_corner(
  axis: Triple,
  first: Triple,
  a: Triple,
  skipped: Triple,
  b: Triple,
  c: Triple,
) {
  require space.turn(axis, first, a, b) > 0,
    space.turn(axis, first, b, c) > 0,
    space.turn(axis, first, skipped, b) > 0
  require space.turn(axis, a, skipped, b) > 0, space.turn(axis, skipped, b, c) > 0
  claim space.turn(axis, a, b, c) > 0

  order_decides_turn(axis, first, a, b)
  order_decides_turn(axis, first, b, c)
  order_decides_turn(axis, first, skipped, b)
  order_decides_turn(axis, a, skipped, b)
  order_decides_turn(axis, skipped, b, c)
  order_decides_turn(axis, a, b, c)
  turns_are_tied(axis, b, first, c, a, skipped)
}

proof fn skips_later_corner(
  axis: Triple,
  first: Triple,
  a: Triple,
  b: Triple,
  skipped: Triple,
  c: Triple,
) {
  require space.turn(axis, first, a, b) > 0,
    space.turn(axis, first, b, c) > 0,
    space.turn(axis, first, b, skipped) > 0
  require space.turn(axis, a, b, skipped) > 0, space.turn(axis, b, skipped, c) > 0
  claim space.turn(axis, a, b, c) > 0

  order_decides_turn(axis, first, a, b)
  order_decides_turn(axis, first, b, c)
  order_decides_turn(axis, first, b, skipped)
  order_decides_turn(axis, a, b, skipped)
  order_decides_turn(axis, a, b, c)
  turns_are_tied(axis, b, first, skipped, c, a)
}

proof fn outline_is_convex(corners: [Triple], axis: Triple) {
  require turns_left_up_to(corners, axis, corners.size)
  claim space.is_convex(corners, axis)

  prove every k in 0..corners.size {
    every j in 0..k {
      every i in 0..j { space.turn(axis, corners[i], corners[j], corners[k]) > 0 }
    }
  } by {
    any_three_turn_left(corners, axis, i, j, k)
  }
}

proof fn parallels_are_square_alike(normal: Triple, axis: Triple) {
  require normal.cross(axis) == Triple { x: 0, y: 0, z: 0 }, normal.dot(normal) > 0
  claim every spoke: Triple {
    if normal.dot(spoke) == 0 { axis.dot(spoke) == 0 }
  } by {
    prove normal.dot(normal) * axis.dot(spoke)
      == normal.dot(axis) * normal.dot(spoke) + normal.cross(axis).dot(normal.cross(spoke))
  }
}

proof fn moving_keeps_outline(spokes: [Triple], corners: [Triple], hub: Triple, axis: Triple) {
  require corners.size == spokes.size, every i, corner in corners { corner == hub.add(spokes[i]) }
  require space.is_convex(spokes, axis), every spoke in spokes { axis.dot(spoke) == 0 }
  claim space.is_convex(corners, axis),
    every corner in corners { axis.dot(corner) == axis.dot(hub) }

  prove every a: Triple {
    every b: Triple {
      every c: Triple {
        space.turn(axis, hub.add(a), hub.add(b), hub.add(c)) == space.turn(axis, a, b, c)
      }
    }
  }
}
