// Facts about places and planes.

part of space

pub proof fn cramer_solves(a: Form, b: Form, c: Form, place: Place) {
  along = a.normal.cross(b.normal)
  moment = a.normal.scale(b.offset).sub(b.normal.scale(a.offset))

  require place.scaled == moment.cross(c.normal).sub(along.scale(c.offset))
  require place.weight == along.dot(c.normal)

  claim a.height(place) == 0, b.height(place) == 0, c.height(place) == 0
  opposite = Place { scaled: place.scaled.neg(), weight: -place.weight }
  claim a.height(opposite) == 0, b.height(opposite) == 0, c.height(opposite) == 0
}

// The plane that's made from three places holds them all.
pub proof fn plane_holds_its_places(a: Triple, b: Triple, c: Triple, weight: Int) {
  plane = Form.through(Place { scaled: a, weight }, b.sub(a).cross(c.sub(a)))
  claim plane.height(Place { scaled: a, weight }) == 0
  claim plane.height(Place { scaled: b, weight }) == 0
  claim plane.height(Place { scaled: c, weight }) == 0
}

// The place that's reached by weighing two others.
spec fn mix(a: Place, a_share: Int, b: Place, b_share: Int) -> Place {
  claim every form: Form {
    form.height(result) == form.height(a) * a_share + form.height(b) * b_share
  }

  Place {
    scaled: a.scaled.scale(a_share).add(b.scaled.scale(b_share)),
    weight: a.weight * a_share + b.weight * b_share,
  }
}

// Any four planes' heights at one place are tied together by their normals.
proof fn heights_are_tied(a: Form, b: Form, c: Form, d: Form, place: Place) {
  require place.weight == 0, a.height(place) == 0, b.height(place) == 0, c.height(place) == 0
  require a.normal.cross(b.normal).dot(c.normal) != 0
  claim d.height(place) == 0

  (p, q, r, s, v) = (a.normal, b.normal, c.normal, d.normal, place.scaled)
  prove p.dot(v) == 0 and q.dot(v) == 0 and r.dot(v) == 0
  prove p.cross(q).dot(r) * s.dot(v)
    == s.cross(q).dot(r) * p.dot(v) + p.cross(s).dot(r) * q.dot(v) + p.cross(q).dot(s) * r.dot(v)
}

// Where a cutter crosses an edge, it meets the edge's two planes between the edge's ends.
pub proof fn crossing_is_between(
  crossing: Place,
  start: Place,
  end: Place,
  plane: Form,
  edge: Form,
  cutter: Form,
) {
  require crossing.is_meeting_of(plane, edge, cutter), start.weight > 0, end.weight > 0
  require plane.height(start) == 0, plane.height(end) == 0
  require edge.height(start) == 0, edge.height(end) == 0
  require cutter.height(start) > 0 > cutter.height(end)
    or cutter.height(start) < 0 < cutter.height(end)
  claim crossing.is_between(start, end)

  (start_share, end_share) = (cutter.height(end).abs(), cutter.height(start).abs())
  mixed = mix(start, start_share, end, end_share)
  prove every form: Form {
    sign_of(form.height(crossing)) == sign_of(form.height(mixed))
  } by {
    meeting_is_unique(crossing, mixed, plane, edge, cutter, form)
  }
}

proof fn meeting_is_unique(meeting: Place, other: Place, a: Form, b: Form, c: Form, form: Form) {
  require meeting.is_meeting_of(a, b, c), other.weight > 0
  require a.height(other) == 0, b.height(other) == 0, c.height(other) == 0
  claim sign_of(form.height(meeting)) == sign_of(form.height(other))

  heights_are_tied(a, b, c, form, mix(meeting, other.weight, other, -meeting.weight))
}

proof fn sign_is_kept(number: Int, factor: Int) {
  require factor > 0
  claim sign_of(number * factor) == sign_of(number)
}

// The plane through a spot and a place that stands upright on the spot's own.
spec fn Spot.sight_line(self, place: Place) -> Form {
  claim result.height(place) == 0
  claim every other: Place {
    result.height(other) == @form.normal.dot(@toward(place).cross(@toward(other)))
  }

  Form.through(@place, @form.normal.cross(@toward(place)))
}

proof fn sight_lines_are_opposite(spot: Spot, start: Place, end: Place) {
  claim spot.is_left_of(start, end) == (spot.sight_line(start).height(end) > 0)
  claim spot.is_left_of(start, end) == (spot.sight_line(end).reversed().height(start) > 0)
}

pub proof fn standing_still_is_no_turn(spot: Spot, place: Place) {
  claim not spot.is_left_of(place, place)
}

pub proof fn turn_is_reversed(spot: Spot, start: Place, end: Place) {
  claim spot.reversed().is_left_of(end, start) == spot.is_left_of(start, end)
}

// Both parts of an edge run the way that it does.
pub proof fn parts_turn_alike(spot: Spot, start: Place, middle: Place, end: Place) {
  require middle.is_between(start, end), spot.is_left_of(start, end)
  claim spot.is_left_of(start, middle), spot.is_left_of(middle, end)

  sight_lines_are_opposite(spot, start, end)
  sight_lines_are_opposite(spot, middle, end)
}

// Whether a place is in a spot's plane, and doesn't reach the side of a wall that the spot is on.
pub spec fn Spot.is_parted_from(self, place: Place, wall: Form) -> Bool {
  place.weight > 0 and @form.height(place) == 0 and wall.height(place) <= 0 < wall.height(@place)
}

// What's behind a wall takes up less than half of the view, so turns there can't go right around.
pub proof fn turns_add_up(spot: Spot, wall: Form, a: Place, b: Place, c: Place) {
  require spot.is_parted_from(a, wall), spot.is_parted_from(b, wall), spot.is_parted_from(c, wall)
  require spot.is_left_of(a, b), spot.is_left_of(b, c)
  claim spot.is_left_of(a, c)

  // Each of the three ways leads from the spot toward the wall.
  prove every place in [a, b, c] {
    spot.form.normal.dot(spot.toward(place)) == 0 and wall.normal.dot(spot.toward(place)) < 0
  } by {
    way_leads_behind(spot, wall, place)
  }

  angles_add_up(spot.form.normal, wall.normal, spot.toward(a), spot.toward(b), spot.toward(c))
}

proof fn way_leads_behind(spot: Spot, wall: Form, place: Place) {
  require spot.is_parted_from(place, wall)
  claim spot.form.normal.dot(spot.toward(place)) == 0, wall.normal.dot(spot.toward(place)) < 0

  prove every form: Form {
    form.normal.dot(spot.toward(place))
      == form.height(place) * spot.place.weight - form.height(spot.place) * place.weight
  }
}

proof fn angles_add_up(normal: Triple, wall: Triple, a: Triple, b: Triple, c: Triple) {
  require normal.dot(a) == 0, normal.dot(b) == 0, normal.dot(c) == 0
  require wall.dot(a) < 0, wall.dot(b) < 0, wall.dot(c) < 0
  require normal.dot(a.cross(b)) > 0, normal.dot(b.cross(c)) > 0
  claim normal.dot(a.cross(c)) > 0

  prove normal.dot(a.cross(c)) * wall.dot(b)
      - normal.dot(a.cross(b)) * wall.dot(c)
      - normal.dot(b.cross(c)) * wall.dot(a)
    == wall.dot(a.cross(c)) * normal.dot(b)
      - wall.dot(a.cross(b)) * normal.dot(c)
      - wall.dot(b.cross(c)) * normal.dot(a)

  sign_is_kept(normal.dot(a.cross(c)), -wall.dot(b))
}

// Two forms of one plane have normals that point along the same line.
pub proof fn like_forms_lean_alike(a: Form, b: Form) {
  require a.is_like(b)
  claim sign_of(a.normal.x) == sign_of(b.normal.x)
  claim sign_of(a.normal.y) == sign_of(b.normal.y)
  claim sign_of(a.normal.z) == sign_of(b.normal.z)

  unfold a.is_like(b)
  x = Place { scaled: Triple { x: 1, y: 0, z: 0 }, weight: 0 }
  y = Place { scaled: Triple { x: 0, y: 1, z: 0 }, weight: 0 }
  z = Place { scaled: Triple { x: 0, y: 0, z: 1 }, weight: 0 }
  prove a.height(x) == a.normal.x and b.height(x) == b.normal.x
  prove a.height(y) == a.normal.y and b.height(y) == b.normal.y
  prove a.height(z) == a.normal.z and b.height(z) == b.normal.z
}

pub proof fn level_places_make_a_level_plane(
  a: Triple,
  b: Triple,
  c: Triple,
  weight: Int,
  center: Triple,
  axis: Triple,
) {
  level = axis.dot(center.scale(weight))

  require axis.dot(a) == level, axis.dot(b) == level, axis.dot(c) == level
  require turn(axis, a, b, c) > 0, weight > 0

  normal = b.sub(a).cross(c.sub(a))
  made = Form.through(Place { scaled: a, weight }, normal)
  wanted = Form.through(Place { scaled: center, weight: 1 }, axis)
  claim made.is_like(wanted)

  prove every place: Place { sign_of(made.height(place)) == sign_of(wanted.height(place)) } by {
    way = place.scaled.scale(weight).sub(a.scale(place.weight))
    prove made.height(place) == normal.dot(way)
    prove axis.dot(way) == wanted.height(place) * weight + (level - axis.dot(a)) * place.weight
    level_edges_cross_along_axis(b.sub(a), c.sub(a), axis, way)
  }
}

proof fn level_edges_cross_along_axis(a: Triple, b: Triple, axis: Triple, way: Triple) {
  require axis.dot(a) == 0, axis.dot(b) == 0, axis.dot(a.cross(b)) > 0
  claim sign_of(a.cross(b).dot(way)) == sign_of(axis.dot(way))

  prove a.cross(b).dot(way) * axis.dot(axis)
    == axis.dot(way) * axis.dot(a.cross(b))
      + axis.dot(a) * axis.dot(b.cross(way))
      + axis.dot(b) * axis.dot(way.cross(a))

  sign_is_kept(a.cross(b).dot(way), axis.dot(axis))
}

// From the other side, an outline runs the other way.
pub proof fn reversed_outline_is_level(
  corners: [Triple],
  reversed: [Triple],
  hub: Triple,
  axis: Triple,
) {
  count = corners.size

  require is_level_outline(corners, hub, axis)
  require reversed.size == count, every i, corner in reversed { corner == corners[count - 1 - i] }

  claim is_level_outline(reversed, hub, axis.neg())

  prove every k in 0..count {
    every j in 0..k {
      every i in 0..j { turn(axis.neg(), reversed[i], reversed[j], reversed[k]) > 0 }
    }
  } by {
    (a, b, c) = (corners[count - 1 - k], corners[count - 1 - j], corners[count - 1 - i])
    prove turn(axis.neg(), c, b, a) == turn(axis, a, b, c)
  }
}

pub proof fn triangle_turns_around_its_center(spot: Spot, a: Triple, b: Triple, c: Triple) {
  normal = b.sub(a).cross(c.sub(a))

  require spot.place == Place { scaled: a.add(b).add(c), weight: 3 }, spot.form.normal == normal

  (p, q, r) =
    (Place { scaled: a, weight: 1 }, Place { scaled: b, weight: 1 }, Place { scaled: c, weight: 1 })
  claim spot.is_left_of(p, q), spot.is_left_of(q, r), spot.is_left_of(r, p)

  // Each edge makes a third of the triangle with the center.
  prove spot.toward(p).cross(spot.toward(q)) == normal.scale(3)
  prove spot.toward(q).cross(spot.toward(r)) == normal.scale(3)
  prove spot.toward(r).cross(spot.toward(p)) == normal.scale(3)
}

pub proof fn same_places_have_one_side(a: Place, b: Place, form: Form) {
  require a.is_same_as(b)
  claim sign_of(form.height(a)) == sign_of(form.height(b))

  prove form.height(a) * b.weight == form.height(b) * a.weight
}

pub proof fn reducing_keeps_a_place(reduced: Place, place: Place, divisor: Int) {
  require divisor > 0, reduced.weight > 0
  require place == Place { scaled: reduced.scaled.scale(divisor), weight: reduced.weight * divisor }
  claim reduced.is_same_as(place)
}

pub proof fn parallels_of_a_line_are_parallel(a: Triple, line: Triple, b: Triple) {
  require a.is_parallel_to(line), line.is_parallel_to(b), line != Triple { x: 0, y: 0, z: 0 }
  claim a.is_parallel_to(b)

  prove a.cross(b).scale(line.dot(line))
    == line.cross(b).scale(a.dot(line)).add(line.cross(a.cross(line)).cross(b))
  prove line.dot(line) > 0
}

pub proof fn moves_add_up(first: Triple, second: Triple) {
  claim every place: Place {
    place.moved(first).moved(second) == place.moved(first.add(second))
  }

  claim every form: Form {
    form.moved(first).moved(second) == form.moved(first.add(second))
  }
}
