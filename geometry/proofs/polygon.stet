// Why a cut loses nothing of a polygon, and adds nothing to it.
//
// No step needs the polygon to be convex. It's enough that it runs around the spot in question.

part of polygon

spec fn Polygon.has_sides(self, cutter: Plane, sides: [Side]) -> Bool {
  sides.size == @corners.size
    and every i in 0..sides.size { sides[i] == side_at(cutter.form().height(@place(i))) }
}

// Whether an edge has a cut just if it crosses the wall, and the cut is where it does.
spec fn Polygon.is_cut_at(self, i: Int, wall: Form, cut: Point?) -> Bool {
  require 0 <= i < @corners.size

  (start, end) = (@place(i), @place(after(i, @corners.size)))
  crosses = wall.height(start) > 0 > wall.height(end) or wall.height(start) < 0 < wall.height(end)
  point = cut else return not crosses
  crosses
    and point.place().is_between(start, end)
    and @plane.form().height(point.place()) == 0
    and @corners[i].edge.form().height(point.place()) == 0
    and wall.height(point.place()) == 0
}

// Where a walk around the outline has got to, after some number of edges.
spec fn Polygon.reached(self, edges: Int) -> Place {
  require 0 <= edges <= @corners.size, @corners.size > 0

  @place(if edges == @corners.size { 0 } else { edges })
}

// Whether the corners that are kept so far are in the polygon, and their edges' planes join them
// up.
spec fn Polygon.is_traced_up_to(self, edges: Int, kept: [Corner], wall: Form) -> Bool {
  opaque

  require 0 <= edges <= @corners.size

  if edges == 0 { return kept.is_empty() }
  (start, here) = (@place(0), @reached(edges))
  if kept.is_empty() { return wall.height(start) < 0 and wall.height(here) <= 0 }

  (first, last) = (kept[0].point.place(), kept[kept.size - 1])
  (every corner in kept {
    place = corner.point.place()
    @plane.form().height(place) == 0
      and corner.edge.form().height(place) == 0
      and @holds(place)
      and wall.height(place) >= 0
  })
    and (every j in 1..kept.size { kept[j - 1].edge.form().height(kept[j].point.place()) == 0 })
    and (if wall.height(start) < 0 { wall.height(first) == 0 } else { first == start })
    and (if wall.height(here) < 0 {
      last.follows(wall)
    } else {
      last.edge.form().height(here) == 0
    })
}

// Whether they run counterclockwise around each spot that the polygon does, in front of the wall.
spec fn Polygon.is_circled_up_to(self, edges: Int, kept: [Corner], wall: Form) -> Bool {
  require 0 <= edges <= @corners.size

  every spot: Spot {
    if @surrounds(spot) and wall.height(spot.place) > 0 { @circles(edges, kept, wall, spot) }
  }
}

spec fn Polygon.circles(self, edges: Int, kept: [Corner], wall: Form, spot: Spot) -> Bool {
  opaque

  require 0 <= edges <= @corners.size

  if edges == 0 { return kept.is_empty() }
  (start, here) = (@place(0), @reached(edges))
  if kept.is_empty() {
    return wall.height(start) < 0 and wall.height(here) <= 0 and spot.is_left_of(start, here)
  }

  (first, last) = (kept[0].point.place(), kept[kept.size - 1].point.place())
  (every j in 1..kept.size {
    spot.is_left_of(kept[j - 1].point.place(), kept[j].point.place())
  })
    and (if wall.height(start) < 0 {
      spot.is_parted_from(first, wall) and spot.is_left_of(start, first)
    } else {
      first == start
    })
    and spot.is_left_of(last, here)
    and (wall.height(here) >= 0 or spot.is_parted_from(last, wall))
}

// Whether a step along an edge has added the corner that it starts from, unless that's behind the
// wall, and then its cut. An edge that would lead behind the wall follows it instead.
spec fn Polygon.has_stepped(
  self,
  i: Int,
  cut: Point?,
  before: [Corner],
  kept: [Corner],
  wall: Form,
) -> Bool {
  require 0 <= i < @corners.size

  is_kept = wall.height(@place(i)) >= 0
  if kept.size != before.size + Int(is_kept) + Int(cut is not none) { return false }
  if not identical(kept[..before.size], before) or not @is_cut_at(i, wall, cut) { return false }

  edge = @corners[i].edge.form()
  is_leaving = wall.height(@reached(i + 1)) < 0
  (if is_kept { kept[before.size].point.place() == @place(i) })
    and (if cut is some(point) { kept[kept.size - 1].point.place() == point.place() })
    and every j in before.size..kept.size {
      if is_leaving and j == kept.size - 1 {
        kept[j].follows(wall)
      } else {
        kept[j].edge.form() == edge
      }
    }
}

spec fn Corner.follows(self, wall: Form) -> Bool {
  @edge.form() == wall or @edge.form().reversed() == wall
}

proof fn step_keeps_outline(
  whole: Polygon,
  i: Int,
  cut: Point?,
  before: [Corner],
  kept: [Corner],
  wall: Form,
) {
  require 0 <= i < whole.corners.size, whole.has_stepped(i, cut, before, kept, wall)
  require whole.is_traced_up_to(i, before, wall), whole.is_circled_up_to(i, before, wall)
  claim whole.is_traced_up_to(i + 1, kept, wall) by {
    if cut is some(point) { prove whole.holds(point.place()) }
  }

  claim whole.is_circled_up_to(i + 1, kept, wall) by {
    prove every spot: Spot {
      if whole.surrounds(spot) and wall.height(spot.place) > 0 {
        whole.circles(i + 1, kept, wall, spot)
      }
    } by {
      step_circles(whole, i, cut, before, kept, wall, spot)
    }
  }
}

proof fn step_circles(
  whole: Polygon,
  i: Int,
  cut: Point?,
  before: [Corner],
  kept: [Corner],
  wall: Form,
  spot: Spot,
) {
  require 0 <= i < whole.corners.size, whole.has_stepped(i, cut, before, kept, wall)
  require whole.surrounds(spot), wall.height(spot.place) > 0, whole.circles(i, before, wall, spot)
  claim whole.circles(i + 1, kept, wall, spot)

  unfold whole.surrounds(spot)
  (here, next) = (whole.place(i), whole.reached(i + 1))
  prove spot.is_left_of(here, next)
  if cut is some(point) { space.parts_turn_alike(spot, here, point.place(), next) }

  // The way behind the wall is skipped, up to the next corner or to where the edge comes back.
  if wall.height(here) < 0 and i > 0 {
    from = if before.is_empty() { whole.place(0) } else { before[before.size - 1].point.place() }
    to = if cut is some(point) { point.place() } else { next }
    space.turns_add_up(spot, wall, from, here, to)
  }
}

proof fn outline_closes(whole: Polygon, part: Polygon, wall: Form) {
  require identical(part.plane, whole.plane),
    whole.is_circled_up_to(whole.corners.size, part.corners, wall)
  claim every spot: Spot {
    if whole.surrounds(spot) and wall.height(spot.place) > 0 { part.surrounds(spot) }
  } by {
    unfold whole.circles(whole.corners.size, part.corners, wall, spot)
    space.standing_still_is_no_turn(spot, whole.place(0))
    if wall.height(whole.place(0)) < 0 {
      space.turns_add_up(
        spot,
        wall,
        part.place(part.corners.size - 1),
        whole.place(0),
        part.place(0),
      )
    }
  }
}

proof fn runs_the_other_way(polygon: Polygon, flipped: Polygon) {
  count = polygon.corners.size

  require flipped.plane.is_reverse_of(polygon.plane.value), flipped.corners.size == count
  require every i in 0..count {
    flipped.place(i) == polygon.place(if i == 0 { 0 } else { count - i })
  }

  claim polygon.is_within(flipped)
  claim every spot: Spot {
    if polygon.surrounds(spot) { flipped.surrounds(spot.reversed()) }
  } by {
    prove every i in 0..count {
      spot.reversed().is_left_of(flipped.place(i), flipped.place(after(i, count)))
    } by {
      space.turn_is_reversed(
        spot,
        polygon.place(count - 1 - i),
        polygon.place(after(count - 1 - i, count)),
      )
    }
  }

  prove every i in 0..count {
    polygon.place(i) == flipped.place(if i == 0 { 0 } else { count - i })
  }
}

// An outline can't run right around a spot while it stays behind a wall.
pub proof fn holds_what_it_surrounds(polygon: Polygon, spot: Spot) {
  require polygon.surrounds(spot)
  claim polygon.meets(spot)

  unfold polygon.surrounds(spot)
  prove every form: Form {
    if polygon.is_ahead_of(form) { form.height(spot.place) >= 0 }
  } by {
    if form.height(spot.place) < 0 {
      keeps_turning(polygon, spot, form.reversed(), polygon.corners.size)
      space.standing_still_is_no_turn(spot, polygon.place(0))
    }
  }
}

proof fn keeps_turning(polygon: Polygon, spot: Spot, wall: Form, edges: Int) {
  require 1 <= edges <= polygon.corners.size, polygon.surrounds(spot)
  require every corner in polygon.corners { spot.is_parted_from(corner.point.place(), wall) }
  claim spot.is_left_of(polygon.place(0), polygon.reached(edges))

  if edges > 1 {
    keeps_turning(polygon, spot, wall, edges - 1)
    space.turns_add_up(
      spot,
      wall,
      polygon.place(0),
      polygon.place(edges - 1),
      polygon.reached(edges),
    )
  }
}

pub proof fn level_outline_makes_an_end(
  end: Polygon,
  corners: [Triple],
  weight: Int,
  center: Triple,
  outward: Triple,
) {
  require end.is_made_from(corners, weight),
    space.is_level_outline(corners, center.scale(weight), outward)
  claim end.is_end(center, outward)

  prove end.corners.map(corner => corner.point.place().scaled) == corners

  space.level_places_make_a_level_plane(corners[0], corners[1], corners[2], weight, center, outward)
}

// If no real face surrounded any spot, the claims about spots would all be empty.
pub proof fn a_triangle_surrounds_its_center(triangle: Polygon, a: Triple, b: Triple, c: Triple) {
  normal = b.sub(a).cross(c.sub(a))
  center = Place { scaled: a.add(b).add(c), weight: 3 }

  require triangle.is_made_from([a, b, c], 1), normal.dot(normal) > 0

  claim triangle.plane.form().height(center) == 0
  claim triangle.surrounds(Spot { place: center, form: triangle.plane.form() })

  prove triangle.plane.form().height(center) == 0
  spot = Spot { place: center, form: triangle.plane.form() }
  space.triangle_turns_around_its_center(spot, a, b, c)
}

// Each corner stays on the planes that it was on.
proof fn image_is_joined_up(source: Polygon, placing: Placing, plane: Form, corners: [Corner]) {
  require placing.carries(source.plane.form(), plane), corners.size == source.corners.size
  require every i, corner in corners { corner.is_image_of(source.corners[i], placing) }
  claim every i, corner in corners {
    plane.height(corner.point.place()) == 0
      and corner.edge.form().height(corner.point.place()) == 0
      and corner.edge.form().height(corners[after(i, corners.size)].point.place()) == 0
  } by {
    unfold placing.carries(source.corners[i].edge.form(), corner.edge.form())
  }
}

pub proof fn lies_on_itself(polygon: Polygon) {
  claim polygon.lies_on(polygon, Triple { x: 0, y: 0, z: 0 })
}

pub proof fn part_lies_on(part: Polygon, whole: Polygon) {
  require part.is_within(whole), identical(part.plane, whole.plane)
  claim every source: Polygon {
    every offset: Triple {
      if whole.lies_on(source, offset) { part.lies_on(source, offset) }
    }
  }
}

pub proof fn moved_part_lies_on(
  image: Polygon,
  part: Polygon,
  source: Polygon,
  placing: Placing,
  first: Triple,
  second: Triple,
) {
  require part.lies_on(source, first), image.is_image_of(part, placing), placing.is_move_by(second)
  claim image.lies_on(source, first.add(second))

  space.moves_add_up(first, second)
  prove every form: Form {
    if source.is_ahead_of(form) { image.is_ahead_of(form.moved(first.add(second))) }
  } by {
    moved_polygon_stays_ahead(image, part, placing, second, form.moved(first))
  }

  prove every place: Place {
    if place.weight > 0 {
      space.sign_of(image.plane.form().height(place.moved(first.add(second))))
        == space.sign_of(source.plane.form().height(place))
    }
  } by {
    move_takes_a_place(placing, second, place.moved(first))
  }
}

proof fn moved_polygon_stays_ahead(
  image: Polygon,
  source: Polygon,
  placing: Placing,
  offset: Triple,
  form: Form,
) {
  require image.is_image_of(source, placing), placing.is_move_by(offset), source.is_ahead_of(form)
  claim image.is_ahead_of(form.moved(offset))

  count = source.corners.size
  prove every i in 0..count { form.moved(offset).height(image.place(i)) >= 0 } by {
    start = source.place(if placing.is_mirror and i > 0 { count - i } else { i })
    move_keeps_a_side(placing, offset, form, start, image.place(i))
  }
}
