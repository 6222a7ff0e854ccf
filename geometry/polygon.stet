// Convex polygons, and cutting one in two with a plane.

import big { Integer }
import ./grid { Vector }
import ./placing { Placing, move_keeps_a_side, move_takes_a_place }
import ./plane { Fraction, Plane, Point, Side, side_at }
import ./space { Form, Place, Spot, Triple }

part proofs/polygon

// `edge` is a plane that meets the polygon's own along the edge from this corner to the next. It
// may face either way.
pub data Corner { point: Point, edge: Frozen<Plane> }

// The corners run counterclockwise as seen from the front of the plane, and no three are in line.
pub type Polygon { pub readonly plane: Frozen<Plane>, pub readonly corners: List<Corner> }
  claim every i, corner in @corners {
    @plane.form().height(corner.point.place()) == 0
      and corner.edge.form().height(corner.point.place()) == 0
      and corner.edge.form().height(@corners[after(i, @corners.size)].point.place()) == 0
  }

// The position that comes next, around a ring of some size.
pub spec fn after(i: Int, size: Int) -> Int {
  if i + 1 == size { 0 } else { i + 1 }
}

// Whether no corner is behind a plane.
pub spec fn Polygon.is_ahead_of(self, form: Form) -> Bool {
  every corner in @corners { form.height(corner.point.place()) >= 0 }
}

// Whether a place is in this polygon or on its edge, so that no plane parts it from the corners.
pub spec fn Polygon.holds(self, place: Place) -> Bool {
  opaque

  every form: Form {
    if @is_ahead_of(form) { form.height(place) >= 0 }
  }
}

// Whether a spot is in this polygon or on its edge, and the two face the same way.
pub spec fn Polygon.meets(self, spot: Spot) -> Bool {
  @plane.form().is_like(spot.form) and @holds(spot.place)
}

// Whether this polygon faces the way that a spot does, and runs counterclockwise around it. For a
// convex one, that's every spot in it that isn't on its edge.
pub spec fn Polygon.surrounds(self, spot: Spot) -> Bool {
  opaque

  @plane.form().is_like(spot.form)
    and @corners.size > 0
    and every i in 0..@corners.size { spot.is_left_of(@place(i), @place(after(i, @corners.size))) }
}

spec fn Polygon.place(self, i: Int) -> Place {
  require 0 <= i < @corners.size

  @corners[i].point.place()
}

// Whether this is a part of another polygon, so that no plane parts any corner from that one.
pub spec fn Polygon.is_within(self, other: Polygon) -> Bool {
  every form: Form {
    if other.is_ahead_of(form) { @is_ahead_of(form) }
  }
}

// Whether this is a part of another polygon once that's moved, and has its plane and its front.
pub spec fn Polygon.lies_on(self, source: Polygon, offset: Triple) -> Bool {
  opaque

  is_within = every form: Form {
    if source.is_ahead_of(form) { @is_ahead_of(form.moved(offset)) }
  }

  is_within and every place: Place {
    if place.weight > 0 {
      space.sign_of(@plane.form().height(place.moved(offset)))
        == space.sign_of(source.plane.form().height(place))
    }
  }
}

// Where a polygon is, in relation to a plane. One that only touches it is in front or at the back.
pub type Lie = front | back | coplanar | across

// The corners have to be in one plane, and turn the same way at each. They're in grid steps times
// `weight`.
pub fn Polygon.new(corners: [Vector], weight: Integer = Integer.from_int(1)) -> Polygon {
  require corners.size >= 3, weight.sign() > 0
  claim result.is_made_from(grid.values(corners), weight.value())

  normal = corners[1].sub(corners[0]).cross(corners[2].sub(corners[0]))
  plane = Plane.through_fraction(Fraction { scaled: corners[0], weight }, normal)
  upward = Vector.unit(normal.dominant_axis())
  var made = List<Corner>()
  for i, scaled in corners {
    invariant made.size == i
    invariant every j, corner in made {
      corner.runs(corners[j].at(weight), corners[after(j, corners.size)].at(weight))
    }

    made.push(Corner.toward(Fraction { scaled, weight }, corners[(i + 1) % corners.size], upward))
  }

  proof space.plane_holds_its_places(
    corners[0].value(),
    corners[1].value(),
    corners[2].value(),
    weight.value(),
  )
  if not made[3..].all(corner => plane.side(corner.point) == :on) { panic("a polygon is flat") }
  Polygon { plane: Frozen.of(plane), corners: made }
}

pub spec fn Polygon.is_made_from(self, corners: [Triple], weight: Int) -> Bool {
  if corners.size < 3 or corners.size != @corners.size or weight <= 0 { return false }
  normal = corners[1].sub(corners[0]).cross(corners[2].sub(corners[0]))
  @plane.form() == Form.through(Place { scaled: corners[0], weight }, normal)
    and every i, scaled in corners { @place(i) == Place { scaled, weight } }
}

// Whether this polygon is convex, runs counterclockwise, and is in the plane through a point of the
// grid that looks straight along `outward`.
pub spec fn Polygon.is_end(self, center: Triple, outward: Triple) -> Bool {
  @plane.form().is_like(Form.through(Place { scaled: center, weight: 1 }, outward))
    and @corners.size >= 3
    and (every i in 0..@corners.size { @place(i).weight == @place(0).weight })
    and space.is_convex(@corners.map(corner => corner.point.place().scaled), outward)
}

// The next corner has the same weight as this one.
fn Corner.toward(take position: Fraction, next: Vector, upward: Vector) -> Corner {
  claim result.runs(position.place(), next.at(position.weight))

  edge = Plane.through_fraction(position, next.sub(position.scaled).cross(upward))
  Corner { point: Point(position), edge: Frozen.of(edge) }
}

// Whether this corner is at one place, and its edge leads on to another.
spec fn Corner.runs(self, start: Place, end: Place) -> Bool {
  @point.place() == start and @edge.form().height(start) == 0 and @edge.form().height(end) == 0
}

// The part of a plane that's fenced in by some others, which are given counterclockwise.
pub fn Polygon.fenced(plane: Frozen<Plane>, fences: [Frozen<Plane>]) -> Polygon {
  corners = List.filled_by(fences.size, i => {
    before = fences[(i + fences.size - 1) % fences.size]
    Corner { point: Point.meeting(plane.value, before.value, fences[i].value), edge: fences[i] }
  })

  Polygon { plane, corners }
}

// The same polygon, facing the other way.
pub fn Polygon.flipped(self) -> Polygon {
  claim result.is_flip_of(self)
  claim result.corners.size == @corners.size and every i in 0..@corners.size {
    result.place(i) == @place(if i == 0 { 0 } else { @corners.size - i })
  }

  count = @corners.size
  flipped = Polygon {
    plane: Frozen.of(@plane.flipped()),
    corners: List.filled_by(count, i => {
      Corner { point: @corners[(count - i) % count].point, edge: @corners[count - 1 - i].edge }
    }),
  }

  proof runs_the_other_way(self, flipped)
  flipped
}

pub spec fn Polygon.is_flip_of(self, other: Polygon) -> Bool {
  @plane.is_reverse_of(other.plane.value)
    and @is_within(other)
    and other.is_within(self)
    and every spot: Spot {
      if other.surrounds(spot) { @surrounds(spot.reversed()) }
    }
}

// This polygon's image. What was in front of it is in front of that.
pub fn Polygon.placed(self, placing: Placing) -> Polygon {
  claim result.is_image_of(self, placing)

  plane = Plane(placing.plane(@plane.exact))
  corners = @corners.map(corner => corner.placed(placing))
  proof image_is_joined_up(self, placing, plane.form(), corners)

  // In a mirror, the corners run counterclockwise as seen from the back.
  if placing.is_mirror {
    return Polygon { plane: Frozen.of(plane.flipped()), corners }.flipped()
  }

  Polygon { plane: Frozen.of(plane), corners }
}

// Whether each corner is just where a placing takes another polygon's, and so are the plane and its
// front. A mirror reverses their order.
pub spec fn Polygon.is_image_of(self, source: Polygon, placing: Placing) -> Bool {
  count = source.corners.size
  placing.carries(source.plane.form(), @plane.form())
    and @corners.size == count
    and every i in 0..count {
      placing.takes(
        source.place(if placing.is_mirror and i > 0 { count - i } else { i }),
        @place(i),
      )
    }
}

fn Corner.placed(self, placing: Placing) -> Corner {
  claim result.is_image_of(self, placing)

  Corner {
    point: Point(placing.point(@point.exact.value)),
    edge: Frozen.of(Plane(placing.plane(@edge.exact))),
  }
}

spec fn Corner.is_image_of(self, source: Corner, placing: Placing) -> Bool {
  placing.takes(source.point.place(), @point.place())
    and placing.carries(source.edge.form(), @edge.form())
}

pub fn Polygon.lie(self, plane: Plane) -> Lie {
  claim (result is :front | :coplanar) == @is_ahead_of(plane.form())
  claim (result is :back | :coplanar) == @is_ahead_of(plane.form().reversed())

  var has_front = false, has_back = false
  for corner in @corners {
    match plane.side(corner.point) {
      :front => has_front = true
      :back => has_back = true
      :on => {}
    }

    if has_front and has_back { return :across }
  }

  if has_front { :front } else if has_back { :back } else { :coplanar }
}

// Whether two polygons in one plane have some area in common.
pub fn Polygon.overlaps(self, other: Polygon) -> Bool {
  not @has_edge_that_excludes(other) and not other.has_edge_that_excludes(self)
}

fn Polygon.has_edge_that_excludes(self, other: Polygon) -> Bool {
  for i, corner in @corners {
    inward = corner.edge.side(@corners[(i + 2) % @corners.size].point)
    if other.corners.all(each => corner.edge.side(each.point) != inward) { return true }
  }

  false
}

// Returns the parts in front of a plane and behind it. The polygon has to lie across that plane.
pub fn Polygon.split(self, cutter: Frozen<Plane>) -> (Polygon, Polygon) {
  claim result.0.is_part_of(self, cutter.form())
    and result.1.is_part_of(self, cutter.form().reversed())

  sides = @corners.map(corner => cutter.side(corner.point))
  cuts = List.filled_by(sides.size, i => @cut(i, cutter.value, sides))
  (@part(cutter, sides, cuts, lost: :back), @part(cutter, sides, cuts, lost: :front))
}

// Whether this is just the part of a polygon that's in front of a wall: no more, and no less.
pub spec fn Polygon.is_part_of(self, whole: Polygon, wall: Form) -> Bool {
  identical(@plane, whole.plane) and @is_within(whole) and @is_ahead_of(wall) and every spot: Spot {
    if whole.surrounds(spot) and wall.height(spot.place) > 0 { @surrounds(spot) }
  }
}

// Returns the point where a cutter crosses an edge, if it parts that edge's ends.
fn Polygon.cut(self, i: Int, cutter: Plane, sides: [Side]) -> Point? {
  proved require 0 <= i < @corners.size and @has_sides(cutter, sides)
  claim @is_cut_at(i, cutter.form(), result)

  next = (i + 1) % sides.size
  if (sides[i], sides[next]) is not (:front, :back) | (:back, :front) { return none }
  point = Point.meeting(@plane.value, @corners[i].edge.value, cutter)
  proof space.crossing_is_between(
    point.place(),
    @corners[i].point.place(),
    @corners[next].point.place(),
    @plane.form(),
    @corners[i].edge.form(),
    cutter.form(),
  )

  point
}

// Returns what's left when one side is cut off. Where the outline leaves, it follows the cutter.
fn Polygon.part(self, cutter: Frozen<Plane>, sides: [Side], cuts: [Point?], lost: Side) -> Polygon {
  proved require lost != :on and @has_sides(cutter.value, sides) and cuts.size == sides.size
  proved require every i, cut in cuts { @is_cut_at(i, cutter.form(), cut) }
  spec wall = if lost == :back { cutter.form() } else { cutter.form().reversed() }
  claim result.is_part_of(self, wall)

  var corners = List<Corner>()
  for i, corner in @corners {
    invariant @is_traced_up_to(i, corners, wall) and @is_circled_up_to(i, corners, wall)

    spec before = corners
    is_leaving = sides[(i + 1) % sides.size] == lost
    if sides[i] != lost {
      corners.push(
        if is_leaving and sides[i] == :on { Corner { ..corner, edge: cutter } } else { corner }
      )
    }

    if cuts[i] is some(point) {
      corners.push(Corner { point, edge: if is_leaving { cutter } else { corner.edge } })
    }

    proof step_keeps_outline(self, i, cuts[i], before, corners, wall)
  }

  part = Polygon { plane: @plane, corners }
  proof outline_closes(self, part, wall)
  part
}
