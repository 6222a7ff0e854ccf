// Convex polygons, and cutting one in two with a plane.

import big { Integer }
import ./grid { Vector }
import ./plane { Fraction, Plane, Point }

// `edge` is a plane that meets the polygon's own along the edge from this corner to the next. It
// may face either way.
pub data Corner { point: Point, edge: Frozen<Plane> }

// The corners run counterclockwise as seen from the front of the plane, and no three are in line.
pub type Polygon { pub readonly plane: Frozen<Plane>, pub readonly corners: List<Corner> }

// Where a polygon is, in relation to a plane. One that only touches it is in front or at the back.
pub type Lie = front | back | coplanar | across

// The corners have to be in one plane, and turn the same way at each. They're in grid steps times
// `weight`.
pub fn Polygon.new(corners: [Vector], weight: Integer = Integer.from_int(1)) -> Polygon {
  require corners.size >= 3, weight.sign() > 0

  first = Fraction { scaled: corners[0], weight }
  plane = Plane.through_fraction(first, grid.doubled_area(corners[..3]))
  upward = Vector.unit(plane.exact.normal.dominant_axis())
  Polygon {
    plane: Frozen.of(plane),
    corners: List.filled_by(corners.size, i => {
      along = corners[(i + 1) % corners.size].sub(corners[i])
      position = Fraction { scaled: corners[i], weight }
      edge = Plane.through_fraction(position, along.cross(upward))
      Corner { point: Point(position), edge: Frozen.of(edge) }
    }),
  }
}

// The part of a plane that's fenced in by some others, which are given counterclockwise.
pub fn Polygon.fenced(plane: Frozen<Plane>, fences: [Frozen<Plane>]) -> Polygon {
  corners = List.filled_by(fences.size, i => {
    before = fences[(i + fences.size - 1) % fences.size]
    Corner { point: Point.meeting(plane.value, before.value, fences[i].value), edge: fences[i] }
  })

  Polygon { plane, corners }
}

// The same polygon, facing the other way.
pub fn Polygon.flipped(self) -> Polygon {
  claim result.plane.is_reverse_of(@plane.value)

  count = @corners.size
  Polygon {
    plane: Frozen.of(@plane.flipped()),
    corners: List.filled_by(count, i => {
      Corner { point: @corners[(count - i) % count].point, edge: @corners[count - 1 - i].edge }
    }),
  }
}

pub fn Polygon.lie(self, plane: Plane) -> Lie {
  var has_front = false, has_back = false
  for corner in @corners {
    match plane.side(corner.point) {
      :front => has_front = true
      :back => has_back = true
      :on => {}
    }

    if has_front and has_back { return :across }
  }

  if has_front { :front } else if has_back { :back } else { :coplanar }
}

// Whether two polygons in one plane have some area in common.
pub fn Polygon.overlaps(self, other: Polygon) -> Bool {
  not @has_edge_that_excludes(other) and not other.has_edge_that_excludes(self)
}

fn Polygon.has_edge_that_excludes(self, other: Polygon) -> Bool {
  for i, corner in @corners {
    inward = corner.edge.side(@corners[(i + 2) % @corners.size].point)
    if other.corners.all(each => corner.edge.side(each.point) != inward) { return true }
  }

  false
}

// Returns the parts in front of a plane and behind it. The polygon has to lie across that plane.
pub fn Polygon.split(self, cutter: Frozen<Plane>) -> (Polygon, Polygon) {
  claim identical(result.0.plane, @plane) and identical(result.1.plane, @plane)

  sides = @corners.map(corner => cutter.side(corner.point))
  var front = List<Corner>(), back = List<Corner>()
  for i, corner in @corners {
    next = sides[(i + 1) % sides.size]
    match sides[i] {
      :front => {
        front.push(corner)
        if next == :back { @cut_edge(corner.edge, cutter, edit front, edit back) }
      }
      :back => {
        back.push(corner)
        if next == :front { @cut_edge(corner.edge, cutter, edit back, edit front) }
      }
      :on => {
        front.push(if next == :back { Corner { ..corner, edge: cutter } } else { corner })
        back.push(if next == :front { Corner { ..corner, edge: cutter } } else { corner })
      }
    }
  }

  (Polygon { plane: @plane, corners: front }, Polygon { plane: @plane, corners: back })
}

// Adds the point where an edge leaves one part and enters the other to both of them.
fn Polygon.cut_edge(
  self,
  edge: Frozen<Plane>,
  cutter: Frozen<Plane>,
  edit left: List<Corner>,
  edit entered: List<Corner>,
) {
  point = Point.meeting(@plane.value, edge.value, cutter.value)
  left.push(Corner { point, edge: cutter })
  entered.push(Corner { point, edge })
}
