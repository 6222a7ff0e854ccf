// Divides a cell's faces with a plane. The choice of plane changes how long things take and how
// faces are cut up, but not what space a result holds.
//
// No face's plane divides a convex surface at all, so those planes alone would make a ball's tree
// as deep as the ball has faces. The planes of edges cut across the surface, and so can halve it.
// But where long faces lie crosswise, as on the two sides of a lens, the edges of one lot would cut
// all of the other. A plane between the two lots parts them.

import ./grid { Vector }
import ./plane { Plane }
import ./polygon { Polygon }

// With this many faces or fewer, choosing well costs more than it saves.
const few_faces = 6

const max_samples = 32
const max_proposers = 6
const max_edges = 4

// Returns a plane that either holds one of the faces, or has a whole face on each side. So each
// side is left with fewer faces than the cell has, and a side with none has a face to label it.
fn choose(faces: [Frozen<Polygon>]) -> Frozen<Plane> {
  claim is_progress(faces, result.value)

  var best = faces[faces.size / 2].plane
  if faces.size <= few_faces { return best }

  samples = spread(faces, max_samples)
  var least = tally(samples, best.value).cost()
  proposers = spread(samples, max_proposers)
  for face in proposers {
    invariant is_progress(faces, best.value)

    cost = tally(samples, face.plane.value).cost()
    if cost < least { (best, least) = (face.plane, cost) }

    for corner in spread(face.corners, max_edges) {
      counts = tally(samples, corner.edge.value)
      if counts.front > 0 and counts.back > 0 and counts.cost() < least {
        (best, least) = (corner.edge, counts.cost())
      }
    }
  }

  // Halving the samples costs two quarters of their square, and not dividing them costs four.
  if 4 * least <= 3 * samples.size.pow(2) { return best }

  for plane in planes_between(proposers) {
    counts = tally(samples, plane.value)
    if counts.front > 0 and counts.back > 0 and counts.cost() < least {
      (best, least) = (plane, counts.cost())
    }
  }

  best
}

// Returns a plane for each two faces whose longest edges run different ways. It's parallel to both
// edges, and about halfway between them.
fn planes_between(faces: [Frozen<Polygon>]) -> List<Frozen<Plane>> {
  edges = faces.map(face => longest_edge(face.value))
  var planes = List<Frozen<Plane>>()
  for i, first in edges {
    for second in edges[..i] {
      normal = first.way.cross(second.way)
      if normal.is_zero() { continue }
      middle = first.start.add(second.start).map(part => part.shr(1))
      planes.push(Frozen.of(Plane.through(middle, normal)))
    }
  }

  planes
}

data Edge { start: Vector, way: Vector }

// The ends are rounded onto the grid. Otherwise a plane that's made from the corners of one cut
// would give the next cut's corners larger numbers, without end.
fn longest_edge(face: Polygon) -> Edge {
  corners = face.corners.map(corner => corner.point.exact.floor())
  var longest = Edge { start: corners[0], way: Vector(0, 0, 0) }
  for i, start in corners {
    way = corners[(i + 1) % corners.size].sub(start)
    if way.reach().compare(longest.way.reach()) > 0 { longest = Edge { start, way } }
  }

  longest
}

// Whether each side of a plane is rid of some face.
spec fn is_progress(faces: [Frozen<Polygon>], plane: Plane) -> Bool {
  (any face in faces { face.is_ahead_of(plane.form()) })
    and (any face in faces { face.is_ahead_of(plane.form().reversed()) })
}

// Picks up to `limit` items, evenly spaced.
fn spread<T: Owned + Copy>(items: [T], limit: Size) -> List<T> {
  claim every picked in result {
    any item in items { identical(item, picked) }
  }

  count = min(items.size, limit)
  List.filled_by(count, i => items[(2 * i + 1) * items.size / (2 * count)])
}

// How many faces lie each way from a plane.
data Tally { front: Int = 0, back: Int = 0, across: Int = 0 }

fn tally(faces: [Frozen<Polygon>], plane: Plane) -> Tally {
  claim if result.front > 0 and result.back > 0 { is_progress(faces, plane) }

  var counts = Tally {}
  for face in faces {
    invariant counts.front == 0 or any each in faces { each.is_ahead_of(plane.form()) }
    invariant counts.back == 0 or any each in faces { each.is_ahead_of(plane.form().reversed()) }

    match face.lie(plane) {
      :front => counts.front += 1
      :back => counts.back += 1
      :across => counts.across += 1
      :coplanar => {}
    }
  }

  counts
}

// The work on each side grows faster than its number of faces, and a face that's cut is on both.
fn Tally.cost(self) -> Int { (@front + @across).pow(2) + (@back + @across).pow(2) }

// A cell's faces, sorted by the plane that divides it. A side with no faces in it is all inside or
// all outside, and a face in the plane says which.
pub data Division {
  plane: Frozen<Plane>,
  front: List<Frozen<Polygon>>,
  back: List<Frozen<Polygon>>,
  coplanar: List<Frozen<Polygon>>,
  is_facing_front: Bool,  // Whether the first coplanar face looks the way that the plane does.
}

pub fn divide(faces: [Frozen<Polygon>]) -> Division {
  claim result.front.size < faces.size and result.back.size < faces.size
  claim result.coplanar.size > 0 or (result.front.size > 0 and result.back.size > 0)

  plane = choose(faces)
  var front = List<Frozen<Polygon>>(), back = List<Frozen<Polygon>>()
  var coplanar = List<Frozen<Polygon>>()
  for i, face in faces {
    invariant coplanar.size > 0
      or front.size > 0
      or every j in 0..i { not faces[j].is_ahead_of(plane.form()) }
    invariant coplanar.size > 0
      or back.size > 0
      or every j in 0..i { not faces[j].is_ahead_of(plane.form().reversed()) }
    invariant front.size < i
      or every j in 0..i { not faces[j].is_ahead_of(plane.form().reversed()) }
    invariant back.size < i or every j in 0..i { not faces[j].is_ahead_of(plane.form()) }

    match face.lie(plane.value) {
      :front => front.push(face)
      :back => back.push(face)
      :coplanar => coplanar.push(face)
      :across => {
        (front_part, back_part) = face.split(plane)
        front.push(Frozen.of(front_part))
        back.push(Frozen.of(back_part))
      }
    }
  }

  is_facing_front = coplanar.first() is some(face) and face.plane.faces_same_way(plane.value)
  Division { plane, front, back, coplanar, is_facing_front }
}
