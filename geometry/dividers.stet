// Chooses the plane that divides a cell. The choice changes how long things take and how faces are
// cut up, but not what space a result holds.
//
// No face's plane divides a convex surface at all, so those planes alone would make a ball's tree
// as deep as the ball has faces. The planes of edges cut across the surface, and so can halve it.

import ./plane { Plane }
import ./polygon { Polygon }

// With this many faces or fewer, choosing well costs more than it saves.
const few_faces = 6

const max_samples = 32
const max_proposers = 6
const max_edges = 4

// Returns a plane that either holds one of the faces, or has a whole face on each side. So each
// side is left with fewer faces than the cell has, and a side with none has a face to label it.
pub fn choose(faces: [Frozen<Polygon>]) -> Frozen<Plane> {
  var best = faces[faces.size / 2].plane
  if faces.size <= few_faces { return best }

  samples = spread(faces, max_samples)
  var least = tally(samples, best.value).cost()
  for face in spread(samples, max_proposers) {
    cost = tally(samples, face.plane.value).cost()
    if cost < least { (best, least) = (face.plane, cost) }

    for corner in spread(face.corners, max_edges) {
      counts = tally(samples, corner.edge.value)
      if counts.front > 0 and counts.back > 0 and counts.cost() < least {
        (best, least) = (corner.edge, counts.cost())
      }
    }
  }

  best
}

// Picks up to `limit` items, evenly spaced.
fn spread<T: Owned + Copy>(items: [T], limit: Size) -> List<T> {
  count = min(items.size, limit)
  List.filled_by(count, i => items[(2 * i + 1) * items.size / (2 * count)])
}

// How many faces lie each way from a plane.
data Tally { front: Int = 0, back: Int = 0, across: Int = 0 }

fn tally(faces: [Frozen<Polygon>], plane: Plane) -> Tally {
  var counts = Tally {}
  for face in faces {
    match face.lie(plane) {
      :front => counts.front += 1
      :back => counts.back += 1
      :across => counts.across += 1
      :coplanar => {}
    }
  }

  counts
}

// The work on each side grows faster than its number of faces, and a face that's cut is on both.
fn Tally.cost(self) -> Int { (@front + @across).pow(2) + (@back + @across).pow(2) }
