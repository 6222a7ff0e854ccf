// Makes a solid's faces meet corner to corner. Cutting leaves corners of one face partway along the
// edge of another, and those joints would open into cracks once the corners were rounded to floats.

import vectors { Axis, Vec3 }
import ./grid
import ./plane { Plane }
import ./polygon { Polygon }

// A line's direction and its moment about the origin, which are worked out exactly and then
// rounded. So every edge on a line has the same key. Two lines share one only if they're within a
// rounding error of each other, and then treating them as one does no harm.
data LineKey { direction: [u64; 3], moment: [u64; 3] }

// The ends of all the edges on one line. `axis` is the one that the line runs most nearly along.
type Seam { axis: Axis, stops: List<Vec3<F64>> }

// Returns each polygon's corners, along with any corners of its neighbors that are on its edges.
pub fn stitched_outlines(polygons: [Frozen<Polygon>]) -> List<List<Vec3<F64>>> {
  var seams = List<Seam>(), numbers = Map<LineKey, Int>(), seam_of_edge = List<Int>()
  outlines = polygons.map(polygon => polygon.corners.map(corner => corner.point.near()))
  for face, polygon in polygons {
    for i, corner in polygon.corners {
      (key, axis) = line_between(polygon.plane.value, corner.edge.value)
      number = numbers.get_or_insert(key, seams.size)
      if number == seams.size { seams.push(Seam { axis, stops: [] }) }
      seams[number].stops.extend([outlines[face][i], end_of_edge(outlines[face], i)])
      seam_of_edge.push(number)
    }
  }

  for edit seam in seams {
    axis = seam.axis
    seam.stops.sort_by(stop => order_along(axis, stop))
    seam.stops.dedup()
  }

  var edge = 0
  outlines.map(corners => {
    var outline = List<Vec3<F64>>()
    for i, corner in corners {
      outline.push(corner)
      seams[seam_of_edge[edge]].add_between(corner, end_of_edge(corners, i), edit outline)
      edge += 1
    }

    outline
  })
}

fn end_of_edge(corners: [Vec3<F64>], i: Int) -> Vec3<F64> { corners[(i + 1) % corners.size] }

fn line_between(a: Plane, b: Plane) -> (LineKey, Axis) {
  var (direction, moment) = a.exact.line_with(b.exact)
  axis = direction.dominant_axis()
  if direction.component(axis).negative { (direction, moment) = (direction.neg(), moment.neg()) }

  // A moment can be twice as large as a coordinate, so it's halved to keep it finite.
  reach = direction.reach()
  key = LineKey {
    direction: bits(direction.over(reach)),
    moment: bits(moment.over(reach.mul_int(2 * grid.steps_per_unit))),
  }

  (key, axis)
}

fn bits(vector: Vec3<F64>) -> [u64; 3] { [vector.x.bits(), vector.y.bits(), vector.z.bits()] }

fn order_along(axis: Axis, stop: Vec3<F64>) -> (F64, F64, F64, F64) {
  (stop.component(axis), stop.x, stop.y, stop.z)
}

// Adds the stops that are passed on the way from one to another.
fn Seam.add_between(self, start: Vec3<F64>, end: Vec3<F64>, edit outline: List<Vec3<F64>>) {
  (from, to) = (@position(start), @position(end))
  for i in from + 1..to { outline.push(@stops[i]) }
  for i in reverse to + 1..from { outline.push(@stops[i]) }
}

fn Seam.position(self, stop: Vec3<F64>) -> Int {
  @stops.partition_point(other => order_along(@axis, other) < order_along(@axis, stop))
}
