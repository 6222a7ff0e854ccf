// Boxes on the grid, with their sides at right angles to the axes.

import big { Integer }
import vectors { Axis }
import ./grid { Vector }
import ./plane { Fraction, Plane, Point }
import ./polygon { Polygon }
import ./space { Form }

pub data Extent { low: Vector, high: Vector }

// The smallest box that holds some points, of which there has to be at least one.
pub fn Extent.around(points: [Vector]) -> Extent {
  var extent = Extent { low: points[0], high: points[0] }
  for point in points { extent = extent.joined(Extent { low: point, high: point }) }
  extent
}

// The smallest box that holds some polygons, of which there has to be at least one.
pub fn Extent.holding(polygons: [Frozen<Polygon>]) -> Extent {
  var extent = Extent.at(polygons[0].corners[0].point.exact.value)
  for polygon in polygons {
    for corner in polygon.corners { extent = extent.joined(Extent.at(corner.point.exact.value)) }
  }

  extent
}

fn Extent.at(point: Fraction) -> Extent {
  Extent { low: point.scaled, high: point.scaled }.divided_by(point.weight)
}

// The smallest box that holds both.
pub fn Extent.joined(self, other: Extent) -> Extent {
  Extent { low: lowest(@low, other.low), high: highest(@high, other.high) }
}

// This box with a step added on every side.
pub fn Extent.padded(self) -> Extent {
  Extent { low: @low.sub(Vector(1, 1, 1)), high: @high.add(Vector(1, 1, 1)) }
}

// The smallest box that holds this one once its coordinates are divided by a weight.
pub fn Extent.divided_by(self, weight: Integer) -> Extent {
  Extent {
    low: @low.map(part => grid.quotient(part, weight)),
    high: @high.map(part => grid.quotient(part.neg(), weight).neg()),
  }
}

// Whether floats can hold every coordinate in this box.
pub fn Extent.is_finite(self) -> Bool {
  [@low, @high].all(corner => Point.on_grid(corner).near().is_finite())
}

pub fn Extent.has_volume(self) -> Bool { @high.sub(@low).is_positive() }

// The planes of the six sides, facing outward.
pub fn Extent.planes(self) -> List<Frozen<Plane>> {
  claim result.map(plane => plane.form()) == @forms()

  var planes = List<Frozen<Plane>>()
  for axis in 0..3 {
    invariant planes.size == 2 * axis and every i, plane in planes { plane.form() == @forms()[i] }

    planes.push(Frozen.of(Plane.across(axis, @low).flipped()))
    planes.push(Frozen.of(Plane.across(axis, @high)))
  }

  planes
}

pub spec fn Extent.forms(self) -> [Form] {
  (low, high) = (@low.value(), @high.value())
  [
    Form.across(0, low).reversed(),
    Form.across(0, high),
    Form.across(1, low).reversed(),
    Form.across(1, high),
    Form.across(2, low).reversed(),
    Form.across(2, high),
  ]
}

// A polygon that covers all of a plane that's in this box, and maybe more.
pub fn Extent.section(self, plane: Frozen<Plane>) -> Polygon {
  axis = plane.exact.normal.dominant_axis()
  (first, second) = ((axis + 1) % 3, (axis + 2) % 3)
  var fences = [
    Plane.across(second, @low),
    Plane.across(first, @high),
    Plane.across(second, @high),
    Plane.across(first, @low),
  ].map(fence => Frozen.of(fence))

  if plane.exact.normal.component(axis).negative { fences.reverse() }
  Polygon.fenced(plane, fences)
}

// One of the six sides, facing outward. The box has to have some volume.
pub fn Extent.side(self, axis: Axis, is_high: Bool) -> Polygon {
  size = @high.sub(@low)
  start = if is_high { @low.add(part_along(size, axis)) } else { @low }
  first = part_along(size, (axis + 1) % 3)
  second = part_along(size, (axis + 2) % 3)
  corners = [start, start.add(first), start.add(first).add(second), start.add(second)]
  if is_high { Polygon(corners) } else { Polygon(corners.reversed()) }
}

fn part_along(vector: Vector, axis: Axis) -> Vector {
  Vector.unit(axis).scale(vector.component(axis))
}

fn lowest(a: Vector, b: Vector) -> Vector {
  Vector { x: lesser(a.x, b.x), y: lesser(a.y, b.y), z: lesser(a.z, b.z) }
}

fn highest(a: Vector, b: Vector) -> Vector {
  Vector { x: greater(a.x, b.x), y: greater(a.y, b.y), z: greater(a.z, b.z) }
}

fn lesser(a: Integer, b: Integer) -> Integer {
  if a.compare(b) <= 0 { a } else { b }
}

fn greater(a: Integer, b: Integer) -> Integer {
  if a.compare(b) >= 0 { a } else { b }
}
