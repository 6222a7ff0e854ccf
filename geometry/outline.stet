// Turns the outline of a caller's face into polygons that are exactly flat and convex.
//
// A slanted face is seldom exactly flat once its corners are rounded. Moving a corner would open a
// gap beside it, so such a face becomes triangles instead. They don't depend on where the outline
// starts or which way it runs, so two solids that share a face still meet exactly.

import big { Integer }
import ./extent { Extent }
import ./grid { Vector }
import ./invalid { Invalid }
import ./plane { Fraction }
import ./polygon { Polygon }
import ./slices

// A face may be bent or dented by its width over this, as by a file with six decimal places.
const widths_per_flaw = 10_000

// An outline with no three neighboring corners in line, and with some area.
type Ring {
  corners: List<Vector>,
  normal: Vector,
  tolerance: Integer,  // A flaw of this many grid steps is put down to rounding.
}

// Returns no polygons for an outline that's just a line, since it covers nothing.
pub fn polygons(outline: [Vector], face: Int) -> List<Polygon> fails Invalid {
  if outline.size < 3 { fail :too_few_corners(face) }
  corners = turning_corners(outline)
  if corners.size < 3 { return [] }

  ring = Ring.of(corners) else fail :not_convex(face)
  if not ring.is_flat_within(ring.tolerance) { fail :not_flat(face) }

  is_convex = ring.turns_by_more_than(Integer.from_int(0))
  if not is_convex and ring.is_dented_by(ring.tolerance) { fail :not_convex(face) }
  ring.divided(is_convex) else fail :not_convex(face)
}

// Like `polygons`, for a face that's made from one that was accepted, as a prism's far end is. Its
// flaws aren't measured, since rounding again can take one a step past the tolerance.
pub fn derived_polygons(outline: [Vector]) -> List<Polygon>? {
  corners = turning_corners(outline)
  if corners.size < 3 { return [] }

  ring = try Ring.of(corners)
  ring.divided(ring.turns_by_more_than(Integer.from_int(0)))
}

fn Ring.of(take corners: List<Vector>) -> Ring? {
  normal = grid.doubled_area(corners)
  if normal.is_zero() { none } else { Ring { normal, tolerance: tolerance_for(corners), corners } }
}

// Whether an outline is accepted as a face, and doesn't run out along a spike and back.
// A face can ignore a spike, but a prism would get two sides that overlap.
pub fn is_good(outline: [Vector]) -> Bool {
  _ = polygons(outline, face: 0) catch _ { return false }
  corners = turning_corners(outline)
  corners.size < 3
    or perimeter(outline).sub(perimeter(corners)).compare(tolerance_for(corners)) <= 0
}

fn perimeter(corners: [Vector]) -> Integer {
  var total = Integer.from_int(0)
  for i, start in corners {
    total = total.add(corners[(i + 1) % corners.size].sub(start).reach())
  }

  total
}

// Returns none if no way is found to cover the ring just once.
fn Ring.divided(self, is_convex: Bool) -> List<Polygon>? {
  is_flat = @is_flat_within(Integer.from_int(0))
  if is_flat and is_convex and @circles_once(@mean()) { return [Polygon(@corners)] }
  if @corners.size == 4 and @turns_by_more_than(@tolerance) { return @halves() }

  // Many corners along one side pull their mean so near to it that a slight dent can hide an edge.
  var fan = @fan_near(@mean(), is_flat)
  if fan is none and @corners.size > 4 { fan = @fan_near(@middle(), is_flat) }
  slices.triangles(@corners, @normal, fan)
}

// Returns none if the ring doesn't circle the center.
fn Ring.fan_near(self, center: Fraction, is_flat: Bool) -> List<Polygon>? {
  if not @circles_once(center) { return none }

  // A slanted plane holds few points of the grid, so rounding the center would bend this face.
  if is_flat { return @fan(center) }

  // This face is bent anyway, and a center that's on the grid comes back unchanged from `faces()`.
  // A very thin ring can miss it.
  rounded = Fraction { scaled: center.floor(), weight: Integer.from_int(1) }
  if @circles_once(rounded) { @fan(rounded) } else { none }
}

// Leaves out each corner that's repeated, or in line with its neighbors.
fn turning_corners(outline: [Vector]) -> List<Vector> {
  var kept = List<Vector>()
  for corner in outline {
    while kept.size >= 2 and are_in_line(kept[kept.size - 2], kept[kept.size - 1], corner) {
      _ = kept.pop()
    }

    kept.push(corner)
  }

  // The same goes for where the two ends join.
  var start = 0, end = kept.size
  while end - start >= 3 {
    decreases end - start

    if are_in_line(kept[end - 2], kept[end - 1], kept[start]) {
      end -= 1
    } else if are_in_line(kept[end - 1], kept[start], kept[start + 1]) {
      start += 1
    } else {
      break
    }
  }

  copy kept[start..end]
}

fn are_in_line(a: Vector, b: Vector, c: Vector) -> Bool { b.sub(a).cross(c.sub(b)).is_zero() }

// Besides a share of the face's width, this allows for the grid, and for a float's last few bits.
fn tolerance_for(corners: [Vector]) -> Integer {
  extent = Extent.around(corners)
  share = grid.quotient(extent.high.sub(extent.low).reach(), Integer.from_int(widths_per_flaw))
  share.add_int(8).add(extent.low.reach().shr(48))
}

fn Ring.corner(self, i: Int) -> read Vector { @corners[i % @corners.size] }

fn Ring.mean(self) -> Fraction {
  var total = Vector(0, 0, 0)
  for corner in @corners { total = total.add(corner) }
  Fraction { scaled: total, weight: Integer.from_int(@corners.size) }
}

// The mean of the edges, each weighted by its length. Adding corners along one doesn't move it.
fn Ring.middle(self) -> Fraction {
  var total = Vector(0, 0, 0)
  for i, start in @corners {
    end = @corner(i + 1)
    total = total.add(start.add(end).scale(end.sub(start).reach()))
  }

  Fraction { scaled: total, weight: perimeter(@corners).mul_int(2) }
}

// The cross product as seen along the axis that's nearest to the normal. It's positive if `b` is
// counterclockwise from `a`.
fn Ring.turn(self, a: Vector, b: Vector) -> Integer {
  axis = @normal.dominant_axis()
  a.cross(b).component(axis).mul_int(@normal.component(axis).sign())
}

// Whether the highest corner is within some steps of the lowest, along the normal.
fn Ring.is_flat_within(self, steps: Integer) -> Bool {
  limit = steps.mul(@normal.reach())
  var lowest = Integer.from_int(0), highest = Integer.from_int(0)
  for corner in @corners[1..] {
    height = @normal.dot(corner.sub(@corners[0]))
    if height.compare(lowest) < 0 {
      lowest = height
    } else if height.compare(highest) > 0 {
      highest = height
    }

    if highest.sub(lowest).compare(limit) > 0 { return false }
  }

  true
}

// Whether each corner stands out from the line between its neighbors by more than some steps.
fn Ring.turns_by_more_than(self, steps: Integer) -> Bool {
  for i, before in @corners {
    chord = @corner(i + 2).sub(before)
    if @turn(@corner(i + 1).sub(before), chord).compare(steps.mul(chord.reach())) <= 0 {
      return false
    }
  }

  true
}

// Whether some corner is at least so many steps behind the line that bridges the whole of its dent.
// It may be wrong about a ring that crosses itself or spirals, but such a ring can't be divided.
fn Ring.is_dented_by(self, steps: Integer) -> Bool {
  hull = @hull()
  for i in 1..hull.size {
    start = @corner(hull[i - 1])
    bridge = @corner(hull[i]).sub(start)
    limit = steps.mul(bridge.reach())
    for j in hull[i - 1] + 1..hull[i] {
      if @turn(bridge, @corner(j).sub(start)).compare(limit) >= 0 { return true }
    }
  }

  false
}

// Returns the positions of the corners that a band around the ring would bend at. They count upward
// through one whole lap, so the last is the first corner again. This is Graham's scan, which needs
// no sorting for a ring that doesn't cross itself or spiral.
fn Ring.hull(self) -> List<Int> {
  first = @outermost()
  var hull = List<Int>()
  for i in first..=first + @corners.size {
    while hull.size >= 2 {
      (before, last) = (@corner(hull[hull.size - 2]), @corner(hull[hull.size - 1]))
      if @turn(last.sub(before), @corner(i).sub(before)).sign() > 0 { break }
      _ = hull.pop()
    }

    hull.push(i)
  }

  hull
}

// Returns the position of a corner that's sure to be on the hull. It's the least one as `turn` sees
// them, since a bend could make any corner the least along the third axis.
fn Ring.outermost(self) -> Int {
  view = Vector.unit(@normal.dominant_axis())
  var least = 0
  for i, corner in @corners {
    if corner.sub(@corners[least]).cross(view).leading_sign() < 0 { least = i }
  }

  least
}

// Whether the corners go counterclockwise around a center, and just once. A five-pointed star's go
// twice.
fn Ring.circles_once(self, center: Fraction) -> Bool {
  spokes = @corners.map(corner => corner.scale(center.weight).sub(center.scaled))
  var laps = 0
  for i, spoke in spokes {
    next = spokes[(i + 1) % spokes.size]
    if @turn(spoke, next).sign() <= 0 { return false }
    if @turn(spokes[0], spoke).sign() < 0 and @turn(spokes[0], next).sign() >= 0 { laps += 1 }
  }

  laps == 1
}

// Cuts a ring of four along the diagonal from its least corner.
fn Ring.halves(self) -> List<Polygon> {
  var least = 0
  for i, corner in @corners {
    if corner.sub(@corners[least]).leading_sign() < 0 { least = i }
  }

  [1, 2].map(i => Polygon([@corner(least), @corner(least + i), @corner(least + i + 1)]))
}

// Joins each edge to a center that the ring circles. Diagonals would make slivers where corners are
// nearly in line, and a sliver can tilt any way.
fn Ring.fan(self, center: Fraction) -> List<Polygon> {
  List.filled_by(@corners.size, i => {
    (start, end) = (@corner(i).scale(center.weight), @corner(i + 1).scale(center.weight))
    Polygon([copy center.scaled, start, end], center.weight)
  })
}
