// Measures a face's outline: how much it's bent and dented, and where its center is.

import big { Integer }
import ./extent { Extent }
import ./grid { Vector }
import ./plane { Fraction }

// A face may be bent or dented by its width over this, as by a file with six decimal places.
const widths_per_flaw = 10_000

// An outline with no three neighboring corners in line.
pub type Ring {
  pub readonly corners: List<Vector>,
  pub readonly normal: Vector,  // It's zero if the ring has no area.
  pub readonly has_dent: Bool,  // This counts any dent, however slight.
  tolerance: Integer,           // A flaw of this many grid steps is put down to rounding.
}

pub fn Ring.new(outline: [Vector]) -> Ring {
  require not outline.is_empty()

  corners = turning_corners(outline)
  (normal, tolerance) = (grid.doubled_area(corners), tolerance_for(corners))
  var ring = Ring { corners, normal, has_dent: false, tolerance }
  ring.has_dent = not ring.is_line() and not ring.turns_by_more_than(Integer.from_int(0))
  ring
}

// Leaves out each corner that's repeated, or in line with its neighbors.
fn turning_corners(outline: [Vector]) -> List<Vector> {
  var kept = List<Vector>()
  for corner in outline {
    while kept.size >= 2 and are_in_line(kept[kept.size - 2], kept[kept.size - 1], corner) {
      _ = kept.pop()
    }

    kept.push(corner)
  }

  // The same goes for where the two ends join.
  var start = 0, end = kept.size
  while end - start >= 3 {
    decreases end - start

    if are_in_line(kept[end - 2], kept[end - 1], kept[start]) {
      end -= 1
    } else if are_in_line(kept[end - 1], kept[start], kept[start + 1]) {
      start += 1
    } else {
      break
    }
  }

  copy kept[start..end]
}

fn are_in_line(a: Vector, b: Vector, c: Vector) -> Bool { b.sub(a).cross(c.sub(b)).is_zero() }

// Besides a share of the face's width, this allows for the grid, and for a float's last few bits.
fn tolerance_for(corners: [Vector]) -> Integer {
  extent = Extent.around(corners)
  share = grid.quotient(extent.high.sub(extent.low).reach(), Integer.from_int(widths_per_flaw))
  share.add_int(8).add(extent.low.reach().shr(48))
}

pub fn Ring.is_line(self) -> Bool { @corners.size < 3 }

pub fn Ring.is_exactly_flat(self) -> Bool { @is_flat_within(Integer.from_int(0)) }

pub fn Ring.is_too_bent(self) -> Bool { not @is_flat_within(@tolerance) }

pub fn Ring.is_too_dented(self) -> Bool { @has_dent and @is_dented_by(@tolerance) }

// Whether each corner stands out by more than rounding could account for.
pub fn Ring.has_clear_corners(self) -> Bool { @turns_by_more_than(@tolerance) }

// Whether the outline that this ring was made from runs out along a spike and back. The ring leaves
// a spike out, and so is shorter.
pub fn Ring.omits_spike_of(self, outline: [Vector]) -> Bool {
  not @is_line() and perimeter(outline).sub(perimeter(@corners)).compare(@tolerance) > 0
}

pub fn Ring.corner(self, i: Int) -> read Vector { @corners[i % @corners.size] }

// The cross product as seen along the axis that's nearest to the normal. It's positive if `b` is
// counterclockwise from `a`.
fn Ring.turn(self, a: Vector, b: Vector) -> Integer {
  axis = @normal.dominant_axis()
  (u, v) = ((axis + 1) % 3, (axis + 2) % 3)
  cross = a.component(u).mul(b.component(v)).sub(a.component(v).mul(b.component(u)))
  cross.mul_int(@normal.component(axis).sign())
}

// Whether the highest corner is within some steps of the lowest, along the normal.
fn Ring.is_flat_within(self, steps: Integer) -> Bool {
  limit = steps.mul(@normal.reach())
  var lowest = Integer.from_int(0), highest = Integer.from_int(0)
  for corner in @corners[1..] {
    height = @normal.dot(corner.sub(@corners[0]))
    if height.compare(lowest) < 0 {
      lowest = height
    } else if height.compare(highest) > 0 {
      highest = height
    }

    if highest.sub(lowest).compare(limit) > 0 { return false }
  }

  true
}

// Whether each corner stands out from the line between its neighbors by more than some steps.
fn Ring.turns_by_more_than(self, steps: Integer) -> Bool {
  for i, before in @corners {
    chord = @corner(i + 2).sub(before)
    if @turn(@corner(i + 1).sub(before), chord).compare(steps.mul(chord.reach())) <= 0 {
      return false
    }
  }

  true
}

// Whether some corner is at least so many steps behind the line that bridges the whole of its dent.
// It may be wrong about a ring that crosses itself or spirals, but such a ring can't be divided.
fn Ring.is_dented_by(self, steps: Integer) -> Bool {
  hull = @hull()
  for i in 1..hull.size {
    start = @corner(hull[i - 1])
    bridge = @corner(hull[i]).sub(start)
    limit = steps.mul(bridge.reach())
    for j in hull[i - 1] + 1..hull[i] {
      if @turn(bridge, @corner(j).sub(start)).compare(limit) >= 0 { return true }
    }
  }

  false
}

// Returns the positions of the corners that a band around the ring would bend at. They count upward
// through one whole lap, so the last is the first corner again. This is Graham's scan, which needs
// no sorting for a ring that doesn't cross itself or spiral.
fn Ring.hull(self) -> List<Int> {
  first = @outermost()
  var hull = List<Int>()
  for i in first..=first + @corners.size {
    while hull.size >= 2 {
      (before, last) = (@corner(hull[hull.size - 2]), @corner(hull[hull.size - 1]))
      if @turn(last.sub(before), @corner(i).sub(before)).sign() > 0 { break }
      _ = hull.pop()
    }

    hull.push(i)
  }

  hull
}

// Returns the position of a corner that's sure to be on the hull. It's the least one as `turn` sees
// them, since a bend could make any corner the least along the third axis.
fn Ring.outermost(self) -> Int {
  view = Vector.unit(@normal.dominant_axis())
  var least = 0
  for i, corner in @corners {
    if corner.sub(@corners[least]).cross(view).leading_sign() < 0 { least = i }
  }

  least
}

pub fn Ring.mean(self) -> Fraction {
  var total = Vector(0, 0, 0)
  for corner in @corners { total = total.add(corner) }
  Fraction { scaled: total, weight: Integer.from_int(@corners.size) }
}

// The mean of the edges, each weighted by its length. Adding corners along one doesn't move it.
pub fn Ring.middle(self) -> Fraction {
  var total = Vector(0, 0, 0)
  for i, start in @corners {
    end = @corner(i + 1)
    total = total.add(start.add(end).scale(end.sub(start).reach()))
  }

  Fraction { scaled: total, weight: perimeter(@corners).mul_int(2) }
}

fn perimeter(corners: [Vector]) -> Integer {
  var total = Integer.from_int(0)
  for i, start in corners {
    total = total.add(corners[(i + 1) % corners.size].sub(start).reach())
  }

  total
}

// Whether the corners go counterclockwise around a center, and just once. A five-pointed star's go
// twice.
pub fn Ring.circles_once(self, center: Fraction) -> Bool {
  spokes = @corners.map(corner => corner.scale(center.weight).sub(center.scaled))
  var laps = 0
  for i, spoke in spokes {
    next = spokes[(i + 1) % spokes.size]
    if @turn(spoke, next).sign() <= 0 { return false }
    if @turn(spokes[0], spoke).sign() < 0 and @turn(spokes[0], next).sign() >= 0 { laps += 1 }
  }

  laps == 1
}
