// The binary space partitioning tree of a solid. Planes divide space into convex cells, until each
// cell is wholly inside the solid or wholly outside it.
//
// A cell is only divided when something first looks into it. So drilling a small hole in a large
// solid sorts just the faces that are near the hole.

import ./dividers
import ./extent { Extent }
import ./plane { Plane, Point }
import ./polygon { Polygon }
import ./shape { Shape }
import ./space { Place, Spot }

pub type Tree { slots: List<Slot>, top: Size, pub readonly shapes: ProofOnly<List<Shape>> }
  claim @shapes.size == @slots.size
    and every i, slot in @slots { slot.is_shaped(@shapes[i], @shapes) }

pub type CellId = index of Tree.slots

// An unsorted cell has the parts of the solid's faces that are in it, and there's at least one.
type Slot = sorted(Cell) | unsorted(List<Frozen<Polygon>>)

pub type Cell = inside | outside | divided(Frozen<Branch>)

pub data Branch {
  plane: Frozen<Plane>,
  front: CellId,
  back: CellId,
  faces: List<Frozen<Polygon>> = [],  // The parts of faces in this cell that lie in the plane.
}

// Where a point is, in relation to a solid.
pub type Location = inside | boundary | outside

pub spec fn Tree.has(self, id: CellId) -> Bool { Int(id) < @shapes.size }

pub spec fn Tree.shape(self, id: CellId) -> Shape { @shapes.get(Int(id)) else :filled(false) }

pub spec fn Tree.whole(self) -> Shape { @shapes.get(@top) else :filled(false) }

// Whether this tree has all of another's cells, with the same shapes.
pub spec fn Tree.has_grown_from(self, other: Tree) -> Bool {
  @top == other.top and other.shapes.is_prefix_of(@shapes)
}

spec fn Slot.is_shaped(self, shape: Shape, shapes: [Shape]) -> Bool {
  match self {
    :sorted(cell) => cell.is_shaped(shape, shapes)
    :unsorted(faces) => faces.size > 0 and shape == Shape.of_cell(faces, false)
  }
}

pub spec fn Cell.is_shaped(self, shape: Shape, shapes: [Shape]) -> Bool {
  :divided(branch) = self else return shape == :filled(self is :inside)
  front = shapes.get(Int(branch.front)) else return false
  back = shapes.get(Int(branch.back)) else return false
  shape == :divided(branch.plane.form(), front, back)
}

// The faces have to enclose a solid, which the extent holds.
pub fn Tree.new(take faces: List<Frozen<Polygon>>, extent: Extent) -> Tree {
  claim result.whole() == Shape.of(faces, extent)

  spec inner = Shape.of_cell(faces, false)
  var tree = Tree { slots: [], top: 0, shapes: proof_only([]) }
  outside = tree.add(:sorted(:outside), proof_only(:filled(false)))
  var rest = tree.add(slot_for(faces, is_filled: false), proof_only(inner))

  // The extent's sides come first, so that a slanted plane doesn't cut things far from the solid.
  planes = extent.planes()
  for i, plane in reverse planes {
    invariant tree.has(rest) and tree.shape(rest) == inner.fenced(extent.forms()[i..])

    branch = Branch { plane, front: outside, back: rest }
    rest =
      tree.add(:sorted(:divided(Frozen.of(branch))), proof_only(inner.fenced(extent.forms()[i..])))
  }

  tree.top = Int(rest)
  tree
}

pub fn Tree.root(self) -> CellId {
  claim @has(result) and @shape(result) == @whole()

  CellId.at(@slots, @top)
}

fn Tree.add(edit self, take slot: Slot, shape: ProofOnly<Shape>) -> CellId {
  proved require slot.is_shaped(shape, @shapes)
  claim @has_grown_from(old self) and @has(result) and @shape(result) == shape

  @slots.push(slot)
  @shapes = proof_only(@shapes + [shape])
  CellId.at(@slots, @slots.size - 1)
}

// `is_filled` is for a cell that has no faces in it.
fn slot_for(take faces: List<Frozen<Polygon>>, is_filled: Bool) -> Slot {
  if faces.is_empty() {
    :sorted(if is_filled { :inside } else { :outside })
  } else {
    :unsorted(faces)
  }
}

// Returns a cell, after dividing it if that hasn't been done.
pub fn Tree.open(edit self, id: CellId) -> Cell {
  claim terminates
  claim @has_grown_from(old self) and (old self).has(id) and result.is_shaped(@shape(id), @shapes)

  division = match @slots[id] {
    :sorted(cell) => return cell
    :unsorted(faces) => dividers.divide(faces)
  }

  front = @add(
    slot_for(take division.front, not division.is_facing_front),
    proof_only(@shape(id).front()),
  )
  back = @add(slot_for(take division.back, division.is_facing_front), proof_only(@shape(id).back()))
  branch = Branch { plane: division.plane, front, back, faces: take division.coplanar }
  cell = Cell.divided(Frozen.of(branch))
  @slots[id] = :sorted(cell)
  cell
}

pub fn Tree.locate(edit self, point: Point) -> Location {
  claim @has_grown_from(old self) and could_be(result, (old self).whole(), point.place())

  @locate_in(@root(), point)
}

// Whether a location could be that of a place. One that's inside has the solid on every side of it,
// one that's outside has it on none, and one that's within a cell isn't on the boundary.
spec fn could_be(location: Location, shape: Shape, place: Place) -> Bool {
  if location == :boundary { return not shape.is_clear_at(place) }
  every spot: Spot {
    if spot.place == place and shape.fills(spot) is some(is_filled) {
      is_filled == (location == :inside)
    }
  }
}

// allow(deep-input): Each cell has fewer faces than its parent, and mostly about half as many.
fn Tree.locate_in(edit self, id: CellId, point: Point) -> Location {
  decreases @shape(id).depth()
  claim terminates
  claim @has_grown_from(old self) and could_be(result, (old self).shape(id), point.place())

  match @open(id) {
    :inside => :inside
    :outside => :outside
    :divided(branch) => match branch.plane.side(point) {
      :front => @locate_in(branch.front, point)
      :back => @locate_in(branch.back, point)
      :on => {
        // A plane reaches beyond its faces, so being on it doesn't put a point on the surface.
        in_front = @locate_in(branch.front, point)
        if in_front == @locate_in(branch.back, point) { in_front } else { :boundary }
      }
    }
  }
}
