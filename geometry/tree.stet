// The binary space partitioning tree of a solid. Planes divide space into convex cells, until each
// cell is wholly inside the solid or wholly outside it.
//
// A cell is only divided when something first looks into it. So drilling a small hole in a large
// solid sorts just the faces that are near the hole.

import ./dividers
import ./extent { Extent }
import ./plane { Plane, Point }
import ./polygon { Polygon }

pub type Tree { slots: List<Slot> }

pub type CellId = index of Tree.slots

// An unsorted cell has the parts of the solid's faces that are in it, and there's at least one.
type Slot = sorted(Cell) | unsorted(List<Frozen<Polygon>>)

pub type Cell = inside | outside | divided(Frozen<Branch>)

pub data Branch {
  plane: Frozen<Plane>,
  front: CellId,
  back: CellId,
  faces: List<Frozen<Polygon>> = [],  // The parts of faces in this cell that lie in the plane.
}

// Where a point is, in relation to a solid.
pub type Location = inside | boundary | outside

// The faces have to enclose a solid, which the extent holds.
pub fn Tree.new(take faces: List<Frozen<Polygon>>, extent: Extent) -> Tree {
  var tree = Tree { slots: [:sorted(:outside)] }
  if faces.is_empty() { return tree }

  // The extent's sides come first, so that a slanted plane doesn't cut things far from the solid.
  var rest = tree.root()
  for plane in extent.planes() {
    branch = Branch { plane, front: tree.add(:sorted(:outside)), back: tree.add(:sorted(:outside)) }
    tree.slots[rest] = :sorted(:divided(Frozen.of(branch)))
    rest = branch.back
  }

  tree.slots[rest] = :unsorted(faces)
  tree
}

pub fn Tree.root(self) -> CellId { CellId.at(@slots, 0) }

fn Tree.add(edit self, take slot: Slot) -> CellId {
  @slots.push(slot)
  CellId.at(@slots, @slots.size - 1)
}

// Returns a cell, after dividing it if that hasn't been done.
pub fn Tree.open(edit self, id: CellId) -> Cell {
  cell: Cell = match replace(edit @slots[id], :sorted(:outside)) {
    :sorted(cell) => cell
    :unsorted(faces) => :divided(Frozen.of(@divide(faces)))
  }

  @slots[id] = :sorted(cell)
  cell
}

fn Tree.divide(edit self, take faces: List<Frozen<Polygon>>) -> Branch {
  plane = dividers.choose(faces)
  var front = List<Frozen<Polygon>>(), back = List<Frozen<Polygon>>()
  var coplanar = List<Frozen<Polygon>>()
  for face in take faces {
    match face.lie(plane.value) {
      :front => front.push(face)
      :back => back.push(face)
      :coplanar => coplanar.push(face)
      :across => {
        (front_part, back_part) = face.split(plane)
        front.push(Frozen.of(front_part))
        back.push(Frozen.of(back_part))
      }
    }
  }

  Branch {
    front: @add(slot_for(front, coplanar, plane.value, is_front: true)),
    back: @add(slot_for(back, coplanar, plane.value, is_front: false)),
    plane,
    faces: coplanar,
  }
}

// A side with no faces in it is all inside or all outside, and a face in the plane says which.
fn slot_for(
  take faces: List<Frozen<Polygon>>,
  coplanar: [Frozen<Polygon>],
  plane: Plane,
  is_front: Bool,
) -> Slot {
  if not faces.is_empty() { return :unsorted(faces) }
  :sorted(if coplanar[0].plane.faces_same_way(plane) == is_front { :outside } else { :inside })
}

pub fn Tree.locate(edit self, point: Point) -> Location { @locate_in(@root(), point) }

fn Tree.locate_in(edit self, id: CellId, point: Point) -> Location {
  match @open(id) {
    :inside => :inside
    :outside => :outside
    :divided(branch) => match branch.plane.side(point) {
      // allow(may-not-terminate): Each cell has fewer faces than the one that it's part of.
      :front => @locate_in(branch.front, point)
      :back => @locate_in(branch.back, point)
      :on => {
        // A plane reaches beyond its faces, so being on it doesn't put a point on the surface.
        in_front = @locate_in(branch.front, point)
        if in_front == @locate_in(branch.back, point) { in_front } else { :boundary }
      }
    }
  }
}
