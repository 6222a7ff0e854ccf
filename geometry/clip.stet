// Cutting a polygon against a solid's tree.

import ./plane { Plane }
import ./polygon { Polygon }
import ./rules { Contact }
import ./shape { Shape }
import ./space { Form, Spot }
import ./tree { CellId, Tree }

part proofs/clip

// Which sides of a piece a descent is finding out about. A piece that lies in a dividing plane has
// different cells on its two sides, so it goes down one subtree and then down the other.
type Probe =
  | both_sides
  | front(CellId)  // This holds the cell that's behind the piece, which comes next.
  | back(Bool)     // This holds whether the solid fills the front.

// Returns the fragments of a polygon whose contact with the tree's solid is wanted.
pub fn fragments(
  edit tree: Tree,
  polygon: Frozen<Polygon>,
  is_wanted: fn(Contact) -> Bool,
) -> List<Frozen<Polygon>> {
  claim tree.has_grown_from(old tree)
  claim are_parts_of(result, polygon.value)
  claim every spot: Spot {
    if polygon.surrounds(spot) and (old tree).whole().contact(spot) is some(contact) {
      covers(result, spot, times: Int(is_wanted(contact)))
    }
  }

  var kept = List<Frozen<Polygon>>()
  _ = descend(edit tree, tree.root(), polygon, :both_sides, is_wanted, edit kept)
  kept
}

// Adds the wanted parts of a piece to `kept`, and returns whether that was all of it.
// allow(deep-input): Each cell has fewer faces than its parent, and mostly about half as many.
fn descend(
  edit tree: Tree,
  id: CellId,
  piece: Frozen<Polygon>,
  probe: Probe,
  is_wanted: fn(Contact) -> Bool,
  edit kept: List<Frozen<Polygon>>,
) -> Bool {
  spec start = (old kept).size
  proved require tree.has(id) and (if probe is :front(behind) { tree.has(behind) })
  decreases (probe.rank(), tree.shape(id).depth())
  claim terminates
  claim tree.has_grown_from(old tree)
  claim kept.size >= start and identical(kept[..start], (old kept)[..])
  claim are_parts_of(kept[start..], piece.value)
  claim every spot: Spot {
    if piece.surrounds(spot) and probe.finds(old tree, id, spot) is some(contact) {
      covers(kept[start..], spot, times: Int(is_wanted(contact)))
        and (if result { is_wanted(contact) })
    }
  }

  cell = tree.open(id)
  :divided(branch) = cell else {
    is_filled = cell is :inside
    contact = match probe {
      :both_sides => rules.contact(is_filled, is_filled)
      :front(behind) =>
        return descend(edit tree, behind, piece, :back(is_filled), is_wanted, edit kept)
      :back(fills_front) => rules.contact(fills_front, is_filled)
    }

    if not is_wanted(contact) { return false }
    kept.push(piece)
    proof covers_itself(piece)
    return true
  }

  proof spots_follow_their_piece(
    piece.value,
    branch.plane.value,
    tree.shape(branch.front),
    tree.shape(branch.back),
  )
  match piece.lie(branch.plane.value) {
    :front => descend(edit tree, branch.front, piece, probe, is_wanted, edit kept)
    :back => descend(edit tree, branch.back, piece, probe, is_wanted, edit kept)
    :coplanar => {
      is_aligned = piece.plane.faces_same_way(branch.plane.value)
      (ahead, behind) = if is_aligned {
        (branch.front, branch.back)
      } else {
        (branch.back, branch.front)
      }

      match probe {
        :both_sides => descend(edit tree, ahead, piece, :front(behind), is_wanted, edit kept)
        :front(_) => descend(edit tree, ahead, piece, probe, is_wanted, edit kept)
        :back(_) => descend(edit tree, behind, piece, probe, is_wanted, edit kept)
      }
    }
    :across => {
      count = kept.size
      (front, back) = piece.split(branch.plane)
      spec halves = (front, back)
      has_front = descend(edit tree, branch.front, Frozen.of(front), probe, is_wanted, edit kept)
      spec middle = kept.size
      has_back = descend(edit tree, branch.back, Frozen.of(back), probe, is_wanted, edit kept)
      proof halves_cover(
        kept[start..],
        kept[start..middle],
        kept[middle..],
        halves.0,
        halves.1,
        branch.plane.form(),
      )
      if not (has_front and has_back) { return false }

      // The cut removed nothing, so it's undone.
      kept.truncate(count)
      kept.push(piece)
      proof covers_itself(piece)
      true
    }
  }
}

pub spec fn are_parts_of(parts: [Frozen<Polygon>], whole: Polygon) -> Bool {
  every part in parts { identical(part.plane, whole.plane) and part.is_within(whole) }
}

// Whether just some number of polygons meet a spot, and it isn't on the edge of any of those.
pub spec fn covers(polygons: [Frozen<Polygon>], spot: Spot, times: Int) -> Bool {
  count_at(polygons, spot) == times and is_clear_of_edges(polygons, spot)
}

pub spec fn count_at(polygons: [Frozen<Polygon>], spot: Spot) -> Int {
  opaque

  polygons.count(polygon => polygon.meets(spot))
}

spec fn is_clear_of_edges(polygons: [Frozen<Polygon>], spot: Spot) -> Bool {
  opaque

  every polygon in polygons {
    if polygon.meets(spot) { polygon.surrounds(spot) }
  }
}
