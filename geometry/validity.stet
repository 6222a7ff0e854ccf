// Checks that a caller's faces enclose a solid.

import ./clip
import ./extent { Extent }
import ./grid { Vector }
import ./invalid { Invalid }
import ./measure
import ./plane { Plane, Point }
import ./polygon { Polygon }
import ./tree { Branch, CellId, Tree }

// Refuses outlines that don't close up, and names a corner where they're open.
//
// They're closed if every stretch of every line is run along equally often in each direction,
// whether by one edge or by several shorter ones. That's so just when, on each line, as many edges
// arrive at each corner as leave it.
pub fn check_closed(outlines: [List<Vector>]) fails Invalid {
  var balances = Map<Joint, Int>()
  for outline in outlines {
    for (start, end) in take edges_of(outline) {
      balances.get_or_insert(start, 0) -= 1
      balances.get_or_insert(end, 0) += 1
    }
  }

  for joint, balance in balances {
    if balance != 0 { fail :not_closed(Point.on_grid(joint.corner).near()) }
  }
}

// Refuses closed outlines whose polygons aren't the surface of a solid, and says why.
pub fn check_surface(outlines: [List<Vector>], polygons: [Frozen<Polygon>], extent: Extent)
    fails Invalid {
  volume = measure.volume(polygons)
  if volume > 0.0 and is_surface(polygons, extent) { return }

  // The volume alone doesn't say what's wrong, since a reversed shell's counts against the others'.
  if volume == 0.0 and are_sheets(outlines) { fail :no_volume }
  if volume < 0.0 and is_surface(polygons.map(polygon => Frozen.of(polygon.flipped())), extent) {
    fail :inside_out
  }

  fail :self_intersecting
}

// Where edges on one line end.
data Joint { corner: Vector, line: Vector }

fn edges_of(outline: [Vector]) -> List<(Joint, Joint)> {
  var edges = List<(Joint, Joint)>()
  for i, start in outline {
    end = outline[(i + 1) % outline.size]
    if start == end { continue }
    line = end.sub(start).simplest_direction()
    edges.push((Joint { corner: start, line }, Joint { corner: copy end, line }))
  }

  edges
}

// Whether closed outlines are just sheets with faces on both sides, and have no shell among them.
// Once their loose faces are peeled away, all that can be left of those is flat pieces.
fn are_sheets(outlines: [List<Vector>]) -> Bool {
  var numbers = Map<Joint, Int>(), normals = Map<List<Int>, Vector>()
  for outline in outlines {
    var joints = List<Int>()
    for (start, end) in take edges_of(outline) {
      for joint in [start, end] { joints.push(numbers.get_or_insert(joint, numbers.size)) }
    }

    // A face that's given twice has the same joints, and so is kept once.
    normal = grid.doubled_area(outline)
    if not normal.is_zero() { normals[joints.sorted()] = normal.simplest_direction() }
  }

  directions = normals.values()
  peeled(normals.keys(), numbers.size)
    .all(faces => { faces.all(face => directions[face] == directions[faces[0]]) })
}

// Takes away each face that has a joint to itself, until none has. A shell's faces never do, since
// it's closed. Each face is given by the numbers of its joints. Returns the positions of those that
// are left at each joint.
fn peeled(faces: [List<Int>], joint_count: Size) -> List<List<Int>> {
  var faces_at = List.filled(joint_count, List<Int>())
  for i, face in faces {
    for joint in face { faces_at[joint].push(i) }
  }

  var waiting = List.filled_by(joint_count, joint => joint)
  while waiting.pop() is some(next) {
    if faces_at[next].size != 1 { continue }
    loose = faces_at[next][0]
    for joint in faces[loose] { faces_at[joint].retain(i => i != loose) }
    waiting.extend(faces[loose])
  }

  faces_at
}

// Whether closed faces are the surface of a solid. They aren't if they cross or overlap, or if one
// shell is in a place that doesn't suit the way it faces.
//
// Closed faces wind around each cell of their tree some number of times, which should be 1 for a
// cell that's marked as inside, and 0 for the rest. That's so beyond the extent. It carries from
// one side of a dividing plane to the other if the marks change as the winding does at any one spot
// on the plane, so one polygon is tried in each.
pub fn is_surface(faces: [Frozen<Polygon>], extent: Extent) -> Bool {
  padded = extent.padded()  // No face lies in a side of this.
  var audit = Audit { tree: Tree(faces, padded), extent: padded, walls: [] }
  faces.all(
    face => clip.fragments(edit audit.tree, face, contact => contact != :aligned).is_empty()
  ) and audit.is_consistent(audit.tree.root())
}

// A walk through a tree. `walls` are the planes around the current cell, from the root down.
type Audit { tree: Tree, extent: Extent, walls: List<Wall> }

data Wall { plane: Frozen<Plane>, has_cell_in_front: Bool }

// allow(deep-input): Each cell has fewer faces than its parent, and mostly about half as many.
fn Audit.is_consistent(edit self, id: CellId) -> Bool {
  decreases @tree.shape(id).depth()
  claim terminates
  claim @tree.has_grown_from(old @tree)

  :divided(branch) = @tree.open(id) else return true
  if branch.faces.first() is some(face) {
    // The marks are known to change across this face, so the winding has to change by just 1.
    if branch.faces[1..].any(other => face.overlaps(other.value)) { return false }
  } else if @marks_change_across(branch.value) {
    return false
  }

  spec opened = @tree
  for (child, has_cell_in_front) in [(branch.front, true), (branch.back, false)] {
    invariant @tree.has_grown_from(opened)

    @walls.push(Wall { plane: branch.plane, has_cell_in_front })

    is_consistent = @is_consistent(child)
    _ = @walls.pop()
    if not is_consistent { return false }
  }

  true
}

// Whether inside meets outside at some one spot of the plane that divides the current cell.
fn Audit.marks_change_across(edit self, branch: Branch) -> Bool {
  claim @tree.has_grown_from(old @tree)

  var section = @extent.section(branch.plane)
  for wall in reverse @walls {
    if section.lie(wall.plane.value) != :across { continue }
    (front, back) = section.split(wall.plane)
    section = if wall.has_cell_in_front { front } else { back }
  }

  is_front_inside = follow_a_part(edit @tree, branch.front, edit section)
  is_front_inside != follow_a_part(edit @tree, branch.back, edit section)
}

// Trims a piece of a cell's wall until it borders just one undivided cell, and returns whether that
// one is inside.
// allow(deep-input): Each cell has fewer faces than its parent, and mostly about half as many.
fn follow_a_part(edit tree: Tree, id: CellId, edit piece: Polygon) -> Bool {
  decreases tree.shape(id).depth()
  claim terminates
  claim tree.has_grown_from(old tree)

  cell = tree.open(id)
  :divided(branch) = cell else return cell is :inside
  match piece.lie(branch.plane.value) {
    :front => {}
    :back => return follow_a_part(edit tree, branch.back, edit piece)
    :across => piece = piece.split(branch.plane).0
    :coplanar => panic("no cell is divided along its own wall")
  }

  follow_a_part(edit tree, branch.front, edit piece)
}
