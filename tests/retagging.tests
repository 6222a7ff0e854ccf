import solids { Face, Solid }
import ./helpers/shapes { at }

test "retagging changes each tag, even to another type, and nothing else" {
  block = solids.box_tagged_by(at(0, 0, 0), at(3, 2, 1), face => Int(face))
  notched = block.difference(solids.box(at(2, 1, 0), at(3, 2, 1), 9))
  named: Solid<Text> = notched.retagged(number => "face {number}")
  expect named.faces()
    == notched.faces().map(face => Face<Text> { corners: face.corners, tag: "face {face.tag}" })
  expect named.contains(at(1, 1, 1)) and not named.contains(at(3, 2, 1))

  filled = named.union(solids.box<Text>(at(2, 1, 0), at(3, 2, 1), "plug"))
  expect filled.volume() == 6.0 and filled.area_where(tag => tag == "face 9") == 0.0
}

test "the empty solid stays empty when it's retagged" {
  expect Solid<Int>.empty().retagged(number => number > 0).is_empty()
}
