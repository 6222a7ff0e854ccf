// Checks that any solid's faces should pass. They use nothing but what a caller can see.

import solids { Face, Solid, Vec3 }

type Corner = (u64, u64, u64)

fn key(corner: Vec3) -> Corner { (corner.x.bits(), corner.y.bits(), corner.z.bits()) }

// Whether each edge is matched by one that runs the other way between the same two corners.
pub fn is_watertight<Tag: Owned + Copy>(faces: [Face<Tag>]) -> Bool {
  var counts = Map<(Corner, Corner), Int>()
  for face in faces {
    for i, corner in face.corners {
      counts.increment((key(corner), key(face.corners[(i + 1) % face.corners.size])))
    }
  }

  counts.all((edge, count) => counts.get((edge.1, edge.0)) == count)
}

// Whether two solids hold exactly the same space.
pub fn is_same<Tag: Owned + Copy>(a: Solid<Tag>, b: Solid<Tag>) -> Bool {
  a.difference(b).is_empty() and b.difference(a).is_empty()
}

pub fn expect_closed<Tag: Owned + Copy>(solid: Solid<Tag>, area: F64, volume: F64) {
  expect solid.area().is_near(area, 1e-5)
  expect solid.volume().is_near(volume, 1e-5)
  expect is_watertight(solid.faces())
}
