// Checks that `from_faces` isn't far slower than an operation on the solid that it makes. Both sort
// the faces into a tree and cut each face against it, so the ratio suits a machine of any speed.

import solids { Face, Vec3 }
import vectors { vec3 }

// It's mostly between 1 and 2.
const max_ratio = 8

// Its top curves along x, and its bottom along y.
fn lens(strips: Int) -> List<List<Vec3>> {
  arc = List.filled_by(strips + 1, i => {
    x = 20.0 * F64(i) / F64(strips) - 10.0
    vec3(x, 0.0, 3.0 - x * x / 50.0)
  })

  aside = vec3(0.0, 10.0, 0.0)
  var half: List<List<Vec3>> = List.filled_by(strips, i => {
    [arc[i] - aside, arc[i + 1] - aside, arc[i + 1] + aside, arc[i] + aside]
  })

  end = arc + [vec3(10.0, 0.0, -1.0), vec3(-10.0, 0.0, -1.0)]
  half.push(end.map(corner => corner + aside))
  half.push(end.reversed().map(corner => corner - aside))
  half + half.map(outline => outline.map(corner => vec3(corner.y, corner.x, -corner.z)))
}

fn is_quick(name: Str, outlines: [List<Vec3>]) -> Bool {
  faces = outlines.map(corners => Face { corners, tag: 0 })
  start = Clock.monotonic()
  solid = solids.from_faces(faces)
  made = Clock.monotonic()
  if not solid.difference(solid).is_empty() { panic("a solid minus itself has no faces") }

  (making, subtracting) = (made - start, Clock.monotonic() - made)
  Console.print("{name}: made in {making.ms()} ms, and subtracted in {subtracting.ms()} ms")
  making < subtracting * max_ratio
}

fn main() -> u8 {
  if is_quick("lens", lens(8000)) { 0 } else { 1 }
}
