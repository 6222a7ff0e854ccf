// Checks that `from_faces` isn't far slower than an operation on the solid that it makes. Both sort
// the faces into a tree and cut each face against it, so the ratio suits a machine of any speed.

import math { tau }
import solids { Face, Vec3 }
import vectors { vec3 }

// The ratio is mostly just over 1, and the rest allows for a busy machine.
const max_ratio = 4

// Its top curves along x, and its bottom along y.
fn lens(strips: Int) -> List<List<Vec3>> {
  arc = List.filled_by(strips + 1, i => {
    x = 20.0 * F64(i) / F64(strips) - 10.0
    vec3(x, 0.0, 3.0 - x * x / 50.0)
  })

  aside = vec3(0.0, 10.0, 0.0)
  var half: List<List<Vec3>> = List.filled_by(strips, i => {
    [arc[i] - aside, arc[i + 1] - aside, arc[i + 1] + aside, arc[i] + aside]
  })

  end = arc + [vec3(10.0, 0.0, -1.0), vec3(-10.0, 0.0, -1.0)]
  half.push(end.map(corner => corner + aside))
  half.push(end.reversed().map(corner => corner - aside))
  half + half.map(outline => outline.map(corner => vec3(corner.y, corner.x, -corner.z)))
}

// Its top is turned by some angle, which leaves a waist of long, thin triangles.
fn drum(sides: Int, twist: F64) -> List<List<Vec3>> {
  (base, top) = (circle(sides, 0.0, 0.0), circle(sides, twist, 20.0))
  var outlines: List<List<Vec3>> = [base.reversed(), copy top]
  for i in 0..sides {
    next = (i + 1) % sides
    outlines.push([base[i], base[next], top[next]])
    outlines.push([base[i], top[next], top[i]])
  }

  outlines
}

fn circle(sides: Int, start: F64, height: F64) -> List<Vec3> {
  List.filled_by(sides, i => {
    angle = start + tau * F64(i) / F64(sides)
    vec3(10.0 * angle.cos(), 10.0 * angle.sin(), height)
  })
}

fn leaning(outlines: [List<Vec3>]) -> List<List<Vec3>> {
  outlines.map(outline => outline.map(corner => corner + vec3(corner.z, 0.0, corner.y)))
}

fn is_quick(name: Str, outlines: [List<Vec3>]) -> Bool {
  faces = outlines.map(corners => Face { corners, tag: 0 })
  start = Clock.monotonic()
  solid = solids.from_faces(faces)
  made = Clock.monotonic()
  if not solid.difference(solid).is_empty() { panic("a solid minus itself has no faces") }

  (making, subtracting) = (made - start, Clock.monotonic() - made)
  Console.print("{name}: made in {making.ms()} ms, and subtracted in {subtracting.ms()} ms")
  making < subtracting * max_ratio
}

fn main() -> u8 {
  verdicts = [
    is_quick("lens", lens(8000)),
    is_quick("leaning lens", leaning(lens(4000))),
    is_quick("drum", drum(8000, twist: 0.0)),
    is_quick("twisted drum", drum(16_000, twist: 1.0)),
  ]

  if verdicts.has(false) { 1 } else { 0 }
}
