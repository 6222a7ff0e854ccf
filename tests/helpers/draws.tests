// Random points, vectors and solids. Each test gives the range that it needs.

import random
import solids { Face, Solid, Vec3 }
import vectors { vec3 }
import ./shapes { at }

// Each coordinate is from `low` up to `high`.
pub fn random_point(edit rng: random.Rng, low: F64, high: F64) -> Vec3 {
  vec3(rng.float(), rng.float(), rng.float()).map(share => low + share * (high - low))
}

// Each part is up to `most` either way, and has just so many decimals. The vector is never zero.
pub fn random_vector(
  edit rng: random.Rng,
  most: Int,
  decimals: Int = 0,
  longer_than: F64 = 0.0,
) -> Vec3 {
  scale = (10).pow(decimals)
  loop {
    parts = List.filled_by(3, _ => rng.between(-most * scale, most * scale))
    vector = at(parts[0], parts[1], parts[2]) / F64(scale)
    if vector.length() > longer_than { return vector }
  }
}

// The rest draw from a lattice that's so small that many faces share a plane, an edge or a corner.

pub fn random_corner(edit rng: random.Rng) -> Vec3 { at(rng.below(3), rng.below(3), rng.below(3)) }

fn random_corners(edit rng: random.Rng, scale: F64 = 1.0) -> (Vec3, Vec3, Vec3, Vec3) {
  corners = List.filled_by(4, _ => random_corner(edit rng) * scale)
  (corners[0], corners[1], corners[2], corners[3])
}

// A model can use these faces, since the package has no part in making them.
pub fn random_tetrahedron(edit rng: random.Rng) -> List<Face<Int>> {
  loop {
    (a, b, c, d) = random_corners(edit rng)
    if (b - a).cross(c - a).dot(d - a) != 0.0 { return shapes.tetrahedron(a, b, c, d) }
  }
}

pub type Kind = box | prism | round_prism | tetrahedron

// The tags are from 0 to 5. Each face of a box or a tetrahedron has its own.
pub fn random_solid(
  edit rng: random.Rng,
  kinds: [Kind] = Kind.all,
  scale: F64 = 1.0,
) -> Solid<Int> {
  loop {
    (a, b, c, d) = random_corners(edit rng, scale)
    solid = match kinds[rng.below(kinds.size)] {
      :box => solids.box_tagged_by(a, b, face => Int(face))
      :prism => solids.prism([a, b, c], d - a, 1)
      :round_prism => solids.round_prism(a, b - a, scale, rng.between(3, 6), 2)
      :tetrahedron => solids.from_faces(shapes.tetrahedron(a, b, c, d))
    } catch :no_volume {
      continue
    }

    return solid
  }
}
