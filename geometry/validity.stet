// Checks that a caller's faces enclose a solid.

import ./grid { Vector }

// Returns a corner where the outlines fail to close up, if there is one.
//
// They're closed if every stretch of every line is run along equally often in each direction,
// whether by one edge or by several shorter ones. That's so just when, on each line, as many edges
// arrive at each corner as leave it.
pub fn open_corner(outlines: [List<Vector>]) -> Vector? {
  var balances = Map<(Vector, Vector), Int>()
  for outline in outlines {
    for i, start in outline {
      end = outline[(i + 1) % outline.size]
      if start == end { continue }
      line = simplest_direction(end.sub(start))
      balances.get_or_insert((start, line), 0) -= 1
      balances.get_or_insert((copy end, line), 0) += 1
    }
  }

  for (corner, _), balance in balances {
    if balance != 0 { return corner }
  }

  none
}

// Gives the same answer for all vectors that are parallel.
fn simplest_direction(vector: Vector) -> Vector {
  divisor = vector.x.magnitude.gcd(vector.y.magnitude).gcd(vector.z.magnitude).to_integer()
  vector.map(part => grid.quotient(part.mul_int(vector.leading_sign()), divisor))
}
