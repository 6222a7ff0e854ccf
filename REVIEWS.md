# Reviews

## 2027-01-08, at dde7fd0
I found one bug, which is a wrong refusal. I saw no wrong solid, wrong tag or panic.

### What I tried
- 800 random chains of placings, operations and rows, on solids that share planes or miss by a hair.
  Results were checked for closed, convex faces on their exact corners, a watertight `faces()`, the
  laws of sets, and `locate_all` against winding numbers. Rows were compared with adding their copies
  one by one, by volume and by each tag's area.
- 100,000 draws of two shells for `from_faces`: apart, touching, crossing and hollow.
- 10,000 slanted prisms: ellipses, sectors and rounded strips, thin and thick, up to five million
  from the origin, some written to six decimals. 15 were refused, all as in the bug below.
- Some 45 rows of up to 10,000 copies: apart, glued, nested and overlapping, with steps from 1e-9 to
  1e300. Also a plate with 3,600 holes, crossed grids, cones and prisms of 8,000 sides or more, 1,000
  nested shells, radii from 5e-10 to 1.7e308, and calling the package from another project.

### Bug: a long, convex outline is refused for being finely drawn
**Input.** A strip with half-round ends, 1 long between their centers and of radius 0.002, is turned
by 30 degrees in the plane z = 0 and written to six decimals. Each end has `n` edges.

```stet
fn strip(n: Int) -> List<solids.Vec3> {
  (s, c) = ((30.0).to_radians().sin(), (30.0).to_radians().cos())
  var corners = List<solids.Vec3>()
  for end in [1.0, -1.0] {
    for i in 0..=n {
      t = pi * (F64(i) / F64(n) - 0.5)
      (x, y) = (end * (0.5 + 0.002 * t.cos()), end * 0.002 * t.sin())
      corners.push(vec3(((x * c - y * s) * 1e6).round(), ((x * s + y * c) * 1e6).round(), 0.0) / 1e6)
    }
  }

  corners
}

expect solids.prism(strip(64), vec3(0.0, 0.0, 1.0), 0).volume().to_fixed(6) == "0.004012"
expect solids.prism(strip(256), vec3(0.0, 0.0, 1.0), 0).volume().to_fixed(6) == "0.004012"
```

**Right answer.** Both make a solid. Rule 12 of NOTES.md says that a convex face isn't refused for
being finely drawn, within README.md's limit, which at six decimals is corners within a millionth of
each other. With 256 edges, the nearest two are 23 millionths apart. The deepest dent that rounding
leaves is 0.6 millionths, and README.md allows a ten-thousandth of the width, or about 90 millionths.
NOTES.md does let a face be refused if its edges can't all be seen from its middle, but rule 12 and
README.md make no such exception.

**What it did.** With 64 edges it's accepted. With 256 it's refused: "face 0 isn't convex", by
`from_faces` too. Of the whole angles from 0 to 89, none is refused with 64 edges, 2 with 128, and 70
with 256. A strip that's 0.1 long, of radius 0.0005, is refused at 22 degrees with only 64 edges.

### For the owner to decide
README.md or NOTES.md names each of these, so I don't count them as bugs. Earlier tickets already
let the ones marked "settled" stand.

These leave a skin, a gap or a wall with no warning:
- **A step or a factor that nine decimals can't hold.** The box from (0, 0, 0) to (2, 1, 1), minus a
  row of six boxes that are 1/3 wide with a step of 1/3, leaves a skin with an area of 2. Scaling
  254 by 1/25.4, as from millimeters to inches, gives 10.000000066, which misses a face at 10.
- **Turns that add up on paper** (settled). A unit cube at the origin, joined to its copy turned
  twice by 45 about z, keeps a wall: the area is 12, and with one turn of 90 it's 10.
- **Computed corners on a slant** (settled). A tube of two `prism`s on `regular_polygon`s along (1,
  2, 3), with radii 5 and 2 and 32 sides, has a skin: the area is 320.4, and with `round_prism` it's
  295.4.
- **Far from the origin** (settled). A drill from z = 5000000.1 with a travel of 0.1 doesn't open a
  face at z = 5000000.2.

These are refused:
- **A slight dent with steep walls.** A square of side 10 is "not convex" with a square notch
  0.00001 deep, from 8 to 9 along one side. NOTES.md allows that, but README.md says that it becomes
  triangles.
- **An edge met by shorter ones at a computed corner** (settled). A mesh is "missing a face" if the
  edge from (0, 0, 0) to (1, 2, 0) is met at (1/3, 2/3, 0). NOTES.md's "on it to nine decimals"
  turns out to mean exactly on it after rounding.
- **`from_faces(solid.faces())`** refused 6 of 200 cubes that had one slanted cut by a rod.

And the rest:
- **A row whose copies overlap or are glued is their union,** though the ticket says that each copy
  has the solid's faces. Three glued cubes have 14 faces, not 18. That's the open question in
  NOTES.md.
- **Time.** 4,000 discs of radius 5, height 1 and 32 sides, with the step (0.001, 0.0007, 0.00001),
  take 13 s as a row, against 1.6 s to move. Long faces are slow where they cross only as seen from
  above: two layers of 4,000 bars at right angles, a unit apart, take 26 s in `from_faces`, and 40 s
  to subtract from themselves.

## 2027-01-08, a second review, at 3ea1b33
I found four more bugs. Two give a wrong solid with no warning, and two are in refusals. I saw no
wrong tag or panic. The code hasn't changed since the review above, so its bug is still open.

### What I tried
- One round prism made in two ways, some 21,000 times: from either end, with its radius computed or
  written out, and a few from a `regular_polygon`.
- The reasons that refusals give, and starting an outline at each of its corners.
- 5,000 intersections of tetrahedra against exact fractions. Each volume and area was the nearest
  float. Some 20,000 turns, by up to 1e300 degrees, were all within a trillionth of a degree.
- 10,000 shuffled meshes of up to 27 sheared cells, some with a cell doubled or inside out. Just the
  good ones were accepted. Also balls whose corners have six decimals, or are 32-bit floats.
- Long jobs, for time and growth: milling, cutting a gear, a spring, a torus, a lattice, a Menger
  sponge, 200 rods from one point, and parting and rejoining a solid 40 times. The slowest was 1,000
  overlapping cuts of a mill, at 38 s.
- Tags that are lists or NaN, and 64 tasks that drill one plate.

In the cases below, `origin` is (0, 0, 0) and `up` is (0, 0, 1).

### Bug 1: a round prism that's cut short from its far end keeps a fin
**Input.** A hexagonal bar, 13 across its flats, has its top half cut off by a prism with the same
axis, radius and sides. Every number has nine decimals or fewer, and the axis is z.

```stet
bar = solids.round_prism(origin, up * 10.0, 7.505553499, 6, "bar")
stub = bar.difference(solids.round_prism(up * 10.0, up * -5.0, 7.505553499, 6, "cut"))
```

**Right answer.** The stub is 5 high, with 8 faces and an area of 517.883, as it is if the cutter
starts at z = 5 and travels up. tests/round_prisms.tests expects a round prism to be "cut short by
one as wide, from either end". README.md does warn that computed corners can miss a slanted face,
but this caller computes none.

**What it did.** `bounds()` still reaches z = 10. There are 11 faces and the area is 592.939, since
a fin of about a billionth runs the whole length of the cut. That happens for 51 of the hexagons that
are 1 to 100 across, with the radius written to nine decimals. Plain radii seldom do it (5 of
14,000), but 88.6 with 32 sides does.

The same fin is left when both travel up, if the bar's radius is `13.0 / (3.0).sqrt()` and the
cutter's is 7.505553499. Those are equal once rounded to nine decimals, as README.md says that "your
numbers" are.

### Bug 2: `round_prism` and `regular_polygon` can disagree by a visible turn
**Input.** An axis at 45 degrees. (0, 0.3, 0.1 + 0.2) does it too.

```stet
axis = vec3(0.0, (45.0).to_radians().sin(), (45.0).to_radians().cos())
rod = solids.round_prism(origin, axis, 1.0, 6, 0)
swept = solids.prism(solids.regular_polygon(origin, axis, 1.0, 6), axis, 0)
```

**Right answer.** They're the same to a few billionths, since `round_prism` is documented as "the
prism that a `regular_polygon` sweeps out". With the axis (0, 0.3, 0.3), `rod.difference(swept)` has
no volume, and README.md says that 0.1 + 0.2 meets 0.3.

**What it did.** The hexagons are 30 degrees apart. The rod reaches x = 1, and the other x = 0.866.
Their difference has a volume of 0.1865, of the rod's 2.598. So a caller who uses the polygon to find
a socket's corners, or its `:side(i)`, gets the wrong place. With 3 sides and the axis (0.3, 0.1 +
0.2, 0), the triangles point opposite ways.

### Bug 3: a mesh with one half inside out is called flat
**Input.** A caller mirrors half of a part by hand, and forgets to reverse its corners.

```stet
right = solids.box(vec3(1.0, 0.0, 0.0), vec3(2.0, 1.0, 1.0), 0).faces()
left = right.map(f => solids.Face { corners: f.corners.map(p => vec3(-p.x, p.y, p.z)), tag: 1 })
expect solids.from_faces(right + left) fails :self_intersecting
```

**Right answer.** It's refused with the reason that says "one shell faces the wrong way", as it is if
the left box is half as wide.

**What it did.** It fails with `:no_volume`, "the solid is flat, to nine decimal places", for two unit
cubes. If the left box is twice as wide, it says "the faces look inward, so reverse the order of
their corners", though half of them look outward.

### Bug 4: a bent outline's fate depends on its first corner, and it may be called face 1
**Input.** `prism` sweeps (10, 6, 0), (5, 10, 0.002), (0, 6, 0), (0, 0, 0), (10, 0, 0) by `up`.

**Right answer.** The bend is near the allowance, so either accepting or refusing would do, but the
same from every start. `prism` documents that "a refusal calls it face 0", and the caller gave just
one face.

**What it did.** It says "the corners of face 1 aren't in one plane". Started at the second, third or
fourth corner, it says face 0. Started at the fifth, it's accepted, with a volume of 80.

### For the owner to decide
- **Small parts written to six decimals are refused once they're finely drawn,** as for a file in
  meters. The allowance shrinks with the face, and the rounding doesn't. A ball of quads with a radius
  of 0.01 is accepted at 16 by 8, and is "not in one plane" at 32 by 16. One of radius 0.1 is refused
  at 128 by 64. A circle of radius 0.002 is accepted with 256 corners, and is "not convex" with 360,
  though they're 35 millionths apart. README.md's ten-thousandth of the width allows all of these, but
  rule 12 and the limit of a millionth under Precision suggest that they'd work.
