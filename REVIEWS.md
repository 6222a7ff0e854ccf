# Reviews

## 2027-01-08, at dde7fd0
I found one bug, which is a wrong refusal. I saw no wrong solid, wrong tag or panic.

### What I tried
- 800 random chains of placings, operations and rows, on solids that share planes or miss by a hair.
  Results were checked for closed, convex faces on their exact corners, a watertight `faces()`, the
  laws of sets, and `locate_all` against winding numbers. Rows were compared with adding their copies
  one by one, by volume and by each tag's area.
- 100,000 draws of two shells for `from_faces`: apart, touching, crossing and hollow.
- 10,000 slanted prisms: ellipses, sectors and rounded strips, thin and thick, up to five million
  from the origin, some written to six decimals. 15 were refused, all as in the bug below.
- Some 45 rows of up to 10,000 copies: apart, glued, nested and overlapping, with steps from 1e-9 to
  1e300. Also a plate with 3,600 holes, crossed grids, cones and prisms of 8,000 sides or more, 1,000
  nested shells, radii from 5e-10 to 1.7e308, and calling the package from another project.

### Bug: a long, convex outline is refused for being finely drawn
**Input.** A strip with half-round ends, 1 long between their centers and of radius 0.002, is turned
by 30 degrees in the plane z = 0 and written to six decimals. Each end has `n` edges.

```stet
fn strip(n: Int) -> List<solids.Vec3> {
  (s, c) = ((30.0).to_radians().sin(), (30.0).to_radians().cos())
  var corners = List<solids.Vec3>()
  for end in [1.0, -1.0] {
    for i in 0..=n {
      t = pi * (F64(i) / F64(n) - 0.5)
      (x, y) = (end * (0.5 + 0.002 * t.cos()), end * 0.002 * t.sin())
      corners.push(vec3(((x * c - y * s) * 1e6).round(), ((x * s + y * c) * 1e6).round(), 0.0) / 1e6)
    }
  }

  corners
}

expect solids.prism(strip(64), vec3(0.0, 0.0, 1.0), 0).volume().to_fixed(6) == "0.004012"
expect solids.prism(strip(256), vec3(0.0, 0.0, 1.0), 0).volume().to_fixed(6) == "0.004012"
```

**Right answer.** Both make a solid. Rule 12 of NOTES.md says that a convex face isn't refused for
being finely drawn, within README.md's limit, which at six decimals is corners within a millionth of
each other. With 256 edges, the nearest two are 23 millionths apart. The deepest dent that rounding
leaves is 0.6 millionths, and README.md allows a ten-thousandth of the width, or about 90 millionths.
NOTES.md does let a face be refused if its edges can't all be seen from its middle, but rule 12 and
README.md make no such exception.

**What it did.** With 64 edges it's accepted. With 256 it's refused: "face 0 isn't convex", by
`from_faces` too. Of the whole angles from 0 to 89, none is refused with 64 edges, 2 with 128, and 70
with 256. A strip that's 0.1 long, of radius 0.0005, is refused at 22 degrees with only 64 edges.

### For the owner to decide
README.md or NOTES.md names each of these, so I don't count them as bugs. Earlier tickets already
let the ones marked "settled" stand.

These leave a skin, a gap or a wall with no warning:
- **A step or a factor that nine decimals can't hold.** The box from (0, 0, 0) to (2, 1, 1), minus a
  row of six boxes that are 1/3 wide with a step of 1/3, leaves a skin with an area of 2. Scaling
  254 by 1/25.4, as from millimeters to inches, gives 10.000000066, which misses a face at 10.
- **Turns that add up on paper** (settled). A unit cube at the origin, joined to its copy turned
  twice by 45 about z, keeps a wall: the area is 12, and with one turn of 90 it's 10.
- **Computed corners on a slant** (settled). A tube of two `prism`s on `regular_polygon`s along (1,
  2, 3), with radii 5 and 2 and 32 sides, has a skin: the area is 320.4, and with `round_prism` it's
  295.4.
- **Far from the origin** (settled). A drill from z = 5000000.1 with a travel of 0.1 doesn't open a
  face at z = 5000000.2.

These are refused:
- **A slight dent with steep walls.** A square of side 10 is "not convex" with a square notch
  0.00001 deep, from 8 to 9 along one side. NOTES.md allows that, but README.md says that it becomes
  triangles.
- **An edge met by shorter ones at a computed corner** (settled). A mesh is "missing a face" if the
  edge from (0, 0, 0) to (1, 2, 0) is met at (1/3, 2/3, 0). NOTES.md's "on it to nine decimals"
  turns out to mean exactly on it after rounding.
- **`from_faces(solid.faces())`** refused 6 of 200 cubes that had one slanted cut by a rod.

And the rest:
- **A row whose copies overlap or are glued is their union,** though the ticket says that each copy
  has the solid's faces. Three glued cubes have 14 faces, not 18. That's the open question in
  NOTES.md.
- **Time.** 4,000 discs of radius 5, height 1 and 32 sides, with the step (0.001, 0.0007, 0.00001),
  take 13 s as a row, against 1.6 s to move. Long faces are slow where they cross only as seen from
  above: two layers of 4,000 bars at right angles, a unit apart, take 26 s in `from_faces`, and 40 s
  to subtract from themselves.
