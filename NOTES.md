# Notes

## Rules that must always hold
Rules 10 to 12 hold within the limits that README.md gives.

### Combining, placing and repeating
1. A result holds just the space that I asked for: what's in either solid, in both, or in the first
   and not the second. A solid minus itself has no faces.
2. A result is closed and its faces look outward, so I can measure it, test points against it and
   combine it again, as often as I like.
3. Every face of a result lies on a face of an input, and carries that face's tag. A face that's
   placed, or copied into a row, keeps its tag too.
4. Where faces coincide, at most one copy survives, and it has the first solid's tag.
5. Solids glued face to face keep no wall between them, and those that share a face's corners are
   glued. A real gap stays, however thin it is.
6. A placing never rounds the solid, and each face stays one face that looks outward. Moving, turning
   and mirroring never change the volume, or any tag's area.
7. Placing two solids alike and then combining them gives just the space and tags that combining and
   then placing does. So what was flush stays flush, and a gap stays a gap.
8. Each copy in a row is exactly where moving the solid by the step, that many times over, would put
   it. Nothing drifts along a row.

### Making a solid
9. Faces that don't enclose a solid are refused, and never give me a wrong answer later. I'm only told
   that they look inward if reversing them all would make a good solid. If just some shells are
   reversed, I'm told that one faces the wrong way, whatever their sizes.
10. A round prism's end that's flush with a face leaves nothing between them, at any slant. A hole is
    open there, and a prism that stands on the face is glued to it.
11. Round prisms with the same number of sides, whose axes are on one line and whose radii round
    alike, have sides that coincide exactly. So one that's cut short by the other keeps nothing along
    the cut, from either end.
12. A face with more than a slight dent is refused, however finely it's drawn, and a convex one isn't
    refused for being long or finely drawn.
13. Where an outline starts, and which way it runs, never decide whether it's accepted as flat and
    convex.
14. A prism's refusal calls its outline face 0, and names no other. One with a good outline is never
    said to be inside out, crossing or not convex.
15. A regular polygon's corner i is within a few billionths of where side i starts, on the round
    prism with the same numbers.
16. A negative radius never makes a solid or an outline.

## Other rules
### A caller's faces
- The triangles of a slightly bent or dented face keep its corners and its tag, and stay in its plane
  if it has one. A long face's triangles may have corners partway along its edges.
- A face whose corners are all in line is left out. Repeated corners are ignored.
- An edge may be met by shorter ones, whose corners have to lie exactly on it once they're rounded.
- One list of faces may hold several shells, which may touch along an edge or at a point. Shells that
  share part of a face are refused: make a solid of each, and take their union.
- An empty list of faces makes the empty solid.
- A sheet with faces on both sides is refused as flat. A whole shell that's given each way round is
  refused because its faces overlap.

### Prisms and regular polygons
- A prism whose outline runs out along a spike and back is refused because its sides overlap.
- A round prism's axis is its travel, rounded to nine decimals. Each of its ends and sides is one
  face, however narrow the sides are.
- A round prism is refused if it has fewer than three sides, or if its radius or travel rounds to 0.
- A round prism's first corner is toward y, or toward x if its axis is within 45 degrees of y.
- A radius is negative if it's below zero once it's rounded to nine decimals.
- A regular polygon's axis and radius are rounded to nine decimals too. One that would round to 0, from
  either side, is taken as it is.

### Results
- Solids that only touch have an empty intersection.
- A face that's cut comes back as several convex fragments, and neighbors in one plane aren't merged.
  A face that loses nothing comes back whole.
- A point that's tested is rounded like a corner. One that isn't finite is outside.
- Placing and retagging keep a solid's faces in their order. A rule for retagging is asked once for
  each face.
- A row whose step rounds to 0 is the solid itself, for any count from 1 up.
