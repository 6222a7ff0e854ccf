# Notes

## Rules that must always hold
1. A result holds just the space that I asked for: what's in either solid, in both, or in the first
   and not the second.
2. A result is closed and its faces look outward, so I can measure it, test points against it and
   combine it again, as often as I like.
3. Every face of a result lies on a face of an input, and carries that face's tag.
4. Where faces coincide, at most one copy survives, and it has the first solid's tag.
5. Solids glued face to face keep no wall between them.
6. A solid minus itself has no faces.
7. Faces that don't enclose a solid are refused, and never give me a wrong answer later.
8. A round hole that starts or ends flush with a face is open there, at any slant, within the
   limits that README.md gives under Precision.
9. A round prism that stands on a face is glued to it with no wall, at any slant, within the limits
   that README.md gives under Precision.
10. There's no general tolerance: a real gap stays, and solids that share a face's corners meet.
11. A negative radius never makes a solid or an outline.
12. A face with more than a slight dent is refused, however finely it's drawn, and a convex one isn't
    refused for being long or finely drawn, within the limits that README.md gives under Precision.
13. A prism with a good outline is never said to be inside out, crossing or not convex.
14. Placing two solids alike and then combining them gives just the space and tags that combining and
    then placing does. So what was flush stays flush, and a gap stays a gap. To place a solid is to
    move, turn, mirror or scale it.
15. Moving, turning and mirroring never change a solid's volume, or any tag's area.
16. A placing never rounds the solid. Each face stays one face, keeps its tag and looks outward.
17. Each copy in a row is exactly where moving the solid by the step, that many times over, would put
    it. Nothing drifts along a row.
18. Every face of a row has the tag of the face that it was copied from.
19. Round prisms with the same number of sides, whose axes are on one line and whose radii round
    alike, have sides that coincide exactly, within README.md's limits for flush ends. So one that's
    cut short by the other keeps nothing along the cut, from either end.
20. A regular polygon's corner i is within a few billionths of where side i starts, on the round
    prism with the same numbers.
21. I'm only told that my faces look inward if reversing them all would make a good solid. If just
    some shells are reversed, I'm told that one faces the wrong way, whatever their sizes.
22. Where an outline starts, and which way it runs, never decide whether it's accepted as flat and
    convex. A prism's refusal calls its outline face 0, and names no other.

## Other rules
- A caller's face may be bent or dented by about a ten-thousandth of its width, or by a few
  billionths. It then becomes triangles, which keep its corners and its tag, and stay in its plane if
  it has one. More is refused. A long face's triangles may have corners partway along its edges.
- A caller's face whose corners are all in line is left out. Repeated corners are ignored.
- A prism's outline isn't good if it runs out along a spike and back. Its sides overlap, and it's
  refused for that.
- An edge may be met by shorter ones, whose corners have to lie on it to nine decimals.
- One list of faces may hold several shells, which may touch along an edge or at a point. Shells that
  share part of a face are refused: make a solid of each, and take their union.
- An empty list of faces makes the empty solid, but a box or a prism with no volume is refused.
- A sheet with faces on both sides is refused as flat. A whole shell that's given each way round is
  refused because its faces overlap.
- A round prism's axis is its travel, rounded to nine decimals. Each of its ends and sides is one
  face, however narrow the sides are.
- A round prism is refused if it has fewer than three sides, or if its radius or travel rounds to 0.
- A round prism's first corner is toward y, or toward x if its axis is within 45 degrees of y.
- A radius is negative if it's below zero once it's rounded to nine decimals.
- A regular polygon's axis and radius are rounded to nine decimals too. One that would round to 0, from
  either side, is taken as it is.
- Solids that only touch have an empty intersection.
- A face that's cut comes back as several convex fragments, and neighbors in one plane aren't merged.
  A face that loses nothing comes back whole.
- A point that's tested is rounded like a corner. One that isn't finite is outside.
- Placing and retagging keep a solid's faces in their order. A rule for retagging is asked once for
  each face.
- A row is the union of its copies, so rules 1 to 5 hold for it. Where its copies' faces coincide, the
  earliest copy's tag is kept. A step that rounds to 0 gives the solid as it was, for any count from 1
  up.
