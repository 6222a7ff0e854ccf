# Notes

## Open questions
- **Should a solid that's built on the corners from `faces()` meet a slanted round prism's end?** It
  can miss by a billionth today. A flat end's corners mostly need more than nine decimals, so they're
  rounded when they come back in, and count as computed.
- **What wins millions of units from the origin, where `start + travel` as a float isn't the sum on
  paper?** A round prism's end passes through the float, so the next prism that starts there still
  meets it, but a face that's written in decimals can miss it.

## Rules that must always hold
1. A result holds just the space that I asked for: what's in either solid, in both, or in the first
   and not the second.
2. A result is closed and its faces look outward, so I can measure it, test points against it and
   combine it again, as often as I like.
3. Every face of a result lies on a face of an input, and carries that face's tag.
4. Where faces coincide, at most one copy survives, and it has the first solid's tag.
5. Solids glued face to face keep no wall between them.
6. A solid minus itself has no faces.
7. Faces that don't enclose a solid are refused, and never give me a wrong answer later.
8. A round hole that starts or ends flush with a face is open there, at any slant.
9. A round prism that stands on a face is glued to it with no wall, at any slant.
10. There's no general tolerance: a real gap stays, and solids that share a face's corners meet.

## Other rules
- A caller's face may be bent or dented by about a ten-thousandth of its width, or by a few
  billionths. It then becomes triangles, which keep its corners and its tag, and stay in its plane if
  it has one. More is refused.
- A caller's face whose corners are all in line is left out. Repeated corners are ignored.
- One list of faces may hold several shells, which may touch along an edge or at a point. Shells that
  share part of a face are refused: make a solid of each, and take their union.
- An empty list of faces makes the empty solid, but a box or a prism with no volume is refused.
- A round prism's axis is its travel, rounded to nine decimals. Each of its ends and sides is one
  face, however narrow the sides are.
- A round prism is refused if it has fewer than three sides, or if its radius or travel rounds to 0.
- Solids that only touch have an empty intersection.
- A face that's cut comes back as several convex fragments, and neighbors in one plane aren't merged.
  A face that loses nothing comes back whole.
- A point that's tested is rounded like a corner. One that isn't finite is outside.
