# Notes

## Open questions
- **When do two faces coincide?** SPEC.md gives no tolerance. Coordinates are rounded once, to nine
  decimal places, and everything after that is exact. So `0.1 + 0.2` meets `0.3`, but a block whose
  corners were only computed to lie on a slanted face can miss it by a billionth, and then keeps its
  wall. A tolerance would glue that block, at the price of results that aren't always closed.
- **Whose tag survives where faces coincide?** SPEC.md says only that at most one copy does. It's
  the first solid's.

## Rules that must always hold
1. A result holds just the space that I asked for: what's in either solid, in both, or in the first
   and not the second.
2. A result is closed and its faces look outward, so I can measure it, test points against it and
   combine it again, as often as I like.
3. Every face of a result lies on a face of an input, and carries that face's tag.
4. Where faces coincide, at most one copy survives.
5. Solids glued face to face keep no wall between them.
6. A solid minus itself has no faces.
7. Faces that don't enclose a solid are refused, and never give me a wrong answer later.

## Other rules
- A caller's face may be bent or dented by about a ten-thousandth of its width, or by a few
  billionths. It then becomes triangles, which keep its corners and its tag. More is refused.
- A caller's face whose corners are all in line is left out. Repeated corners are ignored.
- One list of faces may hold several shells, which may touch along an edge or at a point. Shells that
  share part of a face are refused: make a solid of each, and take their union.
- An empty list of faces makes the empty solid, but a box or a prism with no volume is refused.
- Solids that only touch have an empty intersection.
- A face that's cut comes back as several convex fragments, and neighbors in one plane aren't merged.
  A face that loses nothing comes back whole.
- A point that's tested is rounded like a corner. One that isn't finite is outside.
