# Notes

## Open questions
- **When do two faces coincide?** SPEC.md gives no tolerance. Coordinates are rounded once, to nine
  decimal places, and everything after that is exact. So `0.1 + 0.2` meets `0.3`, but a block whose
  corners were only computed to lie on a slanted face can miss it by a billionth, and then keeps its
  wall. A tolerance would glue that block, at the price of results that aren't always closed.
- **Whose tag survives where faces coincide?** SPEC.md says only that at most one copy does. It's
  the first solid's.

## Rules that must always hold
1. A result holds just the space that I asked for: what's in either solid, in both, or in the first
   and not the second.
2. A result is closed and its faces look outward, so I can measure it, test points against it and
   combine it again, as often as I like.
3. Every face of a result lies on a face of an input, and carries that face's tag.
4. Where faces coincide, at most one copy survives.
5. Solids glued face to face keep no wall between them.
6. A solid minus itself has no faces.
7. Faces that don't enclose a solid are refused, and never give me a wrong answer later.
