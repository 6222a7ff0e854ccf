# solids
Union, intersection and difference of closed polygon solids, by binary space partitioning trees. Every face of a result carries the tag of the input face that it lies on.

Add it with `stet add DIR cad/solids`, where DIR is this folder.

```stet
import cad/solids
import vectors { vec3 }

fn main() {
  plate = solids.box(vec3(0.0, 0.0, 0.0), vec3(40.0, 30.0, 5.0), "plate")
  (start, travel) = (vec3(20.0, 15.0, 0.0), vec3(0.0, 0.0, 5.0))
  drill = solids.round_prism(start, travel, radius: 4.0, sides: 32, tag: "bore")
  drilled = plate.difference(drill)

  Console.print(drilled.volume().to_fixed(1))  // 5750.3
  Console.print(drilled.area_where(tag => tag == "bore").to_fixed(1))  // 125.5
  Console.print("{drilled.contains(vec3(20.0, 15.0, 2.5))}")  // false
}
```

A tag can be of any type that can be copied. demo/main.stet makes a bracket, and can print it as an OBJ file.

| Call | What it does |
|-|-|
| `box(corner, opposite, tag)` | Makes a box. `box_tagged_by` gives each face its own tag. |
| `round_prism(start, travel, radius, sides, tag)` | Makes a rod or a drill that points any way. Its ends are exactly flat and square to `travel`, and pass through `start` and `start + travel`. `round_prism_tagged_by` gives each end and side its own tag. |
| `prism(base, offset, tag)` | Sweeps a convex outline, such as a `regular_polygon`, in any direction. `prism_tagged_by` gives each face its own tag. |
| `from_faces(faces)` | Makes a solid from your own convex faces, whose corners run counterclockwise as seen from outside. |
| `Solid<Tag>.empty()` | The solid with no faces. |
| `a.union(b)`, `a.intersection(b)`, `a.difference(b)` | Return a new solid, and can't fail. Where faces coincide and one survives, it's `a`'s. |
| `volume()`, `area()`, `area_where(test)`, `bounds()`, `face_count()`, `is_empty()` | Measure a solid. |
| `contains(point)`, `locate(point)`, `locate_all(points)` | Test points. `contains` counts the surface, and `locate` says `:inside`, `:boundary` or `:outside`. |
| `faces()` | Returns the convex faces and their tags, as a watertight mesh. |

Making a solid fails with an `Invalid` if it's flat or not finite, or if its faces are bent, concave, open, inside out or crossing.

## Precision
Coordinates of any size are rounded to nine decimal places as they come in, and every cut after that is exact. There's no tolerance to choose, and no error builds up as results are combined.

- `0.1 + 0.2` meets `0.3`, and solids that are given the same corners for a face always meet. A real gap stays, even if it's only a billionth.
- The end of a `round_prism` coincides with any face that its start and travel, in nine decimals or fewer, put it in the plane of. That holds at any slant, radius and number of sides, within a million of the origin. Much further out, a float can't hold nine decimals.
- Round prisms with the very same travel also meet if it was computed, so long as they have the same start, or one starts at the other's `start + travel`.
- Any other corner that was only computed to lie on a slanted face, as by a sine, can miss it by a billionth, and leave a skin or a wall. That includes the corners of a slanted `regular_polygon` that you give to `prism`, and those that `faces()` returns for a slanted `round_prism`. To join solids there, let them overlap.
- `faces()` rounds corners to floats. A result that was cut at a slant often has slivers that are too thin to survive that, and then `from_faces` refuses them. So keep the `Solid` if you'll combine it again.

## Speed
The union of two balls of 10,000 faces each takes about 0.3 s, and drilling 400 holes in a plate, one by one, about 2 s. Each operation and each `contains` goes through all of a solid's faces, so give many points to `locate_all`, which does 100,000 in those two balls in 0.3 s. To time your own machine, run `stet build bench/main.stet -o tmp/bench && tmp/bench`.

## What's proved
- Each face of a union, an intersection or a difference lies within one input face, and has that face's tag and plane. It looks the same way as that face, except that the faces exposed by a difference are reversed. The proof is checked for tags of Int.
- Given which sides of a fragment the other solid fills, the rules for keeping it leave exactly one outward face wherever the result's inside meets its outside, and none elsewhere. So they keep at most one of two coinciding faces, no wall between glued solids, and nothing of a solid minus itself. Finding which sides are filled, and applying the rules to the fragments, is only tested.
- The point that's worked out from three planes is exactly on all three, and the test of a point against a plane gives the right side, shortcuts included.
- Every walk down a solid's tree comes to an end, since each cell has fewer faces than its parent.
- The step that levels a round prism's corner leaves it exactly in the plane that it's given. Working that plane out from the travel, and making faces from the corners, is only tested.

## What's only tested
- That a result holds the right space and is watertight. Random boxes are compared with a model made of unit cubes, and random tetrahedra with one that tests points against each input. Solids that nearly coincide are tried against the laws of sets.
- That a flush round hole is open, that a round prism is glued to the face that it stands on, and that a gap of a billionth stays. Slants, radii and numbers of sides are drawn at random.
- Measuring, locating points, and which sets of faces are refused.

Indexes, and the need for three planes to meet in one point, are checked at run time.
