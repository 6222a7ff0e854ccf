# solids
This Stet package builds parts in code, by adding and subtracting solids. You start from boxes, prisms or your own faces, and take their union, intersection or difference. The result is a new solid, which you can measure, test points against and combine again.

Each face carries a tag of your own type, and every face of a result has the tag of the face that it came from. So once you've drilled a hole, you can still tell its wall from the rest of the part.

## Drill and measure a part
These commands create a program and add the package to it. They suppose that you start beside this folder, and that it's called solids.

```sh
stet new plate tool empty
cd plate
stet add ../solids cad/solids
```

Replace src/main.stet with this program, which subtracts a drill from a plate:

```stet
import cad/solids
import vectors { vec3 }

fn main() {
  plate = solids.box(vec3(0.0, 0.0, 0.0), vec3(40.0, 30.0, 5.0), "plate")
  (start, travel) = (vec3(20.0, 15.0, 0.0), vec3(0.0, 0.0, 5.0))
  drill = solids.round_prism(start, travel, radius: 4.0, sides: 32, tag: "bore")
  drilled = plate.difference(drill)

  Console.print("volume: {drilled.volume().to_fixed(1)}")
  Console.print("area of the bore: {drilled.area_where(tag => tag == "bore").to_fixed(1)}")
  Console.print("the middle of the hole is {drilled.locate(vec3(20.0, 15.0, 2.5)).name}")
}
```

Then `stet run` prints:

```text
volume: 5750.3
area of the bore: 125.5
the middle of the hole is outside
```

The drill is just as long as the plate is thick, and the hole is open at both ends. Your numbers are rounded to nine decimal places as they come in, and every cut after that is exact. So `0.1 + 0.2` meets `0.3`, a real gap of a billionth stays, and no error builds up. There's no tolerance to choose.

## Drill many holes
`repeated` makes a row of copies, and a row of a row is a grid. This drills 400 holes at once:

```stet
plate = solids.box(vec3(0.0, 0.0, 0.0), vec3(20.0, 20.0, 1.0), "plate")
(start, travel) = (vec3(0.5, 0.5, 0.0), vec3(0.0, 0.0, 1.0))
drill = solids.round_prism(start, travel, radius: 0.3, sides: 32, tag: "bore")

row = drill.repeated(vec3(1.0, 0.0, 0.0), count: 20)
drills = row.repeated(vec3(0.0, 1.0, 0.0), count: 20)
perforated = plate.difference(drills)
```

For a larger example, `stet run demo/main.stet` in this folder makes a bracket. Add `-- --obj` to print it as an OBJ file.

## The calls
| Call | What it does |
|-|-|
| `box(corner, opposite, tag)` | Makes a box. |
| `round_prism(start, travel, radius, sides, tag)` | Makes a rod or a drill that points any way. Its ends are square to `travel`, and pass through `start` and `start + travel`. |
| `prism(base, offset, tag)` | Sweeps a convex outline, such as a `regular_polygon`, in any direction. |
| `box_tagged_by`, `round_prism_tagged_by`, `prism_tagged_by` | Give each face its own tag. |
| `from_faces(faces)` | Makes a solid from your own convex faces, whose corners run counterclockwise as seen from outside. |
| `Solid<Tag>.empty()` | Makes the solid with no faces. |
| `a.union(b)`, `a.intersection(b)`, `a.difference(b)` | Return a new solid. Where faces coincide and one survives, it's `a`'s. |
| `moved(offset)` | Moves a copy. This call and the next three are the *placings*. |
| `turned(point, direction, degrees)` | Turns a copy about the axis through `point`, counterclockwise as seen from the direction's tip. |
| `mirrored(point, direction)` | Mirrors a copy in the plane through `point` that's square to `direction`. |
| `scaled(point, factors)` | Scales a copy about `point`, with a positive factor for each of x, y and z. |
| `repeated(step, count)` | Returns the union of `count` copies, where copy i is moved by i times `step`, counting from 0. |
| `retagged(tag_for)` | Returns a copy whose tags come from your rule, and may be of another type. |
| `volume()`, `area()`, `area_where(test)`, `bounds()`, `face_count()`, `is_empty()` | Measure a solid. A volume or an area is the float that's nearest to the exact one. |
| `contains(point)`, `locate(point)`, `locate_all(points)` | Test points. `contains` counts the surface, and `locate` says `:inside`, `:boundary` or `:outside`. |
| `faces()` | Returns the convex faces and their tags, as a watertight mesh. |

A tag can be of any type that can be copied.

A placing rounds the numbers that you give it, but never the solid. So solids that are placed alike stay flush, and what's thinner than a billionth survives.

A row's step is rounded once, so nothing drifts. The row lists each copy's faces in turn, and a count of 0 gives the empty solid. Copies that are apart, or only touch along an edge or at a point, keep every face whole. Those that overlap or are glued lose what's buried, and where faces coincide, the earliest copy's is kept.

## What's proved
The package tells a solid's inside from its outside by a binary space partitioning tree. The proofs are about that tree, and about the exact faces that a `Solid` keeps. So here your numbers are the rounded ones, and an input's face may be one triangle of the face that you gave.

Most proofs only say what a call gives if it succeeds. Nothing proves that a call won't panic, or run out of memory or stack, and the rules on trees assume that the whole tree could be built. The proofs are checked for tags of Int, and meaning.stet defines their terms.

### Union, intersection and difference
- Each face of a result lies within one input's face, and has that face's tag and plane. It looks the same way too, except that the faces exposed by a difference are reversed.
- **Provided that each input's tree is right, which is only tested,** a result has exactly one face, looking outward, wherever its inside meets its outside, and no face anywhere else. So:
  - At most one copy of coinciding faces survives. If the first solid has a face there that looks the same way, the tag is that one's.
  - A union keeps no wall between solids that are glued face to face.
  - A difference leaves no skin where the cutter is flush with a face.
  - A solid minus itself has no faces.

  A tree is right if the solid has one outward face just where the tree's inside meets its outside. These rules leave out the lines where faces end or the tree's planes cross them, which have no area.
- Cuts are exact. A corner is never judged to be on the wrong side of a plane, and a corner that a cut makes is exactly on the three planes that meet there.
- Every walk down a tree comes to an end. Its depth is limited only by the number of faces.

### Making a solid
- A round prism's two ends are flat and convex, and have a corner for each side. They're square to its travel, look away from each other, and lie in the planes through `start` and the float sum `start + travel`. That they're convex is checked on every call.
- Each call that takes a radius refuses a finite, negative one as negative, and gives that reason for no other.
- A prism with a good outline is never said to be inside out, crossing or not convex. A refusal from `prism` or `prism_tagged_by` never names face 1 or a later one. Both are checked on every call, and such a reason is changed to flat. An outline is good if this package accepts it as a face, and it doesn't run out along a spike and back.

### Placing, repeating and retagging
- A placing keeps each face as one face, with its tag. All of the faces are placed alike and exactly, and what was in front of a face still is. That reducing a fraction on the way loses nothing is checked on every call.
- A move, a mirror or a scaling is just the one that you asked for. A turn changes no length and mirrors nothing. Points on its axis stay put, and every point keeps its height along the axis.
- Each face of a row lies within one of the solid's faces, moved by exactly i times the step for some i below the count. It has that face's tag and plane, and looks the same way.
- A row with a count of 1 has the solid's very own faces. A row is never refused except as not finite.
- Retagging changes no face, and gives each the tag that your rule returns for its old one.

## What's only tested
Most of these tests draw their solids, slants and sizes at random.

### Union, intersection and difference
- A solid's tree is right, and so a result holds the right space. Boxes are compared with a model made of unit cubes, and tetrahedra with one that tests points against each input. Solids that nearly coincide are tried against the laws of sets.
- Every solid is closed and has convex faces, however it's made, placed or combined.
- A solid minus itself doesn't even keep a face with no area.

### Making a solid
- Your numbers are rounded rightly. A solid's faces cover just the ones that you gave and have their tags, and a flat face stays in its plane.
- A convex outline is good, however long and finely drawn it is. A deep dent is refused and a slight one isn't, from every corner and either way round.
- A round prism is centered on its axis, and has the right sides, radius and tags. Its corners are within a few billionths of a `regular_polygon`'s, and round prisms on one line have the same sides.
- A flush round hole is open, a round prism is glued to the face that it stands on, and a gap of a billionth stays.

### Placing and repeating
- Placing and then combining gives the same space and tags as combining and then placing.
- Moving, turning and mirroring change no volume or area, to the last digit.
- A turn goes the right way and by the right angle, and opposite turns undo each other.
- A row has the space, the tags and the order of faces that adding its copies one by one gives.

### Measuring, refusals and speed
- Measurements and the locations of points are right, and `faces()` is watertight, with the right corners and tags.
- Good arguments are accepted, and bad faces, placings and rows are refused for the right reason.
- Trees are shallow. Making a solid takes about as long as subtracting it, placing a plate is quicker than drilling it, and a row takes about as long as moving its copies.

## What's checked at run time
Besides indexes and overflow, the package checks that a new face is flat, that a round prism's outline is convex, that three planes meet in one point, that a common divisor leaves no remainder, and that no cell is divided along its own wall. Only a bug in this package could fail one of those, and the call would then panic.

## Refusals
Combining and retagging can't fail. These calls can, with an `Invalid` that says why:

- Making a solid is refused if it's flat or not finite, or if its faces are bent, concave, open, inside out or crossing. A negative radius is refused too.
- A placing is refused, even for the empty solid, for the first of these that applies: a number isn't finite (`:not_finite`), a direction rounds to zero (`:no_direction`), a factor is below zero once it's rounded (`:negative_factor`), a factor rounds to zero (`:no_volume`), or a corner would be too far out for a float (`:not_finite`).
- A row is refused as `:not_finite` if its step isn't finite, even when there's nothing to copy, or if a copy's corner would be too far out for a float.

## Limits
### Faces and outlines
A face that's bent or dented by less than about a ten-thousandth of its width, or by a few billionths, becomes triangles. More than that is refused. A bend is measured from the face's lowest corner to its highest, and a dent from the straight line that bridges the whole of it.

- A notch whose walls are square or overhang may be refused at any depth.
- Keep an outline's corners further apart than their rounding, which is a few billionths, or a millionth if they're written to six decimals. Otherwise the face may be refused as not convex, or its prism as flat. The same goes for a corner that comes as close to the outline's other side, as beside a very sharp tip.
- A face that's less than about 0.04 across may need more than six decimals, or be refused as bent or not convex.
- A prism is refused as flat if its offset lies in or nearly in its outline's plane. But if rounding leaves it a true sliver, it's accepted, since that can't be told from a thin part that you meant.
- `faces()` rounds corners to floats. A result that was cut at a slant, or a bent, needle-thin face, can have slivers that are too thin to survive that, and then `from_faces` refuses them. So keep the `Solid` if you'll combine it again.

### Faces that should meet
Solids that are given the same corners for a face always meet. Faces that miss by a billionth leave a skin or a wall.

- The end of a `round_prism` coincides with any face that its start and travel, in nine decimals or fewer, put it in the plane of. That holds at any slant, radius and number of sides, within a million of the origin. Coordinates can be of any size, but from a few million out, a float sum can be a billionth off, so the far end of any prism can miss.
- Round prisms with the very same travel also meet if it was computed, so long as they have the same start, or one starts at the other's `start + travel`.
- Within those limits, round prisms on one line have sides that coincide exactly, whichever way each travels, if they have the same number of sides and their radii round alike.
- Any other corner that was only computed to lie on a slanted face, as by a sine, can miss it. That includes the corners of a slanted `regular_polygon`, and those that `faces()` returns and you didn't give. To join solids there, let them overlap.

### Turns
- A turn's angle may be off by a trillionth of a degree. It's exact for a multiple of 180, and for a multiple of 90 about x, y or z. Whole turns make no difference, and the opposite angle or direction undoes a turn exactly.
- Other turns that only add up on paper, as 30 and then 60 against 90, may miss by a hair. So may a turned face against one that you write in decimals. To get a flush slanted hole, build the part and its drill along an axis, and then turn both alike, or turn the drilled part.

### Speed
The union of two balls of 10,000 faces each takes about 0.3 s. Drilling the 400 holes above takes 0.4 s as a grid, and 2 s one by one. To time your own machine, run `stet build bench/main.stet -o tmp/bench && tmp/bench`.

- Each operation and each `contains` goes through all of a solid's faces. So give many points to `locate_all`, which does 100,000 in those two balls in 0.3 s.
- Long, thin faces that cross many others take time that grows with the square of their number. The intersection of two crossed rods takes 0.5 s with 1,000 sides each, and 7 s with 4,000. Making a cylinder whose ends are cut into thin triangles takes 0.2 s with 1,000 sides, and over 10 s with 8,000.
- Placing a plate of 39,000 faces takes 0.3 to 0.7 s. All of a direction's digits count, so it takes 6 s for (1e300, 1e-9, 3e200). Operations on a turned solid take about twice as long.
- You can place a solid any number of times, but each inexact turn, slanted mirror or scaling adds digits to its numbers, until it's undone. A chain's time grows with about the square of its length. Turning a box 100 times takes 0.02 s, 1,000 times 1 s, and 3,000 times 8 s. So for a ring of copies, turn the original by each whole angle, and not each copy from the last.
- A row of 4,000 drills of 32 sides takes 1.5 s, and needs some 450 MB. Copies that overlap closely at a slant can take several times as long.

## Working on the package
`stet prove` checks the proofs, and `stet test` runs the tests, most of which are in tests/. With `--scripts`, it also runs the timing programs in test/. AGENTS.md says where things go, and NOTES.md has the rules that a change has to keep.
