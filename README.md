# solids
Union, intersection and difference of closed polygon solids, by binary space partitioning trees. Every face of a result carries the tag of the input face that it lies on.

Add it with `stet add DIR cad/solids`, where DIR is this folder.

```stet
import cad/solids
import vectors { vec3 }

fn main() {
  plate = solids.box(vec3(0.0, 0.0, 0.0), vec3(40.0, 30.0, 5.0), "plate")
  (start, travel) = (vec3(20.0, 15.0, 0.0), vec3(0.0, 0.0, 5.0))
  drill = solids.round_prism(start, travel, radius: 4.0, sides: 32, tag: "bore")
  drilled = plate.difference(drill)

  Console.print(drilled.volume().to_fixed(1))  // 5750.3
  Console.print(drilled.area_where(tag => tag == "bore").to_fixed(1))  // 125.5
  Console.print("{drilled.contains(vec3(20.0, 15.0, 2.5))}")  // false
}
```

A tag can be of any type that can be copied. demo/main.stet makes a bracket, and can print it as an OBJ file.

| Call | What it does |
|-|-|
| `box(corner, opposite, tag)` | Makes a box. `box_tagged_by` gives each face its own tag. |
| `round_prism(start, travel, radius, sides, tag)` | Makes a rod or a drill that points any way. Its ends are exactly flat and square to `travel`, and pass through `start` and `start + travel`. `round_prism_tagged_by` gives each end and side its own tag. |
| `prism(base, offset, tag)` | Sweeps a convex outline, such as a `regular_polygon`, in any direction. `prism_tagged_by` gives each face its own tag. |
| `from_faces(faces)` | Makes a solid from your own convex faces, whose corners run counterclockwise as seen from outside. |
| `Solid<Tag>.empty()` | The solid with no faces. |
| `a.union(b)`, `a.intersection(b)`, `a.difference(b)` | Return a new solid, and can't fail. Where faces coincide and one survives, it's `a`'s. |
| `moved(offset)` | Returns a moved copy. This call and the next three are the placings. |
| `turned(point, direction, degrees)` | Turns a copy about the axis through `point`. A positive angle is counterclockwise as seen from the direction's tip. |
| `mirrored(point, direction)` | Mirrors a copy in the plane through `point` that's at right angles to `direction`. |
| `scaled(point, factors)` | Scales a copy about `point`, with a positive factor for each of x, y and z. |
| `repeated(step, count)` | Returns a row of `count` copies as one solid. Copy i is moved by i times `step`, counting from 0. |
| `retagged(tag_for)` | Returns a copy whose tags come from your rule, and may be of another type. It can't fail. |
| `volume()`, `area()`, `area_where(test)`, `bounds()`, `face_count()`, `is_empty()` | Measure a solid. A volume or an area is the float that's nearest to the exact one. |
| `contains(point)`, `locate(point)`, `locate_all(points)` | Test points. `contains` counts the surface, and `locate` says `:inside`, `:boundary` or `:outside`. |
| `faces()` | Returns the convex faces and their tags, as a watertight mesh. |

Making a solid fails with an `Invalid` if it's flat or not finite, or if its faces are bent, concave, open, inside out or crossing. A round prism or a `regular_polygon` is also refused if its radius is negative.

A face that's bent or dented by less than about a ten-thousandth of its width, or by a few billionths, becomes triangles instead. Where it starts and which way it runs make no difference. A bend is measured from the face's lowest corner to its highest. A dent's depth is measured from the straight line that bridges the whole of it, however many corners it has. But a notch whose walls are square or overhang may be refused at any depth.

A prism whose outline is good is refused as flat if its offset lies in or nearly in that outline's plane. But rounding can leave such a prism a true sliver, which can't be told from a thin part that you meant. That one is accepted.

A placing is refused, even for the empty solid, for the first of these that applies: a number isn't finite (`:not_finite`), a direction rounds to zero (`:no_direction`), a factor is below zero once it's rounded (`:negative_factor`), a factor rounds to zero (`:no_volume`), or a corner would be too far out for a float (`:not_finite`).

## Rows and grids
A row of a row is a grid. To perforate a plate, subtract one grid of drills:

```stet
plate = solids.box(vec3(0.0, 0.0, 0.0), vec3(20.0, 20.0, 1.0), "plate")
(start, travel) = (vec3(0.5, 0.5, 0.0), vec3(0.0, 0.0, 1.0))
drill = solids.round_prism(start, travel, radius: 0.3, sides: 32, tag: "bore")

row = drill.repeated(vec3(1.0, 0.0, 0.0), count: 20)
drills = row.repeated(vec3(0.0, 1.0, 0.0), count: 20)
perforated = plate.difference(drills)
```

The step is rounded to nine decimals once, and its multiples are exact, so nothing drifts. A row lists copy 0's faces first, in their order and with their tags, then copy 1's, and so on. A count of 0 gives the empty solid.

A row is the union of its copies. Those that are apart, or only touch along an edge or at a point, keep every face whole. Those that overlap or are glued lose what's buried, and where faces coincide, the earliest copy's is kept.

A row is only refused as `:not_finite`: if a part of the step isn't finite, even when there's nothing to copy, or if a copy's corner would be too far out for a float.

## Precision
Coordinates of any size are rounded to nine decimal places as they come in, and every cut after that is exact. There's no tolerance to choose, and no error builds up as results are combined.

- `0.1 + 0.2` meets `0.3`, and solids that are given the same corners for a face always meet. A real gap stays, even if it's only a billionth.
- The end of a `round_prism` coincides with any face that its start and travel, in nine decimals or fewer, put it in the plane of. That holds at any slant, radius and number of sides, within a million of the origin. Much further out, a float can't hold nine decimals.
- Round prisms with the very same travel also meet if it was computed, so long as they have the same start, or one starts at the other's `start + travel`.
- Within those limits, round prisms whose axes are on one line have sides that coincide exactly, if they have the same number of sides and their radii round alike. Each may travel either way, so one cuts the other short cleanly from either end.
- Any other corner that was only computed to lie on a slanted face, as by a sine, can miss it by a billionth, and leave a skin or a wall. That includes the corners of a slanted `regular_polygon` that you give to `prism`, and those that `faces()` returns and you didn't give, as for a slanted `round_prism`. To join solids there, let them overlap.
- From a few million units out, a float sum can be a billionth off, so the far end of any prism can miss a face that's written in decimals.
- Keep an outline's corners further apart than their rounding. If they're within a few billionths, or a millionth when they're written to six decimals, the face may be refused as not convex, or its prism as flat. The same goes for a corner that comes as close to the outline's other side, as beside a very sharp tip, since rounding can make the two sides cross. Otherwise, a convex outline may be as long and as finely drawn as you like.
- A small face may need more than six decimals. The flaw that it's allowed shrinks with its width, and rounding doesn't, so one that's less than about 0.04 across may be refused as bent or not convex.
- `faces()` rounds corners to floats. A result that was cut at a slant often has slivers that are too thin to survive that, and then `from_faces` refuses them. A bent, needle-thin face can have such slivers too. So keep the `Solid` if you'll combine it again.

### Placing
Every number that you give a placing is rounded to nine decimals, but the solid never is. So solids that are placed alike stay flush, a gap stays a gap, and what's thinner than a billionth survives.

Moving, mirroring and scaling are exact. A turn's angle may be off by a trillionth of a degree, but it changes no length, and keeps its axis in place. The angle is exact for a multiple of 180, and for a multiple of 90 about x, y or z. Whole turns make no difference, and the opposite angle or direction undoes a turn exactly.

Other turns that only add up on paper, as 30 and then 60 against 90, may miss by a hair, and leave a skin or a wall. So may a turned face against one that you write in decimals. To get a flush slanted hole, build the part and its drill along an axis, and turn them afterward:

```stet
block = solids.box(vec3(0.0, 0.0, 0.0), vec3(10.0, 10.0, 10.0), "block")
(start, travel) = (vec3(5.0, 5.0, 10.0), vec3(0.0, 0.0, -4.0))
drill = solids.round_prism(start, travel, radius: 2.0, sides: 32, tag: "bore")

(point, direction) = (vec3(1.0, 1.0, 1.0), vec3(1.0, 2.0, 3.0))
slanted = block.difference(drill).turned(point, direction, 37.0)

// Turning both alike, and then drilling, gives the same solid.
same = block.turned(point, direction, 37.0).difference(drill.turned(point, direction, 37.0))
```

## Speed
The union of two balls of 10,000 faces each takes about 0.3 s, and drilling 400 holes in a plate, one by one, about 2 s. Each operation and each `contains` goes through all of a solid's faces, so give many points to `locate_all`, which does 100,000 in those two balls in 0.3 s.

Long, thin faces that cross many others take time that grows with the square of their number. The intersection of two crossed rods takes 0.5 s with 1,000 sides each, and 7 s with 4,000. Making a cylinder whose ends are cut into thin triangles takes 0.2 s with 1,000 sides, and over 10 s with 8,000.

Placing that plate, which has 39,000 faces, takes 0.3 to 0.7 s. A direction whose parts are of wildly different sizes takes longer, since all of its digits count: 1.5 s for (1e50, 1e-9, 3), and 6 s for (1e300, 1e-9, 3e200). Operations on a turned solid take about twice as long.

There's no limit on how often a solid is placed. But each turn that isn't exact adds some 15 to 25 digits to its numbers, so each later step is slower, and a chain's time grows with about the square of its length. Turning a box 100 times takes 0.02 s, 1,000 times 1 s, and 3,000 times 8 s. Drilling it then takes 0.003, 0.08 and 0.4 s. Slanted mirrors and scalings add digits too, and undoing a placing takes them off again. So for a ring of copies, turn the original by each whole angle, and not each copy from the last.

A row takes about as long as moving the solid once for each copy: 1.5 s for 4,000 drills of 32 sides, which need some 450 MB. Copies that overlap closely at a slant can take several times as long. Subtracting one grid drills the plate's 400 holes in 0.4 s, including making the grid.

To time your own machine, run `stet build bench/main.stet -o tmp/bench && tmp/bench`.

## What's proved
The proofs are about the exact faces that a `Solid` keeps. They share these limits:

- **The way in and the way out are only tested.** That's rounding your numbers to nine decimals, turning your faces into the solid's, and reading a solid with `faces()`, a measurement or a test of a point. Below, your numbers are the rounded ones, and an input's face may be one triangle of the face that you gave.
- **Most say only what a call gives if it succeeds.** That good arguments aren't refused is only tested, and nothing proves that a call won't panic, or run out of memory or stack. The rules that mention a tree assume that the whole tree could be built.
- They're checked for tags of Int.

meaning.stet defines the terms of the claims.

### Union, intersection and difference
- Each face of a result lies within one input's face, and has that face's tag and plane. It looks the same way too, except that the faces exposed by a difference are reversed.
- **Provided that each input's tree is right,** a result has exactly one face, looking outward, wherever its inside meets its outside, and no face anywhere else. So:
  - At most one copy of coinciding faces survives. If the first solid has a face there that looks the same way, the tag is that one's.
  - A union keeps no wall between solids that are glued face to face.
  - A difference leaves no skin where the cutter is flush with a face.
  - A solid minus itself has no faces.

  The tree is how the package tells a solid's inside from its outside. It's right if the solid has one outward face just where the tree's inside meets its outside. **That it's always right is only tested.** These rules also leave out the lines where faces end or the tree's planes cross them, which have no area.
- Cuts are exact. A corner is never judged to be on the wrong side of a plane, and a corner that a cut makes is exactly on the three planes that meet there.
- Every walk down a tree comes to an end. Its depth is limited only by the number of faces.

### Making a solid
- A round prism's two ends are flat and convex, and have a corner for each side. They're square to its travel, look away from each other, and lie in the planes through `start` and the float sum `start + travel`. That they're convex and square is checked on every call.
- Each call that takes a radius refuses a finite, negative one as negative, and gives that reason for no other.
- A prism with a good outline is never said to be inside out, crossing or not convex. That's checked on every call: if it's refused for any reason but not being finite, the reason is changed to flat. An outline is good if this package accepts it as a face, and it doesn't run out along a spike and back. That a convex outline counts as good is only tested.
- A refusal from `prism` or `prism_tagged_by` never names face 1 or a later one.

### Placing, repeating and retagging
- A placing keeps each face as one face, with its tag. All of the faces are placed alike and exactly, and what was in front of a face still is.
  - A move, a mirror or a scaling is just the one that you asked for.
  - A turn changes no length and mirrors nothing. Points on the axis stay put, and every point keeps its height along the axis. How far it turns, and which way, is only tested.

  That reducing a fraction on the way loses nothing is checked on every call.
- Each face of a row lies within one of the solid's faces, moved by exactly i steps for some i below the count. It has that face's tag and plane, and looks the same way. That every copy is there, with no face missing, doubled or out of order, is only tested.
- A row with a count of 1 has the solid's very own faces. A row is never refused except as not finite.
- Retagging changes no face, and gives each the tag that your rule returns for its old one.

## What's only tested
- That a solid's tree marks the right cells as inside, and so that a result holds the right space. Random boxes are compared with a model made of unit cubes, and random tetrahedra with one that tests points against each input. Solids that nearly coincide are tried against the laws of sets.
- That every solid is closed, has convex faces and agrees with its tree. Random boxes, prisms, round prisms, results, placed solids and rows go through the checks that your own faces get, on their exact corners.
- That a solid minus itself `is_empty()`, and doesn't keep a face with no area.
- A round prism's sides, radius and tags, that it's centered on its axis, and that good arguments aren't refused.
- That a flush round hole is open, that a round prism is glued to the face that it stands on, and that a gap of a billionth stays. Slants, radii and numbers of sides are drawn at random.
- That round prisms on one line have the same sides. Slants, radii and the way that each travels are drawn at random.
- That a `regular_polygon`'s corners are within a few billionths of those of the round prism with the same numbers.
- That placing and then combining gives the same space and tags as combining and then placing. Chains of placings are drawn at random, for solids that are flush or a billionth apart.
- That moving, turning and mirroring change no volume or area, to the last digit.
- A turn's angle, which angles are exact, and that opposite turns undo each other.
- That a row has the space, the tags and the order of faces that moving and adding its copies one by one gives. Steps and counts are drawn at random, for copies that are apart, glued or overlapping.
- Which placings and rows are refused, and why.
- That a solid's faces cover just the ones that you gave and have their tags, and that a flat face stays in its plane.
- That a deep dent is refused and a slight one isn't, even if the corners crowd along one side. Dents are drawn at random, and rough outlines are compared with a model that tries every bridge.
- That an outline gets the same answer from every corner and either way round, on both sides of the depth at which it's first refused.
- That a long, convex outline makes a prism once it's written to six decimals. Its shape, fineness and slant are drawn at random.
- Rounding coordinates as they come in and go out, and that `faces()` is watertight and gives each face its tag.
- That trees are shallow, that making a solid takes about as long as subtracting it, that placing the plate is quicker than drilling it, and that a row takes about as long as moving its copies.
- Measuring, locating points, and which sets of faces are refused, and why.

## What's checked at run time
Indexes and overflow, that a new face is flat, that a round prism's outline is convex, that three planes meet in one point, that a common divisor leaves no remainder, and that no cell is divided along its own wall. Only a bug in this package could fail one of those, and the call would then panic.
