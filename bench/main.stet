// Times the package on solids with many faces. An argument multiplies their number.

import math { pi, tau }
import random
import solids { Face, Solid, Vec3 }
import vectors { vec3 }

fn ball(center: Vec3, rings: Int) -> Solid<Int> {
  var faces = List<Face<Int>>()
  for ring in 0..rings {
    for step in 0..2 * rings {
      corners = [(0, 0), (1, 0), (1, 1), (0, 1)].map(((down, around)) => {
        latitude = pi * F64(ring + down) / F64(rings)
        longitude = tau * F64((step + around) % (2 * rings)) / F64(2 * rings)
        radius = latitude.sin()
        center + vec3(radius * longitude.cos(), radius * longitude.sin(), latitude.cos()) * 10
      })

      faces.push(Face { corners, tag: ring })
    }
  }

  solids.from_faces(faces)
}

fn rod(center: Vec3, offset: Vec3, radius: F64, sides: Size) -> Solid<Int> {
  solids.round_prism(center, offset, radius, sides, 1)
}

fn perforated_plate(rows: Int) -> Solid<Int> {
  var plate = solids.box(vec3(0.0, 0.0, 0.0), vec3(F64(rows), F64(rows), 1.0), 0)
  for i in 0..rows * rows {
    center = vec3(F64(i % rows) + 0.5, F64(i / rows) + 0.5, -1.0)
    plate = plate.difference(rod(center, vec3(0.0, 0.0, 3.0), 0.3, 32))
  }

  plate
}

// Each hole runs through many of the earlier ones.
fn riddled_block(holes: Int) -> Solid<Int> {
  var rng = random.new(1), block = solids.box(vec3(-5.0, -5.0, -5.0), vec3(5.0, 5.0, 5.0), 0)
  for _ in 0..holes {
    along = random_point(edit rng) * 2
    block = block.difference(rod(random_point(edit rng) / 3 - along, along * 2, 0.5, 16))
  }

  block
}

fn tumbled_box(turns: Int) -> Solid<Int> {
  var box = solids.box(vec3(0.0, 0.0, 0.0), vec3(1.0, 2.0, 3.0), 0)
  for i in 0..turns {
    box = box.turned(vec3(0.0, 0.0, 0.0), vec3(F64(i % 3), 1.0, 2.0), 37.0)
  }

  box
}

fn random_point(edit rng: random.Rng) -> Vec3 {
  (vec3(rng.float(), rng.float(), rng.float()) - 0.5) * 20
}

fn timed<E>(job: Str, make: fn() -> Solid<Int> fails E) -> Solid<Int> fails E {
  start = Clock.monotonic()
  solid = make()
  Console.print("{job}: {solid.face_count()} faces in {(Clock.monotonic() - start).ms()} ms")
  solid
}

fn time_queries(solid: Solid<Int>) {
  var rng = random.new(1), start = Clock.monotonic()
  points = List.filled_by(100_000, _ => random_point(edit rng))
  inside = solid.locate_all(points).count(location => location == :inside)
  Console.print("{inside} of {points.size} points inside: {(Clock.monotonic() - start).ms()} ms")

  start = Clock.monotonic()
  contained = points[..100].count(point => solid.contains(point))
  Console.print("{contained} of 100, one at a time: {(Clock.monotonic() - start).ms()} ms")

  start = Clock.monotonic()
  Console.print("volume {solid.volume()}: {(Clock.monotonic() - start).ms()} ms")

  start = Clock.monotonic()
  Console.print("{solid.faces().size} faces listed: {(Clock.monotonic() - start).ms()} ms")

  start = Clock.monotonic()
  Console.print("has bounds {solid.bounds() is not none}: {(Clock.monotonic() - start).ms()} ms")
}

fn time_placings(solid: Solid<Int>) {
  (point, direction) = (vec3(0.1, 0.2, 0.3), vec3(1.0, (2.0).sqrt(), pi))
  _ = timed("moved", () => solid.moved(point))
  _ = timed("turned", () => solid.turned(point, direction, 37.0))
  _ = timed("mirrored", () => solid.mirrored(point, direction))
  _ = timed("scaled", () => solid.scaled(point, direction))
}

fn time_rows(scale: Int) {
  drill = rod(vec3(0.5, 0.5, -1.0), vec3(0.0, 0.0, 3.0), 0.3, 32)
  (across, along) = (vec3(1.0, 0.0, 0.0), vec3(0.0, 1.0, 0.0))
  _ = timed("row of drills", () => drill.repeated(across, 4000 * scale))
  _ = timed("row of overlapping drills", () => drill.repeated(across * 0.4, 4000 * scale))

  rows = (400 * scale).isqrt()
  plate = solids.box(vec3(0.0, 0.0, 0.0), vec3(F64(rows), F64(rows), 1.0), 0)
  _ = timed("plate minus a grid", () => {
    plate.difference(drill.repeated(across, rows).repeated(along, rows))
  })
}

fn main() {
  scale = if Env.args() is [arg] { arg.to_int() else panic("the argument is a number") } else { 1 }
  rings = (2500 * scale).isqrt()
  a = timed("ball", () => ball(vec3(0.0, 0.0, 0.0), rings))
  b = ball(vec3(3.0, 4.0, 5.0), rings)
  _ = timed("ball minus itself", () => a.difference(a))
  time_queries(timed("union of two balls", () => a.union(b)))

  rods = [vec3(20.0, 3.0, 4.0), vec3(2.0, 20.0, 7.0)].map(
    along => rod(along / -2, along, 4.0, 1000 * scale)
  )
  _ = timed("crossed rods", () => rods[0].difference(rods[1]))
  time_placings(timed("perforated plate", () => perforated_plate((400 * scale).isqrt())))
  time_rows(scale)
  _ = timed("box turned 100 times", () => tumbled_box(100))
  _ = timed("box turned 1,000 times", () => tumbled_box(1000))
  _ = timed("riddled block", () => riddled_block(40 * scale))
}
