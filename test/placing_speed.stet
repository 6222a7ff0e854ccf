// Checks that placing a plate with 400 holes takes less time than drilling it did.

import math { pi }
import solids { Invalid, Solid }
import vectors { vec3 }

fn perforated_plate() -> Solid<Int> {
  var plate = solids.box(vec3(0.0, 0.0, 0.0), vec3(20.0, 20.0, 1.0), 0)
  for i in 0..400 {
    start = vec3(F64(i % 20) + 0.5, F64(i / 20) + 0.5, -1.0)
    plate = plate.difference(solids.round_prism(start, vec3(0.0, 0.0, 3.0), 0.3, 32, 1))
  }

  plate
}

// It takes about a quarter of the limit, and has three tries in case the machine is busy.
fn is_quick(name: Str, limit: Duration, place: fn() -> Solid<Int> fails Invalid) -> Bool {
  for _ in 0..3 {
    start = Clock.monotonic()
    placed = place()
    taken = Clock.monotonic() - start
    Console.print("{name} {placed.face_count()} faces in {taken.ms()} ms, of {limit.ms()}")
    if taken < limit { return true }
  }

  false
}

fn main() -> u8 {
  start = Clock.monotonic()
  plate = perforated_plate()
  drilling = Clock.monotonic() - start
  (point, direction) = (vec3(0.1, 0.2, 0.3), vec3(1.0, (2.0).sqrt(), pi))
  verdicts = [
    is_quick("moved", drilling, () => plate.moved(point)),
    is_quick("turned", drilling, () => plate.turned(point, direction, 37.0)),
    is_quick("mirrored", drilling, () => plate.mirrored(point, direction)),
    is_quick("scaled", drilling, () => plate.scaled(point, direction)),
  ]

  if verdicts.has(false) { 1 } else { 0 }
}
