// Checks a row of 4,000 drills, and that making it takes about as long as moving each one does.

import solids { Solid, Vec3 }
import vectors { vec3 }

const count = 4000

// It takes about half of the limit, and has three tries in case the machine is busy.
fn is_quick(name: Str, solid: Solid<Int>, step: Vec3) -> Bool {
  for _ in 0..3 {
    start = Clock.monotonic()
    _ = List.filled_by(count, i => solid.moved(step * F64(i)))
    middle = Clock.monotonic()
    _ = solid.repeated(step, count)
    (moving, repeating) = (middle - start, Clock.monotonic() - middle)
    Console.print("{name}: repeated in {repeating.ms()} ms, and moved in {moving.ms()}")
    if repeating < moving * 2 { return true }
  }

  false
}

fn is_right(row: Solid<Int>) -> Bool {
  volume = row.volume().to_fixed(3)
  Console.print("the row has {row.face_count()} faces and a volume of {volume}")
  row.face_count() == 136_000 and volume == "5618.601"
}

fn main() -> u8 {
  drill = solids.round_prism(vec3(0.0, 0.0, 0.0), vec3(0.0, 0.0, 5.0), 0.3, 32, 0)
  verdicts = [
    is_right(drill.repeated(vec3(1.0, 0.0, 0.0), count)),
    is_quick("along x", drill, vec3(1.0, 0.0, 0.0)),
    is_quick("with bounds that overlap", drill, vec3(0.5, -0.5, 0.0)),
  ]

  if verdicts.has(false) { 1 } else { 0 }
}
