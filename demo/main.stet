// Makes an angle bracket with a rib and two bolt holes, and measures it. With --obj, it prints the
// bracket as a Wavefront OBJ file, which has a group for each tag.

import solids { Solid, Vec3 }
import vectors { vec3 }

type Surface = plate | rib | bore

fn drill(start: Vec3, travel: Vec3) -> Solid<Surface> {
  solids.round_prism(start, travel, radius: 4.0, sides: 32, tag: Surface.bore)
}

fn bracket() -> Solid<Surface> {
  foot = solids.box(vec3(0.0, 0.0, 0.0), vec3(40.0, 30.0, 5.0), Surface.plate)
  upright = solids.box(vec3(0.0, 0.0, 5.0), vec3(5.0, 30.0, 40.0), Surface.plate)
  triangle = [vec3(5.0, 13.0, 5.0), vec3(20.0, 13.0, 5.0), vec3(5.0, 13.0, 20.0)]
  rib = solids.prism(triangle, vec3(0.0, 4.0, 0.0), Surface.rib)

  blank = foot.union(upright).union(rib)
  blank
    .difference(drill(vec3(30.0, 15.0, 0.0), vec3(0.0, 0.0, 5.0)))
    .difference(drill(vec3(0.0, 15.0, 30.0), vec3(5.0, 0.0, 0.0)))
}

fn print_measurements(solid: Solid<Surface>) {
  Console.print("volume: {solid.volume().to_fixed(1)}")
  for surface in Surface.all {
    Console.print("{surface.name} area: {solid.area_where(tag => tag == surface).to_fixed(1)}")
  }

  Console.print("the middle of a hole is {solid.locate(vec3(30.0, 15.0, 2.5)).name}")
}

fn print_obj(solid: Solid<Surface>) {
  for face in solid.faces() {
    Console.print("g {face.tag.name}")
    for corner in face.corners { Console.print("v {corner.x} {corner.y} {corner.z}") }

    // A negative number counts back from the latest corner.
    count = face.corners.size
    Console.print("f {List.filled_by(count, i => "{i - count}").join(" ")}")
  }
}

fn main() -> u8 {
  match Env.args() {
    [] => print_measurements(bracket())
    ["--obj"] => print_obj(bracket())
    else => {
      Log.line("the only option is --obj")
      return 2
    }
  }

  0
}
