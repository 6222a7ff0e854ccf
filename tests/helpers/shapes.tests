// Points and faces for tests to build from.

import math { tau }
import solids { Face, Vec3 }
import vectors { vec3 }

pub const origin = at(0, 0, 0)
pub const up = at(0, 0, 1)

pub fn at(x: Int, y: Int, z: Int) -> Vec3 { vec3(F64(x), F64(y), F64(z)) }

// Each face is tagged with its position in the list.
pub fn numbered(outlines: [List<Vec3>]) -> List<Face<Int>> {
  List.filled_by(outlines.size, i => Face { corners: outlines[i], tag: i })
}

pub fn box_faces(low: Vec3, high: Vec3) -> List<Face<Int>> {
  solids.box_tagged_by(low, high, face => Int(face)).faces()
}

// The corners can be in any order.
pub fn tetrahedron(a: Vec3, b: Vec3, c: Vec3, d: Vec3) -> List<Face<Int>> {
  faces = numbered([[a, c, b], [a, b, d], [b, c, d], [c, a, d]])
  if (b - a).cross(c - a).dot(d - a) < 0.0 { reversed(faces) } else { faces }
}

pub fn reversed(faces: [Face<Int>]) -> List<Face<Int>> {
  faces.map(face => Face { corners: face.corners.reversed(), tag: face.tag })
}

pub fn map_corners(faces: [Face<Int>], change: fn(Vec3) -> Vec3) -> List<Face<Int>> {
  faces.map(face => Face { corners: face.corners.map(change), tag: face.tag })
}

// Turns a position about the z axis and then the x axis. It works in floats, so it isn't exact.
pub fn tilted(position: Vec3, angle: F64) -> Vec3 {
  (sin, cos) = (angle.sin(), angle.cos())
  y = position.x * sin + position.y * cos
  vec3(position.x * cos - position.y * sin, y * cos - position.z * sin, y * sin + position.z * cos)
}

pub fn to_six_decimals(corner: Vec3) -> Vec3 {
  vec3((corner.x * 1e6).round(), (corner.y * 1e6).round(), (corner.z * 1e6).round()) / 1e6
}

// A prism's sides, and then its ends. They look outward if the base runs counterclockwise around
// the offset.
pub fn swept_faces(base: [Vec3], offset: Vec3) -> List<Face<Int>> {
  top = base.map(corner => corner + offset)
  sides: List<List<Vec3>> = List.filled_by(base.size, i => {
    next = (i + 1) % base.size
    [base[i], base[next], top[next], top[i]]
  })

  numbered(sides + [base.reversed(), top])
}

// The area of a regular polygon.
pub fn polygon_area(radius: F64, sides: Int) -> F64 {
  F64(sides) * radius * radius * (tau / F64(sides)).sin() / 2.0
}
