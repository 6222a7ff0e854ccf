// A rough copy that never answered would meet every claim, and just be slow.

fn sign_at(normal: Vector, through: Vector, position: Vector) -> Int? {
  plane = RoughPlane(normal, normal.dot(through).neg())
  plane.sign_at(RoughPoint(position, Integer.from_int(1)))
}

fn huge(x: Int, y: Int, z: Int, bits: Size) -> Vector {
  Vector(x, y, z).map(part => part.shl(bits))
}

test "a point that's well clear of a plane is settled, at any size" {
  (bits, normal) = (each(0, 30, 47, 48, 60, 200, 1100), huge(3, -5, 7, each(0, 100)))
  through = huge(1, 2, 3, bits)
  expect sign_at(normal, through, huge(1, 2, 1000, bits)) == 1
  expect sign_at(normal, through, huge(0, 1, 0, bits)) == -1
}

test "a point that's in a plane across an axis is settled" {
  x = each(0, -1, 300_000_000, 250_000_000_000_000)
  expect sign_at(Vector(each(1, -7), 0, 0), Vector(x, 0, 0), Vector(x, 5, -7)) == 0
}

test "a point that's in a slanted plane is left to exact arithmetic" {
  expect sign_at(Vector(1, 2, 3), Vector(1, 1, 1), Vector(3, 0, 1)) is none
}

test "the numbers fit on both sides of each power of two" {
  one = Integer.from_int(1)
  above = one.shl(each(49, 50, 51, 52, 53, 64, 128)).sub_int(each(0, 1)).mul_int(each(1, -1))
  below = one.shl(each(1, 2, 40)).sub_int(each(0, 1))
  point = RoughPoint(Vector.unit(0).scale(above), below)
  plane = RoughPlane(Vector.unit(0).scale(below), above)
  expect plane.sign_at(point) == above.sign()
}
