// Rough copies of points and planes, in machine integers. They settle nearly every question of
// which side a point is on without any big arithmetic, and are proved never to give a wrong answer.
//
// They aren't floats, since nothing is proved about how a big fraction rounds to one of those.

import big { Integer }
import vectors { Axis }
import ./grid { Vector }
import ./space { Form, Place }

part proofs/rough

// A position counts in 4,096ths of a grid step, and a normal's largest part counts as `full_tilt`.
const fine_steps = 4096
const full_tilt = 1 << 61

type Coordinate = Int where -(1 << 62) <= it <= 1 << 62
type Tilt = Int where -full_tilt <= it <= full_tilt
type Offset = i128 where -(1 << 125) <= it <= 1 << 125

// Each of a rough height's three products is off by less than 1 << 63.
const max_error: i128 = 1 << 65

// The coordinates have been halved `shift` times to fit, which is 0 within half a million units of
// the origin.
pub type RoughPoint {
  parts: [Coordinate; 3],
  is_exact: [Bool; 3],
  shift: u32,
  pub readonly place: ProofOnly<Place>,
}
  claim @place.weight > 0
  claim every axis in 0..3 {
    is_near(
      @parts[axis],
      if @is_exact[axis] { 0 } else { 1 },
      @place.scaled.component(axis) * fine_steps,
      @place.weight * big.power(2, @shift),
    )
  }

// The offset has been halved `shift` times to fit. A plane has an `exact_axis` if it's at right
// angles to that axis, and rounding hasn't moved it.
pub type RoughPlane {
  normal: [Tilt; 3],
  offset: Offset,
  shift: u32,
  exact_axis: Axis?,
  pub readonly form: ProofOnly<Form>,
  reach: ProofOnly<Integer>,
}
  claim @reach.value() > 0
  claim every axis in 0..3 {
    is_near(
      @normal[axis],
      if @exact_axis is none { 1 } else { 0 },
      @form.normal.component(axis) * full_tilt,
      @reach.value(),
    )
  }
  claim is_near(
    @offset,
    if @exact_axis is none { 1 } else { 0 },
    @form.offset * full_tilt * fine_steps,
    @reach.value() * big.power(2, @shift),
  )
  claim every axis in 0..3 {
    @exact_axis is none or @exact_axis == axis or @normal[axis] == 0
  }

// Whether a guess is within some error of a fraction.
spec fn is_near(guess: Int, error: Int, numerator: Int, denominator: Int) -> Bool {
  (guess - error) * denominator <= numerator <= (guess + error) * denominator
}

// A quotient that's been rounded to a whole number.
data Quotient { value: i128, is_exact: Bool }

// Works out `numerator * factor / denominator`.
fn divide(numerator: Integer, factor: Int, denominator: Integer) -> Quotient {
  require denominator.sign() > 0
  claim is_near(result.value, 1, numerator.value() * factor, denominator.value())
  claim if result.is_exact {
    is_near(result.value, 0, numerator.value() * factor, denominator.value())
  }

  if numerator.is_zero() { return Quotient { value: 0, is_exact: true } }
  if numerator.to_int() is some(above) and denominator.to_int() is some(below) {
    product = i128(above) * factor
    value = product / below
    return Quotient { value, is_exact: value * below == product }
  }

  division =
    numerator.mul_int(factor).div_rem_floor(denominator) else panic("the denominator isn't 0")
  Quotient {
    value: division.quotient.to_i128() else panic("the shift makes it fit"),
    is_exact: division.remainder.is_zero(),
  }
}

// Returns how many times to halve a quotient, for it to have no more than some number of bits.
fn shift_to_fit(numerator_bits: Int, denominator: Integer, bits: Int) -> u32 {
  u32(max(0, numerator_bits - denominator.magnitude.bit_length() + 1 - bits))
}

// The position `scaled / weight`, in grid steps.
pub fn RoughPoint.new(scaled: Vector, weight: Integer) -> RoughPoint {
  require weight.sign() > 0
  claim result.place == Place { scaled: scaled.value(), weight: weight.value() }

  bits = scaled.component(scaled.dominant_axis()).magnitude.bit_length()
  shift = shift_to_fit(bits, weight, bits: 50)
  denominator = weight.shl(shift)
  x = divide(scaled.x, fine_steps, denominator)
  y = divide(scaled.y, fine_steps, denominator)
  z = divide(scaled.z, fine_steps, denominator)
  RoughPoint {
    parts: [Int(x.value), Int(y.value), Int(z.value)],
    is_exact: [x.is_exact, y.is_exact, z.is_exact],
    shift,
    place: proof_only(Place { scaled: scaled.value(), weight: weight.value() }),
  }
}

// The positions p, in grid steps, for which `normal · p + offset` is 0.
pub fn RoughPlane.new(normal: Vector, offset: Integer) -> RoughPlane {
  require not normal.is_zero()
  claim result.form == Form { normal: normal.value(), offset: offset.value() }

  reach = normal.reach()
  shift = shift_to_fit(offset.magnitude.bit_length(), reach, bits: 52)
  x = divide(normal.x, full_tilt, reach)
  y = divide(normal.y, full_tilt, reach)
  z = divide(normal.z, full_tilt, reach)
  distance = divide(offset.mul_int(fine_steps), full_tilt, reach.shl(shift))
  tilts: [Tilt; 3] = [Int(x.value), Int(y.value), Int(z.value)]
  is_exact = x.is_exact and y.is_exact and z.is_exact and distance.is_exact
  RoughPlane {
    normal: tilts,
    offset: distance.value,
    shift,
    exact_axis: if is_exact { sole_axis(tilts) } else { none },
    form: proof_only(Form { normal: normal.value(), offset: offset.value() }),
    reach: proof_only(reach),
  }
}

// Returns the axis that a normal lies along, or none if it's slanted.
fn sole_axis(normal: [Tilt; 3]) -> Axis? {
  match (normal[0], normal[1], normal[2]) {
    (_, 0, 0) => 0
    (0, _, 0) => 1
    (0, 0, _) => 2
    else => none
  }
}

// The same plane, with its front and back exchanged.
pub fn RoughPlane.flipped(self) -> RoughPlane {
  claim result.form == @form.reversed()

  RoughPlane {
    ..self,
    normal: [-@normal[0], -@normal[1], -@normal[2]],
    offset: -@offset,
    form: proof_only(@form.reversed()),
  }
}

// Returns the sign of a point's height above this plane, or none if it's too close to call.
pub inline fn RoughPlane.sign_at(self, point: RoughPoint) -> Int? {
  claim if result is some(sign) { sign == space.sign_of(@form.height(point.place)) }

  var offset: i128 = @offset
  var along = i128(@normal[0]) * point.parts[0]
    + i128(@normal[1]) * point.parts[1]
    + i128(@normal[2]) * point.parts[2]
  if @shift < point.shift {
    offset = try halved(offset, point.shift - @shift)
  } else if @shift > point.shift {
    along = try halved(along, @shift - point.shift)
  }

  proof height_is_near(self, point, along, offset)
  height = along + offset
  if height > max_error { return 1 }
  if height < -max_error { return -1 }

  // Machined parts have many corners in planes across an axis, where nothing has been rounded.
  axis = try @exact_axis
  if height != 0 or @shift != point.shift or not point.is_exact[axis] { return none }
  proof height_is_exact(self, point, axis)
  0
}

fn halved(number: i128, times: u32) -> i128? {
  claim if result is some(half) { is_halved(half, number, times) }

  if times > 64 { return none }
  proof big.power_of_two_is_shift(times)
  number >> times
}

spec fn is_halved(half: Int, number: Int, times: Int) -> Bool {
  half * big.power(2, times) <= number < (half + 1) * big.power(2, times)
}
