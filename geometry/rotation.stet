// Turns that can be made in exact arithmetic.
//
// Few angles have a sine and a cosine that are both fractions, and rounding those would change
// lengths. But any quaternion of whole numbers gives an exact turn, so it's the angle that gives.

import big { Integer }
import math { pi }
import ./grid { Vector }

// Angles are in billionths of a degree.
const half_turn = 180 * grid.steps_per_unit

// Sines and square roots are kept to this many binary places.
const places = 64

// Half of an angle may be off by 2^-48 radians, so the whole is within 4.1e-13 degrees. The floats
// that it comes from add a tenth as much.
const angle_bits = 48

// A turn about `along`. The tangent of half its angle is the length of `along`, over `rest`.
pub data Quaternion { along: Vector, rest: Integer }

// Returns a turn that's exactly about a direction, and within a trillionth of a degree of an angle.
// Only the angle's size and the axis's line choose its numbers, so opposite turns undo each other.
pub fn quaternion(direction: Vector, angle: Integer) -> Quaternion {
  require not direction.is_zero()
  claim result.along.value().is_parallel_to(direction.value())

  axis = direction.simplest_direction()
  least = least_angle(angle)
  guess = simplest_guess(axis, least.abs())
  sign = least.sign() * direction.leading_sign()
  Quaternion { along: axis.scale(guess.axes.mul_int(sign)), rest: guess.rest }
}

// Takes off whole turns, until no more than half of one is left either way.
fn least_angle(angle: Integer) -> Int {
  turns = grid.quotient(angle.add_int(half_turn), Integer.from_int(2 * half_turn))
  angle.sub(turns.mul_int(2 * half_turn)).to_int() else panic("it's at most half a turn")
}

// A quaternion whose `along` is some number of `axes`. `miss` is its length, times the sine of the
// error in half its angle, to twice `places`.
data Guess { axes: Integer, rest: Integer, miss: Integer }

// Each turn makes a solid's numbers longer by twice the length of its own. So this follows a
// continued fraction, and stops at the first guess that's close enough.
fn simplest_guess(axis: Vector, angle: Int) -> Guess {
  (zero, one) = (Integer.from_int(0), Integer.from_int(1))
  length = axis.map(part => part.shl(places)).length()

  // Taking the cosine as a sine makes it just 0 at 180 degrees, and equal to the sine at 90.
  var guess = Guess { axes: one, rest: zero, miss: sine_of_half(half_turn - angle).mul(length) }
  var next = Guess { axes: zero, rest: one, miss: sine_of_half(angle).shl(places) }
  while not guess.is_close(length) {
    if next.miss.is_zero() { return next }
    times = grid.quotient(guess.miss, next.miss)
    better = Guess {
      axes: guess.axes.add(next.axes.mul(times)),
      rest: guess.rest.add(next.rest.mul(times)),
      miss: guess.miss.sub(next.miss.mul(times)),
    }

    (guess, next) = (next, better)
  }

  guess
}

// A quaternion is at least as long as either of its parts.
fn Guess.is_close(self, axis_length: Integer) -> Bool {
  [@axes.mul(axis_length), @rest.shl(places)].any(part => {
    @miss.compare(part.shl(places - angle_bits)) <= 0
  })
}

fn sine_of_half(angle: Int) -> Integer {
  sine = (pi * (F64(angle) / F64(2 * half_turn))).sin()
  Integer.from_float(sine * (2.0).powi(places)) else panic("a sine is finite")
}
