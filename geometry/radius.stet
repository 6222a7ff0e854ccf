// The rules for the radius of a round prism or a regular polygon.

import big { Integer }
import ./grid
import ./invalid { Invalid }

// A caller's radius that isn't negative. Its other faults are refused where it's used, since those
// of a round prism's other arguments come first.
pub type Radius {
  given: F64,
  rounded: F64?,  // This has nine decimals, or is none if the radius isn't finite.
}

// A negative radius would only give the outline half a turn, which hides the caller's mistake.
pub fn Radius.new(given: F64) -> Radius fails Invalid {
  claim if is_below_zero(given) { fails :negative_radius } else { succeeds }

  steps = grid.to_steps(given) else return Radius { given, rounded: none }
  if steps.sign() < 0 { fail :negative_radius }
  Radius { given, rounded: grid.ratio(steps, Integer.from_int(grid.steps_per_unit)) }
}

// A prism whose radius rounds to 0 is flat.
pub fn Radius.for_prism(self) -> F64 fails Invalid {
  length = @rounded else fail :not_finite
  if length == 0.0 { fail :no_volume }
  length
}

// A polygon's corners aren't rounded, so it takes a radius that would round to 0 as it is.
pub fn Radius.for_polygon(self) -> F64 fails Invalid {
  length = @rounded else fail :not_finite
  if length == 0.0 { @given } else { length }
}

// Whether a length is negative once it's rounded to nine decimals.
pub spec fn is_below_zero(length: F64) -> Bool {
  grid.to_steps(length) is some(steps) and steps.value() < 0
}
