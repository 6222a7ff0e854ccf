// The reasons for refusing to make or place a solid.

import vectors { Vec3 }

// Each Int is the position of a face in the caller's list, counting from 0.
pub type Invalid =
  | not_finite
  | no_volume
  | too_few_corners(Int)
  | not_flat(Int)
  | not_convex(Int)
  | not_closed(Vec3<F64>)
  | inside_out
  | self_intersecting
  | negative_radius
  | negative_factor
  | no_direction

pub Invalid is Shown {
  fn text(self) -> Text {
    match self {
      :not_finite => "a coordinate isn't a finite number"
      :no_volume => "the solid is flat, to nine decimal places"
      :too_few_corners(face) => "face {face} has fewer than three corners"
      :not_flat(face) => "the corners of face {face} aren't in one plane"
      :not_convex(face) => "face {face} isn't convex"
      :not_closed(at) => "a face is missing or reversed at ({at.x}, {at.y}, {at.z})"
      :inside_out => "the faces look inward, so reverse the order of their corners"
      :self_intersecting => "some faces cross or overlap, or one shell faces the wrong way"
      :negative_radius => "the radius is negative"
      :negative_factor => "a factor is negative"
      :no_direction => "there's no direction, to nine decimal places"
    }
  }
}
