// The reasons for refusing to make a solid.

pub type Invalid = not_finite | no_volume

pub Invalid is Shown {
  fn text(self) -> Text {
    match self {
      :not_finite => "a coordinate isn't a finite number"
      :no_volume => "the solid is flat, to nine decimal places"
    }
  }
}
