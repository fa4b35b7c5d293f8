// Why a call was refused.

pub type Problem =
  | flat
  | not_finite
  | too_far
  | no_such_point(Int)
  | box_changed
  | radii_mismatch
  | negative_reach
  | too_many
  | bad_cell

pub Problem is Shown {
  fn text(self) -> Text {
    match self {
      :flat => "the box is flat"
      :not_finite => "a coordinate is infinite or isn't a number"
      :too_far => "a shift doesn't fit in an Int, or a coordinate in an F64"
      :no_such_point(point) => "a link names point {point}, which doesn't exist"
      :box_changed => "the box isn't the one that the track began in"
      :radii_mismatch => "there isn't one radius for each point"
      :negative_reach => "a cutoff or a radius is negative"
      :too_many => "there are more links than the limit"
      :bad_cell => "no cell has these lengths and angles"
    }
  }
}
