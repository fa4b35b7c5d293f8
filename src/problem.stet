// Why a call was refused.

pub type Problem = flat | not_finite | too_far | no_such_point(Int) | box_changed

pub Problem is Shown {
  fn text(self) -> Text {
    match self {
      :flat => "the box is flat"
      :not_finite => "a coordinate is infinite or isn't a number"
      :too_far => "a shift doesn't fit in an Int, or a coordinate in an F64"
      :no_such_point(point) => "a link names point {point}, which doesn't exist"
      :box_changed => "the box isn't the one that the track began in"
    }
  }
}
