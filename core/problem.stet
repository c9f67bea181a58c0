// Why the package refused its input.

pub type Problem = not_finite | zero_length

pub Problem is Shown {
  fn text(self) -> Text {
    match self {
      :not_finite => "a number is infinite or NaN"
      :zero_length => "an axis or a quaternion has a length of zero"
    }
  }
}
