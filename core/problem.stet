// Why the package refused its input.

pub type Problem = not_finite | zero_length | wound_too_far

pub Problem is Shown {
  fn text(self) -> Text {
    match self {
      :not_finite => "a number is infinite or NaN"
      :zero_length => "an axis or a quaternion has a length of zero"
      :wound_too_far => "the previous sample has an angle beyond max_previous_angle"
    }
  }
}

// The sample of a track that couldn't be converted, counting from 0.
pub data BadSample { index: Int, problem: Problem }

pub BadSample is Shown {
  fn text(self) -> Text { "can't convert sample {@index}: {@problem}" }
}
