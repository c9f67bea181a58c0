// Why the package refused its input.

pub type Problem =
  | not_finite
  | zero_length
  | wound_too_far
  | bad_cone
  | bad_twist_range
  | parallel_axes

pub Problem is Shown {
  fn text(self) -> Text {
    match self {
      :not_finite => "a number is infinite or NaN"
      :zero_length => "an axis or a quaternion has a length of zero"
      :wound_too_far => "the previous sample has an angle beyond max_previous_angle"
      :bad_cone =>
        "a cone or a max bend or side has to be from 0 to pi radians, and a min from -pi to 0"
      :bad_twist_range => "the twist limits have to be in order, and from -2 pi to 2 pi radians"
      :parallel_axes => "the bend axis is within 0.001 radians of the twist axis or its opposite"
    }
  }
}

// The sample of a track that couldn't be converted, counting from 0.
pub data BadSample { index: Int, problem: Problem }

pub BadSample is Shown {
  fn text(self) -> Text { "can't convert sample {@index}: {@problem}" }
}
