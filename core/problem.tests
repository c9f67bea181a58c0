test "each problem says what was wrong" {
  expect Problem.all.map(problem => "{problem}") == [
    "a number is infinite or NaN",
    "an axis or a quaternion has a length of zero",
    "the previous sample has an angle beyond max_previous_angle",
    "a cone or a max bend or side has to be from 0 to pi radians, and a min from -pi to 0",
    "the twist limits have to be in order, and from -2 pi to 2 pi radians",
    "the bend axis is within 0.001 radians of the twist axis or its opposite",
  ]
}
