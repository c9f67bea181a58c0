test "an angle gains or loses the whole turns that bring it nearest to the target" {
  (angle, target, turns) =
    each((1.0, 0.0, 0.0), (4.0, 0.0, -1.0), (-3.0, 3.0, 1.0), (0.5, -20.0, -3.0))

  expect wind_near(angle, target) == angle + tau * turns
}

test "an angle that's a half turn from the target is wound upward" {
  expect wind_near(each(pi, -pi), 0.0) == pi
}
