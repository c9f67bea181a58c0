import random
import ./inputs { posed, random_axis, random_perpendicular, random_rotation, uniform }
import ./model { Matrix, x_axis, z_axis }

test "a swing and a twist are recovered from the rotation that they make" (seed: u32) {
  var rng = random.new(seed)
  axis = random_axis(edit rng)
  hinge = random_perpendicular(edit rng, axis)
  for swing in [0.0, 1e-10, uniform(edit rng, 0.0, 3.0), 3.1] {
    for twist in [0.0, -1e-10, uniform(edit rng, -3.14, 3.14)] {
      parts = SwingTwist.of(posed(axis, hinge, swing, twist), axis * 0.01)
      expect parts.swing_angle.is_near(swing, 1e-13) and parts.twist_angle.is_near(twist, 1e-13)
      expect Matrix.of(parts.swing).gap(Matrix.turn(hinge, swing)) < 1e-13
      expect Matrix.of(parts.twist).gap(Matrix.turn(axis, twist)) < 1e-13
    }
  }
}

test "any rotation is its swing times its twist" (seed: u32) {
  var rng = random.new(seed)
  (rotation, axis) = (random_rotation(edit rng), random_axis(edit rng))
  parts = SwingTwist.of(rotation, axis)
  expect Matrix.of(parts.swing).times(Matrix.of(parts.twist)).gap(Matrix.of(rotation)) < 1e-14
  expect 0.0 <= parts.swing_angle <= pi and parts.twist_angle.abs() <= pi
}

test "a twist just short of a half turn keeps its sign" {
  twist = each(pi - 1e-12, 1e-12 - pi)
  expect SwingTwist.of(posed(z_axis, x_axis, 0.5, twist), z_axis).twist_angle.is_near(twist, 1e-14)
}

test "a reversed axis has no twist" {
  // The margin is 1e-5. The two around 9e-7 show that gimbal lock's narrower margin plays no part.
  (short_by, twist) =
    each((0.0, 0.0), (8.9e-7, 0.0), (9.1e-7, 0.0), (9.99e-6, 0.0), (1.001e-5, 1.0))
  rotation = posed(z_axis, x_axis, pi - short_by, 1.0)
  parts = SwingTwist.of(rotation, z_axis)
  expect parts.twist_angle.is_near(twist, 1e-9) and parts.swing_angle.is_near(pi - short_by, 1e-14)
  expect Matrix.of(parts.swing).times(Matrix.of(parts.twist)).gap(Matrix.of(rotation)) < 1e-14
}

test "an axis has to have a direction" {
  expect SwingTwist.of(Rotation.identity(), x_axis * 0.0) fails :zero_length
  expect SwingTwist.of(Rotation.identity(), x_axis * F64.nan()) fails :not_finite
}
