import math { pi }
import random
import ./inputs { quaternion, random_axis, random_rotation, uniform }
import ./model { Matrix, x_axis, y_axis, z_axis }

test "a quarter turn about z takes x to y" {
  expect (Rotation.from_axis_angle(z_axis, pi / 2.0).rotate(x_axis) - y_axis).length() < 1e-15
}

test "rotations agree with matrices" (seed: u32) {
  var rng = random.new(seed)
  (axis, angle) = (random_axis(edit rng), uniform(edit rng, -10.0, 10.0))
  (a, b) = (Rotation.from_axis_angle(axis * 7.0, angle), random_rotation(edit rng))
  expect Matrix.of(a).gap(Matrix.turn(axis, angle)) < 1e-14
  expect Matrix.of(a.times(b)).gap(Matrix.of(a).times(Matrix.of(b))) < 1e-14
  expect Matrix.of(b.times(b.inverse())).gap(Matrix.of(Rotation.identity())) < 1e-14
  expect (b.rotate(axis) - Matrix.of(b).apply(axis)).length() < 1e-14
}

test "angle_to measures the shorter way around, even for a tiny turn" {
  (angle, shorter) = each((0.0, 0.0), (1e-12, 1e-12), (-2.0, 2.0), (pi, pi), (1.5 * pi, pi / 2.0))
  start = Rotation.from_quaternion(1.0, 2.0, 3.0, 4.0)
  end = start.times(Rotation.from_axis_angle(y_axis, angle))
  expect start.angle_to(end).is_near(shorter, 1e-15)
}

test "a unit quaternion is kept bit for bit" (seed: u32) {
  var rng = random.new(seed)
  unit = random_rotation(edit rng)
  expect Rotation.from_quaternion(unit.w, unit.x, unit.y, unit.z) == unit
}

// The proof covers the length of the result. This is about its direction.
test "any quaternion that's accepted points the way that it was given" (given: [F64; 4]) {
  [w, x, y, z] = given
  unit = Rotation.from_quaternion(w, x, y, z) catch _ { return }
  expected = proportions(given)
  for i, part in proportions([unit.w, unit.x, unit.y, unit.z]) {
    expect part.is_near(expected[i], 1e-15)
  }
}

fn proportions(parts: [F64]) -> List<F64> {
  largest = parts.map(part => part.abs()).max() else panic("a quaternion has parts")
  parts.map(part => part / largest)
}

test "a length that's off by rounding is kept, and one that's off by more is mended" {
  expect Rotation.from_quaternion(0.0, 0.0, 1.000000000000001, 0.0).y == 1.000000000000001
  expect Rotation.from_quaternion(0.0, 0.0, 1.00000000000001, 0.0).y == 1.0
}

test "a quaternion or an axis may have any length" {
  size = each(5e-324, 1e-200, 0.7, 1e200, F64.max_value())
  expected = Matrix.turn(vec3(1.0, 1.0, 1.0) / 3.0.sqrt(), 2.0 * pi / 3.0)
  expect Matrix.of(Rotation.from_quaternion(size, size, size, size)).gap(expected) < 1e-14
  about_axis = Rotation.from_axis_angle(vec3(size, size, size), 2.0 * pi / 3.0)
  expect Matrix.of(about_axis).gap(expected) < 1e-14
}

test "a vector may be nearly as long as the largest float" {
  axis = each(z_axis, vec3(0.0, 0.6, 0.8), vec3(0.6, 0.8, 0.0))
  (angle, length) = (each(pi, 2.0), each(1e308, 1.79e308))
  turned = Rotation.from_axis_angle(axis, angle).rotate(x_axis * length)
  expect (turned.map(part => part / length) - Matrix.turn(axis, angle).x).length() < 1e-14
}

test "an angle may have any size" {
  angle = each(1e18, -F64.max_value())
  expect Matrix.of(Rotation.from_axis_angle(x_axis, angle)).gap(Matrix.turn(x_axis, angle)) < 1e-14
}

test "the length doesn't drift, even when a rotation is squared over and over" {
  var rotation = Rotation.from_quaternion(1.0, 2.0, 3.0, 4.0)
  for _ in 0..1000 { rotation = rotation.times(rotation) }
  expect rotation.squared_length().is_near(1.0, 1e-15)
}

test "numbers that aren't a rotation are refused" {
  bad = each(F64.nan(), F64.infinity(), -F64.infinity())
  expect Rotation.from_quaternion(bad, 0.0, 0.0, 0.0) fails :not_finite
  expect Rotation.from_quaternion(1.0, 0.0, 0.0, bad) fails :not_finite
  expect Rotation.from_axis_angle(x_axis, bad) fails :not_finite
  expect Rotation.from_axis_angle(vec3(1.0, bad, 0.0), 1.0) fails :not_finite
  expect Rotation.from_quaternion(0.0, 0.0, -0.0, 0.0) fails :zero_length
  expect Rotation.from_axis_angle(vec3(0.0, 0.0, 0.0), 1.0) fails :zero_length
}
