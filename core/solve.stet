// Finds the Euler angles of a rotation.

part of euler

// Converted angles describe a rotation that's within this many radians of the one given.
pub const tolerance = 1e-6

// Two axes count as lined up when they're within this many radians of it. That covers the saves
// that README.md lists, which move a pose up to 8.5e-7 from lock, but not every save. Treating the
// axes as exactly lined up costs at most this much of the tolerance, and the rest is left for
// rounding, which is under 5e-8 at `max_previous_angle`.
pub const lock_margin = 9e-7

// Converted angles. At gimbal lock the first and third axes line up, so the rotation only
// determines their combined turn.
pub data Sample { angles: Angles, is_locked: Bool }

// Returns a rotation's angles in the standard ranges. The first and third are from -pi to pi. The
// second is from -pi/2 to pi/2, or from 0 to pi if the order repeats an axis. At gimbal lock the
// first is 0.
pub fn Convention.to_angles(self, rotation: Rotation) -> Sample {
  claim if result.is_locked { result.angles.first == 0.0 }
  claim if result.is_locked { @order.locks_at(result.angles.second) }
  tested claim if rotation.is_unit() { result.angles.is_in_standard_ranges(@order) }

  Sample { angles, is_locked } = solve(self, rotation, first_if_locked: 0.0)
  first = if is_locked { angles.first } else { wind_near(angles.first, 0.0) }
  Sample { angles: Angles { ..angles, first, third: wind_near(angles.third, 0.0) }, is_locked }
}

// Whether a second angle lines the first and third axes up exactly.
spec fn Order.locks_at(self, second: F64) -> Bool {
  if @first == @third { second == 0.0 or second == pi } else { second.abs() == pi / 2.0 }
}

spec fn Angles.is_in_standard_ranges(self, order: Order) -> Bool {
  @first.abs() <= pi
    and @third.abs() <= pi
    and if order.first == order.third { 0.0 <= @second <= pi } else { @second.abs() <= pi / 2.0 }
}

// Returns one triple for the rotation, whose second angle is in its standard range.
//
// This is the method of Bernardes and Viollet (2022). Turns by a, b and c in the order xyx make the
// quaternion cos(b/2) (cos s + i sin s) + sin(b/2) (j cos d + k sin d), where s = (a + c)/2 and
// d = (a - c)/2. Reading s, d and b by atan2 stays accurate next to gimbal lock, as asin doesn't.
fn solve(convention: Convention, rotation: Rotation, first_if_locked: F64) -> Sample {
  order = convention.order
  hand = handedness(convention)
  w = rotation.w
  i = rotation.vector_part().component(order.first)
  j = rotation.vector_part().component(order.second)
  k = rotation.vector_part().component(remaining_axis(order)) * hand

  // An order of three different axes becomes one that repeats its first, if it's followed by a
  // quarter turn about its second. That offsets the second angle, and may negate the third.
  (cos_sum, sin_sum, cos_difference, sin_difference) = if order.repeats_an_axis() {
    (w, i, j, k)
  } else {
    (w - j, i - k, w + j, i + k)
  }

  (offset, sign) = if order.repeats_an_axis() { (0.0, 1.0) } else { (pi / 2.0, -hand) }
  half_sum = sin_sum.atan2(cos_sum)
  half_difference = sin_difference.atan2(cos_difference)
  tilt = 2.0 * cos_difference.hypot(sin_difference).atan2(cos_sum.hypot(sin_sum))

  // At lock the tilt is made exact. Otherwise it would lean in whatever direction the kept first
  // angle gives it, which could double the error.
  (first, second, third, is_locked) = if tilt <= lock_margin {
    (first_if_locked, 0.0, 2.0 * half_sum - first_if_locked, true)
  } else if tilt >= pi - lock_margin {
    (first_if_locked, pi, first_if_locked - 2.0 * half_difference, true)
  } else {
    (half_sum + half_difference, tilt, half_sum - half_difference, false)
  }

  Sample { angles: Angles { first, second: second - offset, third: third * sign }, is_locked }
}

// Returns 1 if the first, second and remaining axes multiply as x, y and z do, and otherwise -1.
// Extrinsic turns multiply in the opposite order, which comes to the same as the opposite hand.
fn handedness(convention: Convention) -> F64 {
  is_cyclic = convention.order.second == (convention.order.first + 1) % 3
  if is_cyclic == (convention.frame is :intrinsic) { 1.0 } else { -1.0 }
}

// Returns the axis that's neither the first nor the second.
fn remaining_axis(order: Order) -> Axis { 3 - order.first - order.second }
