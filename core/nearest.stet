// Chooses, among the triples that describe a rotation, the one nearest the previous sample.

part of euler

// The largest angle that a previous sample may have, which is some 16 million turns. Floats that
// are much larger are too far apart for the angles near them to keep to the tolerance.
pub const max_previous_angle = 1e8

// Returns the angles of a rotation that are nearest to `previous`, by the sum of the squared
// changes. They aren't limited to the standard ranges. At gimbal lock the first angle keeps its
// previous value, and the third makes up the rest of their combined turn.
pub fn Convention.to_angles_near(self, rotation: Rotation, previous: Angles) -> Sample
    fails Problem {
  claim succeeds == previous.can_be_followed()
  claim if fails {
    if previous.is_finite() { fails :wound_too_far } else { fails :not_finite }
  }

  claim if succeeds and result.is_locked { identical(result.angles.first, previous.first) }

  if not previous.is_finite() { fail :not_finite }
  if previous.largest() > max_previous_angle { fail :wound_too_far }
  Sample { angles, is_locked } = solve(self, rotation, first_if_locked: previous.first)
  direct = angles.wound_near(previous)
  if is_locked {
    return Sample { angles: Angles { ..direct, first: previous.first }, is_locked }
  }

  // Apart from whole turns, these two are the only triples for a rotation that isn't locked.
  flipped = angles.flipped(@order).wound_near(previous)
  is_flipped_nearer = flipped.squared_distance(previous) < direct.squared_distance(previous)
  Sample { angles: if is_flipped_nearer { flipped } else { direct }, is_locked }
}

// Returns the triple for the same rotation whose second angle is on the other side of gimbal lock.
fn Angles.flipped(self, order: Order) -> Angles {
  second = if order.repeats_an_axis() { -@second } else { pi - @second }
  Angles { first: @first + pi, second, third: @third + pi }
}

fn Angles.wound_near(self, target: Angles) -> Angles {
  Angles {
    first: wind_near(@first, target.first),
    second: wind_near(@second, target.second),
    third: wind_near(@third, target.third),
  }
}

fn Angles.squared_distance(self, other: Angles) -> F64 {
  vec3(@first - other.first, @second - other.second, @third - other.third).length_squared()
}

fn Angles.largest(self) -> F64 { max(@first.abs(), max(@second.abs(), @third.abs())) }

pub spec fn Angles.can_be_followed(self) -> Bool {
  @first.abs() <= 1e8 and @second.abs() <= 1e8 and @third.abs() <= 1e8
}
