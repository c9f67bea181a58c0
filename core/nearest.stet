// Chooses, among the triples that describe a rotation, the one nearest the previous sample.

part of euler

// The largest angle that a previous sample may have, which is some 16 million turns. Floats that
// are much larger are too far apart for the angles near them to keep to the tolerance.
pub const max_previous_angle = 1e8

// For the proof, a bound on the angles that `solve` finds. At lock they include the previous first
// angle, so they can be a turn beyond the largest of those. Any bound would do that's above that,
// and leaves room to flip the triple, which adds a half turn, before `winding.largest_angle`.
const largest_solved_angle = 1.5e8

// Returns the angles of a rotation that are nearest to `previous`, by the sum of the squared
// changes. They aren't limited to the standard ranges. At gimbal lock the first angle keeps its
// previous value, and the third makes up the rest of their combined turn.
pub fn Convention.to_angles_near(self, rotation: Rotation, previous: Angles) -> Sample
    fails Problem {
  claim succeeds == previous.can_be_followed()
  claim if fails {
    if previous.is_finite() { fails :wound_too_far } else { fails :not_finite }
  }

  claim if succeeds and result.is_locked { identical(result.angles.first, previous.first) }

  // Away from lock, the result is one of the two equivalent triples, and neither is nearer.
  spec found = solve(self, rotation, previous.first)
  spec choices = equivalents_near(found.angles, @order, previous)
  claim if succeeds and not result.is_locked {
    (any choice in choices { identical(result.angles, choice) })
      and every choice in choices { not is_nearer(choice, result.angles, previous) }
  }

  // Whether there's lock depends on the rotation alone.
  claim if succeeds { result.is_locked == @to_angles(rotation).is_locked }

  // No angle jumps by more than a half turn. The prover can't follow atan2, so it's only tested
  // that `solve` gives no NaN or huge angle.
  claim if succeeds and found.angles.has_none_beyond(largest_solved_angle) {
    result.angles.is_within_half_turn(previous)
  }

  tested claim if succeeds and rotation.is_unit() { result.angles.is_within_half_turn(previous) }

  if not previous.is_finite() { fail :not_finite }
  if previous.largest() > max_previous_angle { fail :wound_too_far }
  Sample { angles, is_locked } = solve(self, rotation, first_if_locked: previous.first)
  direct = angles.wound_near(previous)
  if is_locked {
    return Sample { angles: Angles { ..direct, first: previous.first }, is_locked }
  }

  // Apart from whole turns, these two are the only triples for a rotation that isn't locked.
  flipped = angles.flipped(@order).wound_near(previous)
  is_flipped_nearer = flipped.squared_distance(previous) < direct.squared_distance(previous)
  Sample { angles: if is_flipped_nearer { flipped } else { direct }, is_locked }
}

// Returns the triple for the same rotation whose second angle is on the other side of gimbal lock.
fn Angles.flipped(self, order: Order) -> Angles {
  claim if @has_none_beyond(largest_solved_angle) { result.has_none_beyond(winding.largest_angle) }

  second = if order.repeats_an_axis() { -@second } else { pi - @second }
  Angles { first: @first + pi, second, third: @third + pi }
}

fn Angles.wound_near(self, target: Angles) -> Angles {
  claim if @has_none_beyond(winding.largest_angle) and target.can_be_followed() {
    result.is_within_half_turn(target)
  }

  Angles {
    first: wind_near(@first, target.first),
    second: wind_near(@second, target.second),
    third: wind_near(@third, target.third),
  }
}

fn Angles.squared_distance(self, other: Angles) -> F64 {
  vec3(@first - other.first, @second - other.second, @third - other.third).length_squared()
}

fn Angles.largest(self) -> F64 { max(@first.abs(), max(@second.abs(), @third.abs())) }

pub spec fn Angles.can_be_followed(self) -> Bool {
  @first.abs() <= 1e8 and @second.abs() <= 1e8 and @third.abs() <= 1e8
}

spec fn Angles.has_none_beyond(self, limit: F64) -> Bool {
  @first.abs() <= limit and @second.abs() <= limit and @third.abs() <= limit
}

// A triple, and its twin on the other side of gimbal lock, each wound toward `previous`.
spec fn equivalents_near(angles: Angles, order: Order, previous: Angles) -> [Angles] {
  mirrored = if order.first == order.third { -angles.second } else { pi - angles.second }
  twin = Angles { first: angles.first + pi, second: mirrored, third: angles.third + pi }
  [angles.wound_near(previous), twin.wound_near(previous)]
}

spec fn is_nearer(a: Angles, b: Angles, previous: Angles) -> Bool {
  squared_changes(previous, a) < squared_changes(previous, b)
}

spec fn squared_changes(from: Angles, to: Angles) -> F64 {
  (first, second, third) = (to.first - from.first, to.second - from.second, to.third - from.third)
  first * first + second * second + third * third
}

// The 1e-6 is what `wind_near` allows for rounding at the largest previous angles.
spec fn Angles.is_within_half_turn(self, other: Angles) -> Bool {
  (@first - other.first).abs() <= pi + 1e-6
    and (@second - other.second).abs() <= pi + 1e-6
    and (@third - other.third).abs() <= pi + 1e-6
}
