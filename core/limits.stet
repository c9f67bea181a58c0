// Describes a joint with a round cone. By itself, that's a joint that rests at the identity.

part of joint

// A round cone and a twist range. A new field would break the callers whose patterns name all four
// of these, so anything more belongs in `Joint`.
pub type Limits {
  pub readonly axis: Vector,  // This has a length of 1.
  pub readonly cone: F64,
  pub readonly min_twist: F64,
  pub readonly max_twist: F64,
}
  claim 0.0 <= @cone <= pi and -tau <= @min_twist <= @max_twist <= tau

// `axis` is what the joint twists about, and may have any length but zero. `cone` is how far that
// axis may swing in any direction, from 0 to pi. The twist limits are from -2 pi to 2 pi, so their
// range may cross a half turn. One that spans a whole turn leaves the twist free. A rounded
// limit that's up to `limit_slack` above pi for a cone, or beyond 2 pi either way for a twist, is
// taken as that bound.
pub fn Limits.new(axis: Vector, cone: F64, min_twist: F64, max_twist: F64) -> Limits fails Problem {
  spec is_cone_good = 0.0 <= cone <= pi + 1e-5
  spec is_range_good = -tau - 1e-5 <= min_twist <= max_twist <= tau + 1e-5

  claim succeeds == (has_direction(axis) and is_cone_good and is_range_good)
  claim if fails problem {
    match problem {
      :bad_cone => not is_cone_good
      :bad_twist_range => not is_range_good
      :not_finite => not axis.is_finite()
      :zero_length => axis.is_finite() and not has_direction(axis)
      :wound_too_far | :parallel_axes => false
    }
  }

  claim if succeeds {
    is_taken_as(cone, result.cone, bound: pi)
      and is_taken_as(min_twist, result.min_twist, bound: tau)
      and is_taken_as(max_twist, result.max_twist, bound: tau)
  }

  // A larger cone would add nothing. It's most likely in degrees, and would never be hit.
  if not (0.0 <= cone <= pi + limit_slack) { fail :bad_cone }
  (low, high) = bounds.twist_range(min_twist, max_twist)
  Limits { axis: unit_vector(axis), cone: min(cone, pi), min_twist: low, max_twist: high }
}

// Whether an orientation is within the limits, give or take `limit_slack`.
pub fn Limits.contains(self, rotation: Rotation) -> Bool {
  claim result == Joint.round(self).contains(rotation)

  Joint.round(self).contains(rotation)
}

// Clamps an orientation as `Joint.clamp` does. One that's within the limits is returned as it is,
// and an axis that has swung too far goes straight back to the cone's edge.
pub fn Limits.clamp(self, rotation: Rotation) -> Clamped {
  // This passes on all that's claimed of `Joint.clamp`.
  claim identical(result, Joint.round(self).clamp(rotation))

  Joint.round(self).clamp(rotation)
}
