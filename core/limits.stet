// Keeps a joint's swing within a cone, and its twist within a range.

import math { pi, tau }
import ./joint { Joint }
import ./problem { Problem }
import ./rotation { Rotation, Vector, has_direction, is_unit_quaternion, unit_vector }

// An angle that's over a limit by no more than this many radians counts as within it. Otherwise
// a pose that's at its limit would be outside once it had been kept in F32s or to six places. That
// turns it by up to 2e-6, and moves its twist by up to 2e-6 / cos(swing / 2), which is 7.8e-6 at a
// swing of 150 degrees.
pub const limit_slack = 1e-5

// What a joint with a round cone may do, if it rests at the identity. A new field would break the
// callers whose patterns name all four of these, so anything more belongs in `Joint`.
pub type Limits {
  pub readonly axis: Vector,  // This has a length of 1.
  pub readonly cone: F64,
  pub readonly min_twist: F64,
  pub readonly max_twist: F64,
}
  claim 0.0 <= @cone <= pi and -tau <= @min_twist <= @max_twist <= tau

// Which limits an orientation was beyond.
pub data Hits { cone: Bool = false, min_twist: Bool = false, max_twist: Bool = false }

pub fn Hits.any(self) -> Bool {
  claim result == (self != Hits {})

  @cone or @min_twist or @max_twist
}

pub data Clamped { rotation: Rotation, hits: Hits }

// `axis` is what the joint twists about, and may have any length but zero. `cone` is how far that
// axis may swing in any direction, from 0 to pi. The twist limits are from -2 pi to 2 pi, so their
// range may cross a half turn. One that spans a whole turn leaves the twist free. A rounded
// limit that's up to `limit_slack` above pi for a cone, or beyond 2 pi either way for a twist, is
// taken as that bound.
pub fn Limits.new(axis: Vector, cone: F64, min_twist: F64, max_twist: F64) -> Limits fails Problem {
  spec is_cone_good = 0.0 <= cone <= pi + 1e-5
  spec is_range_good = -tau - 1e-5 <= min_twist <= max_twist <= tau + 1e-5

  claim succeeds == (has_direction(axis) and is_cone_good and is_range_good)
  claim if fails problem {
    match problem {
      :bad_cone => not is_cone_good
      :bad_twist_range => not is_range_good
      :not_finite => not axis.is_finite()
      :zero_length => axis.is_finite() and not has_direction(axis)
      :wound_too_far | :parallel_axes => false
    }
  }

  claim if succeeds {
    is_taken_as(cone, result.cone, bound: pi)
      and is_taken_as(min_twist, result.min_twist, bound: tau)
      and is_taken_as(max_twist, result.max_twist, bound: tau)
  }

  // Larger limits would add nothing. They're most likely degrees, and would never be hit.
  if not (0.0 <= cone <= pi + limit_slack) { fail :bad_cone }
  if not (-tau - limit_slack <= min_twist <= max_twist <= tau + limit_slack) {
    fail :bad_twist_range
  }

  Limits {
    axis: unit_vector(axis),
    cone: min(cone, pi),
    min_twist: min_twist.clamp(-tau, tau),
    max_twist: max_twist.clamp(-tau, tau),
  }
}

// Whether a limit is kept as it was given, or as the bound if it was beyond that on either side.
internal spec fn is_taken_as(given: F64, kept: F64, bound: F64) -> Bool {
  kept == if given > bound { bound } else if given < -bound { -bound } else { given }
}

// Whether an orientation is within the limits, give or take `limit_slack`.
pub fn Limits.contains(self, rotation: Rotation) -> Bool { Joint.round(self).contains(rotation) }

// Returns an orientation that's within the limits as it is. Otherwise the axis is swung straight
// back to the cone's edge, and the twist goes to whichever end of its range is nearer around the
// circle. Clamping one leaves the other as it was, unless that's over by less than the slack.
// The quaternion keeps its sign: its dot product with the given one is never negative.
pub fn Limits.clamp(self, rotation: Rotation) -> Clamped {
  claim if @contains(rotation) {
    identical(result.rotation, rotation) and result.hits == Hits {}
  }

  // Nothing is changed without a report.
  claim result.hits != Hits {} or identical(result.rotation, rotation)

  // Blending from the given quaternion to the answer never goes the long way round.
  claim not result.rotation.has_wrong_sign_for(rotation)
  tested claim not result.rotation.is_opposed_to(rotation)

  // Whatever is outside is reported, and the hits are the limits that it's beyond.
  spec measured = Joint.round(self).measure(rotation)
  claim result.hits.any() == not @contains(rotation)
  claim result.hits.cone == not (measured.swing_angle <= @cone + 1e-5)
  claim result.hits.min_twist == (measured.twist_angle < @min_twist - 1e-5)
  claim result.hits.max_twist == not (measured.twist_angle <= @max_twist + 1e-5)
  claim not (result.hits.min_twist and result.hits.max_twist)

  Joint.round(self).clamp(rotation)
}

// A caller's unit quaternion that's within the limits comes back as the same four numbers.
pub proof fn quaternion_is_untouched(limits: Limits, w: F64, x: F64, y: F64, z: F64) {
  require is_unit_quaternion(w, x, y, z)

  spec given = Rotation.from_quaternion(w, x, y, z)
  spec back = limits.clamp(given).rotation
  claim if limits.contains(given) { identical((back.w, back.x, back.y, back.z), (w, x, y, z)) }
}
