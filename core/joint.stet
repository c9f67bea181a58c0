// Clamps a joint's poses, each of which is its rest pose times a swing times a twist.

part limits, reversed

import math { pi, tau }
import ./bounds { is_taken_as, limit_slack }
import ./problem { Problem }
import ./rotation { Rotation, Vector, about, has_direction, is_unit_quaternion, unit_vector }
import ./swing_twist { SwingTwist, Turn }
import ./uneven_cone { UnevenCone }
import ./winding { wind_near }

// The swings that a joint allows. A round cone has the angle from the twist axis to its edge.
pub type Cone = round(F64) | uneven(UnevenCone)

// What a joint may do, measured from its rest pose. Its axes are in the bone's own frame.
pub type Joint {
  pub readonly rest: Rotation,
  pub readonly axis: Vector,  // This has a length of 1.
  pub readonly cone: Cone,
  pub readonly min_twist: F64,
  pub readonly max_twist: F64,
}
  claim -tau <= @min_twist <= @max_twist <= tau

// A pose's angles from rest, in a joint with an uneven cone.
pub data Reading { bend: F64, side: F64, twist: F64 }

// Which limits an orientation was beyond.
pub data Hits { cone: Bool = false, min_twist: Bool = false, max_twist: Bool = false }

pub fn Hits.any(self) -> Bool {
  claim result == (self != Hits {})

  @cone or @min_twist or @max_twist
}

pub data Clamped { rotation: Rotation, hits: Hits }

// Returns a joint with a round cone, whose limits are measured from `rest`.
pub fn Joint.round(limits: Limits, rest: Rotation = Rotation.identity()) -> Joint {
  claim identical((result.rest, result.axis), (rest, limits.axis))
  claim result.cone == :round(limits.cone)
  claim result.min_twist == limits.min_twist and result.max_twist == limits.max_twist

  Limits { axis, cone, min_twist, max_twist } = limits
  Joint { rest, axis, cone: :round(cone), min_twist, max_twist }
}

// Returns a joint with an uneven cone. Only the part of `bend_axis` that's at right angles to
// `axis` counts. Each min bend or side is from -pi to 0, and each max from 0 to pi, so a hinge has
// both side limits at 0. One that's up to `limit_slack` beyond pi either way is taken as that
// bound. `axis` and the twist limits are as in `Limits.new`.
pub fn Joint.uneven(
  axis: Vector,
  bend_axis: Vector,
  min_bend: F64,
  max_bend: F64,
  min_side: F64,
  max_side: F64,
  min_twist: F64,
  max_twist: F64,
  rest: Rotation = Rotation.identity(),
) -> Joint fails Problem {
  spec is_cone_good = -pi - 1e-5 <= min_bend <= 0.0 <= max_bend <= pi + 1e-5
    and -pi - 1e-5 <= min_side <= 0.0 <= max_side <= pi + 1e-5
  spec is_range_good = -tau - 1e-5 <= min_twist <= max_twist <= tau + 1e-5
  spec have_directions = has_direction(axis) and has_direction(bend_axis)

  claim succeeds
    == (have_directions and not are_parallel(axis, bend_axis) and is_cone_good and is_range_good)
  claim if fails problem {
    match problem {
      :bad_cone => not is_cone_good
      :bad_twist_range => not is_range_good
      :not_finite => not (axis.is_finite() and bend_axis.is_finite())
      :zero_length => [axis, bend_axis].any(given => given.is_finite() and not has_direction(given))
      :parallel_axes => have_directions and are_parallel(axis, bend_axis)
      :wound_too_far => false
    }
  }

  claim if succeeds {
    identical(result.rest, rest)
      and result.cone is :uneven(kept)
      and is_taken_as(min_bend, kept.min_bend, bound: pi)
      and is_taken_as(max_bend, kept.max_bend, bound: pi)
      and is_taken_as(min_side, kept.min_side, bound: pi)
      and is_taken_as(max_side, kept.max_side, bound: pi)
      and is_taken_as(min_twist, result.min_twist, bound: tau)
      and is_taken_as(max_twist, result.max_twist, bound: tau)
  }

  (low, high) = bounds.twist_range(min_twist, max_twist)
  unit_axis = unit_vector(axis)
  cone = UnevenCone.new(unit_axis, bend_axis, min_bend, max_bend, min_side, max_side)
  Joint { rest, axis: unit_axis, cone: :uneven(cone), min_twist: low, max_twist: high }
}

// Whether two axes are within 0.001 radians of lying along one line.
spec fn are_parallel(first: Vector, second: Vector) -> Bool {
  unit_vector(first) returns a
    and unit_vector(second) returns b
    and a.cross(b).length() <= 0.001.sin()
}

// Whether a pose is within the limits, give or take `limit_slack`.
pub fn Joint.contains(self, pose: Rotation) -> Bool { not @hits(@measure(pose)).any() }

// Returns a pose that's within the limits as it is. Otherwise the swing goes to the nearest allowed
// one, and the twist goes to whichever end of its range is nearer around the circle. Clamping one
// leaves the other as it was, unless that's over by less than the slack. The quaternion keeps its
// sign: its dot product with the given one is never negative.
pub fn Joint.clamp(self, pose: Rotation) -> Clamped {
  claim if @contains(pose) { identical(result.rotation, pose) and result.hits == Hits {} }

  // Blending from the given quaternion to the answer never goes the long way round.
  claim not result.rotation.has_wrong_sign_for(pose)
  tested claim not result.rotation.is_opposed_to(pose)

  // Whatever is outside is reported, and the hits are the limits that it's beyond.
  spec measured = @measure(pose)
  spec measured_twist = @wind_twist(measured.twist_angle)
  claim result.hits.any() == not @contains(pose)
  claim result.hits.cone == match @cone {
    :round(angle) => not (measured.swing_angle <= angle + 1e-5)
    :uneven(cone) => not (cone.overshoot(measured, @axis) <= 1e-5)
  }

  claim result.hits.min_twist == (measured_twist < @min_twist - 1e-5)
  claim result.hits.max_twist == not (measured_twist <= @max_twist + 1e-5)
  claim not (result.hits.min_twist and result.hits.max_twist)

  parts = @measure(pose)
  hits = @hits(parts)
  if not hits.any() { return Clamped { rotation: pose, hits } }

  // An angle that's only within the slack is clamped too, so that saving can't take it outside.
  swing = @clamp_swing(parts)
  twist = about(@axis, @nearest_allowed_twist(parts.twist_angle))
  Clamped { rotation: @add_rest(swing.times(twist)).with_sign_of(pose), hits }
}

// Returns a pose's angles, whatever the limits are. The swing is read the short way, and the twist
// is from -pi to pi, or 0 if the axis is reversed. A round cone has no bend axis, so it gives none.
pub fn Joint.read(self, pose: Rotation) -> Reading? {
  claim (result is none) == (@cone is :round(_))

  :uneven(cone) = @cone else return none
  parts = swing_twist.split(@remove_rest(pose), @axis)
  swing = cone.bend_and_side(parts, @axis)
  Reading { bend: swing.x, side: swing.y, twist: parts.twist_angle }
}

// A caller's unit quaternion that's within the limits comes back as the same four numbers.
pub proof fn quaternion_is_untouched(joint: Joint, w: F64, x: F64, y: F64, z: F64) {
  require is_unit_quaternion(w, x, y, z)

  spec given = Rotation.from_quaternion(w, x, y, z)
  spec back = joint.clamp(given).rotation
  claim if joint.contains(given) { identical((back.w, back.x, back.y, back.z), (w, x, y, z)) }
}

// Splits a pose's turn from rest into the swing and the twist that are held to the limits.
fn Joint.measure(self, pose: Rotation) -> SwingTwist {
  turn = Turn.new(@remove_rest(pose), @axis)
  if turn.is_reversed() { @measure_reversed(turn) } else { turn.with_twist(turn.given_twist()) }
}

fn Joint.hits(self, parts: SwingTwist) -> Hits {
  twist = @wind_twist(parts.twist_angle)

  // No angle should be NaN, but that rests on trigonometry. With `not`, one would count as a hit.
  Hits {
    cone: not @allows_swing(parts),
    min_twist: twist < @min_twist - limit_slack,
    max_twist: not (twist <= @max_twist + limit_slack),
  }
}

fn Joint.allows_swing(self, parts: SwingTwist) -> Bool {
  match @cone {
    :round(angle) => parts.swing_angle <= angle + limit_slack
    :uneven(cone) => cone.overshoot(parts, @axis) <= limit_slack
  }
}

fn Joint.clamp_swing(self, parts: SwingTwist) -> Rotation {
  match @cone {
    :round(angle) if parts.swing_angle > angle => about(parts.hinge(@axis), angle)
    :round(_) => parts.swing
    :uneven(cone) => cone.clamp_swing(parts, @axis)
  }
}

// Winds a twist to within a half turn of its range's middle, where it can be compared with the
// limits.
fn Joint.wind_twist(self, twist: F64) -> F64 { wind_near(twist, (@min_twist + @max_twist) / 2.0) }

fn Joint.nearest_allowed_twist(self, twist: F64) -> F64 {
  @wind_twist(twist).clamp(@min_twist, @max_twist)
}

// Even a product with the identity rounds, so these two skip it, to keep every bit of the answers
// that `Limits` gives.
fn Joint.remove_rest(self, pose: Rotation) -> Rotation {
  if @rest == Rotation.identity() { pose } else { @rest.inverse().times(pose) }
}

fn Joint.add_rest(self, turn: Rotation) -> Rotation {
  if @rest == Rotation.identity() { turn } else { @rest.times(turn) }
}
