// Splits a rotation into a twist about an axis, such as a bone, and a swing of that axis.

import math { pi }
import ./problem { Problem }
import ./rotation { Rotation, Vector, about, has_direction, unit_vector }
import ./winding { wind_near }

// An axis counts as reversed when its swing is within this many radians of pi. One save in F32s or
// to six places turns a pose by less than 3e-6, which there could give it any twist at all.
const reversal_margin = 1e-5

// The rotation is `swing.times(twist)`. It twists about the axis, and then swings the axis to where
// it ends up by the shortest way.
pub data SwingTwist {
  swing: Rotation,
  twist: Rotation,
  swing_angle: F64,  // This is from 0 to pi.
  twist_angle: F64,  // This is from -pi to pi, counterclockwise as seen from the axis's tip.
}

// Splits a rotation about an axis of any length but zero. If the axis ends up reversed, to within
// 1e-5 radians, then every way there is as short and any twist would do, so the twist is 0.
pub fn SwingTwist.of(rotation: Rotation, axis: Vector) -> SwingTwist fails Problem {
  claim succeeds == has_direction(axis)
  claim if fails {
    if axis.is_finite() { fails :zero_length } else { fails :not_finite }
  }

  // So near a half turn, a twist could be nothing but what rounding made of it.
  claim if succeeds and result.swing_angle >= pi - 1e-5 { result.twist_angle == 0.0 }

  split(rotation, unit_vector(axis))
}

// Splits a rotation about an axis whose length is 1. This knows of no limits, so it gives a
// reversed axis a twist of 0. For the twist that clamping gives one, see reversed.stet.
internal fn split(rotation: Rotation, axis: Vector) -> SwingTwist {
  turn = Turn.new(rotation, axis)
  turn.with_twist(if turn.is_reversed() { 0.0 } else { turn.given_twist() })
}

// A rotation that's about to be split. How far its axis swings doesn't depend on the twist. Its
// larger methods are inline, since a call for each step of a split would slow every clamp.
internal type Turn { rotation: Rotation, axis: Vector, swing_angle: F64 }

// The axis has to have a length of 1.
internal inline fn Turn.new(rotation: Rotation, axis: Vector) -> Turn {
  along = rotation.vector_part().dot(axis)
  swing_angle = 2.0 * across(rotation, axis).length().atan2(rotation.w.hypot(along))
  Turn { rotation, axis, swing_angle }
}

internal fn Turn.is_reversed(self) -> Bool { @swing_angle >= pi - reversal_margin }

// Returns the twist that the quaternion has. If the axis is reversed, that may be mere rounding.
internal fn Turn.given_twist(self) -> F64 {
  2.0 * @rotation.vector_part().dot(@axis).atan2(@rotation.w)
}

// Takes a twist out of the turn, and leaves the rest as its swing. Unless the axis is reversed,
// that has to be the given twist.
internal inline fn Turn.with_twist(self, twist_angle: F64) -> SwingTwist {
  twist = about(@axis, twist_angle)
  SwingTwist {
    swing: @rotation.times(twist.inverse()),
    twist,
    swing_angle: @swing_angle,
    twist_angle: wind_near(twist_angle, 0.0),
  }
}

// Returns the unit vector about which the swing turns by `swing_angle`, or zero if there's no
// swing.
internal fn SwingTwist.hinge(self, axis: Vector) -> Vector {
  across(@swing, axis).normalize_or_zero() * 1.0.copysign(@swing.w)
}

// Returns the part of the quaternion's vector that's at right angles to the axis.
fn across(rotation: Rotation, axis: Vector) -> Vector {
  rotation.vector_part() - axis * rotation.vector_part().dot(axis)
}
