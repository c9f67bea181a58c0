// The swings that fill four quarter ellipses, in the plane of bend and side.

import math { pi, tau }
import vectors { vec2, vec3 }
import ./bounds { limit_slack }
import ./ellipse { Point }
import ./problem { Problem }
import ./rotation { Rotation, Vector, about, unit_vector }
import ./swing_twist { SwingTwist }

// A swing's axis times its angle has a part along each of these axes, which are its bend and its
// side. Each quadrant of that plane allows a quarter of an ellipse, which reaches two of the
// limits.
pub type UnevenCone {
  pub readonly bend_axis: Vector,  // This has a length of 1, at right angles to the twist axis.
  pub readonly side_axis: Vector,  // This is the twist axis crossed with the bend axis.
  pub readonly min_bend: F64,
  pub readonly max_bend: F64,
  pub readonly min_side: F64,
  pub readonly max_side: F64,
}
  claim -pi <= @min_bend <= 0.0 <= @max_bend <= pi and -pi <= @min_side <= 0.0 <= @max_side <= pi

// A bend axis that's within this many radians of the twist axis, or its opposite, is refused.
const parallel_margin = 0.001

// The twist axis has to have a length of 1.
internal fn UnevenCone.new(
  axis: Vector,
  bend_axis: Vector,
  min_bend: F64,
  max_bend: F64,
  min_side: F64,
  max_side: F64,
) -> UnevenCone fails Problem {
  if not (is_good_range(min_bend, max_bend) and is_good_range(min_side, max_side)) {
    fail :bad_cone
  }

  sideways = axis.cross(unit_vector(bend_axis))
  if sideways.length() <= parallel_margin.sin() { fail :parallel_axes }
  across = sideways.cross(axis)
  unit_bend_axis = across / across.length()
  UnevenCone {
    bend_axis: unit_bend_axis,
    side_axis: axis.cross(unit_bend_axis),
    min_bend: max(min_bend, -pi),
    max_bend: min(max_bend, pi),
    min_side: max(min_side, -pi),
    max_side: min(max_side, pi),
  }
}

fn is_good_range(low: F64, high: F64) -> Bool {
  -pi - limit_slack <= low <= 0.0 <= high <= pi + limit_slack
}

// Returns the angle by which clamping a swing would change the twist axis's direction.
internal fn UnevenCone.overshoot(self, parts: SwingTwist, axis: Vector) -> F64 {
  given = @bend_and_side(parts, axis)
  nearest = @nearest_either_way(given, parts.swing_angle)
  if nearest == given { return 0.0 }
  (from, to) = (swung_axis(given), swung_axis(nearest))
  from.cross(to).length().atan2(from.dot(to))
}

internal fn UnevenCone.clamp_swing(self, parts: SwingTwist, axis: Vector) -> Rotation {
  nearest = @nearest_either_way(@bend_and_side(parts, axis), parts.swing_angle)
  hinge = (@bend_axis * nearest.x + @side_axis * nearest.y).normalize_or_zero()
  about(hinge, nearest.length())
}

// Reads a swing the short way, with its bend as x and its side as y.
internal fn UnevenCone.bend_and_side(self, parts: SwingTwist, axis: Vector) -> Point {
  hinge = parts.hinge(axis)
  vec2(hinge.dot(@bend_axis), hinge.dot(@side_axis)) * parts.swing_angle
}

// Returns the allowed point that's nearest to a swing's short reading, or to its long one if that's
// nearer.
fn UnevenCone.nearest_either_way(self, short: Point, swing_angle: F64) -> Point {
  // So a knee is never sent backward, nor a hinge sideways.
  claim not @is_past_a_limit(result)

  from_short = @nearest(short)
  short_gap = (short - from_short).length()

  // No allowed swing is beyond pi, so the long reading is at least this far from them all.
  if short_gap <= pi - swing_angle { return from_short }
  long = short * (1.0 - tau / swing_angle)
  from_long = @nearest(long)
  if (long - from_long).length() < short_gap { from_long } else { from_short }
}

// The nearest allowed point is always in the given one's own quadrant.
fn UnevenCone.nearest(self, point: Point) -> Point {
  claim not @is_past_a_limit(result)

  ellipse.nearest_point(point, @radii(point))
}

// Whether a point is beyond one of the four limits, by more than rounding.
spec fn UnevenCone.is_past_a_limit(self, point: Point) -> Bool {
  point.x < @min_bend - 1e-11
    or point.x > @max_bend + 1e-11
    or point.y < @min_side - 1e-11
    or point.y > @max_side + 1e-11
}

// Returns the radii of the quarter ellipse in a point's quadrant.
fn UnevenCone.radii(self, point: Point) -> Point {
  vec2(
    if point.x < 0.0 { -@min_bend } else { @max_bend },
    if point.y < 0.0 { -@min_side } else { @max_side },
  )
}

// Returns where a swing takes the twist axis, as its parts along the twist, bend and side axes.
fn swung_axis(swing: Point) -> Vector {
  (angle, hinge) = (swing.length(), swing.normalize_or_zero())
  vec3(angle.cos(), hinge.y * angle.sin(), -hinge.x * angle.sin())
}
