// How a joint measures a pose whose axis is reversed, so that it points the opposite way from rest.
// `Turn.is_reversed` says how near to that counts.
//
// Such a pose has no twist of its own: any twist describes it, and each gives the swing another
// direction. Reading it always takes a twist of 0, as `SwingTwist.of` does. Clamping is free to
// choose, and takes the first of these that puts the pose within the limits:
//
// 1. The allowed twist that's nearest to 0.
// 2. Any other allowed twist.
// 3. The twist that the quaternion happens to have, which may be over a limit by the slack.
//
// If none does, it takes the first, so the only limit that a reversed axis can hit is the cone.

part of joint

// This is inline so that a round joint pays for no extra call.
inline fn Joint.measure_reversed(self, turn: Turn) -> SwingTwist {
  least_twisted = turn.with_twist(@nearest_allowed_twist(0.0))

  // A round cone is the same in every direction, so no other twist would do better.
  :uneven(cone) = @cone else return least_twisted
  if @allows_swing(least_twisted) { return least_twisted }
  @try_other_twists(turn, cone, least_twisted) else least_twisted
}

// Returns a split that's within the limits, or none if no twist gives one.
fn Joint.try_other_twists(self, turn: Turn, cone: UnevenCone, tried: SwingTwist) -> SwingTwist? {
  // More twist turns a reversed swing's direction by half as much. Each quarter ellipse reaches
  // farthest on one of its axes, so the best twist gives a pure bend or side, or is at a limit.
  swing = cone.bend_and_side(tried, @axis)
  pure_bend = @wind_twist(tried.twist_angle) - 2.0 * swing.y.atan2(swing.x)
  for twist in [pure_bend, pure_bend + pi, @min_twist, @max_twist] {
    other = turn.with_twist(@nearest_allowed_twist(twist))
    if @allows_swing(other) { return other }
  }

  // Those miss a pose that needs the slack in both its twist and its swing.
  as_given = turn.with_twist(turn.given_twist())
  if @hits(as_given).any() { none } else { as_given }
}
