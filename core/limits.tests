import random
import ./compare { arc, parts_of }
import ./euler { Angles, Convention }
import ./inputs { Eighths, limits_in_degrees, locked_seconds, pose_in_degrees, posed, quaternion }
import ./inputs { random_angles, random_axis, random_limits, random_perpendicular, random_rotation }
import ./inputs { saved_half_turn, uniform }
import ./model { Matrix, x_axis, y_axis, z_axis }
import ./saves { saves_that_keep_limits }
import ./swing_twist { SwingTwist }

fn shoulder() -> Limits {
  Limits.new(x_axis, 60.0.to_radians(), (-20.0).to_radians(), 45.0.to_radians())
}

test "each limit is clamped and reported apart from the others" {
  (given, expected, hits) = each(
    ((30.0, 10.0), (30.0, 10.0), Hits {}),
    ((70.0, 10.0), (45.0, 10.0), Hits { cone: true }),
    ((30.0, 50.0), (30.0, 20.0), Hits { max_twist: true }),
    ((30.0, -50.0), (30.0, -10.0), Hits { min_twist: true }),
    ((-170.0, 90.0), (-45.0, 20.0), Hits { cone: true, max_twist: true }),
    ((30.0, -178.0), (30.0, 20.0), Hits { max_twist: true }),
    ((45.001, 20.001), (45.0, 20.0), Hits { cone: true, max_twist: true }),
    ((45.00001, 20.00001), (45.00001, 20.00001), Hits {}),
    ((45.0005, 50.0), (45.0, 20.0), Hits { max_twist: true }),
    ((70.0, -10.0005), (45.0, -10.0), Hits { cone: true }),
  )

  clamped = limits_in_degrees(45.0, -10.0, 20.0).clamp(pose_in_degrees(given.0, given.1))
  expect clamped.hits == hits
  expect clamped.rotation.angle_to(pose_in_degrees(expected.0, expected.1)) < 1e-14
}

test "each limit is hit just beyond the slack, and not just within it" {
  limits = Limits.new(z_axis, 1.0, -0.3, 0.8)
  over = each(0.99999e-5, 1.00001e-5)
  (swing, twist, hits) = each(
    (1.0 + over, 0.0, Hits { cone: true }),
    (0.5, -0.3 - over, Hits { min_twist: true }),
    (0.5, 0.8 + over, Hits { max_twist: true }),
  )

  pose = posed(z_axis, x_axis, swing, twist)
  expect limits.contains(pose) == (over < 1e-5)
  expect limits.clamp(pose).hits == if over < 1e-5 { Hits {} } else { hits }
}

test "a shoulder at its limits has no hits once it's been saved to six places" {
  (w, x, y, z) = each((0.866025, 0.0, 0.0, 0.5), (0.800103, 0.331414, 0.191342, 0.46194))
  saved = Rotation.from_quaternion(w, x, y, z)
  expect shoulder().clamp(saved) == Clamped { rotation: saved, hits: Hits {} }
  expect shoulder().contains(saved)
}

test "an untouched pose was still scaled as it was loaded, which can change a last digit" {
  loaded = Rotation.from_quaternion(0.292042, 0.048394, -0.947488, 0.120984)
  Clamped { rotation, hits } = Limits.new(x_axis, pi, -pi, pi).clamp(loaded)
  expect not hits.any() and rotation.y.round_to(6) == -0.947487
}

test "a shoulder that's 9e-6 over is untouched, and one that's 1.1e-5 over goes to the limit" {
  (axis, degrees, hits) =
    each((z_axis, 60.0, Hits { cone: true }), (-x_axis, 20.0, Hits { min_twist: true }))

  limit = degrees.to_radians()
  within = Rotation.from_axis_angle(axis, limit + 9e-6)
  expect shoulder().clamp(within) == Clamped { rotation: within, hits: Hits {} }
  clamped = shoulder().clamp(Rotation.from_axis_angle(axis, limit + 1.1e-5))
  expect clamped.hits == hits
  expect Matrix.of(clamped.rotation).gap(Matrix.turn(axis, limit)) < 1e-12
}

test "a twist range may cross a half turn" {
  limits = limits_in_degrees(45.0, 150.0, 210.0)
  expect limits.contains(pose_in_degrees(0.0, each(150.0, 180.0, -160.0)))
  expect limits.clamp(pose_in_degrees(0.0, -140.0)).hits == Hits { max_twist: true }
  expect limits.clamp(pose_in_degrees(0.0, 140.0)).hits == Hits { min_twist: true }
}

test "clamping a pose is clamping the two angles that it was made from" (seed: u32) {
  var rng = random.new(seed)
  for _ in 0..50 {
    limits = random_limits(edit rng)
    (low, high) = (limits.min_twist, limits.max_twist)
    hinge = random_perpendicular(edit rng, limits.axis)
    (swing, twist) = (uniform(edit rng, 0.0, 3.14), uniform(edit rng, -pi, pi))
    is_twist_allowed = [-tau, 0.0, tau].any(turn => low <= twist + turn <= high)
    nearer_end = if arc(twist, low) < arc(twist, high) { low } else { high }
    hits_cone = swing > limits.cone + 1e-5
    hits_twist = not is_twist_allowed and arc(twist, nearer_end) > 1e-5
    pose = posed(limits.axis, hinge, swing, twist)
    expected = if hits_cone or hits_twist {
      Matrix.turn(hinge, min(swing, limits.cone))
        .times(Matrix.turn(limits.axis, if is_twist_allowed { twist } else { nearer_end }))
    } else {
      Matrix.of(pose)
    }

    Clamped { rotation, hits } = limits.clamp(pose)
    expect Matrix.of(rotation).gap(expected) < 1e-11
    expect limits.contains(pose) == not (hits_cone or hits_twist)
    expect hits.cone == hits_cone
    expect [hits.min_twist, hits.max_twist].count(hit => hit) == if hits_twist { 1 } else { 0 }
    expect (not hits.min_twist or nearer_end == low) and (not hits.max_twist or nearer_end == high)
  }
}

test "a pose that's within round limits, or exactly at them, comes back untouched" (seed: u32) {
  var rng = random.new(seed)
  for _ in 0..20 {
    limits = random_limits(edit rng)
    (low, high) = (limits.min_twist, limits.max_twist)
    for swing in [0.0, limits.cone * rng.float(), limits.cone] {
      for twist in [low, uniform(edit rng, low, high), high] {
        pose = posed(limits.axis, random_perpendicular(edit rng, limits.axis), swing, twist)
        expect limits.clamp(pose) == Clamped { rotation: pose, hits: Hits {} }
      }
    }
  }
}

// Whether a pose is within its limits but for the rounding of F64s, which leaves the slack unspent.
fn is_strictly_within(limits: Limits, rotation: Rotation) -> Bool {
  joint = Joint.round(limits)
  parts = joint.measure(rotation)
  parts.swing_angle <= limits.cone + 1e-8
    and limits.min_twist - 1e-8 <= joint.wind_twist(parts.twist_angle) <= limits.max_twist + 1e-8
}

test "what was clamped is within its limits, even if its axis was all but reversed" (seed: u32) {
  var rng = random.new(seed)
  for _ in 0..20 {
    limits = random_limits(edit rng)
    hinge = random_perpendicular(edit rng, limits.axis)
    swings = [
      0.0,
      limits.cone + 1e-5,
      pi * rng.float(),
      pi - 1.001e-5,
      pi - 1e-5,
      saved_half_turn,
      pi,
    ]
    for swing in swings {
      for twist in [uniform(edit rng, -pi, pi), limits.min_twist - 1e-5, limits.max_twist + 1e-5] {
        Clamped { rotation, hits } = limits.clamp(posed(limits.axis, hinge, swing, twist))
        expect limits.contains(rotation)
        expect not hits.any() or is_strictly_within(limits, rotation)
        tip = Matrix.of(rotation).apply(limits.axis)
        expect tip.cross(limits.axis).length().atan2(tip.dot(limits.axis))
          < limits.cone + 1e-11 + if hits.any() { 0.0 } else { 1e-5 }
      }
    }
  }
}

// Saving has to be harmless up to this swing. The larger the swing, the more it upsets the twist.
const widest_saved_swing = 150.0.to_radians()

fn survives_saving(limits: Limits, rotation: Rotation) -> Bool {
  saves_that_keep_limits(rotation).all(saved => limits.clamp(saved).hits == Hits {})
}

test "a pose that was clamped to its limits has no hits, however it's saved" (seed: u32) {
  var rng = random.new(seed)
  drawn = random_limits(edit rng)
  (cone, low, high) = (min(drawn.cone, widest_saved_swing), drawn.min_twist, drawn.max_twist)
  limits = Limits.new(drawn.axis, cone, low, high)
  hinge = random_perpendicular(edit rng, limits.axis)

  // One angle may be a little over while it's the other that gets the hit.
  for swing in [cone * rng.float(), cone + 9.9e-6, uniform(edit rng, cone, pi), pi] {
    for twist in [uniform(edit rng, -pi, pi), low - 9.9e-6, high + 9.9e-6] {
      Clamped { rotation, hits } = limits.clamp(posed(limits.axis, hinge, swing, twist))
      if hits.any() { expect survives_saving(limits, rotation) }
    }
  }
}

// Angles at gimbal lock are off by up to the lock margin, even before they're rounded.
test "a pose that was clamped to gimbal lock has no hits, however it's saved" (
  seed: u32,
  convention: Convention,
) {
  var rng = random.new(seed)
  (low, high) = locked_seconds(convention.order)
  for second in [low + 8.99e-7, high - 8.99e-7] {
    target = convention.to_rotation(Angles { ..random_angles(edit rng, pi), second })

    // The joint can only just reach that pose. Of a few axes, it has the one that swings most.
    joints = List
      .filled_by(20, _ => random_axis(edit rng))
      .map(axis => (axis, SwingTwist.of(target, axis)))
      .filter(((_, parts)) => parts.swing_angle <= widest_saved_swing)
    (axis, parts) = joints.max_by(((_, parts)) => parts.swing_angle) else continue
    limits = Limits.new(axis, parts.swing_angle, parts.twist_angle, parts.twist_angle)
    clamped = limits.clamp(target.times(Rotation.from_axis_angle(axis, 0.1))).rotation
    expect convention.to_angles(clamped).is_locked
    expect survives_saving(limits, clamped)
  }
}

// Small whole numbers give exact half turns, reversals and ties.
type Small = Int where -2 <= it <= 2

test "at exact half turns and ties, the hits are those that the matrices find" (
  quaternion: [Small; 4],
  direction: [Small; 3],
  ends: (Eighths, Eighths),
) {
  if quaternion == [0; 4] or direction == [0; 3] { return }
  [w, x, y, z] = quaternion
  pose = Rotation.from_quaternion(F64(w), F64(x), F64(y), F64(z))
  axis = x_axis * F64(direction[0]) + y_axis * F64(direction[1]) + z_axis * F64(direction[2])
  (low, high) = (F64(min(ends.0, ends.1)) * pi / 4.0, F64(max(ends.0, ends.1)) * pi / 4.0)
  (swing, twist) = Matrix.of(pose).swing_and_twist(axis / axis.length())
  for cone in [0.0, pi / 4.0, pi / 2.0, pi] {
    Clamped { rotation, hits } = Limits.new(axis, cone, low, high).clamp(pose)
    expect hits.cone == (swing > cone + 1e-8)
    expect (hits.min_twist or hits.max_twist) == is_twist_beyond(twist, low, high)
    (new_swing, new_twist) = Matrix.of(rotation).swing_and_twist(axis / axis.length())
    expect new_swing.is_near(min(swing, cone), 1e-13)
    expect not is_twist_beyond(new_twist, low, high)
  }
}

fn is_twist_beyond(twist: F64?, low: F64, high: F64) -> Bool {
  twist is some(angle)
    and not [-tau, 0.0, tau].any(turn => low - 1e-8 <= angle + turn <= high + 1e-8)
}

test "a twist range of a whole turn is never hit, even where its ends meet" {
  low = each(-tau, -pi, -1.0, 0.0)
  limits = Limits.new(z_axis, 1.0, low, low + tau)
  twist = low + each(0.0, tau) + each(0.0, 1e-15, -1e-15, 1e-7, -1e-7, 1e-4, -1e-4, pi)
  expect limits.clamp(posed(z_axis, x_axis, 0.5, twist)).hits == Hits {}
}

test "any quaternion is clamped to within any limits" (
  quaternion: [F64; 4],
  axis: Vector,
  seed: u32,
) {
  var rng = random.new(seed)
  [w, x, y, z] = quaternion
  pose = Rotation.from_quaternion(w, x, y, z) catch _ { return }
  for _ in 0..20 {
    ranges = random_limits(edit rng)
    limits = Limits.new(axis, ranges.cone, ranges.min_twist, ranges.max_twist) catch _ { return }
    Clamped { rotation: clamped, hits } = limits.clamp(pose)
    expect not hits.any() or is_strictly_within(limits, clamped)

    // A caller who stores the four numbers, and clamps them again, gets them back.
    stored = Rotation.from_quaternion(clamped.w, clamped.x, clamped.y, clamped.z)
    expect limits.clamp(stored) == Clamped { rotation: clamped, hits: Hits {} }
  }
}

test "a clamped shoulder keeps its sign, as does a joint whose twist crosses a half turn" {
  backward = Limits.new(x_axis, 60.0.to_radians(), 150.0.to_radians(), 210.0.to_radians())
  (cone, max_twist) = (Hits { cone: true }, Hits { max_twist: true })
  (limits, given, expected, hits) = each(
    (shoulder(), [-0.861629, 0.0, 0.0, -0.507538], [-0.866025, 0.0, 0.0, -0.5], cone),
    (shoulder(), [-0.920505, -0.390731, 0.0, 0.0], [-0.92388, -0.382683, 0.0, 0.0], max_twist),
    (backward, [-0.34202, 0.939693, 0.0, 0.0], [-0.258819, 0.965926, 0.0, 0.0], max_twist),
  )

  sign = each(1.0, -1.0)
  [w, x, y, z] = given
  clamped = limits.clamp(Rotation.from_quaternion(sign * w, sign * x, sign * y, sign * z))
  expect clamped.hits == hits
  expect parts_of(clamped.rotation).map(part => sign * part.round_to(6)) == expected
}

// The claim on `clamp` starts from a Rotation. This starts from the caller's own four numbers.
test "a quaternion of any length is never clamped to the opposite side" (
  quaternion: [F64; 4],
  seed: u32,
) {
  var rng = random.new(seed)
  [w, x, y, z] = quaternion
  pose = Rotation.from_quaternion(w, x, y, z) catch _ { return }
  largest = quaternion.map(part => part.abs()).max() else panic("a quaternion has parts")
  for _ in 0..20 {
    clamped = parts_of(random_limits(edit rng).clamp(pose).rotation)

    // At a half turn the product is 0, and scaling the quaternion can round it either way.
    expect [0, 1, 2, 3].sum(i => clamped[i] * (quaternion[i] / largest)) > -1e-15
  }
}

test "a quaternion and its negative are clamped alike" (seed: u32) {
  var rng = random.new(seed)
  (limits, pose) = (random_limits(edit rng), random_rotation(edit rng))
  negative = Rotation.from_quaternion(-pose.w, -pose.x, -pose.y, -pose.z)
  (a, b) = (limits.clamp(pose), limits.clamp(negative))
  expect a.hits == b.hits and a.rotation.angle_to(b.rotation) < 1e-12
  for i, part in parts_of(a.rotation) { expect part.is_near(-parts_of(b.rotation)[i], 1e-12) }
}

test "limits that make no sense are refused" {
  expect Limits.new(y_axis, each(-0.1, 45.0, F64.nan()), 0.0, 0.0) fails :bad_cone
  (low, high) = each((0.2, 0.1), (-30.0, 0.0), (0.0, 30.0), (F64.nan(), 0.0), (0.0, F64.nan()))
  expect Limits.new(y_axis, 1.0, low, high) fails :bad_twist_range
  expect Limits.new(y_axis * 0.0, 1.0, 0.0, 0.0) fails :zero_length
  expect Limits.new(y_axis * F64.infinity(), 1.0, 0.0, 0.0) fails :not_finite
}

test "round limits are refused for their cone first, then their twist and their axis" {
  expect Limits.new(x_axis * 0.0, 4.0, 0.2, 0.1) fails :bad_cone
  expect Limits.new(x_axis * 0.0, 1.0, 0.2, 0.1) fails :bad_twist_range
}
