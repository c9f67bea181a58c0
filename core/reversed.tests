import random
import vectors { vec2 }
import ./compare { read_in_degrees, to_six_places }
import ./cone_model { random_direction, random_joint }
import ./inputs { bent, limits_in_degrees, pose_in_degrees, posed, quaternion, turn_in_degrees }
import ./inputs { uniform }
import ./model { x_axis, y_axis, z_axis }
import ./saves { saves_beyond_the_promises, saves_that_keep_reversal }

test "an axis is reversed at 9e-6 short of a half turn, and keeps its twist at 1.1e-5 short" {
  limits = Limits.new(x_axis, pi, (-10.0).to_radians(), 10.0.to_radians())
  within = posed(x_axis, z_axis, pi - 9e-6, pi / 2.0)
  expect limits.clamp(within) == Clamped { rotation: within, hits: Hits {} }
  expect SwingTwist.of(within, x_axis).twist_angle == 0.0

  outside = posed(x_axis, z_axis, pi - 1.1e-5, pi / 2.0)
  clamped = limits.clamp(outside)
  expect SwingTwist.of(outside, x_axis).twist_angle.is_near(pi / 2.0, 1e-9)
  expect clamped.hits == Hits { max_twist: true }
  expect clamped.rotation.angle_to(posed(x_axis, z_axis, pi - 1.1e-5, 10.0.to_radians())) < 1e-9
}

test "a reversed axis hits only the cone, and gets the least twist that's allowed" {
  (low, high, twist) = each((-10.0, 20.0, 0.0), (30.0, 60.0, 30.0), (200.0, 350.0, -10.0))
  reversed = Rotation.from_quaternion(0.0, 1.0, 0.0, 0.0)
  clamped = limits_in_degrees(45.0, low, high).clamp(reversed)
  parts = SwingTwist.of(clamped.rotation, z_axis)
  expect clamped.hits == Hits { cone: true }
  expect parts.swing_angle.is_near(pi / 4.0, 1e-14)
  expect parts.twist_angle.is_near(twist.to_radians(), 1e-14)
  expect limits_in_degrees(180.0, low, high).contains(reversed)
}

test "a reversed axis that no twist can bring into the cone gets the least twist that's allowed" {
  (low, high, twist) = each((-10.0, 20.0, 0.0), (30.0, 60.0, 30.0), (200.0, 350.0, -10.0))
  joint = Joint.uneven(x_axis, y_axis, 0.0, pi / 2.0, 0.0, 0.0, low.to_radians(), high.to_radians())
  clamped = joint.clamp(bent((180.0, 0.0, 15.0)))
  expect clamped.hits == Hits { cone: true }
  expect clamped.rotation.angle_to(bent((90.0, 0.0, twist))) < 1e-14
}

test "an axis that's all but reversed is swung back the shorter way" {
  // A whole turn more negates the quaternion.
  swing = pi - 4e-7 + each(0.0, tau)
  clamped = limits_in_degrees(45.0, -10.0, 20.0).clamp(posed(z_axis, x_axis, swing, 0.0))
  expect clamped.rotation.angle_to(pose_in_degrees(45.0, 0.0)) < 1e-14
}

test "a knee that folds right back may still twist" {
  joint = Joint.uneven(x_axis, y_axis, 0.0, pi, 0.0, 0.0, (-10.0).to_radians(), 10.0.to_radians())
  folded = bent((180.0, 0.0, 5.0))
  expect joint.clamp(folded) == Clamped { rotation: folded, hits: Hits {} }
  clamped = joint.clamp(bent((190.0, 0.0, 5.0))).rotation
  expect clamped.angle_to(folded) < 1e-14 and joint.contains(clamped)
  expect joint.clamp(bent((180.0, 0.0, 11.0))).hits == Hits { cone: true }
}

// Read the long way round, this swing is 7e-6 beyond the min bend.
test "a reversed pose whose swing and twist are both within the slack is untouched" {
  joint = Joint.uneven(x_axis, y_axis, -pi, pi - 1.8e-5, -2.8, 0.0, 0.0, 1.0)
  pose = posed(x_axis, y_axis, pi - 7e-6, 1.0 + 7e-6)
  expect joint.clamp(pose) == Clamped { rotation: pose, hits: Hits {} }
}

test "a reversed pose that the slow model finds within the slack comes back untouched" (seed: u32) {
  var rng = random.new(seed)
  for _ in 0..20 {
    (joint, model) = random_joint(edit rng, widest: pi - 1e-5 * rng.float())
    [low, high] = model.twists
    aside = random_direction(edit rng) * [0.0, 1e-5, 1e-2 * rng.float()][rng.below(3)]
    direction = (model.random_edge(edit rng) + aside).normalize() else continue
    swing = direction * (pi - 1e-5 * rng.float())
    if (model.tip(swing) - model.tip(model.nearest_swing(swing))).length() > 9.999e-6 { continue }
    for twist in [low - 9.9e-6, uniform(edit rng, low, high), high + 9.9e-6] {
      pose = model.pose(swing, twist)
      expect joint.clamp(pose) == Clamped { rotation: pose, hits: Hits {} }
    }
  }
}

test "a reversed axis is read with no twist, whatever the limits are" {
  joint = Joint.uneven(x_axis, y_axis, 0.0, 1.0, 0.0, 0.0, 0.3, 0.8)
  expect joint.read(quaternion([0.0, 0.0, 1.0, 0.0])) == Reading { bend: pi, side: 0.0, twist: 0.0 }
}

test "a reversed pose may be untouched, and yet read as beyond its limits" {
  joint = Joint.uneven(x_axis, y_axis, 0.0, 0.0, 0.0, pi, 20.0.to_radians(), 30.0.to_radians())
  pose = bent((0.0, 180.0, 25.0))
  expect joint.clamp(pose) == Clamped { rotation: pose, hits: Hits {} }
  reading = read_in_degrees(joint, pose)
  expect reading == [38.959, 175.733, 0.0] or reading == [-38.959, -175.733, 0.0]
}

fn tilted_hinge(max_bend: F64) -> Joint {
  rest = turn_in_degrees(z_axis, 45.0)
  Joint.uneven(x_axis, y_axis, 0.0, max_bend.to_radians(), 0.0, 0.0, 0.0, 0.0, rest)
}

// That hinge, bent by 180 degrees and saved to six places.
fn saved_fold() -> Rotation { quaternion([0.0, -0.382683, 0.92388, 0.0]) }

test "a folded hinge that was saved to six places is untouched, and reads as folded" {
  hinge = tilted_hinge(max_bend: 180.0)
  expect hinge.clamp(saved_fold()) == Clamped { rotation: saved_fold(), hits: Hits {} }
  expect hinge.read(saved_fold()) is some(Reading { bend, side, twist })
    and [bend.abs() - pi, side, twist].all(error => error.to_degrees().abs() < 0.001)
}

test "a hinge that stops at 140 degrees takes a saved full fold to its max bend" {
  clamped = tilted_hinge(max_bend: 140.0).clamp(saved_fold())
  expect clamped.hits == Hits { cone: true }
  expect to_six_places(clamped.rotation) == [0.315985, -0.359605, 0.868163, 0.130885]
}

test "a slanted axis that was reversed and saved to six places has no twist" {
  axis = x_axis * 2.0 + y_axis * 3.0 + z_axis * 6.0
  limits = Limits.new(axis, pi, (-10.0).to_radians(), 10.0.to_radians())
  saved = Rotation.from_quaternion(0.0, 0.953998, -0.212, -0.212)
  expect limits.clamp(saved) == Clamped { rotation: saved, hits: Hits {} }
  expect SwingTwist.of(saved, axis).twist_angle == 0.0
}

// Angles in whole degrees take in the poses that are all right angles, which random ones never do.
fn random_whole_degrees(edit rng: random.Rng) -> F64 { F64(rng.below(360) - 180).to_radians() }

test "a reversed axis hits only the cone, however it was recorded" (seed: u32) {
  var rng = random.new(seed)
  for (axis, hinge) in [(x_axis, y_axis), (y_axis, z_axis), (z_axis, x_axis)] {
    limits = Limits.new(axis, 1.0, 0.3, 0.8)
    pose = posed(axis, hinge, pi, random_whole_degrees(edit rng))
    for rotation in saves_beyond_the_promises(edit rng, pose) {
      expect limits.clamp(rotation).hits == Hits { cone: true }
    }
  }
}

test "on any joint, a swing of 180 degrees is still reversed after one save" (seed: u32) {
  var rng = random.new(seed)
  (joint, model) = random_joint(edit rng)
  [low, high] = model.twists
  round = Joint.round(Limits.new(model.axis, 1.0, low, high), model.rest)
  pose = model.pose(random_direction(edit rng) * pi, uniform(edit rng, -pi, pi))
  for saved in saves_that_keep_reversal(pose) {
    hits = joint.clamp(saved).hits
    expect not hits.min_twist and not hits.max_twist
    expect round.clamp(saved).hits == Hits { cone: true }
    expect joint.read(saved)?.twist == 0.0
    expect SwingTwist.of(model.rest.inverse().times(saved), model.axis).twist_angle == 0.0
  }
}

test "a joint that's folded right back, as it may be, is untouched after one save" (seed: u32) {
  var rng = random.new(seed)
  (joint, model) = random_joint(edit rng)
  [low, high] = model.twists
  round = Joint.round(Limits.new(model.axis, pi, low, high), model.rest)
  ends = model.bends.map(bend => vec2(bend, 0.0)) + model.sides.map(side => vec2(0.0, side))
  for swing in ends.filter(end => end.length() == pi) {
    for twist in [low, uniform(edit rng, low, high), high] {
      for saved in saves_that_keep_reversal(model.pose(swing, twist)) {
        expect joint.clamp(saved) == Clamped { rotation: saved, hits: Hits {} }
        expect round.clamp(saved) == Clamped { rotation: saved, hits: Hits {} }
      }
    }
  }
}
