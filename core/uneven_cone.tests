import random
import ./compare { arc }
import ./cone_model { random_direction, random_joint }
import ./inputs { saved_half_turn, uniform }
import ./joint { Clamped, Hits }
import ./model { Matrix }
import ./saves { saves_that_keep_limits }

test "a joint's rest pose, unit axes and limits read back" (seed: u32) {
  var rng = random.new(seed)
  (joint, model) = random_joint(edit rng)
  :uneven(cone) = joint.cone else panic("the cone should be uneven")
  expect joint.rest == model.rest and [joint.min_twist, joint.max_twist] == model.twists
  expect [cone.min_bend, cone.max_bend] == model.bends
  expect [cone.min_side, cone.max_side] == model.sides
  expect (joint.axis - model.axis).length() < 1e-14
  expect (cone.bend_axis - model.bend_axis).length() < 1e-14
  expect (cone.side_axis - model.axis.cross(model.bend_axis)).length() < 1e-14
}

test "a pose reads as the three angles that it was made from" (seed: u32) {
  var rng = random.new(seed)
  (joint, model) = random_joint(edit rng)
  for angle in [0.0, 1e-10, uniform(edit rng, 0.0, 3.14)] {
    (swing, twist) = (random_direction(edit rng) * angle, uniform(edit rng, -pi, pi))
    reading = joint.read(model.pose(swing, twist)) else panic("the cone should be uneven")
    expect (vec2(reading.bend, reading.side) - swing).length() < 1e-11
    expect reading.twist.is_near(twist, 1e-11)
  }
}

test "clamping to an uneven cone agrees with the slow model" (seed: u32) {
  var rng = random.new(seed)
  for _ in 0..10 {
    (joint, model) = random_joint(edit rng)
    anywhere = random_direction(edit rng) * uniform(edit rng, 0.0, pi)
    near_edge = model.random_edge(edit rng) + random_direction(edit rng) * (5e-5 * rng.float())

    // Nearer to a half turn than this, a quaternion doesn't hold its twist to 1e-9.
    for swing in [anywhere, near_edge].filter(point => point.length() < pi - 1e-5) {
      twist = uniform(edit rng, -pi, pi)
      (new_swing, new_twist) = (model.nearest_swing(swing), model.nearest_twist(twist))
      pose = model.pose(swing, twist)
      Clamped { rotation, hits } = joint.clamp(pose)
      expect hits.cone == ((model.tip(swing) - model.tip(new_swing)).length() > 1e-5)
      expect (hits.min_twist or hits.max_twist) == (arc(twist, new_twist) > 1e-5)
      expected = if hits.any() { model.pose(new_swing, new_twist) } else { pose }
      expect Matrix.of(rotation).gap(Matrix.of(expected)) < 5e-10
    }
  }
}

test "a clamped pose has no hits, however it's saved, up to a swing of 150 degrees" (seed: u32) {
  var rng = random.new(seed)
  (joint, model) = random_joint(edit rng, widest: 150.0.to_radians())
  for over in [0.0, 9.9e-6, 3e-5, rng.float()] {
    swing = model.random_edge(edit rng) + random_direction(edit rng) * over
    for twist in [uniform(edit rng, -pi, pi), joint.min_twist - 9.9e-6, joint.max_twist + 9.9e-6] {
      Clamped { rotation, hits } = joint.clamp(model.pose(swing, twist))
      if hits.any() {
        expect saves_that_keep_limits(rotation).all(saved => joint.contains(saved))
      }
    }
  }
}

test "a pose that's within uneven limits, or exactly at them, comes back untouched" (seed: u32) {
  var rng = random.new(seed)
  for _ in 0..10 {
    (joint, model) = random_joint(edit rng)
    [low, high] = model.twists

    // Where the edge is at pi, these are on both sides of the margin for a reversed axis, and
    // 1 - 2e-7 is well inside it, where a saved half turn would be.
    for share in [0.0, rng.float(), 1.0 - 4e-6, 1.0 - 1e-5 / pi, 1.0 - 3e-6, 1.0 - 2e-7, 1.0] {
      for twist in [low, uniform(edit rng, low, high), high] {
        pose = model.pose(model.random_edge(edit rng) * share, twist)
        expect joint.clamp(pose) == Clamped { rotation: pose, hits: Hits {} }
      }
    }
  }
}

test "a clamped pose is within its limits, even if it ends up with its axis reversed" (seed: u32) {
  var rng = random.new(seed)
  for _ in 0..10 {
    (joint, model) = random_joint(edit rng)
    for angle in [pi * rng.float(), 3.0, pi - 1.001e-5, pi - 1e-5, saved_half_turn, pi] {
      pose = model.pose(random_direction(edit rng) * angle, uniform(edit rng, -pi, pi))
      clamped = joint.clamp(pose).rotation
      stored = Rotation.from_quaternion(clamped.w, clamped.x, clamped.y, clamped.z)
      expect joint.clamp(stored) == Clamped { rotation: clamped, hits: Hits {} }
    }
  }
}

test "a bend of -0 isn't clamped to a backward one" {
  cone = UnevenCone.new(vec3(1.0, 0.0, 0.0), vec3(0.0, 1.0, 0.0), 0.0, 0.3, 0.0, 1.0)
  expect cone.nearest(vec2(-0.0, 2.0)).x >= 0.0
}
