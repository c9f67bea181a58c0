import math { pi }
import random
import ./model { Matrix, parts_of, posed, random_limits, random_perpendicular, random_rotation }
import ./model { uniform, x_axis, z_axis }

fn turn_in_degrees(axis: Vector, degrees: F64) -> Rotation {
  Rotation.from_axis_angle(axis, degrees.to_radians())
}

test "a round cone is centered on the rest pose" {
  rest = turn_in_degrees(z_axis, 90.0)
  joint = Joint.round(Limits.new(x_axis, 60.0.to_radians(), 0.0, 0.0), rest)
  clamped = joint.clamp(Rotation.identity())
  expect joint.rest == rest
  expect clamped.hits == Hits { cone: true }
  expect clamped.rotation.angle_to(turn_in_degrees(z_axis, 30.0)) < 1e-14
}

test "a round joint clamps the turn that follows its rest pose" (seed: u32) {
  var rng = random.new(seed)
  (limits, rest) = (random_limits(edit rng), random_rotation(edit rng))
  hinge = random_perpendicular(edit rng, limits.axis)
  for swing in [0.0, limits.cone, uniform(edit rng, 0.0, 3.14)] {
    for twist in [limits.min_twist, limits.max_twist, uniform(edit rng, -pi, pi)] {
      turn = posed(limits.axis, hinge, min(swing, 3.14), twist)
      (pose, expected) = (rest.times(turn), limits.clamp(turn))
      Clamped { rotation, hits } = Joint.round(limits, rest).clamp(pose)
      expect hits == expected.hits
      expect hits.any() or rotation == pose
      expect Matrix.of(rotation).gap(Matrix.of(rest).times(Matrix.of(expected.rotation))) < 1e-11
    }
  }
}
