import random
import vectors { vec3 }
import ./compare { read_in_degrees, to_six_places }
import ./inputs { bent, posed, quaternion, random_limits, random_perpendicular, random_rotation }
import ./inputs { turn_in_degrees, uniform }
import ./model { Matrix, x_axis, y_axis, z_axis }

test "a round cone is centered on the rest pose" {
  rest = turn_in_degrees(z_axis, 90.0)
  joint = Joint.round(Limits.new(x_axis, 60.0.to_radians(), 0.0, 0.0), rest)
  clamped = joint.clamp(Rotation.identity())
  expect joint.rest == rest
  expect clamped.hits == Hits { cone: true }
  expect clamped.rotation.angle_to(turn_in_degrees(z_axis, 30.0)) < 1e-14
}

test "a round joint clamps the turn that follows its rest pose" (seed: u32) {
  var rng = random.new(seed)
  (limits, rest) = (random_limits(edit rng), random_rotation(edit rng))
  hinge = random_perpendicular(edit rng, limits.axis)
  for swing in [0.0, limits.cone, uniform(edit rng, 0.0, 3.14)] {
    for twist in [limits.min_twist, limits.max_twist, uniform(edit rng, -pi, pi)] {
      turn = posed(limits.axis, hinge, min(swing, 3.14), twist)
      (pose, expected) = (rest.times(turn), limits.clamp(turn))
      Clamped { rotation, hits } = Joint.round(limits, rest).clamp(pose)
      expect hits == expected.hits
      expect hits.any() or rotation == pose
      expect Matrix.of(rotation).gap(Matrix.of(rest).times(Matrix.of(expected.rotation))) < 1e-11
    }
  }
}

// The knee and the wrist twist about x and bend about y, so their side axis is z.
fn knee(twist: F64 = 0.0, rest: Rotation = Rotation.identity()) -> Joint {
  Joint.uneven(x_axis, y_axis, 0.0, 140.0.to_radians(), 0.0, 0.0, -twist, twist, rest)
}

fn wrist(bend_axis: Vector = y_axis) -> Joint {
  Joint.uneven(
    x_axis,
    bend_axis,
    min_bend: (-60.0).to_radians(),
    max_bend: 80.0.to_radians(),
    min_side: (-20.0).to_radians(),
    max_side: 30.0.to_radians(),
    min_twist: (-10.0).to_radians(),
    max_twist: 10.0.to_radians(),
  )
}

test "a knee or a wrist that's within its limits is untouched" {
  (joint, pose) = each(
    (knee(), bent((90.0, 0.0, 0.0))),
    (knee(rest: turn_in_degrees(z_axis, 90.0)), quaternion([0.5, -0.5, 0.5, 0.5])),
    (wrist(), quaternion([0.923927, 0.04034, 0.347369, 0.155132])),
  )

  expect joint.contains(pose)
  expect joint.clamp(pose) == Clamped { rotation: pose, hits: Hits {} }
}

test "a knee goes to the nearest bend that it allows, which may be the long way round" {
  (given, bend) = each(
    ((90.0, 5.0, 0.0), 90.0),
    ((150.0, 0.0, 0.0), 140.0),
    ((-10.0, 0.0, 0.0), 0.0),
    ((0.0, 90.0, 0.0), 0.0),
    ((190.0, 0.0, 0.0), 140.0),
    ((-100.0, 0.0, 0.0), 0.0),
    ((-109.999999, 0.0, 0.0), 0.0),
    ((-110.000001, 0.0, 0.0), 140.0),
  )

  clamped = knee().clamp(bent(given))
  expect clamped.hits == Hits { cone: true }
  expect clamped.rotation.angle_to(bent((bend, 0.0, 0.0))) < 1e-14
}

test "a wrist goes to the nearest point of its ellipse" {
  (given, expected) = each(
    ((70.0, 25.0, 0.0), (65.7303, 17.1007, 0.0)),
    ((-50.0, 25.0, 0.0), (-46.3699, 19.0383, 0.0)),
    ((-70.0, -25.0, 15.0), (-55.6096, -7.5098, 10.0)),
  )

  clamped = wrist().clamp(bent(given))
  expect clamped.hits == Hits { cone: true, max_twist: given.2 > 10.0 }
  expect clamped.rotation.angle_to(bent(expected)).to_degrees() < 7.1e-5
}

test "only the bend axis's part at right angles to the twist axis counts" {
  joint = wrist(bend_axis: each(y_axis, vec3(3.0, 2.0, 0.0)))
  clamped = joint.clamp(bent((-70.0, -25.0, 15.0)))
  expect clamped.hits == Hits { cone: true, max_twist: true }
  expect to_six_places(clamped.rotation) == [0.87912, 0.076913, -0.469834, -0.022083]
  expect joint.cone is :uneven(cone) and cone.bend_axis == y_axis and cone.side_axis == z_axis
}

test "a clamped knee is a whole pose, with the sign of the one given" {
  (rest, given, expected) = each(
    (0.0, [0.5, 0.0, -0.866025, 0.0], [-0.34202, 0.0, -0.939693, 0.0]),
    (
      90.0,
      [-0.183013, 0.683013, -0.683013, -0.183013],
      [-0.241845, 0.664463, -0.664463, -0.241845],
    ),
    (90.0, [1.0, 0.0, 0.0, 0.0], [0.707107, 0.0, 0.0, 0.707107]),
  )

  clamped = knee(rest: turn_in_degrees(z_axis, rest)).clamp(quaternion(given))
  expect clamped.hits == Hits { cone: true }
  expect to_six_places(clamped.rotation) == expected
}

test "a knee that never straightens is read and clamped from its least bend" {
  (bend, from_rest, expected) = each(
    (5.0, -5.0, [0.704416, -0.061628, 0.061628, 0.704416]),
    (150.0, 140.0, [0.241845, -0.664463, 0.664463, 0.241845]),
  )

  straight = turn_in_degrees(z_axis, 90.0)
  rest = straight.times(turn_in_degrees(y_axis, 10.0))
  joint = Joint.uneven(x_axis, y_axis, 0.0, 130.0.to_radians(), 0.0, 0.0, 0.0, 0.0, rest)
  pose = straight.times(turn_in_degrees(y_axis, bend))
  expect read_in_degrees(joint, pose) == [from_rest, 0.0, 0.0]
  expect joint.clamp(pose).hits == Hits { cone: true }
  expect to_six_places(joint.clamp(pose).rotation) == expected
}

test "a hinge's twist range may cross a half turn, though its readings never do" {
  (low, high) = (150.0.to_radians(), 210.0.to_radians())
  hinge = Joint.uneven(x_axis, y_axis, 0.0, 140.0.to_radians(), 0.0, 0.0, low, high)
  within = bent((40.0, 0.0, 200.0))
  expect hinge.clamp(within) == Clamped { rotation: within, hits: Hits {} }
  expect read_in_degrees(hinge, within) == [40.0, 0.0, -160.0]

  clamped = hinge.clamp(bent((40.0, 0.0, 220.0)))
  expect clamped.hits == Hits { max_twist: true }
  expect to_six_places(clamped.rotation) == [-0.24321, 0.907673, -0.088521, -0.330366]
}

test "the slack is in the twist axis's direction, and not in the side" {
  (joint, at_limit) = (knee(twist: 10.0.to_radians()), bent((140.0, 0.0, 0.0)))
  within = at_limit.times(Rotation.from_axis_angle(z_axis, 9e-6))
  expect joint.clamp(within) == Clamped { rotation: within, hits: Hits {} }
  clamped = joint.clamp(at_limit.times(Rotation.from_axis_angle(z_axis, 1.1e-5)))
  expect clamped.hits == Hits { cone: true }
  expect SwingTwist.of(clamped.rotation, x_axis).swing.z.abs() < 1e-15
}

test "a swing whose two readings tie is clamped the short way" {
  sign = each(1.0, -1.0)
  hinge = Joint.uneven(x_axis, y_axis, -1.0, 1.0, 0.0, 0.0, 0.0, 0.0)
  clamped = hinge.clamp(quaternion([0.0, 0.0, sign, 0.0]))
  expect clamped.rotation.angle_to(Rotation.from_axis_angle(y_axis, sign)) < 1e-14
}

test "four equal limits give a round cone's answers" (seed: u32) {
  var rng = random.new(seed)
  for _ in 0..10 {
    Limits { axis, cone, min_twist, max_twist } = random_limits(edit rng)
    (bend_axis, rest) = (random_perpendicular(edit rng, axis), random_rotation(edit rng))
    round = Joint.round(Limits.new(axis, cone, min_twist, max_twist), rest)
    uneven = Joint.uneven(axis, bend_axis, -cone, cone, -cone, cone, min_twist, max_twist, rest)
    for swing in [cone + 9.9e-6, cone + 1.01e-5, pi * rng.float(), pi - 4e-7, pi - 4e-16, pi] {
      hinge = random_perpendicular(edit rng, axis)
      pose = rest.times(posed(axis, hinge, swing, uniform(edit rng, -pi, pi)))
      (found, expected) = (uneven.clamp(pose), round.clamp(pose))
      expect found.hits == expected.hits
      expect found.rotation.angle_to(expected.rotation) < 1e-12
    }
  }
}

test "a pose is read from rest, unclamped and the short way" {
  turned = knee(rest: turn_in_degrees(z_axis, 90.0))
  (joint, pose, expected) = each(
    (knee(), turn_in_degrees(y_axis, 190.0), [-170.0, 0.0, 0.0]),
    (knee(), bent((0.0, 0.0, 200.0)), [0.0, 0.0, -160.0]),
    (wrist(), quaternion([0.923927, 0.04034, 0.347369, 0.155132]), [40.0, 20.0, 5.0]),
    (turned, quaternion([0.5, -0.5, 0.5, 0.5]), [90.0, 0.0, 0.0]),
    (turned, Rotation.identity(), [0.0, -90.0, 0.0]),
  )

  expect joint.read(pose) is some(Reading { bend, side, twist })
    and [bend, side, twist].map(angle => angle.to_degrees().round_to(2)) == expected
}

test "a round cone has no reading" {
  expect Joint.round(Limits.new(x_axis, 1.0, 0.0, 0.0)).read(Rotation.identity()) is none
}

test "a bend or a side that's on the wrong side of 0, too large or NaN is a bad cone" {
  bad = each(-0.1, -1e-9, 3.1417, pi + 1.001e-5, F64.nan())
  (low, high) = each((-bad, 1.0), (-1.0, bad))
  expect Joint.uneven(x_axis, y_axis, low, high, 0.0, 0.0, 0.0, 0.0) fails :bad_cone
  expect Joint.uneven(x_axis, y_axis, 0.0, 0.0, low, high, 0.0, 0.0) fails :bad_cone
}

test "a bend axis has to have a direction, and one that isn't along the twist axis" {
  expect wrist(bend_axis: y_axis * 0.0) fails :zero_length
  expect wrist(bend_axis: y_axis * F64.nan()) fails :not_finite
  too_near = each(x_axis, vec3(-2.0, 0.001, 0.0), vec3(1.0, 0.001, 0.0))
  expect wrist(bend_axis: too_near) fails :parallel_axes
  far_enough = each(vec3(1.0, 0.002, 0.0), vec3(-1.0, 0.001000001, 0.0))
  expect wrist(bend_axis: far_enough * each(1.0, 1e-300, 1e300)) == wrist()
}

test "an uneven joint is refused for its twist first, then its axis, its cone and its bend axis" {
  (axis, bend_axis, max_bend, (low, high), problem) = each(
    (x_axis * 0.0, y_axis, 4.0, (0.2, 0.1), Problem.bad_twist_range),
    (x_axis * 0.0, y_axis, 4.0, (0.0, 0.0), Problem.zero_length),
    (x_axis, x_axis, 4.0, (0.0, 0.0), Problem.bad_cone),
    (x_axis, x_axis, 1.0, (0.0, 0.0), Problem.parallel_axes),
  )

  expect Joint.uneven(axis, bend_axis, 0.0, max_bend, 0.0, 0.0, low, high) fails refusal
    and refusal == problem
}
