// Saves a pose with fewer digits, as a file would, and reads it back. Each `saves_that_keep_`
// function returns what's read back from all the saves that README.md makes that promise for.

import math { pi, tau }
import random
import vectors { vec3 }
import ./euler { Angles, Convention, Sample, max_previous_angle }
import ./inputs { all_conventions, uniform }
import ./model { x_axis }
import ./rotation { Rotation }

// After these, a pose that was clamped is still within its limits.
pub fn saves_that_keep_limits(rotation: Rotation) -> List<Rotation> {
  as_quaternion_or_radians(rotation, convention => convention.to_angles(rotation).angles)
}

// After these, a swing of 180 degrees still counts as reversed.
pub fn saves_that_keep_reversal(rotation: Rotation) -> List<Rotation> {
  saves_that_keep_limits(rotation)
    + Precision.all.map(precision => precision.keep_axis_angle(rotation))
}

// After these, a pose that's at lock in `convention` is still locked.
pub fn saves_that_keep_lock(
  edit rng: random.Rng,
  convention: Convention,
  pose: Angles,
) -> List<Rotation> {
  (single, six) = (Precision.single_float, Precision.six_places)
  rotation = convention.to_rotation(pose)
  var saves: List<Rotation> = [
    single.keep_quaternion(rotation),
    six.keep_quaternion(rotation),
    single.keep_axis_angle(rotation),
  ]
  if convention.order.repeats_an_axis() { saves.push(six.keep_axis_angle(rotation)) }

  far = wound_within(edit rng, max_previous_angle, convention, rotation).angles
  near = wound_within(edit rng, tau, convention, rotation).angles
  saves.push(convention.to_rotation(six.keep_angles(far)))
  saves.push(convention.to_rotation(single.keep_angles(Angles { ..far, second: near.second })))

  for source in all_conventions() {
    one_turn = wound_within(edit rng, tau, source, rotation).angles
    any_turns = wound_within(edit rng, max_previous_angle, source, rotation).angles
    var four_turns = wound_within(edit rng, 4.0 * tau, source, rotation)
    if four_turns.is_locked {
      four_turns = source.to_angles_near(rotation, Angles { ..four_turns.angles, first: 0.0 })
    }

    kept = [
      single.keep_angles(one_turn),
      single.keep_degrees(one_turn),
      six.keep_angles(four_turns.angles),
      six.keep_angles(source.to_angles(rotation).angles),
      six.keep_degrees(any_turns),
    ]

    saves += kept.map(angles => source.to_rotation(angles))
  }

  saves
}

// These wind the radians by up to a turn and a half. That's more than most of the promises cover,
// and tests use them to show that there's room to spare.
pub fn saves_beyond_the_promises(edit rng: random.Rng, rotation: Rotation) -> List<Rotation> {
  as_quaternion_or_radians(rotation, convention => {
    right_angles = List.filled_by(3, _ => F64(rng.below(9) - 4) * pi / 2.0)
    near = Angles { first: right_angles[0], second: right_angles[1], third: right_angles[2] }
    convention.to_angles_near(rotation, near).angles
  })
}

// Saves a rotation in both precisions, as a quaternion and as its angles in every convention.
fn as_quaternion_or_radians(
  rotation: Rotation,
  angles_in: fn(Convention) -> Angles,
) -> List<Rotation> {
  var saves = List<Rotation>()
  for precision in Precision.all {
    saves.push(precision.keep_quaternion(rotation))
    for convention in all_conventions() {
      saves.push(convention.to_rotation(precision.keep_angles(angles_in(convention))))
    }
  }

  saves
}

// Returns one of a rotation's triples that has no angle beyond `limit`.
pub fn wound_within(
  edit rng: random.Rng,
  limit: F64,
  convention: Convention,
  rotation: Rotation,
) -> Sample {
  near = List.filled_by(3, _ => {
    [-1.0, 1.0, F64(rng.below(9) - 4) / 4.0, uniform(edit rng, -1.0, 1.0)][rng.below(4)]
      * (limit - pi)
  })

  convention.to_angles_near(rotation, Angles { first: near[0], second: near[1], third: near[2] })
}

pub type Precision = six_places | single_float

pub fn Precision.keep(self, number: F64) -> F64 {
  match self {
    :six_places => number.round_to(6)
    :single_float => F64(F32(number))
  }
}

pub fn Precision.keep_quaternion(self, rotation: Rotation) -> Rotation {
  Rotation.from_quaternion(
    @keep(rotation.w),
    @keep(rotation.x),
    @keep(rotation.y),
    @keep(rotation.z),
  )
}

// The axis has a length of 1, and the angle is from 0 to 2 pi.
pub fn Precision.keep_axis_angle(self, rotation: Rotation) -> Rotation {
  vector = vec3(rotation.x, rotation.y, rotation.z)
  (axis, angle) = (vector.normalize() else x_axis, 2.0 * vector.length().atan2(rotation.w))
  Rotation.from_axis_angle(axis.map(part => @keep(part)), @keep(angle))
}

pub fn Precision.keep_angles(self, angles: Angles) -> Angles {
  Angles { first: @keep(angles.first), second: @keep(angles.second), third: @keep(angles.third) }
}

pub fn Precision.keep_degrees(self, angles: Angles) -> Angles {
  (first, second, third) = angles.to_degrees()
  Angles.from_degrees(@keep(first), @keep(second), @keep(third))
}
