// Saves a pose with fewer digits, as a file would, and reads it back.

import math { pi }
import random
import vectors { vec3 }
import ./euler { Angles }
import ./inputs { all_conventions }
import ./model { x_axis }
import ./rotation { Rotation }

// Returns what's read back from files that kept a rotation to six decimal places or in 32-bit
// floats: as a quaternion, and as angles in every convention, wound by up to a turn.
pub fn read_back(edit rng: random.Rng, rotation: Rotation) -> List<Rotation> {
  var copies = List<Rotation>()
  for precision in Precision.all {
    copies.push(precision.keep_quaternion(rotation))
    for convention in all_conventions() {
      near = Angles {
        first: random_quarter_turns(edit rng),
        second: random_quarter_turns(edit rng),
        third: random_quarter_turns(edit rng),
      }

      angles = convention.to_angles_near(rotation, near).angles
      copies.push(convention.to_rotation(precision.keep_angles(angles)))
    }
  }

  copies
}

// The same, but the angles were kept in the standard ranges.
pub fn read_back_unwound(rotation: Rotation) -> List<Rotation> {
  var copies = List<Rotation>()
  for precision in Precision.all {
    copies.push(precision.keep_quaternion(rotation))
    for convention in all_conventions() {
      angles = convention.to_angles(rotation).angles
      copies.push(convention.to_rotation(precision.keep_angles(angles)))
    }
  }

  copies
}

// Those, and what's read back from an axis and an angle.
pub fn read_back_in_any_form(rotation: Rotation) -> List<Rotation> {
  read_back_unwound(rotation) + Precision.all.map(precision => precision.keep_axis_angle(rotation))
}

pub type Precision = six_places | single_float

pub fn Precision.keep(self, number: F64) -> F64 {
  match self {
    :six_places => number.round_to(6)
    :single_float => F64(F32(number))
  }
}

pub fn Precision.keep_quaternion(self, rotation: Rotation) -> Rotation {
  Rotation.from_quaternion(
    @keep(rotation.w),
    @keep(rotation.x),
    @keep(rotation.y),
    @keep(rotation.z),
  )
}

// The axis has a length of 1, and the angle is from 0 to 2 pi.
pub fn Precision.keep_axis_angle(self, rotation: Rotation) -> Rotation {
  vector = vec3(rotation.x, rotation.y, rotation.z)
  (axis, angle) = (vector.normalize() else x_axis, 2.0 * vector.length().atan2(rotation.w))
  Rotation.from_axis_angle(axis.map(part => @keep(part)), @keep(angle))
}

pub fn Precision.keep_angles(self, angles: Angles) -> Angles {
  Angles { first: @keep(angles.first), second: @keep(angles.second), third: @keep(angles.third) }
}

pub fn Precision.keep_degrees(self, angles: Angles) -> Angles {
  (first, second, third) = angles.to_degrees()
  Angles.from_degrees(@keep(first), @keep(second), @keep(third))
}

fn random_quarter_turns(edit rng: random.Rng) -> F64 { F64(rng.below(9) - 4) * pi / 2.0 }
