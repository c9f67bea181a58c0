// Euler angles: three successive turns, and the conventions that say which axes they're about.

part solve, nearest

import math { pi, tau }
import vectors { Axis, vec3 }
import ./problem { Problem }
import ./rotation { Rotation, Vector }
import ./winding { wind_near }

// The axes of the three turns, in the order that they're made. Axis 0 is x, 1 is y and 2 is z.
pub table Order | first: Axis | second: Axis | third: Axis {
  xyz           | 0           | 1            | 2
  xzy           | 0           | 2            | 1
  yxz           | 1           | 0            | 2
  yzx           | 1           | 2            | 0
  zxy           | 2           | 0            | 1
  zyx           | 2           | 1            | 0
  xyx           | 0           | 1            | 0
  xzx           | 0           | 2            | 0
  yxy           | 1           | 0            | 1
  yzy           | 1           | 2            | 1
  zxz           | 2           | 0            | 2
  zyz           | 2           | 1            | 2
}

// Whether the third turn is about the same axis as the first, as in zxz.
pub fn Order.repeats_an_axis(self) -> Bool { @first == @third }

// Intrinsic turns are about the body's own axes, which each turn moves. Extrinsic turns are about
// axes that stay fixed.
pub type Frame = intrinsic | extrinsic

// How a source's three angles are to be read. An aircraft's yaw, pitch and roll are
// `Convention { order: :zyx }`.
pub data Convention { order: Order, frame: Frame = :intrinsic }

// The angles of three turns, in radians, in the order that they're made.
pub data Angles { first: F64, second: F64, third: F64 }

pub fn Angles.from_degrees(first: F64, second: F64, third: F64) -> Angles {
  Angles { first: first.to_radians(), second: second.to_radians(), third: third.to_radians() }
}

pub fn Angles.to_degrees(self) -> (F64, F64, F64) {
  (@first.to_degrees(), @second.to_degrees(), @third.to_degrees())
}

pub fn Angles.is_finite(self) -> Bool {
  claim result == [@first, @second, @third].all(angle => angle.abs() < F64.infinity())

  @first.is_finite() and @second.is_finite() and @third.is_finite()
}

// Returns the rotation that the angles describe. They may have any finite size.
pub fn Convention.to_rotation(self, angles: Angles) -> Rotation fails Problem {
  claim succeeds == angles.is_finite()
  claim if fails { fails :not_finite }

  if not angles.is_finite() { fail :not_finite }
  first = rotation.about(direction(@order.first), angles.first)
  second = rotation.about(direction(@order.second), angles.second)
  third = rotation.about(direction(@order.third), angles.third)
  match @frame {
    :intrinsic => first.times(second).times(third)
    :extrinsic => third.times(second).times(first)
  }
}

table direction(axis: Axis) -> Vector {
  0 => vec3(1.0, 0.0, 0.0)
  1 => vec3(0.0, 1.0, 0.0)
  2 => vec3(0.0, 0.0, 1.0)
}
