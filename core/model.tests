// What the tests compare the package with: rotations as plain matrices, from the textbook. The
// matrices use none of the package's arithmetic.

import math { pi, tau }
import random
import vectors { vec3 }
import ./euler { Angles, Convention, Frame, Order }
import ./joint { Limits }
import ./rotation { Rotation, Vector }

// The columns of a rotation matrix, which are where it takes the three axes.
pub data Matrix { x: Vector, y: Vector, z: Vector }

pub const x_axis: Vector = vec3(1.0, 0.0, 0.0)
pub const y_axis: Vector = vec3(0.0, 1.0, 0.0)
pub const z_axis: Vector = vec3(0.0, 0.0, 1.0)

// Rodrigues' formula, for an axis whose length is 1.
pub fn Matrix.turn(axis: Vector, angle: F64) -> Matrix {
  Matrix {
    x: turned(x_axis, axis, angle),
    y: turned(y_axis, axis, angle),
    z: turned(z_axis, axis, angle),
  }
}

fn turned(vector: Vector, axis: Vector, angle: F64) -> Vector {
  (cos, sin) = (angle.cos_full_range(), angle.sin_full_range())
  vector * cos + axis.cross(vector) * sin + axis * (axis.dot(vector) * (1.0 - cos))
}

// This takes the quaternion's length to be 1, so one that isn't gives a matrix that matches
// nothing.
pub fn Matrix.of(rotation: Rotation) -> Matrix {
  (w, x, y, z) = (rotation.w, rotation.x, rotation.y, rotation.z)
  Matrix {
    x: vec3(w * w + x * x - y * y - z * z, 2.0 * (x * y + w * z), 2.0 * (x * z - w * y)),
    y: vec3(2.0 * (x * y - w * z), w * w - x * x + y * y - z * z, 2.0 * (y * z + w * x)),
    z: vec3(2.0 * (x * z + w * y), 2.0 * (y * z - w * x), w * w - x * x - y * y + z * z),
  }
}

// Makes the three turns one at a time, reading their axes from the order's name.
pub fn Matrix.of_angles(convention: Convention, angles: Angles) -> Matrix {
  var body = Matrix { x: x_axis, y: y_axis, z: z_axis }
  for index, angle in [angles.first, angles.second, angles.third] {
    fixed = [x_axis, y_axis, z_axis][convention.order.name[index] - 'x']
    axis = if convention.frame is :intrinsic { body.apply(fixed) } else { fixed }
    body = Matrix.turn(axis, angle).times(body)
  }

  body
}

pub fn Matrix.apply(self, vector: Vector) -> Vector {
  @x * vector.x + @y * vector.y + @z * vector.z
}

pub fn Matrix.times(self, other: Matrix) -> Matrix {
  Matrix { x: @apply(other.x), y: @apply(other.y), z: @apply(other.z) }
}

// Returns 2 sin(angle / 2) of the angle between two rotations, which is that angle if it's small.
pub fn Matrix.gap(self, other: Matrix) -> F64 {
  differences = [@x - other.x, @y - other.y, @z - other.z]
  (differences.sum(difference => difference.length_squared()) / 2.0).sqrt()
}

// Returns the sine of the angle between a convention's first and third axes, in this orientation.
// One of the two stays fixed in space, and the other is fixed in the body.
pub fn Matrix.distance_from_lock(self, convention: Convention) -> F64 {
  first = [x_axis, y_axis, z_axis][convention.order.name[0] - 'x']
  third = [x_axis, y_axis, z_axis][convention.order.name[2] - 'x']
  (in_space, in_body) = if convention.frame is :intrinsic { (first, third) } else { (third, first) }
  in_space.cross(@apply(in_body)).length()
}

// Returns how far a unit axis has swung, and the twist that's left once it's been swung back. A
// reversed axis could have any twist, so it has none.
pub fn Matrix.swing_and_twist(self, axis: Vector) -> (F64, F64?) {
  tip = @apply(axis)
  swing = axis.cross(tip).length().atan2(axis.dot(tip))
  if swing >= pi - 1e-5 { return (swing, none) }
  side = axis.cross(if axis.x.abs() < 0.5 { x_axis } else { y_axis })
  twisted = turned(@apply(side), axis.cross(tip).normalize_or_zero(), -swing)
  (swing, side.cross(twisted).dot(axis).atan2(side.dot(twisted)))
}

pub fn uniform(edit rng: random.Rng, low: F64, high: F64) -> F64 {
  low + (high - low) * rng.float()
}

pub fn random_axis(edit rng: random.Rng) -> Vector {
  vector = vec3(rng.normal(), rng.normal(), rng.normal())
  vector / vector.length()
}

// Every rotation is equally likely.
pub fn random_rotation(edit rng: random.Rng) -> Rotation {
  Rotation.from_quaternion(rng.normal(), rng.normal(), rng.normal(), rng.normal())
}

pub fn random_angles(edit rng: random.Rng, size: F64) -> Angles {
  Angles {
    first: uniform(edit rng, -size, size),
    second: uniform(edit rng, -size, size),
    third: uniform(edit rng, -size, size),
  }
}

pub fn all_conventions() -> List<Convention> {
  Order.all.flat_map(order => Frame.all.map(frame => Convention { order, frame }))
}

// The two second angles at which an order locks, which are also the ends of its standard range.
pub fn locked_seconds(order: Order) -> (F64, F64) {
  if order.name[0] == order.name[2] { (0.0, pi) } else { (-pi / 2.0, pi / 2.0) }
}

pub fn random_perpendicular(edit rng: random.Rng, axis: Vector) -> Vector {
  // The second product removes what rounding left along the axis.
  vector = axis.cross(axis.cross(random_axis(edit rng)))
  vector / vector.length()
}

// Makes a test's input: a twist about `axis`, and then a swing about `hinge`.
pub fn posed(axis: Vector, hinge: Vector, swing: F64, twist: F64) -> Rotation {
  Rotation.from_axis_angle(hinge, swing).times(Rotation.from_axis_angle(axis, twist))
}

// The ends of each range, and a twist range of no width, come up often.
pub fn random_limits(edit rng: random.Rng) -> Limits {
  cones = [
    0.0,
    1e-9,
    pi - 1.001e-5,
    pi - 9.99e-6,
    pi - 9e-7,
    pi - 1e-7,
    pi,
    uniform(edit rng, 0.0, pi),
    rng.float(),
  ]
  low = [-tau, -pi, 0.0, uniform(edit rng, -tau, tau), -rng.float()][rng.below(5)]
  high = [low, tau, uniform(edit rng, low, tau), min(low + rng.float(), tau)][rng.below(4)]
  Limits.new(random_axis(edit rng), cones[rng.below(cones.size)], low, high)
}

// How far apart two angles are around the circle.
pub fn arc(a: F64, b: F64) -> F64 { (a - b).sin().atan2((a - b).cos()).abs() }

pub fn parts_of(rotation: Rotation) -> [F64; 4] { [rotation.w, rotation.x, rotation.y, rotation.z] }

// Angles in whole degrees take in the poses that are all right angles, which random ones never do.
pub fn random_whole_degrees(edit rng: random.Rng) -> F64 { F64(rng.below(360) - 180).to_radians() }

// Returns what's read back from files that kept a rotation to six decimal places or in 32-bit
// floats: as a quaternion, and as angles in every convention, wound by up to a turn.
pub fn read_back(edit rng: random.Rng, rotation: Rotation) -> List<Rotation> {
  var copies = List<Rotation>()
  for precision in Precision.all {
    copies.push(precision.keep_quaternion(rotation))
    for convention in all_conventions() {
      near = Angles {
        first: random_quarter_turns(edit rng),
        second: random_quarter_turns(edit rng),
        third: random_quarter_turns(edit rng),
      }

      angles = convention.to_angles_near(rotation, near).angles
      copies.push(convention.to_rotation(precision.keep_angles(angles)))
    }
  }

  copies
}

// The same, but the angles were kept in the standard ranges.
pub fn read_back_unwound(rotation: Rotation) -> List<Rotation> {
  var copies = List<Rotation>()
  for precision in Precision.all {
    copies.push(precision.keep_quaternion(rotation))
    for convention in all_conventions() {
      angles = convention.to_angles(rotation).angles
      copies.push(convention.to_rotation(precision.keep_angles(angles)))
    }
  }

  copies
}

// Those, and what's read back from an axis and an angle.
pub fn read_back_in_any_form(rotation: Rotation) -> List<Rotation> {
  read_back_unwound(rotation) + Precision.all.map(precision => precision.keep_axis_angle(rotation))
}

pub type Precision = six_places | single_float

pub fn Precision.keep(self, number: F64) -> F64 {
  match self {
    :six_places => number.round_to(6)
    :single_float => F64(F32(number))
  }
}

pub fn Precision.keep_quaternion(self, rotation: Rotation) -> Rotation {
  Rotation.from_quaternion(
    @keep(rotation.w),
    @keep(rotation.x),
    @keep(rotation.y),
    @keep(rotation.z),
  )
}

// The axis has a length of 1, and the angle is from 0 to 2 pi.
pub fn Precision.keep_axis_angle(self, rotation: Rotation) -> Rotation {
  vector = vec3(rotation.x, rotation.y, rotation.z)
  (axis, angle) = (vector.normalize() else x_axis, 2.0 * vector.length().atan2(rotation.w))
  Rotation.from_axis_angle(axis.map(part => @keep(part)), @keep(angle))
}

pub fn Precision.keep_angles(self, angles: Angles) -> Angles {
  Angles { first: @keep(angles.first), second: @keep(angles.second), third: @keep(angles.third) }
}

pub fn Precision.keep_degrees(self, angles: Angles) -> Angles {
  (first, second, third) = angles.to_degrees()
  Angles.from_degrees(@keep(first), @keep(second), @keep(third))
}

fn random_quarter_turns(edit rng: random.Rng) -> F64 { F64(rng.below(9) - 4) * pi / 2.0 }
