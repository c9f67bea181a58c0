// What the tests compare the package with: rotations as plain matrices, from the textbook. The
// matrices use none of the package's arithmetic.

import math { pi }
import vectors { vec3 }
import ./euler { Angles, Convention }
import ./rotation { Rotation, Vector }

// The columns of a rotation matrix, which are where it takes the three axes.
pub data Matrix { x: Vector, y: Vector, z: Vector }

pub const x_axis: Vector = vec3(1.0, 0.0, 0.0)
pub const y_axis: Vector = vec3(0.0, 1.0, 0.0)
pub const z_axis: Vector = vec3(0.0, 0.0, 1.0)

// Rodrigues' formula, for an axis whose length is 1.
pub fn Matrix.turn(axis: Vector, angle: F64) -> Matrix {
  Matrix {
    x: turned(x_axis, axis, angle),
    y: turned(y_axis, axis, angle),
    z: turned(z_axis, axis, angle),
  }
}

fn turned(vector: Vector, axis: Vector, angle: F64) -> Vector {
  (cos, sin) = (angle.cos_full_range(), angle.sin_full_range())
  vector * cos + axis.cross(vector) * sin + axis * (axis.dot(vector) * (1.0 - cos))
}

// This takes the quaternion's length to be 1, so one that isn't gives a matrix that matches
// nothing.
pub fn Matrix.of(rotation: Rotation) -> Matrix {
  (w, x, y, z) = (rotation.w, rotation.x, rotation.y, rotation.z)
  Matrix {
    x: vec3(w * w + x * x - y * y - z * z, 2.0 * (x * y + w * z), 2.0 * (x * z - w * y)),
    y: vec3(2.0 * (x * y - w * z), w * w - x * x + y * y - z * z, 2.0 * (y * z + w * x)),
    z: vec3(2.0 * (x * z + w * y), 2.0 * (y * z - w * x), w * w - x * x - y * y + z * z),
  }
}

// Makes the three turns one at a time, reading their axes from the order's name.
pub fn Matrix.of_angles(convention: Convention, angles: Angles) -> Matrix {
  var body = Matrix { x: x_axis, y: y_axis, z: z_axis }
  for index, angle in [angles.first, angles.second, angles.third] {
    fixed = [x_axis, y_axis, z_axis][convention.order.name[index] - 'x']
    axis = if convention.frame is :intrinsic { body.apply(fixed) } else { fixed }
    body = Matrix.turn(axis, angle).times(body)
  }

  body
}

pub fn Matrix.apply(self, vector: Vector) -> Vector {
  @x * vector.x + @y * vector.y + @z * vector.z
}

pub fn Matrix.times(self, other: Matrix) -> Matrix {
  Matrix { x: @apply(other.x), y: @apply(other.y), z: @apply(other.z) }
}

// Returns 2 sin(angle / 2) of the angle between two rotations, which is that angle if it's small.
pub fn Matrix.gap(self, other: Matrix) -> F64 {
  differences = [@x - other.x, @y - other.y, @z - other.z]
  (differences.sum(difference => difference.length_squared()) / 2.0).sqrt()
}

// Returns the sine of the angle between a convention's first and third axes, in this orientation.
// One of the two stays fixed in space, and the other is fixed in the body.
pub fn Matrix.distance_from_lock(self, convention: Convention) -> F64 {
  first = [x_axis, y_axis, z_axis][convention.order.name[0] - 'x']
  third = [x_axis, y_axis, z_axis][convention.order.name[2] - 'x']
  (in_space, in_body) = if convention.frame is :intrinsic { (first, third) } else { (third, first) }
  in_space.cross(@apply(in_body)).length()
}

// Returns how far a unit axis has swung, and the twist that's left once it's been swung back. A
// reversed axis could have any twist, so it has none.
pub fn Matrix.swing_and_twist(self, axis: Vector) -> (F64, F64?) {
  tip = @apply(axis)
  swing = axis.cross(tip).length().atan2(axis.dot(tip))
  if swing >= pi - 1e-5 { return (swing, none) }
  side = axis.cross(if axis.x.abs() < 0.5 { x_axis } else { y_axis })
  twisted = turned(@apply(side), axis.cross(tip).normalize_or_zero(), -swing)
  (swing, side.cross(twisted).dot(axis).atan2(side.dot(twisted)))
}
