// Rotations in three dimensions, kept as unit quaternions.

import vectors { Vec3, vec3 }
import ./problem { Problem }

pub type Vector = Vec3<F64>

// A rotation about the origin. Its fields are a quaternion of length 1, whose real part is w.
// Negating all four gives the same rotation, so compare rotations with `angle_to`, and not `==`.
pub type Rotation {
  pub readonly w: F64,
  pub readonly x: F64,
  pub readonly y: F64,
  pub readonly z: F64,
}

pub Rotation is Equal

// How far from 1 rounding alone may take the squared length of a unit quaternion.
const length_slack = 1e-14

pub fn Rotation.identity() -> Rotation { Rotation { w: 1.0, x: 0.0, y: 0.0, z: 0.0 } }

// Returns the rotation of a quaternion of any length but zero. The real part comes first. One that
// already has a length of 1 is kept bit for bit.
pub fn Rotation.from_quaternion(w: F64, x: F64, y: F64, z: F64) -> Rotation fails Problem {
  claim succeeds
    == ([w, x, y, z].all(part => part.is_finite()) and [w, x, y, z].any(part => part != 0.0))

  claim if fails {
    if [w, x, y, z].all(part => part.is_finite()) { fails :zero_length } else { fails :not_finite }
  }

  claim if is_unit_quaternion(w, x, y, z) {
    succeeds and identical((result.w, result.x, result.y, result.z), (w, x, y, z))
  }

  claim if succeeds { result.is_unit() }

  if not (w.is_finite() and vec3(x, y, z).is_finite()) { fail :not_finite }
  largest = max(w.abs(), vec3(x, y, z).max_abs_component())
  if largest == 0.0 { fail :zero_length }
  given = Rotation { w, x, y, z }
  if given.squared_length().is_near(1.0, length_slack) { return given }

  // Dividing by the largest part first keeps the squares from overflowing or vanishing.
  scaled = given.divided_by(largest)
  prove scaled.has_no_part_beyond(1.0)
  proof largest_becomes_one(w, largest)
  proof largest_becomes_one(x, largest)
  proof largest_becomes_one(y, largest)
  proof largest_becomes_one(z, largest)
  prove scaled.w.abs() >= 1.0
    or scaled.x.abs() >= 1.0
    or scaled.y.abs() >= 1.0
    or scaled.z.abs() >= 1.0
  prove scaled.is_moderate()
  scaled.normalized()
}

// Whether a quaternion has a length of 1, apart from rounding.
pub spec fn is_unit_quaternion(w: F64, x: F64, y: F64, z: F64) -> Bool {
  (w * w + x * x + y * y + z * z - 1.0).abs() <= 1e-14
}

pub spec fn Rotation.is_unit(self) -> Bool { is_unit_quaternion(@w, @x, @y, @z) }

// Returns the rotation by `angle` radians about `axis`, counterclockwise as seen from its tip. The
// axis may have any length but zero.
pub fn Rotation.from_axis_angle(axis: Vector, angle: F64) -> Rotation fails Problem {
  claim succeeds == (angle.is_finite() and has_direction(axis))
  claim if fails {
    if angle.is_finite() and axis.is_finite() { fails :zero_length } else { fails :not_finite }
  }

  tested claim if succeeds { result.is_unit() }

  if not angle.is_finite() { fail :not_finite }
  about(unit_vector(axis), angle)
}

// Returns the rotation that applies `other` first and then this one, as a product of matrices does.
pub fn Rotation.times(self, other: Rotation) -> Rotation {
  claim if @is_unit() and other.is_unit() { result.is_unit() }

  product = Rotation {
    w: @w * other.w - @x * other.x - @y * other.y - @z * other.z,
    x: @w * other.x + @x * other.w + @y * other.z - @z * other.y,
    y: @w * other.y - @x * other.z + @y * other.w + @z * other.x,
    z: @w * other.z + @x * other.y - @y * other.x + @z * other.w,
  }

  prove if @is_unit() { @has_no_part_beyond(1.01) }
  prove if other.is_unit() { other.has_no_part_beyond(1.01) }
  prove if @is_unit() and other.is_unit() { product.is_moderate() }

  // Without normalizing, the length would drift over a long chain of products.
  product.normalized()
}

pub fn Rotation.inverse(self) -> Rotation { Rotation { w: @w, x: -@x, y: -@y, z: -@z } }

// Returns where the rotation takes a vector. It refuses none, and one that isn't finite gives one
// that isn't either.
pub fn Rotation.rotate(self, vector: Vector) -> Vector {
  claim if not vector.is_finite() { not result.is_finite() }

  // The tip moves by up to twice the vector's length, which could overflow, so it goes in halves.
  sideways = @vector_part().cross(vector)
  half_move = sideways * @w + @vector_part().cross(sideways)
  vector + half_move + half_move
}

// Returns the angle of the smallest turn that takes this rotation to `other`, from 0 to pi.
pub fn Rotation.angle_to(self, other: Rotation) -> F64 {
  difference = @inverse().times(other)

  // The usual acos of w would lose half of the digits of a small angle.
  2.0 * difference.vector_part().length().atan2(difference.w.abs())
}

// Returns the same rotation, as whichever of its two quaternions is nearer to `other`'s.
internal fn Rotation.with_sign_of(self, other: Rotation) -> Rotation {
  claim not result.has_wrong_sign_for(other)

  dot = @w * other.w + @x * other.x + @y * other.y + @z * other.z
  if dot < 0.0 { Rotation { w: -@w, x: -@x, y: -@y, z: -@z } } else { self }
}

// Whether two quaternions have a negative dot product.
internal spec fn Rotation.is_opposed_to(self, other: Rotation) -> Bool {
  @w * other.w + @x * other.x + @y * other.y + @z * other.z < 0.0
}

// Whether a quaternion is opposed to another, when its negative isn't. The second half follows from
// the first, but the prover doesn't know that a sum rounds alike on both sides of 0.
internal spec fn Rotation.has_wrong_sign_for(self, other: Rotation) -> Bool {
  @is_opposed_to(other) and not Rotation { w: -@w, x: -@x, y: -@y, z: -@z }.is_opposed_to(other)
}

// Returns the rotation by a finite angle about an axis whose length is 1.
internal fn about(axis: Vector, angle: F64) -> Rotation {
  half = angle / 2.0
  scaled = axis * half.sin_full_range()
  Rotation { w: half.cos_full_range(), x: scaled.x, y: scaled.y, z: scaled.z }
}

// Returns a caller's axis with a length of 1.
internal fn unit_vector(axis: Vector) -> Vector fails Problem {
  if not axis.is_finite() { fail :not_finite }
  largest = axis.max_abs_component()
  if largest == 0.0 { fail :zero_length }
  scaled = axis.map(part => part / largest)
  scaled / scaled.length()
}

// Whether a vector can serve as an axis.
pub spec fn has_direction(axis: Vector) -> Bool {
  axis.is_finite() and (axis.x != 0.0 or axis.y != 0.0 or axis.z != 0.0)
}

internal fn Rotation.vector_part(self) -> Vector { vec3(@x, @y, @z) }

fn Rotation.squared_length(self) -> F64 { @w * @w + @x * @x + @y * @y + @z * @z }

fn Rotation.normalized(self) -> Rotation {
  claim if @is_moderate() { result.is_unit() }

  @divided_by(@squared_length().sqrt())
}

// Whether a quaternion is far from both overflow and zero, so that it's safe to normalize.
spec fn Rotation.is_moderate(self) -> Bool { @has_no_part_beyond(5.0) and @squared_length() >= 0.5 }

spec fn Rotation.has_no_part_beyond(self, limit: F64) -> Bool {
  @w.abs() <= limit and @x.abs() <= limit and @y.abs() <= limit and @z.abs() <= limit
}

fn Rotation.divided_by(self, divisor: F64) -> Rotation {
  Rotation { w: @w / divisor, x: @x / divisor, y: @y / divisor, z: @z / divisor }
}

proof fn largest_becomes_one(part: F64, largest: F64) {
  require largest.is_finite(), largest > 0.0

  claim if part.abs() == largest { (part / largest).abs() >= 1.0 }

  prove if part >= largest { part / largest >= 1.0 }

  // A negative part is the mirror image.
  prove if part <= -largest { part / largest <= -1.0 }
}
