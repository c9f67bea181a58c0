// The inputs that several modules' tests share.

import math { pi, tau }
import random
import vectors { vec3 }
import ./euler { Angles, Convention, Frame, Order }
import ./joint { Limits }
import ./model { x_axis, y_axis, z_axis }
import ./rotation { Rotation, Vector }

pub const aircraft = Convention { order: :zyx }
pub const camera = Convention { order: :yxz }

pub fn all_conventions() -> List<Convention> {
  Order.all.flat_map(order => Frame.all.map(frame => Convention { order, frame }))
}

// The two second angles at which an order locks, which are also the ends of its standard range.
pub fn locked_seconds(order: Order) -> (F64, F64) {
  if order.name[0] == order.name[2] { (0.0, pi) } else { (-pi / 2.0, pi / 2.0) }
}

// Eighths of a turn. Angles on that grid are full of locks and ties, which random ones never meet.
pub type Eighths = Int where -8 <= it <= 8

// Makes a test's input: a twist about `axis`, and then a swing about `hinge`.
pub fn posed(axis: Vector, hinge: Vector, swing: F64, twist: F64) -> Rotation {
  Rotation.from_axis_angle(hinge, swing).times(Rotation.from_axis_angle(axis, twist))
}

// These two twist about z, and the pose swings about x.
pub fn limits_in_degrees(cone: F64, min_twist: F64, max_twist: F64) -> Limits {
  Limits.new(z_axis, cone.to_radians(), min_twist.to_radians(), max_twist.to_radians())
}

pub fn pose_in_degrees(swing: F64, twist: F64) -> Rotation {
  posed(z_axis, x_axis, swing.to_radians(), twist.to_radians())
}

// Makes a pose from its bend, side and twist, for a joint that twists about x and bends about y.
pub fn bent(degrees: (F64, F64, F64)) -> Rotation {
  swing = vec3(0.0, degrees.0, degrees.1)
  posed(x_axis, swing.normalize() else y_axis, swing.length().to_radians(), degrees.2.to_radians())
}

pub fn turn_in_degrees(axis: Vector, degrees: F64) -> Rotation {
  Rotation.from_axis_angle(axis, degrees.to_radians())
}

pub fn quaternion(parts: [F64; 4]) -> Rotation {
  Rotation.from_quaternion(parts[0], parts[1], parts[2], parts[3])
}

pub fn uniform(edit rng: random.Rng, low: F64, high: F64) -> F64 {
  low + (high - low) * rng.float()
}

pub fn random_axis(edit rng: random.Rng) -> Vector {
  vector = vec3(rng.normal(), rng.normal(), rng.normal())
  vector / vector.length()
}

pub fn random_perpendicular(edit rng: random.Rng, axis: Vector) -> Vector {
  // The second product removes what rounding left along the axis.
  vector = axis.cross(axis.cross(random_axis(edit rng)))
  vector / vector.length()
}

// Every rotation is equally likely.
pub fn random_rotation(edit rng: random.Rng) -> Rotation {
  Rotation.from_quaternion(rng.normal(), rng.normal(), rng.normal(), rng.normal())
}

pub fn random_angles(edit rng: random.Rng, size: F64) -> Angles {
  Angles {
    first: uniform(edit rng, -size, size),
    second: uniform(edit rng, -size, size),
    third: uniform(edit rng, -size, size),
  }
}

// About what one save leaves of a half turn. Tests try it as well as the edges of the 1e-5 margin
// for a reversed axis, since this is where real data lies, and rounding has most to do with its
// twist.
pub const saved_half_turn = pi - 9e-7

// The ends of each range, and a twist range of no width, come up often.
pub fn random_limits(edit rng: random.Rng) -> Limits {
  cones = [
    0.0,
    1e-9,
    pi - 1.001e-5,
    pi - 9.99e-6,
    saved_half_turn,
    pi - 1e-7,
    pi,
    uniform(edit rng, 0.0, pi),
    rng.float(),
  ]
  low = [-tau, -pi, 0.0, uniform(edit rng, -tau, tau), -rng.float()][rng.below(5)]
  high = [low, tau, uniform(edit rng, low, tau), min(low + rng.float(), tau)][rng.below(4)]
  Limits.new(random_axis(edit rng), cones[rng.below(cones.size)], low, high)
}

// Multiples of 45 degrees are full of locks and ties, and the noise is on both sides of the margin.
pub fn nearly_whole(edit rng: random.Rng) -> Angles {
  degrees = List.filled_by(3, _ => {
    whole = if rng.below(2) == 0 { 45 * (rng.below(33) - 16) } else { rng.below(1441) - 720 }
    F64(whole) + uniform(edit rng, -0.00007, 0.00007) * F64(min(rng.below(4), 1))
  })

  Angles.from_degrees(degrees[0], degrees[1], degrees[2])
}
