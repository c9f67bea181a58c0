import random
import extra/space
import ./inputs { aircraft, all_conventions, locked_seconds, quaternion, random_angles }
import ./inputs { random_rotation }
import ./model { Matrix }

fn error(convention: Convention, angles: Angles, rotation: Rotation) -> F64 {
  Matrix.of_angles(convention, angles).gap(Matrix.of(rotation))
}

fn is_in_standard_ranges(order: Order, angles: Angles) -> Bool {
  (low, high) = locked_seconds(order)
  angles.first.abs() <= pi and low <= angles.second <= high and angles.third.abs() <= pi
}

test "a rotation's angles describe it, in the standard ranges" (seed: u32) {
  var rng = random.new(seed)
  for convention in all_conventions() {
    rotation = random_rotation(edit rng)
    Sample { angles, is_locked } = convention.to_angles(rotation)
    expect error(convention, angles, rotation) < if is_locked { 1e-6 } else { 1e-14 }
    expect is_in_standard_ranges(convention.order, angles)
  }
}

// These take in every lock and half turn that's exact, with both signs of the quaternion.
test "the angles of every quaternion made of -1, 0 and 1 describe it, in the standard ranges" {
  parts = [-1.0, 0.0, 1.0]
  (w, x, y, z) = (each(parts), each(parts), each(parts), each(parts))
  if [w, x, y, z].all(part => part == 0.0) { return }
  rotation = Rotation.from_quaternion(w, x, y, z)
  for convention in all_conventions() {
    angles = convention.to_angles(rotation).angles
    expect error(convention, angles, rotation) < 1e-14
    expect is_in_standard_ranges(convention.order, angles)
  }
}

test "the angles are those that another library finds" {
  order = each(Order.all)
  theirs = space.EulerOrder.from_name(order.name) else panic("it has the same twelve names")
  rotation = Rotation.from_quaternion(0.2, -0.7, 0.4, 0.5)
  quaternion = space.Quat { parts: [rotation.x, rotation.y, rotation.z, rotation.w] }
  (first, second, third) = quaternion.to_euler(theirs)
  ours = Convention { order }.to_angles(rotation).angles
  expect ours.first.is_near(first, 1e-14) and ours.second.is_near(second, 1e-14)
  expect ours.third.is_near(third, 1e-14)
}

test "lock is reported within the margin and no farther, and keeps to the tolerance" (seed: u32) {
  var rng = random.new(seed)
  for convention in all_conventions() {
    (low, high) = locked_seconds(convention.order)
    for lock in [low, high] {
      for offset in [0.0, 1e-15, -1e-9, 8.99e-7, -8.99e-7, 9.01e-7, -9.01e-7, 1e-4] {
        given = Angles { ..random_angles(edit rng, pi), second: lock + offset }
        rotation = convention.to_rotation(given)
        Sample { angles, is_locked } = convention.to_angles(rotation)
        expect is_locked == (offset.abs() < 9e-7)
        expect error(convention, angles, rotation)
          < 1e-14 + if is_locked { offset.abs() } else { 0.0 }
        expect is_in_standard_ranges(convention.order, angles)
      }
    }
  }
}

test "a right angle that lost its last digits is still locked" {
  second = each(1.570796, F64(F32(pi / 2.0)))
  sample = aircraft.to_angles(aircraft.to_rotation(Angles { first: 0.5, second, third: 0.2 }))
  expect sample.is_locked and sample.angles.first == 0.0 and sample.angles.third.is_near(-0.3, 1e-9)
}
