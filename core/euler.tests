import random
import extra/space
import ./inputs { all_conventions, random_angles }
import ./model { Matrix, x_axis, y_axis, z_axis }

test "there are twelve orders, each in two frames" { expect all_conventions().size == 24 }

test "a later turn is about a moved axis only in the intrinsic frame" {
  quarter_turns = Angles.from_degrees(90.0, 90.0, 0.0)
  moving = Convention { order: :zyx }.to_rotation(quarter_turns)
  fixed = Convention { order: :zyx, frame: :extrinsic }.to_rotation(quarter_turns)
  expect (moving.rotate(x_axis) + z_axis).length() < 1e-15
  expect (fixed.rotate(x_axis) - y_axis).length() < 1e-15
}

test "angles describe three turns in every convention" (seed: u32) {
  var rng = random.new(seed)
  for convention in all_conventions() {
    for size in [4.0, 1e300] {
      angles = random_angles(edit rng, size)
      expect Matrix.of(convention.to_rotation(angles)).gap(Matrix.of_angles(convention, angles))
        < 1e-14
    }
  }
}

test "the orders mean what they do in another library" {
  order = each(Order.all)
  theirs = space.EulerOrder.from_name(order.name) else panic("it has the same twelve names")
  [x, y, z, w] = space.Quat.from_euler(theirs, 0.3, -1.1, 2.5).parts
  ours = Convention { order }.to_rotation(Angles { first: 0.3, second: -1.1, third: 2.5 })
  expect ours.angle_to(Rotation.from_quaternion(w, x, y, z)) < 1e-14
}

test "degrees go in and come out" {
  expect Angles.from_degrees(90.0, -45.0, 720.0).to_degrees() == (90.0, -45.0, 720.0)
}

test "an angle that isn't finite is refused" {
  bad = each(F64.nan(), F64.infinity())
  (first, second, third) = each((bad, 0.0, 0.0), (0.0, bad, 0.0), (0.0, 0.0, bad))
  expect Convention { order: :xyz }.to_rotation(Angles { first, second, third }) fails :not_finite
}
