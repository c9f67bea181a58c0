import math { pi }
import vectors { vec3 }
import ./core/compare { largest_change, rounded }
import ./core/inputs { aircraft, all_conventions, camera, quaternion }
import ./core/model { Matrix }

test "the stated limits are those in the README" {
  expect tolerance == 1e-6 and lock_margin == 9e-7 and max_previous_angle == 1e8
  expect limit_slack == 1e-5
}

test "every convention converts to every other" {
  (from, to) = (each(all_conventions()), each(all_conventions()))
  angles = each(Angles.from_degrees(25.0, -130.0, 400.0), Angles.from_degrees(90.0, 90.0, -90.0))
  converted = convert(angles, from, to).angles
  expect Matrix.of_angles(to, converted).gap(Matrix.of_angles(from, angles)) < 1e-14
}

test "any angles are either refused or converted within the tolerance" (
  angles: Angles,
  from: Convention,
  to: Convention,
  previous: Angles?,
) {
  sample = convert(angles, from, to, previous) catch _ {
    rest = Angles { first: 0.0, second: 0.0, third: 0.0 }
    expect not (angles.is_finite() and largest_change(previous else rest, rest) <= 1e8)
    return
  }

  expect Matrix.of_angles(to, sample.angles).gap(Matrix.of_angles(from, angles)) < 1e-6
}

test "a climb that was recorded to six decimal places keeps its yaw through the vertical" {
  // The yaw is 120 degrees and the roll is 0, while the pitch goes 80, 90, 100.
  recording = [
    Angles { first: -1.369937, second: -0.51485, third: 1.670718 },
    Angles { first: -1.570796, second: -0.523599, third: 1.570796 },
    Angles { first: -1.771656, second: -0.51485, third: 1.470874 },
  ]

  for i, sample in convert_track(recording, Convention { order: :xyz }, aircraft) {
    expected = Angles.from_degrees(120.0, 80.0 + 10.0 * F64(i), 0.0)
    expect largest_change(sample.angles, expected) < 1e-5
    expect sample.is_locked == (i == 1)
  }
}

test "a vertical climb in 32-bit floats keeps its lock, unless its angles are wound too far" {
  (first, expected) = each(
    (-1.5707963705062866, (120.0, 90.0, 0.0, true)),
    (17.278759002685547, (60.0, 90.00006, -60.0, false)),
  )

  saved = Angles { first, second: -0.5235987901687622, third: -first }
  previous = Angles.from_degrees(120.0, 80.0, 0.0)
  expect rounded(convert(saved, Convention { order: :xyz }, aircraft, previous)) == expected
}

test "a vertical climb to six places keeps its lock as a quaternion, but not as an axis and angle" {
  previous = Angles.from_degrees(120.0, 80.0, 0.0)
  quaternion = Rotation.from_quaternion(0.353553, -0.612372, 0.353553, 0.612372)
  sample = aircraft.to_angles_near(quaternion, previous)
  expect sample.is_locked
  expect largest_change(sample.angles, Angles.from_degrees(120.0, 90.0, 0.0)) < 1e-6
  turn = Rotation.from_axis_angle(vec3(-0.654654, 0.377964, 0.654654), 2.418858)
  expect rounded(aircraft.to_angles_near(turn, previous)) == (60.00002, 89.99994, -60.00002, false)
}

test "a pose is locked at 8e-7 from the vertical, and isn't at 1e-6" {
  (short_by, expected) =
    each((8e-7, (25.0, 90.0, -5.0, true)), (1e-6, (40.0, 89.99994, 10.0, false)))

  given = Angles { ..Angles.from_degrees(40.0, 0.0, 10.0), second: pi / 2.0 - short_by }
  previous = Angles.from_degrees(25.0, 80.0, 0.0)
  expect rounded(convert(given, aircraft, aircraft, previous)) == expected
}

// This would stop building if either call gained a parameter, even one with a default.
test "a program may keep convert or convert_track in a variable" {
  (one, many) = (convert, convert_track)
  given = Angles.from_degrees(10.0, 20.0, 30.0)
  expect many([given], aircraft, camera, none) == [one(given, aircraft, camera, none)]
}
