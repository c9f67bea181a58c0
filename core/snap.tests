import random
import ../angles { convert, convert_snapped, convert_track_snapped }
import ./compare { bits, largest_change, listed }
import ./inputs { aircraft, all_conventions, nearly_whole, random_angles }
import ./model { Matrix }
import ./saves { Precision }

test "angles that are all but whole are snapped, bit for bit" {
  (xyz, fixed_xyz) = (Convention { order: :xyz }, Convention { order: :xyz, frame: :extrinsic })
  (given, from, to, (first, second, third)) = each(
    (Angles.from_degrees(30.0, 20.0, 0.0), aircraft, fixed_xyz, (0.0, 20.0, 30.0)),
    (
      Angles { first: 0.523599, second: 0.785398, third: 1.047198 },
      aircraft,
      aircraft,
      (30.0, 45.0, 60.0),
    ),
    (
      Angles { first: -0.180015, second: 0.30071, third: 0.550943 },
      xyz,
      aircraft,
      (30.0, 20.0, 0.0),
    ),
    (Angles.from_degrees(-0.00002, 0.0, 0.0), aircraft, aircraft, (0.0, 0.0, 0.0)),
  )

  expect bits(convert_snapped(given, from, to).angles)
    == bits(Angles.from_degrees(first, second, third))
}

test "nothing is snapped unless that's asked for" {
  given = Angles { first: 0.523599, second: 0.785398, third: 1.047198 }
  (first, second, third) = convert(given, aircraft, aircraft).angles.to_degrees()
  expect [first, second, third].map(degrees => degrees.to_fixed(6))
    == ["30.000013", "44.999991", "60.000026"]
}

test "an angle that's further from whole stays as it was" {
  given = Angles.from_degrees(10.00004, 20.5, -30.00006)
  expect bits(convert_snapped(given, aircraft, aircraft).angles)
    == bits(Angles { ..convert(given, aircraft, aircraft).angles, first: 10.0.to_radians() })
}

test "an angle snaps just within 0.00005 degrees, on either side and however it's wound" {
  (whole, side) = (each(0.0, 10.0, -179.0, 188.0, -720.0, 3_600_001.0), each(1.0, -1.0))
  (off, snaps) = each((0.0000499, true), (0.0000501, false))
  given = Angles.from_degrees(20.5, 30.5, whole + side * off)
  plain = convert(given, aircraft, aircraft, given).angles
  expect bits(convert_snapped(given, aircraft, aircraft, given).angles)
    == bits(if snaps { Angles { ..plain, third: whole.to_radians() } } else { plain })
}

test "at lock the other angles snap, and the first keeps its previous value, whole or not" {
  (first, kept) = each((25.0, 25.0), (25.00002, 25.00002), (-0.0, 0.0))
  previous = Angles.from_degrees(first, 80.0, 0.0)
  sample = convert_snapped(Angles.from_degrees(40.0, 90.0, 10.0), aircraft, aircraft, previous)
  expect sample.is_locked
  expect bits(sample.angles) == bits(Angles.from_degrees(kept, 90.0, kept.round() - 30.0))
}

test "only as many angles snap as the tolerance allows, and the earlier ones first" {
  (given, snaps) = each(
    (Angles.from_degrees(10.00004, 20.00004, 30.00004), [true, true, false]),
    (Angles.from_degrees(10.000045, 20.000045, 30.00001), [true, false, true]),
    (Angles.from_degrees(10.000049, 0.000035, 30.000035), [false, true, true]),
    (Angles.from_degrees(10.000049, 0.000049, 30.000049), [true, false, false]),
    (Angles.from_degrees(10.5, 0.000049, 30.000049), [false, true, false]),
  )

  plain = listed(convert(given, aircraft, aircraft).angles)
  for i, angle in listed(convert_snapped(given, aircraft, aircraft).angles) {
    expect angle == if snaps[i] { plain[i].to_degrees().round().to_radians() } else { plain[i] }
  }
}

test "an angle doesn't snap if lock has used up the tolerance" {
  given = Angles.from_degrees(0.0, 89.99996, 10.000045)
  expect convert_snapped(given, aircraft, aircraft) == convert(given, aircraft, aircraft)
  expect convert_snapped(given, aircraft, aircraft).is_locked
}

// Returns the whole degrees that an angle prints as to four places, if it does, in radians.
fn printed_whole(angle: F64) -> F64? {
  F64(try (try angle.to_degrees().to_fixed(4).strip_suffix(".0000")).to_int()).to_radians()
}

// Returns what snapping might make of an angle, each with the count of angles that it snaps.
fn left_or_snapped(angle: F64) -> List<(F64, Int)> {
  if printed_whole(angle) is some(whole) { [(whole, 1), (angle, 0)] } else { [(angle, 0)] }
}

// A slow model of snapping, which goes by printed digits and by matrices.
fn snapped_by_search(plain: Sample, convention: Convention, given: Matrix) -> Angles {
  var best = plain.angles, most = 0
  for (first, a) in left_or_snapped(best.first) {
    if plain.is_locked and first != plain.angles.first { continue }
    for (second, b) in left_or_snapped(plain.angles.second) {
      for (third, c) in left_or_snapped(plain.angles.third) {
        angles = Angles { first, second, third }
        if a + b + c > most and Matrix.of_angles(convention, angles).gap(given) < 1e-6 {
          (best, most) = (angles, a + b + c)
        }
      }
    }
  }

  best
}

test "snapping matches a slow model, and keeps the tolerance and the lock" (
  seed: u32,
  from: Convention,
) {
  var rng = random.new(seed)
  for to in all_conventions() {
    pose = nearly_whole(edit rng)
    given = convert(pose, to, from).angles
    matrix = Matrix.of_angles(from, given)
    for previous in [none, some(pose), some(nearly_whole(edit rng))] {
      (plain, sample) =
        (convert(given, from, to, previous), convert_snapped(given, from, to, previous))
      expect bits(sample.angles) == bits(snapped_by_search(plain, to, matrix))
      expect Matrix.of_angles(to, sample.angles).gap(matrix) < 1e-6
      expect largest_change(sample.angles, plain.angles) <= 0.00005.to_radians()
      expect sample.is_locked == plain.is_locked
      expect not sample.is_locked or sample.angles.first == (previous?.first else 0.0)
    }
  }
}

test "snapping keeps the tolerance at the largest previous angles" (
  seed: u32,
  convention: Convention,
) {
  var rng = random.new(seed)
  for _ in 0..20 {
    (given, previous) = (nearly_whole(edit rng), random_angles(edit rng, 1e8))
    angles = convert_snapped(given, convention, convention, previous).angles
    expect Matrix.of_angles(convention, angles).gap(Matrix.of_angles(convention, given)) < 1e-6
  }
}

// Returns the keys of a camera's pan in whole degrees, and what snapping recovers once they've been
// saved in another order, to six places.
fn recover_a_pan(pitch: F64) -> (List<Angles>, List<Angles>) {
  xyz = Convention { order: :xyz }
  keys = List.filled_by(360, yaw => Angles.from_degrees(F64(yaw), pitch, 0.0))
  saved = keys.map(key => Precision.six_places.keep_angles(convert(key, aircraft, xyz).angles))
  (keys, convert_track_snapped(saved, xyz, aircraft).map(sample => sample.angles))
}

test "a level camera that was saved to six places comes back with one pitch and one roll" {
  (keys, recovered) = recover_a_pan(pitch: 20.0)
  expect recovered.map(bits) == keys.map(bits)
}

test "the steeper a saved camera's pitch, the fewer of its keys come back, as the README says" {
  (pitch, count) = each((27.0, 360), (45.0, 332), (60.0, 258), (80.0, 79))
  (keys, recovered) = recover_a_pan(pitch)
  expect recovered.count(key => keys.has(key)) == count
}
