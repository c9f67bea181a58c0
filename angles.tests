import math { pi }
import random
import vectors { vec3 }
import ./core/inputs { Eighths, all_conventions, locked_seconds, random_angles, uniform }
import ./core/model { Matrix }
import ./core/saves { Precision }

const aircraft = Convention { order: :zyx }
const camera = Convention { order: :yxz }

fn largest_change(a: Angles, b: Angles) -> F64 {
  max((a.first - b.first).abs(), max((a.second - b.second).abs(), (a.third - b.third).abs()))
}

fn listed(angles: Angles) -> [F64; 3] { [angles.first, angles.second, angles.third] }

// Unlike `==` on angles, these tell 0 from -0.
fn bits(angles: Angles) -> List<u64> { listed(angles).map(angle => angle.bits()) }

test "the stated limits are those in the README" {
  expect tolerance == 1e-6 and lock_margin == 9e-7 and max_previous_angle == 1e8
  expect limit_slack == 1e-5
}

test "every convention converts to every other" {
  (from, to) = (each(all_conventions()), each(all_conventions()))
  angles = each(Angles.from_degrees(25.0, -130.0, 400.0), Angles.from_degrees(90.0, 90.0, -90.0))
  converted = convert(angles, from, to).angles
  expect Matrix.of_angles(to, converted).gap(Matrix.of_angles(from, angles)) < 1e-14
}

test "any angles are either refused or converted within the tolerance" (
  angles: Angles,
  from: Convention,
  to: Convention,
  previous: Angles?,
) {
  sample = convert(angles, from, to, previous) catch _ {
    rest = Angles { first: 0.0, second: 0.0, third: 0.0 }
    expect not (angles.is_finite() and largest_change(previous else rest, rest) <= 1e8)
    return
  }

  expect Matrix.of_angles(to, sample.angles).gap(Matrix.of_angles(from, angles)) < 1e-6
}

test "a track has one sample for each one given, describing the same rotation" (
  seed: u32,
  size: u8,
  from: Convention,
  to: Convention,
) {
  var rng = random.new(seed)
  track = List.filled_by(size, _ => random_angles(edit rng, 10.0))
  samples = convert_track(track, from, to)
  expect samples.size == track.size
  for i, sample in samples {
    expect Matrix.of_angles(to, sample.angles).gap(Matrix.of_angles(from, track[i])) < 1e-6
    if i > 0 {
      expect largest_change(sample.angles, samples[i - 1].angles) < pi + 1e-9
    }
  }
}

test "a track of locks and ties is never refused, and keeps every rule" (
  steps: List<(Eighths, Eighths, Eighths)>,
  from: Convention,
  to: Convention,
) {
  track = steps.map(((a, b, c)) => Angles.from_degrees(F64(45 * a), F64(45 * b), F64(45 * c)))
  samples = convert_track(track, from, to)
  expect samples.size == track.size
  var before = Angles { first: 0.0, second: 0.0, third: 0.0 }
  for i, sample in samples {
    given = Matrix.of_angles(from, track[i])
    expect Matrix.of_angles(to, sample.angles).gap(given) < 1e-12
    expect largest_change(sample.angles, before) < pi + 1e-12
    expect sample.is_locked == (given.distance_from_lock(to) < 9e-7)
    expect not sample.is_locked or sample.angles.first == before.first
    before = sample.angles
  }
}

test "a smooth tumble comes back as it was, through every lock and every wrap" {
  convention = each(all_conventions())
  (lock, _) = locked_seconds(convention.order)

  // The second angle lands on a lock at every 20th sample, for two whole turns.
  tumble = List.filled_by(90, i => Angles {
    first: 0.3 + 0.11 * F64(i),
    second: lock + pi * F64(i + 5) / 20.0,
    third: 1.0 - 0.13 * F64(i),
  })

  source = Convention { order: :yzx, frame: :extrinsic }
  wrapped = tumble.map(angles => convert(angles, convention, source).angles)
  samples = convert_track(wrapped, source, convention)
  for i, sample in samples {
    expect sample.is_locked == ((i + 5) % 20 == 0)
    if sample.is_locked {
      expect sample.angles.first == samples[i - 1].angles.first
      expect largest_change(sample.angles, tumble[i]).is_near(0.11, 1e-12)
    } else {
      expect largest_change(sample.angles, tumble[i]) < 1e-12
    }
  }
}

test "while a track stays locked, only its third angle moves" {
  track = List.filled_by(100, i => Angles.from_degrees(10.0 * F64(i), 90.0, 0.0))
  previous = Angles.from_degrees(40.0, 85.0, 30.0)
  for i, sample in convert_track(track, aircraft, aircraft, previous) {
    expect sample.is_locked and sample.angles.first == previous.first
    expected = Angles.from_degrees(40.0, 90.0, 40.0 - 10.0 * F64(i))
    expect largest_change(sample.angles, expected) < 1e-12
  }
}

test "a climb that was recorded to six decimal places keeps its yaw through the vertical" {
  // The yaw is 120 degrees and the roll is 0, while the pitch goes 80, 90, 100.
  recording = [
    Angles { first: -1.369937, second: -0.51485, third: 1.670718 },
    Angles { first: -1.570796, second: -0.523599, third: 1.570796 },
    Angles { first: -1.771656, second: -0.51485, third: 1.470874 },
  ]

  for i, sample in convert_track(recording, Convention { order: :xyz }, aircraft) {
    expected = Angles.from_degrees(120.0, 80.0 + 10.0 * F64(i), 0.0)
    expect largest_change(sample.angles, expected) < 1e-5
    expect sample.is_locked == (i == 1)
  }
}

// Returns a sample's degrees to five places, and whether it's locked.
fn rounded(sample: Sample) -> (F64, F64, F64, Bool) {
  (first, second, third) = sample.angles.to_degrees()
  (first.round_to(5), second.round_to(5), third.round_to(5), sample.is_locked)
}

test "in 32-bit floats, that climb keeps its lock unless its angles are wound too far" {
  (first, expected) = each(
    (-1.5707963705062866, (120.0, 90.0, 0.0, true)),
    (17.278759002685547, (60.0, 90.00006, -60.0, false)),
  )

  saved = Angles { first, second: -0.5235987901687622, third: -first }
  previous = Angles.from_degrees(120.0, 80.0, 0.0)
  expect rounded(convert(saved, Convention { order: :xyz }, aircraft, previous)) == expected
}

test "to six places, it keeps its lock as a quaternion, and loses it as an axis and an angle" {
  previous = Angles.from_degrees(120.0, 80.0, 0.0)
  quaternion = Rotation.from_quaternion(0.353553, -0.612372, 0.353553, 0.612372)
  sample = aircraft.to_angles_near(quaternion, previous)
  expect sample.is_locked
  expect largest_change(sample.angles, Angles.from_degrees(120.0, 90.0, 0.0)) < 1e-6
  turn = Rotation.from_axis_angle(vec3(-0.654654, 0.377964, 0.654654), 2.418858)
  expect rounded(aircraft.to_angles_near(turn, previous)) == (60.00002, 89.99994, -60.00002, false)
}

test "a pose is locked at 8e-7 from the vertical, and isn't at 1e-6" {
  (short_by, expected) =
    each((8e-7, (25.0, 90.0, -5.0, true)), (1e-6, (40.0, 89.99994, 10.0, false)))

  given = Angles { ..Angles.from_degrees(40.0, 0.0, 10.0), second: pi / 2.0 - short_by }
  previous = Angles.from_degrees(25.0, 80.0, 0.0)
  expect rounded(convert(given, aircraft, aircraft, previous)) == expected
}

test "a track may be converted in pieces" (seed: u32) {
  var rng = random.new(seed)
  track = List.filled_by(20, _ => random_angles(edit rng, pi))
  start = convert_track(track[..7], aircraft, camera)
  rest = convert_track(track[7..], aircraft, camera, start[6].angles)
  expect start + rest == convert_track(track, aircraft, camera)
}

test "an empty track stays empty" { expect convert_track([], aircraft, camera).is_empty() }

test "a bad sample fails the track, and is named" {
  good = Angles.from_degrees(10.0, 20.0, 30.0)
  track = [good, good, Angles { ..good, second: F64.nan() }, good]
  expect convert_track(track, aircraft, camera) fails BadSample { index: 2, problem: :not_finite }
  expect "{BadSample { index: 2, problem: :not_finite }}"
    == "can't convert sample 2: a number is infinite or NaN"
}

test "of several bad samples, the first is named" {
  good = Angles.from_degrees(10.0, 20.0, 30.0)
  bad = Angles { ..good, third: each(F64.nan(), -F64.infinity()) }
  index = each(0..3)
  track = List.filled(index, good) + [bad, good, bad]
  expect convert_track(track, aircraft, camera) fails refusal
    and refusal == BadSample { index, problem: :not_finite }
}

test "a bad previous sample fails the first sample, and isn't read if there's none" {
  (first, problem) = each((F64.nan(), Problem.not_finite), (2e8, Problem.wound_too_far))
  good = Angles.from_degrees(10.0, 20.0, 30.0)
  previous = Angles { ..good, first }
  expect convert_track([], aircraft, camera, previous).is_empty()
  expect convert_track([good, good], aircraft, camera, previous) fails refusal
    and refusal == BadSample { index: 0, problem }
}

test "a track that winds too far is stopped" {
  spin = List.filled_by(4, i => Angles { first: 1e8 - 1.5 + F64(i), second: 0.0, third: 0.0 })
  expect convert_track(spin, aircraft, aircraft, spin[0]) fails BadSample {
    index: 3,
    problem: :wound_too_far,
  }
}

test "angles that are all but whole are snapped, bit for bit" {
  (xyz, fixed_xyz) = (Convention { order: :xyz }, Convention { order: :xyz, frame: :extrinsic })
  (given, from, to, (first, second, third)) = each(
    (Angles.from_degrees(30.0, 20.0, 0.0), aircraft, fixed_xyz, (0.0, 20.0, 30.0)),
    (
      Angles { first: 0.523599, second: 0.785398, third: 1.047198 },
      aircraft,
      aircraft,
      (30.0, 45.0, 60.0),
    ),
    (
      Angles { first: -0.180015, second: 0.30071, third: 0.550943 },
      xyz,
      aircraft,
      (30.0, 20.0, 0.0),
    ),
    (Angles.from_degrees(-0.00002, 0.0, 0.0), aircraft, aircraft, (0.0, 0.0, 0.0)),
  )

  expect bits(convert_snapped(given, from, to).angles)
    == bits(Angles.from_degrees(first, second, third))
}

test "nothing is snapped unless that's asked for" {
  given = Angles { first: 0.523599, second: 0.785398, third: 1.047198 }
  (first, second, third) = convert(given, aircraft, aircraft).angles.to_degrees()
  expect [first, second, third].map(degrees => degrees.to_fixed(6))
    == ["30.000013", "44.999991", "60.000026"]
}

test "an angle that's further from whole stays as it was" {
  given = Angles.from_degrees(10.00004, 20.5, -30.00006)
  expect bits(convert_snapped(given, aircraft, aircraft).angles)
    == bits(Angles { ..convert(given, aircraft, aircraft).angles, first: 10.0.to_radians() })
}

test "an angle snaps just within 0.00005 degrees, on either side and however it's wound" {
  (whole, side) = (each(0.0, 10.0, -179.0, 188.0, -720.0, 3_600_001.0), each(1.0, -1.0))
  (off, snaps) = each((0.0000499, true), (0.0000501, false))
  given = Angles.from_degrees(20.5, 30.5, whole + side * off)
  plain = convert(given, aircraft, aircraft, given).angles
  expect bits(convert_snapped(given, aircraft, aircraft, given).angles)
    == bits(if snaps { Angles { ..plain, third: whole.to_radians() } } else { plain })
}

test "at lock the other angles snap, and the first keeps its previous value, whole or not" {
  (first, kept) = each((25.0, 25.0), (25.00002, 25.00002), (-0.0, 0.0))
  previous = Angles.from_degrees(first, 80.0, 0.0)
  sample = convert_snapped(Angles.from_degrees(40.0, 90.0, 10.0), aircraft, aircraft, previous)
  expect sample.is_locked
  expect bits(sample.angles) == bits(Angles.from_degrees(kept, 90.0, kept.round() - 30.0))
}

test "only as many angles snap as the tolerance allows, and the earlier ones first" {
  (given, snaps) = each(
    (Angles.from_degrees(10.00004, 20.00004, 30.00004), [true, true, false]),
    (Angles.from_degrees(10.000045, 20.000045, 30.00001), [true, false, true]),
    (Angles.from_degrees(10.000049, 0.000035, 30.000035), [false, true, true]),
    (Angles.from_degrees(10.000049, 0.000049, 30.000049), [true, false, false]),
    (Angles.from_degrees(10.5, 0.000049, 30.000049), [false, true, false]),
  )

  plain = listed(convert(given, aircraft, aircraft).angles)
  for i, angle in listed(convert_snapped(given, aircraft, aircraft).angles) {
    expect angle == if snaps[i] { plain[i].to_degrees().round().to_radians() } else { plain[i] }
  }
}

test "an angle doesn't snap if lock has used up the tolerance" {
  given = Angles.from_degrees(0.0, 89.99996, 10.000045)
  expect convert_snapped(given, aircraft, aircraft) == convert(given, aircraft, aircraft)
  expect convert_snapped(given, aircraft, aircraft).is_locked
}

// Returns the whole degrees that an angle prints as to four places, if it does, in radians.
fn printed_whole(angle: F64) -> F64? {
  F64(try (try angle.to_degrees().to_fixed(4).strip_suffix(".0000")).to_int()).to_radians()
}

// Returns what snapping might make of an angle, each with the count of angles that it snaps.
fn left_or_snapped(angle: F64) -> List<(F64, Int)> {
  if printed_whole(angle) is some(whole) { [(whole, 1), (angle, 0)] } else { [(angle, 0)] }
}

// A slow model of snapping, which goes by printed digits and by matrices.
fn snapped_by_search(plain: Sample, convention: Convention, given: Matrix) -> Angles {
  var best = plain.angles, most = 0
  for (first, a) in left_or_snapped(best.first) {
    if plain.is_locked and first != plain.angles.first { continue }
    for (second, b) in left_or_snapped(plain.angles.second) {
      for (third, c) in left_or_snapped(plain.angles.third) {
        angles = Angles { first, second, third }
        if a + b + c > most and Matrix.of_angles(convention, angles).gap(given) < 1e-6 {
          (best, most) = (angles, a + b + c)
        }
      }
    }
  }

  best
}

// Multiples of 45 degrees are full of locks and ties, and the noise is on both sides of the margin.
fn nearly_whole(edit rng: random.Rng) -> Angles {
  degrees = List.filled_by(3, _ => {
    whole = if rng.below(2) == 0 { 45 * (rng.below(33) - 16) } else { rng.below(1441) - 720 }
    F64(whole) + uniform(edit rng, -0.00007, 0.00007) * F64(min(rng.below(4), 1))
  })

  Angles.from_degrees(degrees[0], degrees[1], degrees[2])
}

test "snapping matches a slow model, and keeps the tolerance and the lock" (
  seed: u32,
  from: Convention,
) {
  var rng = random.new(seed)
  for to in all_conventions() {
    pose = nearly_whole(edit rng)
    given = convert(pose, to, from).angles
    matrix = Matrix.of_angles(from, given)
    for previous in [none, some(pose), some(nearly_whole(edit rng))] {
      (plain, sample) =
        (convert(given, from, to, previous), convert_snapped(given, from, to, previous))
      expect bits(sample.angles) == bits(snapped_by_search(plain, to, matrix))
      expect Matrix.of_angles(to, sample.angles).gap(matrix) < 1e-6
      expect largest_change(sample.angles, plain.angles) <= 0.00005.to_radians()
      expect sample.is_locked == plain.is_locked
      expect not sample.is_locked or sample.angles.first == (previous?.first else 0.0)
    }
  }
}

test "snapping keeps the tolerance at the largest previous angles" (
  seed: u32,
  convention: Convention,
) {
  var rng = random.new(seed)
  for _ in 0..20 {
    (given, previous) = (nearly_whole(edit rng), random_angles(edit rng, 1e8))
    angles = convert_snapped(given, convention, convention, previous).angles
    expect Matrix.of_angles(convention, angles).gap(Matrix.of_angles(convention, given)) < 1e-6
  }
}

test "a snapped track stays wound" {
  track = [170.0, 179.0, -172.00002].map(yaw => Angles.from_degrees(yaw, 20.0, 0.0))
  expect convert_track_snapped(track, aircraft, aircraft).map(sample => bits(sample.angles))
    == [170.0, 179.0, 188.0].map(yaw => bits(Angles.from_degrees(yaw, 20.0, 0.0)))
}

test "a level camera that was saved to six places comes back with one pitch and one roll" {
  xyz = Convention { order: :xyz }
  keys = List.filled_by(360, yaw => Angles.from_degrees(F64(yaw), 20.0, 0.0))
  saved = keys.map(key => Precision.six_places.keep_angles(convert(key, aircraft, xyz).angles))
  expect convert_track_snapped(saved, xyz, aircraft).map(sample => bits(sample.angles))
    == keys.map(bits)
}

test "the steeper its pitch, the fewer of its keys come back, as the README says" {
  (pitch, count) = each((27.0, 360), (45.0, 332), (60.0, 258), (80.0, 79))
  xyz = Convention { order: :xyz }
  keys = List.filled_by(360, yaw => Angles.from_degrees(F64(yaw), pitch, 0.0))
  saved = keys.map(key => Precision.six_places.keep_angles(convert(key, aircraft, xyz).angles))
  samples = convert_track_snapped(saved, xyz, aircraft)
  expect samples.count(sample => keys.has(sample.angles)) == count
}

test "a snapped track enters lock with the first angle that it gave for the sample before" {
  track = [Angles.from_degrees(25.00002, 80.0, 0.0), Angles.from_degrees(40.0, 90.0, 10.0)]
  expect convert_track_snapped(track, aircraft, aircraft)[1]
    == Sample { angles: Angles.from_degrees(25.0, 90.0, -5.0), is_locked: true }
}

test "at a step of about 180 degrees, a snapped track may turn the other way" {
  yaws = [0.00002, 180.00001, 190.0]
  track = yaws.map(yaw => Angles.from_degrees(yaw, 20.0, 0.0))
  expect convert_track(track, aircraft, aircraft).map(rounded)
    == yaws.map(yaw => (yaw, 20.0, 0.0, false))
  expect convert_track_snapped(track, aircraft, aircraft).map(sample => sample.angles)
    == [0.0, -180.0, -170.0].map(yaw => Angles.from_degrees(yaw, 20.0, 0.0))
}

test "a track never looks ahead at lock, snapped or not" {
  zxz = Convention { order: :zxz }
  track = [(0.0, 0.0), (120.0, 0.0), (120.0, 1.0)].map(((a, b)) => Angles.from_degrees(a, b, 0.0))
  expected = [(0.0, 0.0, 0.0, true), (0.0, 0.0, 120.0, true), (-60.0, -1.0, 180.0, false)]
  expect convert_track(track, zxz, zxz).map(rounded) == expected
  expect convert_track_snapped(track, zxz, zxz).map(rounded) == expected
}

test "a track's last sample may wind beyond the largest previous angle, snapped or not" {
  firsts = [99_999_998.5, 99_999_999.5, 100_000_000.5]
  spin = firsts.map(first => Angles { first, second: 0.0, third: 0.0 })
  plain = convert_track(spin, aircraft, aircraft, spin[0])
  snapped = convert_track_snapped(spin, aircraft, aircraft, spin[0])
  expect plain.map(sample => sample.angles.first) == firsts
  expect snapped.map(sample => sample.angles.first) == firsts
}

test "a bad previous sample fails a snapped track's first sample, and isn't read if there's none" {
  rest = Angles { first: 0.0, second: 0.0, third: 0.0 }
  previous = Angles { ..rest, first: 2e8 }
  expect convert_track_snapped([], aircraft, aircraft, previous).is_empty()
  expect convert_track_snapped([rest], aircraft, aircraft, previous) fails BadSample {
    index: 0,
    problem: :wound_too_far,
  }
}

test "each sample of a snapped track follows on from the snapped one before it" (
  seed: u32,
  from: Convention,
  to: Convention,
) {
  var rng = random.new(seed)
  track = List.filled_by(30, _ => convert(nearly_whole(edit rng), to, from).angles)
  var before = nearly_whole(edit rng)
  (plain, samples) =
    (convert_track(track, from, to, before), convert_track_snapped(track, from, to, before))
  expect samples.map(sample => sample.is_locked) == plain.map(sample => sample.is_locked)
  for i, sample in samples {
    expect sample == convert_snapped(track[i], from, to, before)
    expect largest_change(sample.angles, before) < pi + 1e-6
    before = sample.angles
  }
}

test "a snapped track is refused as any other is" {
  track = [Angles.from_degrees(1.0, 2.0, 3.0), Angles.from_degrees(F64.nan(), 0.0, 0.0)]
  expect convert_track_snapped(track, aircraft, aircraft) fails BadSample {
    index: 1,
    problem: :not_finite,
  }

  spin = List.filled_by(4, i => Angles { first: 1e8 - 1.5 + F64(i), second: 0.0, third: 0.0 })
  expect convert_track_snapped(spin, aircraft, aircraft, spin[0]) fails BadSample {
    index: 3,
    problem: :wound_too_far,
  }
}

// This would stop building if either call gained a parameter, even one with a default.
test "a program may keep convert or convert_track in a variable" {
  (one, many) = (convert, convert_track)
  given = Angles.from_degrees(10.0, 20.0, 30.0)
  expect many([given], aircraft, camera, none) == [one(given, aircraft, camera, none)]
}
