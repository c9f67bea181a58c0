import math { pi }
import random
import ./compare { bits, largest_change, rounded }
import ./inputs { Eighths, aircraft, all_conventions, camera, locked_seconds, nearly_whole }
import ./inputs { random_angles }
import ./model { Matrix }

test "a track has one sample for each one given, describing the same rotation" (
  seed: u32,
  size: u8,
  from: Convention,
  to: Convention,
) {
  var rng = random.new(seed)
  track = List.filled_by(size, _ => random_angles(edit rng, 10.0))
  samples = convert_track(track, from, to)
  expect samples.size == track.size
  for i, sample in samples {
    expect Matrix.of_angles(to, sample.angles).gap(Matrix.of_angles(from, track[i])) < 1e-6
    if i > 0 {
      expect largest_change(sample.angles, samples[i - 1].angles) < pi + 1e-9
    }
  }
}

test "a track of locks and ties is never refused, and keeps every rule" (
  steps: List<(Eighths, Eighths, Eighths)>,
  from: Convention,
  to: Convention,
) {
  track = steps.map(((a, b, c)) => Angles.from_degrees(F64(45 * a), F64(45 * b), F64(45 * c)))
  samples = convert_track(track, from, to)
  expect samples.size == track.size
  var before = Angles { first: 0.0, second: 0.0, third: 0.0 }
  for i, sample in samples {
    given = Matrix.of_angles(from, track[i])
    expect Matrix.of_angles(to, sample.angles).gap(given) < 1e-12
    expect largest_change(sample.angles, before) < pi + 1e-12
    expect sample.is_locked == (given.distance_from_lock(to) < 9e-7)
    expect not sample.is_locked or sample.angles.first == before.first
    before = sample.angles
  }
}

test "a smooth tumble comes back as it was, through every lock and every wrap" {
  convention = each(all_conventions())
  (lock, _) = locked_seconds(convention.order)

  // The second angle lands on a lock at every 20th sample, for two whole turns.
  tumble = List.filled_by(90, i => Angles {
    first: 0.3 + 0.11 * F64(i),
    second: lock + pi * F64(i + 5) / 20.0,
    third: 1.0 - 0.13 * F64(i),
  })

  source = Convention { order: :yzx, frame: :extrinsic }
  wrapped = tumble.map(angles => convert(angles, convention, source).angles)
  samples = convert_track(wrapped, source, convention)
  for i, sample in samples {
    expect sample.is_locked == ((i + 5) % 20 == 0)
    if sample.is_locked {
      expect sample.angles.first == samples[i - 1].angles.first
      expect largest_change(sample.angles, tumble[i]).is_near(0.11, 1e-12)
    } else {
      expect largest_change(sample.angles, tumble[i]) < 1e-12
    }
  }
}

test "while a track stays locked, only its third angle moves" {
  track = List.filled_by(100, i => Angles.from_degrees(10.0 * F64(i), 90.0, 0.0))
  previous = Angles.from_degrees(40.0, 85.0, 30.0)
  for i, sample in convert_track(track, aircraft, aircraft, previous) {
    expect sample.is_locked and sample.angles.first == previous.first
    expected = Angles.from_degrees(40.0, 90.0, 40.0 - 10.0 * F64(i))
    expect largest_change(sample.angles, expected) < 1e-12
  }
}

test "a track never looks ahead at lock, snapped or not" {
  zxz = Convention { order: :zxz }
  track = [(0.0, 0.0), (120.0, 0.0), (120.0, 1.0)].map(((a, b)) => Angles.from_degrees(a, b, 0.0))
  expected = [(0.0, 0.0, 0.0, true), (0.0, 0.0, 120.0, true), (-60.0, -1.0, 180.0, false)]
  expect convert_track(track, zxz, zxz).map(rounded) == expected
  expect convert_track_snapped(track, zxz, zxz).map(rounded) == expected
}

test "a track may be converted in pieces" (seed: u32) {
  var rng = random.new(seed)
  track = List.filled_by(20, _ => random_angles(edit rng, pi))
  start = convert_track(track[..7], aircraft, camera)
  rest = convert_track(track[7..], aircraft, camera, start[6].angles)
  expect start + rest == convert_track(track, aircraft, camera)
}

test "an empty track stays empty" { expect convert_track([], aircraft, camera).is_empty() }

test "a snapped track stays wound" {
  track = [170.0, 179.0, -172.00002].map(yaw => Angles.from_degrees(yaw, 20.0, 0.0))
  expect convert_track_snapped(track, aircraft, aircraft).map(sample => bits(sample.angles))
    == [170.0, 179.0, 188.0].map(yaw => bits(Angles.from_degrees(yaw, 20.0, 0.0)))
}

test "a snapped track enters lock with the first angle that it gave for the sample before" {
  track = [Angles.from_degrees(25.00002, 80.0, 0.0), Angles.from_degrees(40.0, 90.0, 10.0)]
  expect convert_track_snapped(track, aircraft, aircraft)[1]
    == Sample { angles: Angles.from_degrees(25.0, 90.0, -5.0), is_locked: true }
}

test "at a step of about 180 degrees, a snapped track may turn the other way" {
  yaws = [0.00002, 180.00001, 190.0]
  track = yaws.map(yaw => Angles.from_degrees(yaw, 20.0, 0.0))
  expect convert_track(track, aircraft, aircraft).map(rounded)
    == yaws.map(yaw => (yaw, 20.0, 0.0, false))
  expect convert_track_snapped(track, aircraft, aircraft).map(sample => sample.angles)
    == [0.0, -180.0, -170.0].map(yaw => Angles.from_degrees(yaw, 20.0, 0.0))
}

test "each sample of a snapped track follows on from the snapped one before it" (
  seed: u32,
  from: Convention,
  to: Convention,
) {
  var rng = random.new(seed)
  track = List.filled_by(30, _ => convert(nearly_whole(edit rng), to, from).angles)
  var before = nearly_whole(edit rng)
  (plain, samples) =
    (convert_track(track, from, to, before), convert_track_snapped(track, from, to, before))
  expect samples.map(sample => sample.is_locked) == plain.map(sample => sample.is_locked)
  for i, sample in samples {
    expect sample == convert_snapped(track[i], from, to, before)
    expect largest_change(sample.angles, before) < pi + 1e-6
    before = sample.angles
  }
}

test "a bad sample fails the track, and is named" {
  good = Angles.from_degrees(10.0, 20.0, 30.0)
  track = [good, good, Angles { ..good, second: F64.nan() }, good]
  expect convert_track(track, aircraft, camera) fails BadSample { index: 2, problem: :not_finite }
  expect "{BadSample { index: 2, problem: :not_finite }}"
    == "can't convert sample 2: a number is infinite or NaN"
}

test "of several bad samples, the first is named" {
  good = Angles.from_degrees(10.0, 20.0, 30.0)
  bad = Angles { ..good, third: each(F64.nan(), -F64.infinity()) }
  index = each(0..3)
  track = List.filled(index, good) + [bad, good, bad]
  expect convert_track(track, aircraft, camera) fails refusal
    and refusal == BadSample { index, problem: :not_finite }
}

test "a bad previous sample fails the first sample, and isn't read if there's none" {
  (first, problem) = each((F64.nan(), Problem.not_finite), (2e8, Problem.wound_too_far))
  good = Angles.from_degrees(10.0, 20.0, 30.0)
  previous = Angles { ..good, first }
  expect convert_track([], aircraft, camera, previous).is_empty()
  expect convert_track([good, good], aircraft, camera, previous) fails refusal
    and refusal == BadSample { index: 0, problem }
}

test "a bad previous sample fails a snapped track's first sample, and isn't read if there's none" {
  rest = Angles { first: 0.0, second: 0.0, third: 0.0 }
  previous = Angles { ..rest, first: 2e8 }
  expect convert_track_snapped([], aircraft, aircraft, previous).is_empty()
  expect convert_track_snapped([rest], aircraft, aircraft, previous) fails BadSample {
    index: 0,
    problem: :wound_too_far,
  }
}

test "a track that winds too far is stopped" {
  spin = List.filled_by(4, i => Angles { first: 1e8 - 1.5 + F64(i), second: 0.0, third: 0.0 })
  expect convert_track(spin, aircraft, aircraft, spin[0]) fails BadSample {
    index: 3,
    problem: :wound_too_far,
  }
}

test "a track's last sample may wind beyond the largest previous angle, snapped or not" {
  firsts = [99_999_998.5, 99_999_999.5, 100_000_000.5]
  spin = firsts.map(first => Angles { first, second: 0.0, third: 0.0 })
  plain = convert_track(spin, aircraft, aircraft, spin[0])
  snapped = convert_track_snapped(spin, aircraft, aircraft, spin[0])
  expect plain.map(sample => sample.angles.first) == firsts
  expect snapped.map(sample => sample.angles.first) == firsts
}

test "a snapped track is refused as any other is" {
  track = [Angles.from_degrees(1.0, 2.0, 3.0), Angles.from_degrees(F64.nan(), 0.0, 0.0)]
  expect convert_track_snapped(track, aircraft, aircraft) fails BadSample {
    index: 1,
    problem: :not_finite,
  }

  spin = List.filled_by(4, i => Angles { first: 1e8 - 1.5 + F64(i), second: 0.0, third: 0.0 })
  expect convert_track_snapped(spin, aircraft, aircraft, spin[0]) fails BadSample {
    index: 3,
    problem: :wound_too_far,
  }
}
