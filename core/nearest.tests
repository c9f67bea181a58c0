import random
import ./inputs { aircraft, all_conventions, locked_seconds, random_angles, random_rotation }
import ./model { Matrix }
import ./saves { Precision, saves_beyond_the_promises, saves_that_keep_lock, wound_within }

fn distance(a: Angles, b: Angles) -> F64 {
  (a.first - b.first).hypot(a.second - b.second).hypot(a.third - b.third)
}

// Searches a grid of triples around `known`, and lets the matrices say which are equivalent to it.
fn nearest_by_search(convention: Convention, known: Angles, previous: Angles) -> F64 {
  rotation = Matrix.of_angles(convention, known)
  var least = F64.infinity()
  for first in by_half_turns(known.first, previous.first) {
    for second in by_half_turns(known.second, previous.second)
        + by_half_turns(-known.second, previous.second) {
      for third in by_half_turns(known.third, previous.third) {
        candidate = Angles { first, second, third }
        if Matrix.of_angles(convention, candidate).gap(rotation) < 1e-12 {
          least = min(least, distance(candidate, previous))
        }
      }
    }
  }

  least
}

// Returns the angles that are a number of half turns from `angle`, and within 4 of `target`.
fn by_half_turns(angle: F64, target: F64) -> List<F64> {
  List.filled_by(41, n => angle + pi * F64(n - 20)).filter(moved => (moved - target).abs() < 4.0)
}

test "no equivalent triple is nearer to the previous one" (seed: u32) {
  var rng = random.new(seed)
  for convention in all_conventions() {
    (known, previous) = (random_angles(edit rng, pi), random_angles(edit rng, 20.0))
    sample = convention.to_angles_near(convention.to_rotation(known), previous)
    if sample.is_locked { continue }
    expect Matrix.of_angles(convention, sample.angles).gap(Matrix.of_angles(convention, known))
      < 1e-13
    expect distance(sample.angles, previous)
      .is_near(nearest_by_search(convention, known, previous), 1e-8)
  }
}

test "at lock the first angle is kept, and the others are the nearest that fit" (seed: u32) {
  var rng = random.new(seed)
  for convention in all_conventions() {
    (low, high) = locked_seconds(convention.order)
    for second in [low, high, low + 8.99e-7, high - 8.99e-7] {
      for size in [4.0, 1e8] {
        rotation = convention.to_rotation(Angles { ..random_angles(edit rng, pi), second })
        previous = random_angles(edit rng, size)
        Sample { angles, is_locked } = convention.to_angles_near(rotation, previous)
        expect is_locked and angles.first == previous.first
        expect Matrix.of_angles(convention, angles).gap(Matrix.of(rotation)) < 1e-6
        expect (angles.second - previous.second).abs() < pi + 1e-7
        expect (angles.third - previous.third).abs() < pi + 1e-7
      }
    }
  }
}

// Right angles are the hardest to save, since they put a pose at lock in other conventions too.
fn random_locked_pose(edit rng: random.Rng, convention: Convention) -> Angles {
  (low, high) = locked_seconds(convention.order)
  step = [45.0, 1.0, rng.float()][rng.below(3)]
  (first, third) = (step * F64(rng.below(360) - 180), step * F64(rng.below(360) - 180))
  second = [low, high][rng.below(2)]
  Angles { first: (first % 360.0).to_radians(), second, third: (third % 360.0).to_radians() }
}

test "lock survives every save that the README lists, and some more, in every convention" (
  seed: u32,
) {
  var rng = random.new(seed)
  convention = each(all_conventions())
  pose = random_locked_pose(edit rng, convention)
  beyond = saves_beyond_the_promises(edit rng, convention.to_rotation(pose))
  for saved in saves_that_keep_lock(edit rng, convention, pose) + beyond {
    Sample { angles, is_locked } = convention.to_angles_near(saved, pose)
    expect is_locked and angles.first == pose.first
    expect Matrix.of_angles(convention, angles).gap(Matrix.of(saved)) < 1e-6
  }

  // The README's saves needn't keep the third angle, as a 32-bit float near 1e8 is off by radians.
  expect beyond.all(saved => distance(convention.to_angles_near(saved, pose).angles, pose) < 2e-6)
}

test "after other saves, a pose is locked just when it's still within the margin" (
  seed: u32,
  source: Convention,
  precision: Precision,
) {
  var rng = random.new(seed)
  for convention in all_conventions() {
    pose = random_locked_pose(edit rng, convention)
    rotation = convention.to_rotation(pose)
    wound = wound_within(edit rng, 10.0 * tau, source, rotation).angles
    once = source.to_rotation(precision.keep_angles(wound))
    twice = Precision.six_places.keep_quaternion(once)
    for saved in [precision.keep_axis_angle(rotation), once, twice] {
      Sample { angles, is_locked } = convention.to_angles_near(saved, pose)
      expect is_locked == (Matrix.of(saved).distance_from_lock(convention) < 9e-7)
      expect Matrix.of_angles(convention, angles).gap(Matrix.of(saved)) < 1e-6
    }
  }
}

test "at lock the second angle is exactly the locking angle, plus whole turns" {
  convention = each(all_conventions())
  (low, high) = locked_seconds(convention.order)
  (lock, turns) = (each(low, high), each(0.0, 1.0, -3.0))
  given = Angles { first: 0.4, second: lock + 3e-7, third: -1.2 }
  previous = Angles { ..given, second: given.second + tau * turns }
  sample = convention.to_angles_near(convention.to_rotation(given), previous)
  expect sample.is_locked and sample.angles.second == lock + tau * turns
}

test "the tolerance holds at the largest previous angles" (seed: u32) {
  var rng = random.new(seed)
  previous = Angles { first: 1e8, second: -1e8, third: 1e8 }
  for convention in all_conventions() {
    rotation = random_rotation(edit rng)
    angles = convention.to_angles_near(rotation, previous).angles
    expect Matrix.of_angles(convention, angles).gap(Matrix.of(rotation)) < 1e-6
  }
}

test "an angle carries on past a half turn, and a pitch past the vertical" {
  (before, after) = each(
    (Angles.from_degrees(179.0, 0.0, 0.0), Angles.from_degrees(181.0, 0.0, 0.0)),
    (Angles.from_degrees(30.0, 89.0, 10.0), Angles.from_degrees(30.0, 91.0, 10.0)),
  )
  expect distance(aircraft.to_angles_near(aircraft.to_rotation(after), before).angles, after)
    < 1e-12
}

test "of two angles that are equally near, the greater is chosen" {
  half_turn = Rotation.from_quaternion(0.0, each(1.0, -1.0), 0.0, 0.0)
  rest = Angles { first: 0.0, second: 0.0, third: 0.0 }
  expect Convention { order: :xyz }.to_angles_near(half_turn, rest).angles
    == Angles { ..rest, first: pi }
}

test "of two triples that are equally near, the one with the standard second angle is chosen" {
  convention = Convention { order: :xyx }
  tilted = convention.to_rotation(Angles { first: 0.0, second: each(1.0, -1.0), third: 0.0 })
  between = Angles { first: pi / 2.0, second: 0.0, third: pi / 2.0 }
  expect convention.to_angles_near(tilted, between).angles.second.is_near(1.0, 1e-15)
}

test "a previous sample that can't be followed is refused" {
  (bad, problem) = each(
    (F64.nan(), Problem.not_finite),
    (F64.infinity(), Problem.not_finite),
    (-1.0000001e8, Problem.wound_too_far),
  )
  (first, second, third) = each((bad, 0.0, 0.0), (0.0, bad, 0.0), (0.0, 0.0, bad))
  previous = Angles { first, second, third }
  _ = Convention { order: :xyz }.to_angles_near(Rotation.identity(), previous) catch e {
    expect e == problem
    return
  }

  panic("it wasn't refused")
}
