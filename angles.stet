// Euler angles in all twelve axis orders, and cone and twist limits for joints.
//
// Angles are in radians, and space is right-handed.

pub module

must not panic

import ./core/bounds
import ./core/euler
import ./core/joint
import ./core/problem
import ./core/rotation
import ./core/snap
import ./core/swing_twist
import ./core/uneven_cone

pub type Problem = problem.Problem
pub type BadSample = problem.BadSample
pub type Rotation = rotation.Rotation

pub type Order = euler.Order
pub type Frame = euler.Frame
pub type Convention = euler.Convention
pub type Angles = euler.Angles
pub type Sample = euler.Sample

pub type SwingTwist = swing_twist.SwingTwist
pub type Limits = joint.Limits
pub type Joint = joint.Joint
pub type Cone = joint.Cone
pub type UnevenCone = uneven_cone.UnevenCone
pub type Reading = joint.Reading
pub type Hits = joint.Hits
pub type Clamped = joint.Clamped

// Converted angles describe a rotation that's within this many radians of the one given.
pub const tolerance = euler.tolerance

// Gimbal lock is reported when the first and third axes are within this many radians of lining up.
pub const lock_margin = euler.lock_margin

// A previous sample with a larger angle is refused, since floats there are too coarse to follow it.
pub const max_previous_angle = euler.max_previous_angle

// A swing or a twist that's over its limit by no more than this many radians counts as within it.
// `Limits.new` and `Joint.uneven` allow as much for a limit that's a rounded pi or 2 pi.
pub const limit_slack = bounds.limit_slack

// Converts angles from one convention to another. The result is the one nearest `previous`, which
// is in the convention `to`. Without that, it's in the standard ranges.
pub fn convert(angles: Angles, from: Convention, to: Convention, previous: Angles? = none) -> Sample
    fails Problem {
  claim succeeds == can_convert(angles, previous)
  claim if fails {
    if angles.is_finite() and previous is some(before) and before.is_finite() {
      fails :wound_too_far
    } else {
      fails :not_finite
    }
  }

  claim if succeeds and result.is_locked {
    identical(result.angles.first, previous?.first else 0.0)
  }

  // This passes on what's proved of `to_angles_near` and `to_angles`, such as the nearer triple.
  claim if succeeds {
    match previous {
      some(before) => identical(result, to.to_angles_near(from.to_rotation(angles), before))
      none => identical(result, to.to_angles(from.to_rotation(angles)))
    }
  }

  orientation = from.to_rotation(angles)
  match previous {
    some(before) => to.to_angles_near(orientation, before)
    none => to.to_angles(orientation)
  }
}

// Converts as `convert` does, and then makes each angle that's within 0.00005 degrees of a whole
// number of degrees exactly that number, in radians. An angle is left as it is if snapping it too
// would exceed the tolerance, or if it's the first at gimbal lock, which keeps its previous value.
pub fn convert_snapped(
  angles: Angles,
  from: Convention,
  to: Convention,
  previous: Angles? = none,
) -> Sample fails Problem {
  claim succeeds == can_convert(angles, previous)
  claim if fails problem {
    convert(angles, from, to, previous) fails refusal and refusal == problem
  }

  claim if succeeds and result.is_locked {
    snap.keeps_value(result.angles.first, previous?.first else 0.0)
  }

  // No angle moves by more than 0.00005 degrees, and whether there's lock doesn't change.
  claim if succeeds {
    plain = convert(angles, from, to, previous)
    snap.is_snapped_from(result.angles, plain.angles) and result.is_locked == plain.is_locked
  }

  // This passes on the rest of what's proved of snapping, such as that it keeps the tolerance.
  claim if succeeds {
    identical(
      result,
      snap.to_whole_degrees(convert(angles, from, to, previous), to, from.to_rotation(angles)),
    )
  }

  snap.to_whole_degrees(convert(angles, from, to, previous), to, from.to_rotation(angles))
}

// Converts each sample of a track as `convert` does, following on from the one before it. To
// convert a long track in pieces, pass the last angles of one piece as the next one's `previous`.
pub fn convert_track(
  track: [Angles],
  from: Convention,
  to: Convention,
  previous: Angles? = none,
) -> List<Sample> fails BadSample {
  claim if succeeds { result.size == track.size }
  claim if succeeds {
    every i, sample in result {
      identical(sample, convert(track[i], from, to, angles_before(i, result, previous)))
    }
  }

  claim if succeeds { keeps_first_at_lock(result, previous) }

  // It fails just when `convert` refuses a sample, and names the first of those, and its problem.
  claim succeeds == converts_up_to(track.size, track, from, to, previous, snaps: false)
  claim if fails bad {
    is_first_refused(bad, track, from, to, previous, snaps: false)
  }

  convert_each(track, from, to, previous, snaps: false)
}

// Converts each sample of a track as `convert_snapped` does, following on from the snapped one
// before it. Otherwise it's like `convert_track`.
pub fn convert_track_snapped(
  track: [Angles],
  from: Convention,
  to: Convention,
  previous: Angles? = none,
) -> List<Sample> fails BadSample {
  claim if succeeds { result.size == track.size }
  claim if succeeds {
    every i, sample in result {
      identical(sample, convert_snapped(track[i], from, to, angles_before(i, result, previous)))
    }
  }

  claim succeeds == converts_up_to(track.size, track, from, to, previous, snaps: true)
  claim if fails bad {
    is_first_refused(bad, track, from, to, previous, snaps: true)
  }

  convert_each(track, from, to, previous, snaps: true)
}

fn convert_each(
  track: [Angles],
  from: Convention,
  to: Convention,
  previous: Angles?,
  snaps: Bool,
) -> List<Sample> fails BadSample {
  claim if succeeds { result.size == track.size }
  claim if succeeds {
    every i, sample in result {
      before = angles_before(i, result, previous)
      can_convert(track[i], before)
        and identical(sample, convert_one(track[i], from, to, before, snaps))
    }
  }

  claim succeeds == converts_up_to(track.size, track, from, to, previous, snaps)
  claim if fails bad { is_first_refused(bad, track, from, to, previous, snaps) }

  var samples = List<Sample>(), last = previous
  samples.reserve(track.size)
  for index, angles in track {
    invariant samples.size == index and identical(last, angles_before(index, samples, previous))
    invariant identical(last, reached(index, track, from, to, previous, snaps))

    // This is why the sample that fails is the first bad one.
    invariant converts_up_to(index, track, from, to, previous, snaps)

    sample = convert_one(angles, from, to, last, snaps) catch e {
      fail BadSample { index, problem: e }
    }

    samples.push(sample)
    last = sample.angles
  }

  samples
}

fn convert_one(
  angles: Angles,
  from: Convention,
  to: Convention,
  previous: Angles?,
  snaps: Bool,
) -> Sample fails Problem {
  if snaps {
    convert_snapped(angles, from, to, previous)
  } else {
    convert(angles, from, to, previous)
  }
}

// The angles that a track has reached, once `count` samples have been converted one after another.
spec fn reached(
  count: Int,
  track: [Angles],
  from: Convention,
  to: Convention,
  previous: Angles?,
  snaps: Bool,
) -> Angles? {
  if not (0 < count <= track.size) { return previous }
  before = reached(count - 1, track, from, to, previous, snaps)
  if convert_one(track[count - 1], from, to, before, snaps) returns sample {
    sample.angles
  } else {
    before
  }
}

// Whether each of the first `count` samples is finite, and comes after angles that can be followed.
spec fn converts_up_to(
  count: Int,
  track: [Angles],
  from: Convention,
  to: Convention,
  previous: Angles?,
  snaps: Bool,
) -> Bool {
  every i, angles in track {
    if i < count {
      can_convert(angles, reached(i, track, from, to, previous, snaps))
    }
  }
}

// Whether `bad` names the first sample that `convert` refuses, and its problem.
spec fn is_first_refused(
  bad: BadSample,
  track: [Angles],
  from: Convention,
  to: Convention,
  previous: Angles?,
  snaps: Bool,
) -> Bool {
  before = reached(bad.index, track, from, to, previous, snaps)
  0 <= bad.index < track.size
    and converts_up_to(bad.index, track, from, to, previous, snaps)
    and convert(track[bad.index], from, to, before) fails refusal
    and refusal == bad.problem
}

spec fn can_convert(angles: Angles, previous: Angles?) -> Bool {
  angles.is_finite() and if previous is some(before) { before.can_be_followed() } else { true }
}

// The angles that the sample at `index` follows on from.
spec fn angles_before(index: Int, samples: [Sample], previous: Angles?) -> Angles? {
  if 0 < index <= samples.size { samples[index - 1].angles } else { previous }
}

// Whether each locked sample has the first angle of the one before it, or 0 if there's none.
spec fn keeps_first_at_lock(samples: [Sample], previous: Angles?) -> Bool {
  every i, sample in samples {
    if sample.is_locked {
      identical(sample.angles.first, angles_before(i, samples, previous)?.first else 0.0)
    }
  }
}
