// Euler angles in all twelve axis orders, and cone and twist limits for joints.
//
// Angles are in radians, and space is right-handed.

pub module

part core/track

must not panic

import ./core/bounds
import ./core/euler
import ./core/joint
import ./core/problem
import ./core/rotation
import ./core/snap
import ./core/swing_twist
import ./core/uneven_cone

pub type Problem = problem.Problem
pub type BadSample = problem.BadSample
pub type Rotation = rotation.Rotation

pub type Order = euler.Order
pub type Frame = euler.Frame
pub type Convention = euler.Convention
pub type Angles = euler.Angles
pub type Sample = euler.Sample

pub type SwingTwist = swing_twist.SwingTwist
pub type Limits = joint.Limits
pub type Joint = joint.Joint
pub type Cone = joint.Cone
pub type UnevenCone = uneven_cone.UnevenCone
pub type Reading = joint.Reading
pub type Hits = joint.Hits
pub type Clamped = joint.Clamped

// Converted angles describe a rotation that's within this many radians of the one given.
pub const tolerance = euler.tolerance

// Gimbal lock is reported when the first and third axes are within this many radians of lining up.
pub const lock_margin = euler.lock_margin

// A previous sample with a larger angle is refused, since floats there are too coarse to follow it.
pub const max_previous_angle = euler.max_previous_angle

// A swing or a twist that's over its limit by no more than this many radians counts as within it.
// `Limits.new` and `Joint.uneven` allow as much for a limit that's a rounded pi or 2 pi.
pub const limit_slack = bounds.limit_slack

// Converts angles from one convention to another. The result is the one nearest `previous`, which
// is in the convention `to`. Without that, it's in the standard ranges.
pub fn convert(angles: Angles, from: Convention, to: Convention, previous: Angles? = none) -> Sample
    fails Problem {
  claim succeeds == can_convert(angles, previous)
  claim if fails {
    if angles.is_finite() and previous is some(before) and before.is_finite() {
      fails :wound_too_far
    } else {
      fails :not_finite
    }
  }

  claim if succeeds and result.is_locked {
    identical(result.angles.first, previous?.first else 0.0)
  }

  // This passes on what's proved of `to_angles_near` and `to_angles`, such as the nearer triple.
  claim if succeeds {
    match previous {
      some(before) => identical(result, to.to_angles_near(from.to_rotation(angles), before))
      none => identical(result, to.to_angles(from.to_rotation(angles)))
    }
  }

  orientation = from.to_rotation(angles)
  match previous {
    some(before) => to.to_angles_near(orientation, before)
    none => to.to_angles(orientation)
  }
}

// Converts as `convert` does, and then makes each angle that's within 0.00005 degrees of a whole
// number of degrees exactly that number, in radians. An angle is left as it is if snapping it too
// would exceed the tolerance, or if it's the first at gimbal lock, which keeps its previous value.
pub fn convert_snapped(
  angles: Angles,
  from: Convention,
  to: Convention,
  previous: Angles? = none,
) -> Sample fails Problem {
  claim succeeds == can_convert(angles, previous)
  claim if fails problem {
    convert(angles, from, to, previous) fails refusal and refusal == problem
  }

  claim if succeeds and result.is_locked {
    snap.keeps_value(result.angles.first, previous?.first else 0.0)
  }

  // No angle moves by more than 0.00005 degrees, and whether there's lock doesn't change.
  claim if succeeds {
    plain = convert(angles, from, to, previous)
    snap.is_snapped_from(result.angles, plain.angles) and result.is_locked == plain.is_locked
  }

  // This passes on the rest of what's proved of snapping, such as that it keeps the tolerance.
  claim if succeeds {
    identical(
      result,
      snap.to_whole_degrees(convert(angles, from, to, previous), to, from.to_rotation(angles)),
    )
  }

  snap.to_whole_degrees(convert(angles, from, to, previous), to, from.to_rotation(angles))
}

// Converts each sample of a track as `convert` does, following on from the one before it. It fails
// at the first sample that `convert` refuses. To convert a long track in pieces, pass the last
// angles of one piece as the next one's `previous`.
pub fn convert_track(
  track: [Angles],
  from: Convention,
  to: Convention,
  previous: Angles? = none,
) -> List<Sample> fails BadSample {
  spec job = TrackJob { track, from, to, previous, snaps: false }
  claim if succeeds { result.size == track.size and job.gives(result) }
  claim if fails bad { job.stops_at(bad) }

  TrackJob { track, from, to, previous, snaps: false }.run()
}

// Converts each sample of a track as `convert_snapped` does, following on from the snapped one
// before it. Otherwise it's like `convert_track`.
pub fn convert_track_snapped(
  track: [Angles],
  from: Convention,
  to: Convention,
  previous: Angles? = none,
) -> List<Sample> fails BadSample {
  spec job = TrackJob { track, from, to, previous, snaps: true }
  claim if succeeds { result.size == track.size and job.gives(result) }
  claim if fails bad { job.stops_at(bad) }

  TrackJob { track, from, to, previous, snaps: true }.run()
}

spec fn can_convert(angles: Angles, previous: Angles?) -> Bool {
  angles.is_finite() and if previous is some(before) { before.can_be_followed() } else { true }
}
