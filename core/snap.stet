// Snaps converted angles to whole degrees.

import ./euler { Angles, Convention, Sample, tolerance }
import ./rotation { Rotation }

// An angle snaps if it's within this many radians of a whole number of degrees.
const snap_margin = 0.00005.to_radians()

// Which of the three angles to snap, in order of preference.
const choices = [
  (true, true, true),
  (true, true, false),
  (true, false, true),
  (false, true, true),
  (true, false, false),
  (false, true, false),
  (false, false, true),
]

// Snaps a sample that describes `rotation` in `convention`. Each angle may move by most of the
// tolerance, so several moves, or one at gimbal lock, could add up to more than all of it. Then as
// many angles are snapped as it allows.
pub fn to_whole_degrees(sample: Sample, convention: Convention, rotation: Rotation) -> Sample {
  claim result.is_locked == sample.is_locked
  claim if sample.is_locked { keeps_value(result.angles.first, sample.angles.first) }
  claim is_snapped_from(result.angles, sample.angles)

  // Nothing is moved out of the tolerance.
  claim identical(result, sample) or is_within(1e-6, convention, result.angles, rotation)

  // If the tolerance allows it, every angle snaps that may.
  spec all_snapped = Angles {
    first: if sample.is_locked and sample.angles.first != 0.0 {
      sample.angles.first
    } else {
      snapped(sample.angles.first)
    },
    second: snapped(sample.angles.second),
    third: snapped(sample.angles.third),
  }

  claim if is_within(1e-6 - 1e-13, convention, all_snapped, rotation) {
    identical(result.angles, all_snapped)
  }

  Angles { first, second, third } = sample.angles

  // At lock the first angle has to keep its previous value, so all that it may lose is a 0's sign.
  keeps_first = sample.is_locked and first != 0.0
  for (snaps_first, snaps_second, snaps_third) in choices {
    angles = Angles {
      first: if snaps_first and not keeps_first { snapped(first) } else { first },
      second: if snaps_second { snapped(second) } else { second },
      third: if snaps_third { snapped(third) } else { third },
    }

    if describes(convention, angles, rotation) { return Sample { ..sample, angles } }
  }

  sample
}

// Returns the whole number of degrees that an angle is near, in radians, or else the angle itself.
fn snapped(angle: F64) -> F64 {
  claim is_left_or_snapped(result, angle)
  claim if angle == 0.0 { identical(result, 0.0) }

  // An angle that's near enough always snaps. This range goes beyond `max_previous_angle`.
  claim every number in -6_000_000_000..=6_000_000_000 {
    if is_near_degrees(angle, number) { identical(result, F64(number).to_radians()) }
  }

  prove every number in -6_000_000_000..=6_000_000_000 {
    if is_near_degrees(angle, number) { angle.to_degrees().round().to_int() == number }
  } by {
    rounds_to(angle, number)
  }

  // Going through an integer drops the sign of -0.
  degrees = angle.to_degrees().round().to_int() else return angle
  whole = F64(degrees).to_radians()
  if whole.is_near(angle, snap_margin) { whole } else { angle }
}

// Whether angles are within the tolerance of a rotation, with room for rounding in measuring that.
fn describes(convention: Convention, angles: Angles, rotation: Rotation) -> Bool {
  described = convention.to_rotation(angles) catch _ { return false }
  described.angle_to(rotation) <= tolerance - 1e-13
}

// Whether an angle is another bit for bit, or is 0 where that was -0.
pub spec fn keeps_value(after: F64, before: F64) -> Bool {
  identical(after, before) or (before == 0.0 and identical(after, 0.0))
}

pub spec fn is_snapped_from(after: Angles, before: Angles) -> Bool {
  is_left_or_snapped(after.first, before.first)
    and is_left_or_snapped(after.second, before.second)
    and is_left_or_snapped(after.third, before.third)
}

// Whether an angle is untouched, or has moved by at most 0.00005 degrees to a whole number of them.
spec fn is_left_or_snapped(after: F64, before: F64) -> Bool {
  identical(after, before) or any number: Int {
    is_near_degrees(before, number) and identical(after, F64(number).to_radians())
  }
}

spec fn is_within(limit: F64, convention: Convention, angles: Angles, rotation: Rotation) -> Bool {
  convention.to_rotation(angles) returns described and described.angle_to(rotation) <= limit
}

spec fn is_near_degrees(angle: F64, number: Int) -> Bool {
  (F64(number).to_radians() - angle).abs() <= 0.00005.to_radians()
}

proof fn rounds_to(angle: F64, number: Int) {
  require -6_000_000_000 <= number <= 6_000_000_000

  claim if is_near_degrees(angle, number) { angle.to_degrees().round().to_int() == number }

  if is_near_degrees(angle, number) {
    prove angle.abs() <= 2e8
    prove (angle.to_degrees() - F64(number)).abs() <= 0.01
    prove (angle.to_degrees().round() - F64(number)).abs() <= 0.6
  }
}
