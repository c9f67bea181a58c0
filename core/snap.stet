// Snaps converted angles to whole degrees.

import ./euler { Angles, Convention, Sample, tolerance }
import ./rotation { Rotation }

// An angle snaps if it's within this many radians of a whole number of degrees.
const snap_margin = 0.00005.to_radians()

// Which of the three angles to snap, in order of preference.
const choices = [
  (true, true, true),
  (true, true, false),
  (true, false, true),
  (false, true, true),
  (true, false, false),
  (false, true, false),
  (false, false, true),
]

// Snaps a sample that describes `rotation` in `convention`. Each angle may move by most of the
// tolerance, so several moves, or one at gimbal lock, could add up to more than all of it. Then as
// many angles are snapped as it allows.
pub fn to_whole_degrees(sample: Sample, convention: Convention, rotation: Rotation) -> Sample {
  Angles { first, second, third } = sample.angles

  // At lock the first angle has to keep its previous value, so all that it may lose is a 0's sign.
  keeps_first = sample.is_locked and first != 0.0
  for (snaps_first, snaps_second, snaps_third) in choices {
    angles = Angles {
      first: if snaps_first and not keeps_first { snapped(first) } else { first },
      second: if snaps_second { snapped(second) } else { second },
      third: if snaps_third { snapped(third) } else { third },
    }

    if describes(convention, angles, rotation) { return Sample { ..sample, angles } }
  }

  sample
}

// Returns the whole number of degrees that an angle is near, in radians, or else the angle itself.
fn snapped(angle: F64) -> F64 {
  degrees = angle.to_degrees().round()
  whole = if degrees == 0.0 { 0.0 } else { degrees.to_radians() }  // Rounding can give -0.
  if angle.is_near(whole, snap_margin) { whole } else { angle }
}

// Whether angles are within the tolerance of a rotation, with room for rounding in measuring that.
fn describes(convention: Convention, angles: Angles, rotation: Rotation) -> Bool {
  described = convention.to_rotation(angles) catch _ { return false }
  described.angle_to(rotation) <= tolerance - 1e-13
}
