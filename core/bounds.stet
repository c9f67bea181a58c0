// What the limits of every joint have in common: their slack, and how large they may be.

import math { tau }
import ./problem { Problem }

// An angle that's over a limit by no more than this many radians counts as within it. Otherwise
// a pose that's at its limit would be outside once it had been kept in F32s or to six places. That
// turns it by up to 2e-6, and moves its twist by up to 2e-6 / cos(swing / 2), which is 7.8e-6 at a
// swing of 150 degrees.
pub const limit_slack = 1e-5

// Returns a caller's twist limits as a joint keeps them, which is from -2 pi to 2 pi.
internal fn twist_range(min_twist: F64, max_twist: F64) -> (F64, F64) fails Problem {
  // Larger limits would add nothing. They're most likely degrees, and would never be hit.
  if not (-tau - limit_slack <= min_twist <= max_twist <= tau + limit_slack) {
    fail :bad_twist_range
  }

  (min_twist.clamp(-tau, tau), max_twist.clamp(-tau, tau))
}

// Whether a limit is kept as it was given, or as the bound if it was beyond that on either side.
internal spec fn is_taken_as(given: F64, kept: F64, bound: F64) -> Bool {
  kept == if given > bound { bound } else if given < -bound { -bound } else { given }
}
