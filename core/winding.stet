// Winds an angle, which is to add whole turns to it. That leaves its direction as it was.

import math { pi, tau }

// The bounds below are only for the proof, since rounding grows with an angle's size.

// The farthest that a target may be from 0. It's the largest previous angle that a caller may give.
const largest_target = 1e8

// An angle that's to be wound may be a few turns larger than any target. Twice as large is plenty.
internal const largest_angle = 2.0 * largest_target

// Such an angle and its target are at most 3e8 radians apart, or 4.8e7 turns. This rounds that up.
const most_turns = 6e7

// Rounding to whole turns moves by at most half of one. The prover also allows for a little error,
// and floats near `most_turns` are 7.5e-9 apart.
const half_turn_or_so = 0.5 + 2e-8

// Returns the angle, plus the whole turns that bring it nearest to `target`. A tie goes upward.
internal fn wind_near(angle: F64, target: F64) -> F64 {
  spec is_in_range = angle.abs() <= largest_angle and target.abs() <= largest_target

  // The 1e-6 covers those 2e-8 of a turn, and the rounding of sums as large as 3e8.
  claim if is_in_range { (result - target).abs() <= pi + 1e-6 }

  turns = (target - angle) / tau
  prove if is_in_range {
    (turns.round_half_ceiling() - turns).abs() <= half_turn_or_so
  }

  proof lands_near(angle, target, turns.round_half_ceiling())
  angle + tau * turns.round_half_ceiling()
}

// Any count of turns that's within about a half of the exact one lands within about a half turn.
proof fn lands_near(angle: F64, target: F64, turns: F64) {
  claim if angle.abs() <= largest_angle
      and target.abs() <= largest_target
      and turns.abs() <= most_turns
      and (turns - (target - angle) / tau).abs() <= half_turn_or_so {
    (angle + tau * turns - target).abs() <= pi + 1e-6
  }
}
