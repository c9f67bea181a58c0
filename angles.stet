// Euler angles in all twelve axis orders, and cone and twist limits for joints.
//
// Angles are in radians, and space is right-handed.

pub module

must not panic

import ./core/euler
import ./core/problem
import ./core/rotation

pub type Problem = problem.Problem
pub type Rotation = rotation.Rotation

pub type Order = euler.Order
pub type Frame = euler.Frame
pub type Convention = euler.Convention
pub type Angles = euler.Angles
pub type Sample = euler.Sample

// Converted angles describe a rotation that's within this many radians of the one given.
pub const tolerance = euler.tolerance

// Gimbal lock is reported when the first and third axes are within this many radians of lining up.
pub const lock_margin = euler.lock_margin

// A previous sample with a larger angle is refused, since floats there are too coarse to follow it.
pub const max_previous_angle = euler.max_previous_angle
