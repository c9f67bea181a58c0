// Euler angles in all twelve axis orders, and cone and twist limits for joints.
//
// Angles are in radians, and space is right-handed.

pub module

must not panic

import ./core/euler
import ./core/problem
import ./core/rotation

pub type Problem = problem.Problem
pub type Rotation = rotation.Rotation

pub type Order = euler.Order
pub type Frame = euler.Frame
pub type Convention = euler.Convention
pub type Angles = euler.Angles
