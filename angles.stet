// Euler angles in all twelve axis orders, and cone and twist limits for joints.
//
// Angles are in radians, and space is right-handed.

pub module

must not panic

import ./core/problem
import ./core/rotation

pub type Problem = problem.Problem
pub type Rotation = rotation.Rotation
