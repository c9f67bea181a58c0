// A slow model of a joint with an uneven cone, and random joints to compare with it. It uses none
// of the package's geometry.

import math { pi, tau }
import random
import vectors { vec2 }
import ./compare { arc }
import ./ellipse { Point }
import ./inputs { posed, random_axis, random_limits, random_perpendicular, random_rotation }
import ./inputs { uniform }
import ./joint { Joint }
import ./model { Matrix }
import ./rotation { Rotation, Vector }

pub data Model {
  rest: Rotation,
  axis: Vector,
  bend_axis: Vector,
  bends: [F64; 2],
  sides: [F64; 2],
  twists: [F64; 2],
}

// Hinges, thin ellipses and half turns come up often.
fn random_reach(edit rng: random.Rng, widest: F64) -> F64 {
  [0.0, 1e-12, 1e-6, 1e-3, widest, widest, widest * rng.float(), rng.float()][rng.below(8)]
}

pub fn random_joint(edit rng: random.Rng, widest: F64 = pi) -> (Joint, Model) {
  limits = random_limits(edit rng)
  (axis, low, high) = (random_axis(edit rng), limits.min_twist, limits.max_twist)
  (rest, bend_axis) = (random_rotation(edit rng), random_perpendicular(edit rng, axis))
  bends = [-random_reach(edit rng, widest), random_reach(edit rng, widest)]
  sides = [-random_reach(edit rng, widest), random_reach(edit rng, widest)]
  slanted = bend_axis + axis * rng.normal()
  joint = Joint.uneven(axis * 3.0, slanted, bends[0], bends[1], sides[0], sides[1], low, high, rest)
  (joint, Model { rest, axis, bend_axis, bends, sides, twists: [low, high] })
}

pub fn random_direction(edit rng: random.Rng) -> Point {
  angle = [uniform(edit rng, -pi, pi), F64(rng.below(4)) * pi / 2.0][rng.below(2)]
  vec2(angle.cos(), angle.sin())
}

pub fn Model.random_edge(self, edit rng: random.Rng) -> Point {
  random_direction(edit rng).abs().times(vec2(@bends[rng.below(2)], @sides[rng.below(2)]))
}

pub fn Model.pose(self, swing: Point, twist: F64) -> Rotation {
  hinge = (@bend_axis * swing.x + @axis.cross(@bend_axis) * swing.y).normalize() else @bend_axis
  @rest.times(posed(@axis, hinge, swing.length(), twist))
}

// Tries both readings against all four quarters.
pub fn Model.nearest_swing(self, short: Point) -> Point {
  var best = short, least_gap = F64.infinity()
  for reading in [short, -short.normalize_or_zero() * (tau - short.length())] {
    for corner in @bends.flat_map(bend => @sides.map(side => vec2(bend, side))) {
      candidate = nearest_in_quarter(reading, corner)
      if (reading - candidate).length() < least_gap {
        least_gap = (reading - candidate).length()
        best = candidate
      }
    }
  }

  best
}

// This finds the least Lagrange multiplier that pulls the point into the ellipse.
fn nearest_in_quarter(point: Point, corner: Point) -> Point {
  (pull, squares) = (point.times(corner).max(vec2(0.0, 0.0)), corner.times(corner))
  var low = 0.0, high = 30.0
  for _ in 0..150 {
    middle = (low + high) / 2.0
    (x, y) = (pull.x / (squares.x + middle), pull.y / (squares.y + middle))
    if x * x + y * y > 1.0 { low = middle } else { high = middle }
  }

  corner.times(pull.over(squares + vec2(high, high)))
}

pub fn Model.nearest_twist(self, twist: F64) -> F64 {
  [low, high] = @twists
  if [-tau, 0.0, tau].any(turn => low <= twist + turn <= high) { return twist }
  if arc(twist, low) < arc(twist, high) { low } else { high }
}

pub fn Model.tip(self, swing: Point) -> Vector { Matrix.of(@pose(swing, 0.0)).apply(@axis) }
