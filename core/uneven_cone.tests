import random
import ./compare { arc }
import ./inputs { posed, random_axis, random_limits, random_perpendicular, random_rotation }
import ./inputs { uniform }
import ./joint { Clamped, Hits, Joint, Limits }
import ./model { Matrix }
import ./saves { saves_that_keep_limits, saves_that_keep_reversal }

// A slow model of a joint with an uneven cone. It uses none of the package's geometry.
type Model {
  rest: Rotation,
  axis: Vector,
  bend_axis: Vector,
  bends: [F64; 2],
  sides: [F64; 2],
  twists: [F64; 2],
}

// Hinges, thin ellipses and half turns come up often.
fn random_reach(edit rng: random.Rng, widest: F64) -> F64 {
  [0.0, 1e-12, 1e-6, 1e-3, widest, widest, widest * rng.float(), rng.float()][rng.below(8)]
}

fn random_joint(edit rng: random.Rng, widest: F64 = pi) -> (Joint, Model) {
  limits = random_limits(edit rng)
  (axis, low, high) = (random_axis(edit rng), limits.min_twist, limits.max_twist)
  (rest, bend_axis) = (random_rotation(edit rng), random_perpendicular(edit rng, axis))
  bends = [-random_reach(edit rng, widest), random_reach(edit rng, widest)]
  sides = [-random_reach(edit rng, widest), random_reach(edit rng, widest)]
  slanted = bend_axis + axis * rng.normal()
  joint = Joint.uneven(axis * 3.0, slanted, bends[0], bends[1], sides[0], sides[1], low, high, rest)
  (joint, Model { rest, axis, bend_axis, bends, sides, twists: [low, high] })
}

fn random_direction(edit rng: random.Rng) -> Point {
  angle = [uniform(edit rng, -pi, pi), F64(rng.below(4)) * pi / 2.0][rng.below(2)]
  vec2(angle.cos(), angle.sin())
}

fn Model.random_edge(self, edit rng: random.Rng) -> Point {
  random_direction(edit rng).abs().times(vec2(@bends[rng.below(2)], @sides[rng.below(2)]))
}

fn Model.pose(self, swing: Point, twist: F64) -> Rotation {
  hinge = (@bend_axis * swing.x + @axis.cross(@bend_axis) * swing.y).normalize() else @bend_axis
  @rest.times(posed(@axis, hinge, swing.length(), twist))
}

// Tries both readings against all four quarters.
fn Model.nearest_swing(self, short: Point) -> Point {
  var best = short, least_gap = F64.infinity()
  for reading in [short, -short.normalize_or_zero() * (tau - short.length())] {
    for corner in @bends.flat_map(bend => @sides.map(side => vec2(bend, side))) {
      candidate = nearest_in_quarter(reading, corner)
      if (reading - candidate).length() < least_gap {
        least_gap = (reading - candidate).length()
        best = candidate
      }
    }
  }

  best
}

// This finds the least Lagrange multiplier that pulls the point into the ellipse.
fn nearest_in_quarter(point: Point, corner: Point) -> Point {
  (pull, squares) = (point.times(corner).max(vec2(0.0, 0.0)), corner.times(corner))
  var low = 0.0, high = 30.0
  for _ in 0..150 {
    middle = (low + high) / 2.0
    (x, y) = (pull.x / (squares.x + middle), pull.y / (squares.y + middle))
    if x * x + y * y > 1.0 { low = middle } else { high = middle }
  }

  corner.times(pull.over(squares + vec2(high, high)))
}

fn Model.nearest_twist(self, twist: F64) -> F64 {
  [low, high] = @twists
  if [-tau, 0.0, tau].any(turn => low <= twist + turn <= high) { return twist }
  if arc(twist, low) < arc(twist, high) { low } else { high }
}

fn Model.tip(self, swing: Point) -> Vector { Matrix.of(@pose(swing, 0.0)).apply(@axis) }

test "a joint's rest pose, unit axes and limits read back" (seed: u32) {
  var rng = random.new(seed)
  (joint, model) = random_joint(edit rng)
  :uneven(cone) = joint.cone else panic("the cone should be uneven")
  expect joint.rest == model.rest and [joint.min_twist, joint.max_twist] == model.twists
  expect [cone.min_bend, cone.max_bend] == model.bends
  expect [cone.min_side, cone.max_side] == model.sides
  expect (joint.axis - model.axis).length() < 1e-14
  expect (cone.bend_axis - model.bend_axis).length() < 1e-14
  expect (cone.side_axis - model.axis.cross(model.bend_axis)).length() < 1e-14
}

test "a pose reads as the three angles that it was made from" (seed: u32) {
  var rng = random.new(seed)
  (joint, model) = random_joint(edit rng)
  for angle in [0.0, 1e-10, uniform(edit rng, 0.0, 3.14)] {
    (swing, twist) = (random_direction(edit rng) * angle, uniform(edit rng, -pi, pi))
    reading = joint.read(model.pose(swing, twist)) else panic("the cone should be uneven")
    expect (vec2(reading.bend, reading.side) - swing).length() < 1e-11
    expect reading.twist.is_near(twist, 1e-11)
  }
}

test "clamping agrees with the slow model" (seed: u32) {
  var rng = random.new(seed)
  for _ in 0..10 {
    (joint, model) = random_joint(edit rng)
    anywhere = random_direction(edit rng) * uniform(edit rng, 0.0, pi)
    near_edge = model.random_edge(edit rng) + random_direction(edit rng) * (5e-5 * rng.float())

    // Nearer to a half turn than this, a quaternion doesn't hold its twist to 1e-9.
    for swing in [anywhere, near_edge].filter(point => point.length() < pi - 1e-5) {
      twist = uniform(edit rng, -pi, pi)
      (new_swing, new_twist) = (model.nearest_swing(swing), model.nearest_twist(twist))
      pose = model.pose(swing, twist)
      Clamped { rotation, hits } = joint.clamp(pose)
      expect hits.cone == ((model.tip(swing) - model.tip(new_swing)).length() > 1e-5)
      expect (hits.min_twist or hits.max_twist) == (arc(twist, new_twist) > 1e-5)
      expected = if hits.any() { model.pose(new_swing, new_twist) } else { pose }
      expect Matrix.of(rotation).gap(Matrix.of(expected)) < 5e-10
    }
  }
}

test "a clamped pose has no hits, however it's saved, up to a swing of 150 degrees" (seed: u32) {
  var rng = random.new(seed)
  (joint, model) = random_joint(edit rng, widest: 150.0.to_radians())
  for over in [0.0, 9.9e-6, 3e-5, rng.float()] {
    swing = model.random_edge(edit rng) + random_direction(edit rng) * over
    for twist in [uniform(edit rng, -pi, pi), joint.min_twist - 9.9e-6, joint.max_twist + 9.9e-6] {
      Clamped { rotation, hits } = joint.clamp(model.pose(swing, twist))
      if hits.any() {
        expect saves_that_keep_limits(rotation).all(saved => joint.contains(saved))
      }
    }
  }
}

test "a pose that's within its limits, or exactly at them, comes back untouched" (seed: u32) {
  var rng = random.new(seed)
  for _ in 0..10 {
    (joint, model) = random_joint(edit rng)
    [low, high] = model.twists

    // Where the edge is at pi, these are on both sides of the margin for a reversed axis.
    for share in [0.0, rng.float(), 1.0 - 4e-6, 1.0 - 1e-5 / pi, 1.0 - 3e-6, 1.0 - 2e-7, 1.0] {
      for twist in [low, uniform(edit rng, low, high), high] {
        pose = model.pose(model.random_edge(edit rng) * share, twist)
        expect joint.clamp(pose) == Clamped { rotation: pose, hits: Hits {} }
      }
    }
  }
}

test "so does a reversed one that the slow model finds within the slack" (seed: u32) {
  var rng = random.new(seed)
  for _ in 0..20 {
    (joint, model) = random_joint(edit rng, widest: pi - 1e-5 * rng.float())
    [low, high] = model.twists
    aside = random_direction(edit rng) * [0.0, 1e-5, 1e-2 * rng.float()][rng.below(3)]
    direction = (model.random_edge(edit rng) + aside).normalize() else continue
    swing = direction * (pi - 1e-5 * rng.float())
    if (model.tip(swing) - model.tip(model.nearest_swing(swing))).length() > 9.999e-6 { continue }
    for twist in [low - 9.9e-6, uniform(edit rng, low, high), high + 9.9e-6] {
      pose = model.pose(swing, twist)
      expect joint.clamp(pose) == Clamped { rotation: pose, hits: Hits {} }
    }
  }
}

test "a clamped pose is within its limits, even if it ends up with its axis reversed" (seed: u32) {
  var rng = random.new(seed)
  for _ in 0..10 {
    (joint, model) = random_joint(edit rng)
    for angle in [pi * rng.float(), 3.0, pi - 1.001e-5, pi - 1e-5, pi - 9e-7, pi] {
      pose = model.pose(random_direction(edit rng) * angle, uniform(edit rng, -pi, pi))
      clamped = joint.clamp(pose).rotation
      stored = Rotation.from_quaternion(clamped.w, clamped.x, clamped.y, clamped.z)
      expect joint.clamp(stored) == Clamped { rotation: clamped, hits: Hits {} }
    }
  }
}

test "on any joint, a swing of 180 degrees is still reversed after one save" (seed: u32) {
  var rng = random.new(seed)
  (joint, model) = random_joint(edit rng)
  [low, high] = model.twists
  round = Joint.round(Limits.new(model.axis, 1.0, low, high), model.rest)
  pose = model.pose(random_direction(edit rng) * pi, uniform(edit rng, -pi, pi))
  for saved in saves_that_keep_reversal(pose) {
    hits = joint.clamp(saved).hits
    expect not hits.min_twist and not hits.max_twist
    expect round.clamp(saved).hits == Hits { cone: true }
    expect joint.read(saved)?.twist == 0.0
    expect SwingTwist.of(model.rest.inverse().times(saved), model.axis).twist_angle == 0.0
  }
}

test "a joint that's folded right back, as it may be, is untouched after one save" (seed: u32) {
  var rng = random.new(seed)
  (joint, model) = random_joint(edit rng)
  [low, high] = model.twists
  round = Joint.round(Limits.new(model.axis, pi, low, high), model.rest)
  ends = model.bends.map(bend => vec2(bend, 0.0)) + model.sides.map(side => vec2(0.0, side))
  for swing in ends.filter(end => end.length() == pi) {
    for twist in [low, uniform(edit rng, low, high), high] {
      for saved in saves_that_keep_reversal(model.pose(swing, twist)) {
        expect joint.clamp(saved) == Clamped { rotation: saved, hits: Hits {} }
        expect round.clamp(saved) == Clamped { rotation: saved, hits: Hits {} }
      }
    }
  }
}

test "a bend of -0 isn't clamped to a backward one" {
  cone = UnevenCone.new(vec3(1.0, 0.0, 0.0), vec3(0.0, 1.0, 0.0), 0.0, 0.3, 0.0, 1.0)
  expect cone.nearest(vec2(-0.0, 2.0)).x >= 0.0
}
