import math { pi }
import random
import ./inputs { random_limits }
import ./joint { Joint, Limits }
import ./model { x_axis, y_axis }
import ./saves { Precision }

test "a rounded pi is accepted as a limit, and reads back as pi" {
  cone = each(3.141593, 3.1415927410125732)
  limits = Limits.new(x_axis, cone, -6.2831854820251465, 6.2831854820251465)
  expect limits.cone == pi and limits.min_twist == -tau and limits.max_twist == tau
}

test "any limits can be saved and read back" (seed: u32, precision: Precision) {
  var rng = random.new(seed)
  for _ in 0..20 {
    limits = random_limits(edit rng)
    (low, high) = (precision.keep(limits.min_twist), precision.keep(limits.max_twist))
    loaded = Limits.new(limits.axis, precision.keep(limits.cone), low, high)
    expect loaded.cone.is_near(limits.cone, 1e-6)
    expect loaded.min_twist.is_near(limits.min_twist, 1e-6)
    expect loaded.max_twist.is_near(limits.max_twist, 1e-6)
  }
}

test "a limit that's farther out than rounding would put it is refused" {
  expect Limits.new(x_axis, each(3.1417, pi + 1.001e-5, -1e-9), 0.0, 0.0) fails :bad_cone
  (low, high) = each((0.0, 6.2833), (0.0, tau + 1.001e-5), (-tau - 1.001e-5, 0.0))
  expect Limits.new(x_axis, 1.0, low, high) fails :bad_twist_range
}

test "both twist limits may be just beyond the same end, but have to be in order as given" {
  (low, high, end) = each((tau + 5e-6, tau + 1e-5, tau), (-tau - 1e-5, -tau - 5e-6, -tau))
  limits = Limits.new(x_axis, pi + 1e-5, low, high)
  expect limits.cone == pi and limits.min_twist == end and limits.max_twist == end
  expect Limits.new(x_axis, 1.0, high, low) fails :bad_twist_range
}

test "a rounded pi is accepted as a bend or a side, and reads back as pi" {
  rounded = each(3.141593, pi + 1e-5)
  joint = Joint.uneven(x_axis, y_axis, -rounded, rounded, -rounded, rounded, 0.0, 0.0)
  expect joint.cone is :uneven(cone)
    and [cone.min_bend, cone.max_bend, cone.min_side, cone.max_side] == [-pi, pi, -pi, pi]
}
