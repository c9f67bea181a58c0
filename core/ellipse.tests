import math { pi }
import random
import ./inputs { uniform }

test "a flat ellipse is a line or a point" {
  expect nearest_point(vec2(0.5, 0.1), vec2(2.0, 0.0)) == vec2(0.5, 0.0)
  expect nearest_point(vec2(-3.0, 0.0), vec2(2.0, 0.0)) == vec2(-2.0, 0.0)
  expect nearest_point(vec2(0.5, -3.0), vec2(0.0, 1.0)) == vec2(0.0, -1.0)
  expect nearest_point(vec2(0.5, -3.0), vec2(0.0, 0.0)) == vec2(0.0, 0.0)
}

const sizes = [pi, 1.0, 0.1, 1e-3, 1e-6, 1e-9, 1e-12, 1e-16, 1e-100, 1e-200, 5e-324]

test "a point on an ellipse's axis stays if it's inside, and otherwise goes to the tip" {
  radii = vec2(each(sizes), each(sizes))
  axis = each(vec2(1.0, 0.0), vec2(0.0, 1.0)) * each(1.0, -1.0)
  tip = axis.times(radii)
  expect nearest_point(tip * 0.75, radii) == tip * 0.75 and nearest_point(tip, radii) == tip
  expect (nearest_point(axis * 4.0, radii) - tip).length() < 1e-14
}

test "a point that's straight out from an ellipse goes back there, however thin it is" (seed: u32) {
  var rng = random.new(seed)
  for width in sizes {
    for height in sizes {
      // The edge of a thin ellipse does nearly all of its turning very close to the tips.
      offset = uniform(edit rng, -1.0, 1.0) * sizes[rng.below(8)]
      var direction = vec2(offset.cos(), offset.sin())
      for _ in 0..rng.below(4) { direction = direction.perpendicular() }
      edge = vec2(width * direction.x, height * direction.y)
      normal = vec2(height, width).map(size => size / max(width, height)).times(direction)
      for distance in [0.0, 1e-12, 1e-5, uniform(edit rng, 0.0, 6.0)] {
        point = edge + normal * (distance / normal.length())
        expect (nearest_point(point, vec2(width, height)) - edge).length() < 1e-14
      }
    }
  }
}
