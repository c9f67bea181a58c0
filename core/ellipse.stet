// Finds the nearest point of a filled ellipse, however thin it is.

import math { pi }
import vectors { Vec2, vec2 }

internal type Point = Vec2<F64>

// Returns the nearest point in or on an ellipse that's centered on the origin, and reaches `radii`
// along the two axes. A radius of 0 flattens it to a line or a point.
internal fn nearest_point(point: Point, radii: Point) -> Point {
  claim if 0.0 <= radii.x <= pi { not strays(point.x, result.x, radii.x) }
  claim if 0.0 <= radii.y <= pi { not strays(point.y, result.y, radii.y) }

  in_box = vec2(point.x.clamp(-radii.x, radii.x), point.y.clamp(-radii.y, radii.y))
  if radii.x == 0.0 or radii.y == 0.0 { return in_box }
  if point == in_box and point.over(radii).length_squared() <= 1.0 { return point }
  edge = nearest_on_quarter(point.abs(), radii)
  vec2(if point.x < 0.0 { -edge.x } else { edge.x }, if point.y < 0.0 { -edge.y } else { edge.y })
}

// Whether a coordinate has crossed 0, or is beyond its radius by more than rounding.
spec fn strays(given: F64, found: F64, radius: F64) -> Bool {
  found.abs() > radius + 1e-12 or if given < 0.0 { found > 0.0 } else { found < 0.0 }
}

// Each of these finds one more bit, and an F64 has no more.
const halvings = 53

// Along the edge, the distance to a point that's outside in the same quadrant falls and then rises,
// so this bisects on which it's doing. Unlike Newton's method, that's as accurate at a sharp tip as
// anywhere else, and never divides by a radius.
fn nearest_on_quarter(point: Point, radii: Point) -> Point {
  claim if 0.0 <= radii.x <= pi { 0.0 <= result.x <= radii.x + 1e-12 }
  claim if 0.0 <= radii.y <= pi { 0.0 <= result.y <= radii.y + 1e-12 }

  var low = 0.0, high = 1.0
  for _ in 0..halvings {
    invariant 0.0 <= low <= 1.0 and 0.0 <= high <= 1.0

    middle = (low + high) / 2.0
    direction = on_quarter_circle(middle)
    tangent = direction.perpendicular().times(radii)
    is_getting_nearer = (point - direction.times(radii)).dot(tangent) > 0.0
    if is_getting_nearer { low = middle } else { high = middle }
  }

  on_quarter_circle(low).times(radii)
}

// Goes round the unit circle from (1, 0) to (0, 1), as the tangent of half the angle goes from 0
// to 1.
fn on_quarter_circle(half_tangent: F64) -> Point {
  claim if 0.0 <= half_tangent <= 1.0 {
    0.0 <= result.x <= 1.0 + 1e-14 and 0.0 <= result.y <= 1.0 + 1e-14
  }

  squared = half_tangent * half_tangent
  vec2(1.0 - squared, 2.0 * half_tangent) / (1.0 + squared)
}
