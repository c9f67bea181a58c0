// Finds the nearest point of a filled ellipse, however thin it is.

import vectors { Vec2, vec2 }

internal type Point = Vec2<F64>

// Returns the nearest point in or on an ellipse that's centered on the origin, and reaches `radii`
// along the two axes. A radius of 0 flattens it to a line or a point.
internal fn nearest_point(point: Point, radii: Point) -> Point {
  if radii.x == 0.0 or radii.y == 0.0 {
    return vec2(point.x.clamp(-radii.x, radii.x), point.y.clamp(-radii.y, radii.y))
  }

  if point.over(radii).length_squared() <= 1.0 { return point }
  edge = nearest_on_quarter(point.abs(), radii)
  vec2(edge.x.copysign(point.x), edge.y.copysign(point.y))
}

// Each of these finds one more bit, and an F64 has no more.
const halvings = 53

// Along the edge, the distance to a point that's outside in the same quadrant falls and then rises,
// so this bisects on which it's doing. Unlike Newton's method, that's as accurate at a sharp tip as
// anywhere else, and never divides by a radius.
fn nearest_on_quarter(point: Point, radii: Point) -> Point {
  var low = 0.0, high = 1.0
  for _ in 0..halvings {
    middle = (low + high) / 2.0
    direction = on_quarter_circle(middle)
    tangent = direction.perpendicular().times(radii)
    is_getting_nearer = (point - direction.times(radii)).dot(tangent) > 0.0
    if is_getting_nearer { low = middle } else { high = middle }
  }

  on_quarter_circle(low).times(radii)
}

// Goes round the unit circle from (1, 0) to (0, 1), as the tangent of half the angle goes from 0
// to 1.
fn on_quarter_circle(half_tangent: F64) -> Point {
  squared = half_tangent * half_tangent
  vec2(1.0 - squared, 2.0 * half_tangent) / (1.0 + squared)
}
