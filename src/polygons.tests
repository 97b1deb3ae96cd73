// A slow, plain model of a collision, which shares no geometry with the package.

import ./line { Point }
import ./shapes { direction, point }

// The corners go from the x axis toward the y axis. A negative `growth` shrinks the box.
pub fn box_corners(center: Point, angle: F64, width: F64, height: F64, growth: F64) -> List<Point> {
  ahead = direction(angle) * (width / 2.0 + growth)
  aside = point(-angle.sin(), angle.cos()) * (height / 2.0 + growth)
  [center - ahead - aside, center + ahead - aside, center + ahead + aside, center - ahead + aside]
}

pub fn rectangle_corners(least: Point, greatest: Point) -> List<Point> {
  [least, point(greatest.x, least.y), greatest, point(least.x, greatest.y)]
}

// Returns the distance from a box to a convex polygon, a segment or a point, or 0 if they meet.
pub fn distance_between(box: [Point], other: [Point]) -> F64 {
  if not clipped(other, box).is_empty() { return 0.0 }
  min(nearest_corner(box, other), nearest_corner(other, box))
}

// Cuts away what's outside each side of the box in turn.
fn clipped(polygon: [Point], box: [Point]) -> List<Point> {
  var kept = copy polygon
  for side, corner in box {
    edge = box[(side + 1) % box.size] - corner
    var inside = List<Point>()
    for i, from in kept {
      to = kept[(i + 1) % kept.size]
      (from_depth, to_depth) = (edge.cross(from - corner), edge.cross(to - corner))
      if from_depth >= 0.0 { inside.push(from) }
      if (from_depth >= 0.0) != (to_depth >= 0.0) {
        inside.push(from.mix(to, from_depth / (from_depth - to_depth)))
      }
    }

    kept = inside
  }

  kept
}

fn nearest_corner(corners: [Point], polygon: [Point]) -> F64 {
  var least = F64.infinity()
  for i, from in polygon {
    step = polygon[(i + 1) % polygon.size] - from
    for corner in corners {
      fraction = ((corner - from).dot(step) / max(step.length_squared(), 1e-30)).clamp(0.0, 1.0)
      least = min(least, (from + step * fraction - corner).length())
    }
  }

  least
}
