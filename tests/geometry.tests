// Plain geometry for the tests, worked out apart from the package's own.

import ../lettering { Layout, Point, YAxis }
import ../src/shapes { point }

pub fn length_of(path: [Point]) -> F64 {
  var length = 0.0
  for i in 1..path.size { length += (path[i] - path[i - 1]).length() }
  length
}

// Starts over at the end of the path, as on a ring.
pub fn walk(path: [Point], distance: F64) -> Point {
  var along = 0.0
  for _ in 0..2 {
    for i in 1..path.size {
      step = (path[i] - path[i - 1]).length()
      if step > 0.0 and distance <= along + step + 1e-9 {
        return path[i - 1].mix(path[i], (distance - along) / step)
      }

      along += step
    }
  }

  panic("{distance} is off the path")
}

// Returns the points from one distance to another. On a ring, they may be off either end.
pub fn part_of(path: [Point], layout: Layout, start: F64, end: F64) -> List<Point> {
  var part = List<Point>()
  laps: List<F64> = if layout.is_ring { [-1.0, 0.0, 1.0, 2.0] } else { [0.0] }
  for lap in laps {
    var along = lap * layout.length
    for i in 1..path.size {
      step = (path[i] - path[i - 1]).length()
      if step > 1e-9 and along < end and start < along + step {
        if part.is_empty() {
          part.push(path[i - 1].mix(path[i], max(start - along, 0.0) / step))
        }

        part.push(path[i - 1].mix(path[i], min(end - along, step) / step))
      }

      along += step
    }
  }

  part
}

pub fn distance_to(part: [Point], target: Point) -> F64 {
  var least = F64.infinity()
  for i in 1..part.size {
    step = part[i] - part[i - 1]
    fraction =
      ((target - part[i - 1]).dot(step) / max(step.length_squared(), 1e-30)).clamp(0.0, 1.0)
    least = min(least, (part[i - 1] + step * fraction - target).length())
  }

  least
}

// The way that's up for text that's read in a direction.
pub fn above(reading: Point, y_axis: YAxis) -> Point {
  if y_axis == :up { point(-reading.y, reading.x) } else { point(reading.y, -reading.x) }
}

// Counts the ring's crossings of a ray from the point.
pub fn is_inside(ring: [Point], target: Point) -> Bool {
  var crossings = 0
  for i in 1..ring.size {
    (a, b) = (ring[i - 1], ring[i])
    if (a.y > target.y) != (b.y > target.y)
        and a.mix(b, (target.y - a.y) / (b.y - a.y)).x > target.x {
      crossings += 1
    }
  }

  crossings % 2 == 1
}
