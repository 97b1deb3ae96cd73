// Measures a path as it looks on the page, where jitter adds nothing to its length. Something is
// towed along the path on a leash, which jitter leaves slack, and what counts is how far that goes.

import ./line { Line, Point, Span }
import ./scale { Scale }

// Jitter of up to `leash` on each side of the line is ignored. The `exact` spans, which are in
// order and run from point to point, count at their true length.
pub fn measure(path: Line, leash: F64, exact: [Span]) -> Scale {
  // A leash of half the path's size might never go taut.
  slack = min(leash, size_of(path.points) / 4.0)

  // What's towed lags behind, so it's towed both ways.
  forward = progress(path.points, slack, path.is_ring)
  backward = progress(path.points.reversed(), slack, path.is_ring).reversed()
  var readings: List<F64> = [0.0], spans_passed = 0
  for i in 0..forward.size {
    (start, end) = (path.distances[i], path.distances[i + 1])
    while exact.get(spans_passed) is some(span) and span.end <= start { spans_passed += 1 }
    is_exact = exact.get(spans_passed) is some(span) and span.start < end
    step = if is_exact { end - start } else { (forward[i] + backward[i]) / 2.0 }
    readings.push(readings[i] + step)
  }

  Scale { distances: path.distances, readings, is_ring: path.is_ring }
}

// Returns the longer side of the box around the points.
fn size_of(points: [Point]) -> F64 {
  var low = points[0], high = points[0]
  for point in points {
    low = low.min(point)
    high = high.max(point)
  }

  (high - low).max_abs_component()
}

// Returns how long each segment looks. Jitter tugs what's towed from side to side, so a second
// thing is towed behind that.
fn progress(points: [Point], leash: F64, is_ring: Bool) -> List<F64> {
  trail = tow(tow(points, leash, is_ring), leash / 2.0, is_ring)
  List.filled_by(trail.size - 1, i => (trail[i + 1] - trail[i]).length())
}

// Returns where what's towed is at each point. On a ring it's the second lap that counts, so that
// the leash is as taut at the seam as anywhere.
fn tow(points: [Point], leash: F64, is_ring: Bool) -> List<Point> {
  var towed = points[0], trail = List.filled(points.size, towed)
  for _ in 0..if is_ring { 2 } else { 1 } {
    for i, point in points {
      distance = (point - towed).length()
      if distance > leash { towed = point.mix(towed, leash / distance) }
      trail[i] = towed
    }
  }

  trail
}
