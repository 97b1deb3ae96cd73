// Averages a path over a length as it looks on the page.

import ./apparent
import ./line { Line, Point, Span }
import ./scale { Scale }

// The smoothed line has this many points in each length of smoothing, and so each of the path's
// points is in about this many averages.
const points_per_smoothing = 16.0

// It needs no more than this many in a character's width, however small the smoothing is.
const most_points_per_character = 4.0

pub data Smoothed {
  line: Line,
  scale: Scale,  // How far along `line` the average around each place on the path is.
  reach: F64,    // How far each average extends on either side, as the path looks.
}

// Returns the distance along the smoothed line that's level with the path's point at a distance.
// Where the jitter is uneven, that can be some way from the average around it.
pub fn Smoothed.level_with(self, point: Point, distance: F64) -> F64 {
  along = @scale.reading_at(distance)
  radius = @line.reach_at(along, @reach / 2.0)
  heading = (@line.point_at(along + radius) - @line.point_at(along - radius)).normalize_or_zero()
  stray = point - @line.point_at(along)
  level = along + stray.dot(heading)

  // Beyond the tip of a hairpin, that would lead back down a leg, and away from the point.
  if (point - @line.point_at(level)).length() < stray.length() { level } else { along }
}

// Returns none if nothing is left of the path, as with a ring that's a speck beside a character.
pub fn smooth(path: Line, smoothing: F64, character_width: F64) -> Smoothed? {
  // A long straight stretch counts in full, so no corner is felt more than `smoothing` into it.
  stretches =
    path.straight_spans(0.0).filter(span => clear_of_corners(path, span, smoothing) is not none)
  kept = stretches.filter_map(span => clear_of_corners(path, span, smoothing))
  looks = apparent.measure(path, smoothing / 2.0, stretches)

  // With this much reach, an open line is already straight. A ring would shrink to a point.
  reach = min(smoothing / 2.0, if path.is_ring { looks.length() / 4.0 } else { looks.length() })
  step = max(2.0 * reach / points_per_smoothing, character_width / most_points_per_character)
  var points = List<Point>(), places = List<F64>(), along = 0.0, spans_passed = 0
  while along < path.length() {
    places.push(along)
    while kept.get(spans_passed) is some(span) and span.end <= along { spans_passed += 1 }
    if kept.get(spans_passed) is some(span) and span.start <= along {
      points.push(path.point_at(along))
      along = min(path.segment_at(along).1, span.end)
    } else {
      seen = looks.reading_at(along)
      points.push(average_around(path, looks, seen, reach))
      along = looks.distance_at(seen + step)
      if kept.get(spans_passed) is some(span) { along = min(along, span.start) }
    }
  }

  places.push(path.length())
  if not path.is_ring { points[0] = path.points[0] }  // Rounding mustn't move an end.
  points.push(if path.is_ring { points[0] } else { path.points[path.points.size - 1] })
  line = try Line.measure(points)

  // The tolerance at a seam goes by the length, which smoothing changes.
  if line.is_ring != path.is_ring { return none }
  scale = Scale { distances: places, readings: lengths_along(points), is_ring: line.is_ring }
  Smoothed { line, scale, reach }
}

// Returns the part of a straight stretch that's over `margin` from its corners.
fn clear_of_corners(path: Line, stretch: Span, margin: F64) -> Span? {
  start = if path.is_ring or stretch.start > 0.0 { stretch.start + margin } else { 0.0 }
  end = if path.is_ring or stretch.end < path.length() { stretch.end - margin } else { stretch.end }
  if start < end { Span { start, end } } else { none }
}

// Returns the average of what's within `reach` of a reading on the path's apparent scale.
fn average_around(path: Line, looks: Scale, seen: F64, reach: F64) -> Point {
  if path.is_ring {
    return average_between(path, looks.distance_at(seen - reach), looks.distance_at(seen + reach))
  }

  // Beyond each end, the line is taken to go on as itself, turned half around that end. So an end
  // stays where it is, and yet what's near it is smoothed as much as the rest. A part of the line
  // and its turned copy average out to the end itself.
  (to_start, to_end) = (seen, looks.length() - seen)
  start = looks.distance_at((to_start - reach).abs())
  end = looks.distance_at(looks.length() - (to_end - reach).abs())
  middle = average_between(path, start, end)
  first_weight = if to_start < reach { 2.0 * start } else { 0.0 }
  last_weight = if to_end < reach { 2.0 * (path.length() - end) } else { 0.0 }
  if first_weight + last_weight == 0.0 { return middle }

  pull = (path.points[0] - middle) * first_weight
    + (path.points[path.points.size - 1] - middle) * last_weight
  middle + pull / (first_weight + (end - start) + last_weight)
}

fn average_between(path: Line, start: F64, end: F64) -> Point {
  path.smoothed_at((start + end) / 2.0, (end - start) / 2.0)
}

fn lengths_along(points: [Point]) -> List<F64> {
  var lengths: List<F64> = [0.0]
  for i in 1..points.size {
    lengths.push(lengths[i - 1] + (points[i] - points[i - 1]).length())
  }

  lengths
}
