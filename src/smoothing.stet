// Averages a path over a length as it looks on the page.

import ./apparent
import ./line { Line, Point, Span }
import ./scale { Scale }

// The smoothed line has this many points in each length of smoothing.
const points_per_smoothing = 16.0

// It needs no more than this many in a character's width, however small the smoothing is.
const most_points_per_character = 4.0

pub data Smoothed {
  line: Line,
  scale: Scale,  // How far along `line` the average around each place on the path is.
  looks: Scale,  // How far along the path each place on it looks.
  reach: F64,    // How far each average extends on either side, as the path looks.
  step: F64,     // How far apart the averages are, in the same way.
}

data Sample {
  along: F64,  // The distance along the path.
  seen: F64,   // The same, as the path looks.
  position: Point,
  is_kept: Bool,  // Whether it's to stay where it is.
}

// Returns the distance along the smoothed line that's level with the path's point at a distance.
// Where the jitter is uneven, that can be some way from the average around it.
pub fn Smoothed.level_with(self, point: Point, distance: F64) -> F64 {
  along = @scale.reading_at(distance)
  radius = @line.reach_at(along, @reach / 2.0)
  heading = (@line.point_at(along + radius) - @line.point_at(along - radius)).normalize_or_zero()
  stray = point - @line.point_at(along)
  level = along + stray.dot(heading)

  // Beyond the tip of a hairpin, that would lead back down a leg, and away from the point.
  if (point - @line.point_at(level)).length() < stray.length() { level } else { along }
}

// Returns none if nothing is left of the path, as with a ring that's a speck beside a character.
pub fn smooth(path: Line, smoothing: F64, character_width: F64) -> Smoothed? {
  // A long straight stretch counts in full, so no corner is felt more than `smoothing` into it.
  stretches =
    path.straight_spans(0.0).filter(span => clear_of_corners(path, span, smoothing) is not none)
  kept = stretches.filter_map(span => clear_of_corners(path, span, smoothing))
  looks = apparent.measure(path, smoothing / 2.0, stretches)

  // With this much reach, an open line is already straight. A ring would shrink to a point.
  reach = min(smoothing / 2.0, if path.is_ring { looks.length() / 4.0 } else { looks.length() })
  step = max(2.0 * reach / points_per_smoothing, character_width / most_points_per_character)

  // Samples overlap, so that a rare spike among dense points doesn't get one to itself.
  samples = take_samples(path, looks, kept, step, (step / 2.0).clamp(reach / 3.0, reach))
  var points = samples.map(sample => {
    if sample.is_kept {
      sample.position
    } else {
      average_around(sample, samples, reach, path.is_ring)
    }
  })

  if path.is_ring { points[points.size - 1] = points[0] }
  line = try Line.measure(points)

  // The tolerance at a seam goes by the length, which smoothing changes.
  if line.is_ring != path.is_ring { return none }
  distances = samples.map(sample => sample.along)
  scale = Scale { distances, readings: lengths_along(points), is_ring: line.is_ring }
  Smoothed { line, scale, looks, reach, step }
}

// Returns the part of a straight stretch that's over `margin` from its corners.
fn clear_of_corners(path: Line, stretch: Span, margin: F64) -> Span? {
  start = if path.is_ring or stretch.start > 0.0 { stretch.start + margin } else { 0.0 }
  end = if path.is_ring or stretch.end < path.length() { stretch.end - margin } else { stretch.end }
  if start < end { Span { start, end } } else { none }
}

// Samples the path every `step` as it looks, averaged over `radius` on each side. In the `kept`
// spans, and at an open line's ends, the samples are the path's own points.
fn take_samples(path: Line, looks: Scale, kept: [Span], step: F64, radius: F64) -> List<Sample> {
  var samples = List<Sample>(), along = 0.0, spans_passed = 0
  var is_at_end = not path.is_ring  // Of a kept span, or of the line.
  while along < path.length() {
    while kept.get(spans_passed) is some(span) and span.end <= along { spans_passed += 1 }
    span = kept.get(spans_passed) else Span { start: F64.infinity(), end: F64.infinity() }
    is_in_span = span.start <= along
    is_kept = is_in_span or is_at_end
    seen = looks.reading_at(along)
    position = if is_kept {
      path.point_at(along)
    } else {
      (start, end) = (looks.distance_at(seen - radius), looks.distance_at(seen + radius))
      path.smoothed_at((start + end) / 2.0, (end - start) / 2.0)
    }

    samples.push(Sample { along, seen, position, is_kept })
    along = if is_in_span {
      min(path.segment_at(along).1, span.end)
    } else {
      min(looks.distance_at(seen + step), span.start)
    }

    is_at_end = is_in_span
  }

  position = if path.is_ring { samples[0].position } else { path.points[path.points.size - 1] }
  samples.push(Sample { along: path.length(), seen: looks.length(), position, is_kept: true })
  samples
}

// Returns the average of the line through the samples, within `reach` of one of them. Each part
// counts for as long as it looks, so that a noisy part doesn't outweigh a quiet one.
fn average_around(center: Sample, samples: [Sample], reach: F64, is_ring: Bool) -> Point {
  (first, last) = (samples[0], samples[samples.size - 1])
  var start = center.seen - reach, end = center.seen + reach, moment = Point.zero()
  if is_ring {
    for lap in [-last.seen, last.seen] {
      moment += moment_between(samples, start + lap, end + lap, center.position)
    }
  } else {
    // Beyond each end, the line is taken to go on as itself, turned half around that end. So what's
    // near an end is smoothed as much as the rest, and isn't drawn away from it. A part of the line
    // and its turned copy average out to the end itself.
    (before, after) = (max(-start, 0.0), max(end - last.seen, 0.0))
    moment += (first.position - center.position) * (2.0 * before)
    moment += (last.position - center.position) * (2.0 * after)
    start += 2.0 * before
    end -= 2.0 * after
  }

  moment += moment_between(samples, start, end, center.position)
  if reach > 0.0 { center.position + moment / (2.0 * reach) } else { center.position }
}

// Adds up the line's positions between two of the samples' `seen` distances. Taking them from a
// nearby `origin` keeps their precision.
fn moment_between(samples: [Sample], start: F64, end: F64, origin: Point) -> Point {
  var moment = Point.zero()
  for i in max(samples.partition_point(sample => sample.seen <= start), 1)..samples.size {
    (behind, ahead) = (samples[i - 1], samples[i])
    if behind.seen >= end { break }
    (from, to) = (max(start, behind.seen), min(end, ahead.seen))
    if from < to {
      middle = ((from + to) / 2.0 - behind.seen) / (ahead.seen - behind.seen)
      moment += (behind.position - origin).mix(ahead.position - origin, middle) * (to - from)
    }
  }

  moment
}

pub fn lengths_along(points: [Point]) -> List<F64> {
  var lengths: List<F64> = [0.0]
  for i in 1..points.size {
    lengths.push(lengths[i - 1] + (points[i] - points[i - 1]).length())
  }

  lengths
}
