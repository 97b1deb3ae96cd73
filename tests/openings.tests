// Checks that a straight stretch that's clear, with a character to spare, is found wherever it
// lies.

import random
import ../lettering { NamedLine, Options, Point, Side, Surroundings }
import ../src/shapes { direction, point }
import ./collisions { placed }
import ./requests { uphill_settings }

type Leg = alone | with_points | between_corners | across_seam

// Returns lines that run through any text that's beside a segment.
fn lining(from: Point, to: Point, offset: F64) -> List<NamedLine> {
  lift = (to - from).normalize_or_zero().perpendicular() * offset
  [lift, -lift].map(shift => NamedLine {
    path: [from + shift, from.mix(to, 0.3) + shift, to + shift],
  })
}

// A leg is lined with obstacles but for one opening, which is often hard against an end of it.
fn expect_opening_is_found(seed: Int, leg: Leg, uphill: Side?) {
  var rng = random.new(seed)

  // A label that's under 60 wide could fit on the unlined part of another leg.
  has_corners = leg is :between_corners | :across_seam
  count = 1 + rng.below(if rng.below(2) == 0 { 8 } else { 90 })
  widths = List.filled_by(count, _ => F64(1 + rng.below(14)))
    + List.filled(if has_corners { 6 } else { 0 }, 10.0)
  average = widths.sum() / F64(widths.size)
  options = Options {
    offset: if rng.below(2) == 0 { 0.0 } else { F64(rng.below(41) - 20) },
    smoothing: if rng.below(3) == 0 { 20.0 * rng.float() } else { 0.0 },
    repeat_gap: if rng.below(3) == 0 { 2000.0 } else { none },
    max_bend: 0.0,
    uphill,
  }

  clearance = if rng.below(2) == 0 { 0.0 } else { 5.0 * rng.float() }
  room = widths.sum() + average
  margin = if has_corners {
    max(average / 2.0, 1.5 * options.offset.abs()) + options.smoothing
  } else {
    0.0
  }

  slack = 10.0.pow(1.0 + 4.0 * rng.float())
  length = room + 2.0 * margin + slack
  start = margin + slack * (2.0 * rng.float() - 0.5).clamp(0.0, 1.0)

  degrees = if rng.below(3) == 0 { 90 * rng.below(4) } else { rng.below(360) }
  ahead = direction(F64(degrees).to_radians())
  (first, last) = (point(0, 0), ahead * length)
  (before, after) = (ahead.perpendicular() - ahead, ahead.perpendicular() + ahead)
  seam = ahead * (start + average * rng.float())
  path: List<Point> = match leg {
    :alone => [first, last]
    :with_points =>
      [first] + List.filled_by(9, _ => rng.float()).sorted().map(t => last * t) + [last]
    :between_corners => [first + before * 20.0, first, last, last + after * 20.0]
    :across_seam => [seam, last, last + after * 200.0, first + before * 200.0, first, seam]
  }

  var lines: List<NamedLine> = [NamedLine { path, widths, height: 10.0, options }]
  lines += lining(ahead * (start - clearance), ahead * -length, options.offset)
  lines += lining(ahead * (start + room + clearance), last * 2.0, options.offset)
  if leg is :across_seam {
    lines += lining(last + after * 35.0, path[2], options.offset)
    lines += lining(path[2], path[3], options.offset)
    lines += lining(path[3], first + before * 35.0, options.offset)
  }

  labels = placed(lines, Surroundings { clearance })[0].labels
  expect labels.size == 1
  expect labels[0].glyphs.all(glyph => start < glyph.position.dot(ahead) < start + room)
}

test "the only opening on a straight leg is found" (seed: Int) {
  set_time_limit(120s)
  expect_opening_is_found(seed, each(Leg.all), each(uphill_settings))
}
