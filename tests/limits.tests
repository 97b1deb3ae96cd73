// Checks that rounding, units and extreme numbers do no harm.

import math
import random
import ../lettering { Options, Point, place }
import ../src/shapes { direction, point }
import ./checker { expect_rules }
import ./requests { winding_request }

// The line's steepest legs are just at the limit, and most labels run onto or off one.
test "rounding at the tilt limit doesn't decide where labels go" {
  var rng = random.new(each(0..200))
  steepest = F64(1 + rng.below(89)).to_radians()
  var path: List<Point> = [point(0, 0)]
  for i in 0..8 {
    slope = if i % 2 == 0 { max(steepest - 0.3 * rng.float(), 0.0) } else { steepest }
    path.push(path[i] + direction(slope) * (10.0 + 30.0 * rng.float()))
  }

  widths = List.filled_by(2 + rng.below(5), _ => F64(4 + rng.below(7)))
  options = Options { offset: F64(rng.below(9) - 4), repeat_gap: each(none, 0.0) }
  at_limit = expect_rules(path, widths, Options { ..options, max_tilt: steepest }).labels
  with_slack = place(path, widths, Options { ..options, max_tilt: steepest + 1e-9 }).labels
  expect not at_limit.is_empty()
  expect at_limit.map(label => label.start) == with_slack.map(label => label.start)
}

// Scaling by a power of 2 is exact, so any difference is a length or a tolerance that's built in.
test "the units don't matter" {
  request = winding_request(each(0..10), 6)
  scale = 2.0.powi(each(-320, -20, 20, 310))
  options = Options { ..request.options(), smoothing: each(0.0, 20.0) }
  plain = place(request.path(), request.widths(), options)
  scaled = place(
    request.path().map(each => each * scale),
    request.widths().map(width => width * scale),
    Options {
      ..options,
      offset: options.offset * scale,
      repeat_gap: options.repeat_gap.map(gap => gap * scale),
      padding: options.padding * scale,
      smoothing: options.smoothing * scale,
    },
  )

  expect not plain.labels.is_empty()
  expect scaled.labels.map(
    label => label.glyphs.map(glyph => (glyph.position / scale, glyph.angle))
  ) == plain.labels.map(label => label.glyphs.map(glyph => (glyph.position, glyph.angle)))
  expect scaled.pieces.map(piece => piece.points.map(each => each / scale))
    == plain.pieces.map(piece => piece.points)
}

// Rounding is at its worst here, and could fail the check that characters are end to end.
test "a path that's as far from the origin as is allowed gets its labels" {
  request = winding_request(each(0..40), 10)
  widths = request.widths()
  far = point(0.99e12, -0.99e12) * (math.sum(widths) / F64(widths.size))
  near_count = place(request.path(), widths, request.options()).labels.size
  far_count = place(request.path().map(each => each + far), widths, request.options()).labels.size
  expect near_count >= 3 and (far_count - near_count).abs() <= 2
}

// A generated F64 can be anything, so this is about panics and endless loops.
test "any numbers give a layout or a refusal" (
  pairs: List<(F64, F64)>,
  widths: List<F64>,
  offset: F64,
  padding: F64,
  smoothing: F64,
) {
  path = pairs.map(((x, y)) => point(x, y))
  layout = place(path, widths.map(width => width.abs()), Options {
    offset,
    padding: padding.abs(),
    smoothing: each(0.0, smoothing.abs()),
  }) catch _ {
    return
  }

  expect layout.labels.all(label => label.glyphs.all(glyph => glyph.position.is_finite()))
  expect layout.pieces.all(piece => piece.points.all(each => each.is_finite()))
}
