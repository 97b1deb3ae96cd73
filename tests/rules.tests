// Runs the checker of layouts on generated paths and maps.

import math
import random
import ../lettering { NamedLine, Options, Point, YAxis, place }
import ../src/shapes { arc, direction, is_near, point }
import ./checker { corner_margin, cut_as_padding, expect_rules, expect_rules_of }
import ./collisions { placed }
import ./geometry { above, distance_to }
import ./maps { crowded_map, hilly_map }
import ./requests { Length, Move, Request, Turn, uphill_settings, winding_request }

test "every layout keeps the rules" (request: Request) {
  _ = expect_rules(request.path(), request.widths(), request.options())
}

test "61 laps of a circle are a ring, though rounding parts its ends" {
  moves = List.filled(183, Move.curve(-120, 150))
  path = Request { ..winding_request(0, 0), moves, is_closed: false }.path()
  expect not is_near(path[0], path[path.size - 1])
  expect expect_rules(path, [0.0], Options { smoothing: 0.5 }).is_ring
}

test "long winding paths get labels, and keep the rules" {
  set_time_limit(120s)
  request = winding_request(each(0..60), 20)
  expect expect_rules(request.path(), request.widths(), request.options()).labels.size >= 5
}

test "every smoothed layout keeps the rules" (request: Request, smoothing: Length) {
  options = Options { ..request.options(), smoothing: F64(smoothing) + 0.5 }
  _ = expect_rules(request.path(), request.widths(), options)
}

test "a route that doubles back loses none of its line to no padding, and little to a little" {
  set_time_limit(120s)
  var rng = random.new(each(0..500))
  corners = List.filled_by(
    3 + rng.below(5),
    i => point(450.0 * rng.float(), 20.0 * F64(i) + 40.0 * rng.float()),
  )

  path = if rng.below(3) == 0 { corners + [corners[0]] } else { corners }
  widths = List.filled(1 + rng.below(10), 8.0)
  options = Options {
    smoothing: 10.0 + 90.0 * rng.float(),
    offset: [0.0, 10.0, -10.0][rng.below(3)],
    repeat_gap: if rng.below(2) == 0 { none } else { 100.0 * rng.float() },
    padding: each(0.0, 1e-6),
  }

  line = NamedLine { path, widths, height: 10.0, options }
  for layout in [place(path, widths, options), placed([line])[0]] {
    expect_rules_of(layout, path, widths, options)
    expect cut_as_padding(layout) < 0.01
  }
}

test "on a crowded map, no label collides, and every layout keeps the rules" (seed: Int) {
  set_time_limit(120s)
  (lines, surroundings) = each(crowded_map(seed), hilly_map(seed))
  for i, layout in placed(lines, surroundings) {
    expect_rules_of(layout, lines[i].path, lines[i].widths, lines[i].options)
  }
}

test "on a circle, every character is at the offset" {
  var rng = random.new(each(0..100))
  radius = F64(80 + rng.below(200))
  from = rng.below(360)
  curve = arc(radius, from, from + if rng.below(2) == 0 { 360 } else { 120 + rng.below(200) })
  path = if rng.below(2) == 0 { curve } else { curve.reversed() }
  widths = List.filled_by(1 + rng.below(6), _ => F64(2 + rng.below(13)))
  options = Options { offset: F64(rng.below(61) - 30), repeat_gap: 20.0, y_axis: each(YAxis.all) }
  labels = expect_rules(path, widths, options).labels
  expect not labels.is_empty()
  for label in labels {
    for i, glyph in label.glyphs {
      // A character is a chord, so its center is a little inside the curve.
      foot = glyph.position - above(direction(glyph.angle), options.y_axis) * options.offset
      expect foot.length().hypot(widths[i] / 2.0).is_near(radius, 0.5)
    }
  }
}

// There's no room inside such a circle, so all of the text goes around its outside.
test "on a circle that's smaller than the offset, the text is on a circle too, and scored as one" {
  var rng = random.new(each(0..200))
  radius = 3.0 + 20.0 * rng.float() * rng.float()
  from = rng.below(360)
  widths = List.filled_by(1 + rng.below(3), _ => F64(4 + rng.below(7)))
  options = Options { offset: F64(30 + rng.below(171)), repeat_gap: 0.0, y_axis: each(YAxis.all) }
  labels = expect_rules(arc(radius, from, from + 360), widths, options).labels
  expect not labels.is_empty()

  // Averaging a circle over one character makes it smaller.
  half_window = math.sum(widths) / F64(widths.size) / 2.0 / radius
  outer = radius * half_window.sin() / half_window + options.offset
  half_turn = widths.sum(width => (width / 2.0 / outer).asin())
  straightness = half_turn.sin() / half_turn
  for label in labels {
    // The line is only sampled four times in a character, which shows on circles this small.
    expect label.straightness.is_near(straightness, 0.001 + (1.0 - straightness) / 4.0)
    for i, glyph in label.glyphs {
      expect glyph.position.length().hypot(widths[i] / 2.0).is_near(outer, 0.5)
    }
  }
}

// The legs are long, so they're the nearest part of the line to any text that's outside them.
test "outside a corner of any angle, the text keeps its distance, and a label prefers a leg" {
  var rng = random.new(each(0..300))
  half_turn =
    (if rng.below(2) == 0 { 90.0 * rng.float() } else { 90.0 - 10.0 * rng.float() }).to_radians()
  (left, right) = (500.0 + 10.0 * rng.float(), 500.0 + 10.0 * rng.float())
  path = [direction(-half_turn) * -left, point(0, 0), direction(half_turn) * right]
  widths = List.filled(1 + rng.below(4), 8.0)
  offset = F64(5 + rng.below(76))

  // A repeat can go wherever there's room, and a label that's flipped would be on the inside.
  repeats = expect_rules(path, widths, Options { offset, repeat_gap: 0.0 }).labels
  for label in repeats.filter(label => not label.is_reversed) {
    for glyph in label.glyphs {
      // A character's edges are on the curve, which smoothing moves by a quarter of a character.
      for edge in [-4.0, 4.0].map(x => glyph.position + direction(glyph.angle) * x) {
        expect distance_to(path, edge) >= 0.8 * offset - 2.0
      }
    }
  }

  // A shorter label than this is nearly straight even at the corner. Beside one, the text starts
  // to turn early, so it can slant a little.
  if math.sum(widths) >= offset / 2.0 {
    labels = place(path, widths, Options { offset }).labels
    expect labels.size == 1
    for glyph in labels[0].glyphs {
      expect glyph.angle.abs().is_near(half_turn, 15.0.to_radians())
    }
  }
}

test "a straight stretch with room always gets a label" (
  request: Request,
  turn: Turn,
  length: Length,
) {
  widths = request.widths() + [1.0]
  smoothing = each(0.0, F64(length))
  room = math.sum(widths) + 2.0 * (corner_margin(widths, F64(request.offset)) + smoothing)
  before = Request { ..request, is_closed: false }.path()
  corner = before[before.size - 1] + direction(F64(turn).to_radians()) * room
  path = before + before.map(each => each + corner)
  options = Options { ..request.options(), max_tilt: Options {}.max_tilt, smoothing }
  expect expect_rules(path, widths, options).labels.size >= 1
}

type Setting = between_corners | at_start | at_end | across_seam

// The other legs are shorter, and the text may not bend, or lean any more than this leg does.
fn expect_label_with_no_room_to_spare(seed: Int, setting: Setting, smoothing: F64) {
  var rng = random.new(seed)
  widths = List.filled_by(2 + rng.below(8), _ => F64(1 + rng.below(14)))
  offset = if rng.below(4) == 0 { 0.0 } else { F64(rng.below(61) - 30) }
  corners = if setting is :at_start | :at_end { 1.0 } else { 2.0 }
  room = math.sum(widths) + corners * (corner_margin(widths, offset) + smoothing)
  degrees = if rng.below(2) == 0 { 45 * rng.below(8) } else { rng.below(360) }
  slope = F64(degrees).to_radians()

  // The points that lie along the leg aren't corners.
  fractions = [0.0] + List.filled_by(1 + rng.below(4), _ => rng.float()).sorted() + [1.0]
  leg = fractions.map(fraction => direction(slope) * room * fraction)
  (first, last) = (leg[0], leg[leg.size - 1])
  before = first + direction(slope + F64(10 + rng.below(341)).to_radians()) * room * rng.float()
  after = last + direction(slope + F64(190 + rng.below(341)).to_radians()) * room * rng.float()
  apex = first.mix(last, 0.5) + (last - first).perpendicular() * (0.1 + rng.float() / 2.0)
  path = match setting {
    :between_corners => [before] + each([first, last], leg) + [after]
    :at_start => each([first, last], leg) + [after]
    :at_end => [before] + each([first, last], leg)
    :across_seam => leg[1..] + [apex] + leg[..2]
  }

  max_tilt = F64(min(degrees % 180, 180 - degrees % 180)).to_radians()
  for uphill in uphill_settings {
    options = Options { offset, max_bend: 0.0, max_tilt, smoothing, uphill }
    expect expect_rules(path, widths, options).labels.size == 1
  }
}

test "the only straight stretch gets a label, with no room to spare" {
  expect_label_with_no_room_to_spare(each(0..200), each(Setting.all), 0.0)
}

test "with smoothing, it needs only that much more room at each corner" {
  set_time_limit(120s)
  expect_label_with_no_room_to_spare(each(0..50), each(Setting.all), each(1e-9, 1.0, 30.0, 500.0))
}

// The line's steepest legs are just at the limit, and most labels run onto or off one.
test "rounding at the tilt limit doesn't decide where labels go" {
  var rng = random.new(each(0..200))
  steepest = F64(1 + rng.below(89)).to_radians()
  var path: List<Point> = [point(0, 0)]
  for i in 0..8 {
    slope = if i % 2 == 0 { max(steepest - 0.3 * rng.float(), 0.0) } else { steepest }
    path.push(path[i] + direction(slope) * (10.0 + 30.0 * rng.float()))
  }

  widths = List.filled_by(2 + rng.below(5), _ => F64(4 + rng.below(7)))
  options = Options { offset: F64(rng.below(9) - 4), repeat_gap: each(none, 0.0) }
  at_limit = expect_rules(path, widths, Options { ..options, max_tilt: steepest }).labels
  with_slack = place(path, widths, Options { ..options, max_tilt: steepest + 1e-9 }).labels
  expect not at_limit.is_empty()
  expect at_limit.map(label => label.start) == with_slack.map(label => label.start)
}

// Scaling by a power of 2 is exact, so any difference is a length or a tolerance that's built in.
test "the units don't matter" {
  request = winding_request(each(0..10), 6)
  scale = 2.0.powi(each(-320, -20, 20, 310))
  options = Options { ..request.options(), smoothing: each(0.0, 20.0) }
  plain = place(request.path(), request.widths(), options)
  scaled = place(
    request.path().map(each => each * scale),
    request.widths().map(width => width * scale),
    Options {
      ..options,
      offset: options.offset * scale,
      repeat_gap: options.repeat_gap.map(gap => gap * scale),
      padding: options.padding * scale,
      smoothing: options.smoothing * scale,
    },
  )

  expect not plain.labels.is_empty()
  expect scaled.labels.map(
    label => label.glyphs.map(glyph => (glyph.position / scale, glyph.angle))
  ) == plain.labels.map(label => label.glyphs.map(glyph => (glyph.position, glyph.angle)))
  expect scaled.pieces.map(piece => piece.points.map(each => each / scale))
    == plain.pieces.map(piece => piece.points)
}

// Rounding is at its worst here, and could fail the check that characters are end to end.
test "a path that's as far from the origin as is allowed gets its labels" {
  request = winding_request(each(0..40), 10)
  widths = request.widths()
  far = point(0.99e12, -0.99e12) * (math.sum(widths) / F64(widths.size))
  near_count = place(request.path(), widths, request.options()).labels.size
  far_count = place(request.path().map(each => each + far), widths, request.options()).labels.size
  expect near_count >= 3 and (far_count - near_count).abs() <= 2
}

// A generated F64 can be anything, so this is about panics and endless loops.
test "any numbers give a layout or a refusal" (
  pairs: List<(F64, F64)>,
  widths: List<F64>,
  offset: F64,
  padding: F64,
  smoothing: F64,
) {
  path = pairs.map(((x, y)) => point(x, y))
  layout = place(path, widths.map(width => width.abs()), Options {
    offset,
    padding: padding.abs(),
    smoothing: each(0.0, smoothing.abs()),
  }) catch _ {
    return
  }

  expect layout.labels.all(label => label.glyphs.all(glyph => glyph.position.is_finite()))
  expect layout.pieces.all(piece => piece.points.all(each => each.is_finite()))
}
