// Checks smoothing on noisy lines, as a caller sees it.

import math { tau }
import random
import ../lettering { Layout, Options, Point, place }
import ../src/shapes { arc, dense_series, direction, is_near, path_of, point }
import ./checker { expect_rules }
import ./labels { extent_of, ten }
import ./requests { winding_request, with_jitter }

fn price_series(seed: Int) -> List<Point> {
  var rng = random.new(seed), series: List<Point> = [point(0, 0)]
  for i in 0..430 { series.push(series[i] + point(2, 3.0 * rng.normal())) }
  series
}

test "a dense series gets a level label, and its pieces are its own points" {
  series = dense_series(0.5)
  layout = place(series, ten, Options { smoothing: 30.0 })
  expect layout.labels.size == 1 and layout.length.is_near(20_016.0, 0.1)
  for glyph in layout.labels[0].glyphs {
    expect glyph.position.y.abs() <= 1.0 and glyph.angle.abs().to_degrees() <= 2.0
  }

  expect layout.pieces.size == 2
  (before, after) = (layout.pieces[0].points, layout.pieces[1].points)
  expect before[..before.size - 1] == series[..before.size - 1]
  expect after[1..] == series.last_items(after.size - 1)
  expect before[before.size - 1].x.is_near(extent_of(layout.labels[0]).left, 0.1)
  expect after[0].x.is_near(extent_of(layout.labels[0]).right, 0.1)
  expect place(series, ten).labels == []
}

// Returns how far in x each end of a piece is from the nearest text, but for the line's own ends.
fn clearances(layout: Layout) -> List<F64> {
  cuts = layout.pieces.flat_map(piece => [piece.points[0].x, piece.points[piece.points.size - 1].x])
  cuts.filter(x => 0.0 < x < 800.0).map(x => {
    layout.labels.map(label => max(extent_of(label).left - x, x - extent_of(label).right)).min()
      else panic("only a label cuts the line")
  })
}

test "the gap and the padding look as large as was asked" {
  series = each(dense_series(0.5), dense_series(0.5).reversed())
  layout = place(series, ten, Options { smoothing: 30.0, repeat_gap: 100.0, padding: 3.0 })
  labels = layout.labels.sorted_by(label => extent_of(label).left)
  expect 3 <= labels.size <= 5
  for i in 1..labels.size {
    expect extent_of(labels[i]).left - extent_of(labels[i - 1]).right >= 99.0
  }

  expect clearances(layout).size >= 2 * labels.size - 2
  expect clearances(layout).all(clearance => clearance.is_near(3.0, 0.1))
}

// The path goes back and forth here, as a track from a slow GPS receiver does.
test "no piece comes into the padding, where the jitter is uneven and runs along the line too" {
  var rng = random.new(each(0..10))
  track = List.filled_by(4001, i => {
    at = point(F64(i) / 5.0, 0)
    is_noisy = (at.x / 45.0).floor() % 2.0 == 1.0 and at.x < 750.0
    if is_noisy { at + point(rng.float() - 0.5, rng.float() - 0.5) * 6.0 } else { at }
  })

  layout = place(track, ten, Options { smoothing: 30.0, repeat_gap: 40.0, padding: 5.0 })
  expect layout.labels.size >= 4
  expect clearances(layout).all(clearance => clearance.is_near(5.0, 0.5))
  for label in layout.labels {
    (left, right) = (extent_of(label).left - 4.5, extent_of(label).right + 4.5)
    expect layout.pieces.all(piece => not piece.points.any(at => left < at.x < right))
  }
}

test "on a noisy ring, the gap and the padding look as large as was asked, across the seam too" {
  from = F64(each(0..12) * 30).to_radians()
  ring = List.filled_by(
    5001,
    i => direction(from + tau * F64(i) / 5000.0) * if i % 2 == 0 { 98.0 } else { 102.0 },
  )

  layout = place(ring, ten, Options { smoothing: 30.0, repeat_gap: 60.0, padding: 4.0 })
  expect layout.is_ring and layout.labels.size >= 3 and layout.pieces.size == layout.labels.size
  ends = layout.labels.map(label => [
    label.glyphs[0].position - direction(label.glyphs[0].angle) * 4.0,
    label.glyphs[9].position + direction(label.glyphs[9].angle) * 4.0,
  ])

  for i, own in ends {
    for others in ends[..i] {
      expect own.all(end => others.all(other => around(end, other) >= 59.9))
    }
  }

  for piece in layout.pieces {
    for cut in [piece.points[0], piece.points[piece.points.size - 1]] {
      nearest = ends.flat_map(own => own.map(end => around(cut, end))).min()
      expect nearest is some(clearance) and clearance.is_near(4.0, 0.2)
    }
  }
}

// The distance between two points' directions, around that ring once it's smoothed.
fn around(a: Point, b: Point) -> F64 { 99.6 * a.cross(b).atan2(a.dot(b)).abs() }

test "jitter as tall as the smoothing isn't a tangle" {
  labels =
    place(dense_series(each(2.0, 15.0)), ten, Options { smoothing: 30.0, offset: 10.0 }).labels
  expect labels.size == 1 and labels[0].straightness > 0.9999
  expect labels[0].glyphs.all(glyph => glyph.position.y.is_near(-10.0, 0.1))
}

test "nearly every price-like series gets a label" {
  widths = List.filled(4, [10.0, 8.0, 4.0, 4.0, 8.0]).flat_map(group => group)
  options = Options { offset: 10.0, smoothing: 40.0 }
  labeled = List.filled_by(100, seed => place(price_series(seed), widths, options).labels.size)
  expect labeled.sum() >= 95
}

test "a straight line is labeled as it is with no smoothing" {
  line = path_of([(0, 0), (200, 0)])
  layout = place(line, ten, Options { smoothing: 30.0 })
  expect layout.labels.size == 1 and layout.labels[0].glyphs == place(line, ten).labels[0].glyphs
  for i, glyph in layout.labels[0].glyphs {
    expect is_near(glyph.position, point(64.0 + 8.0 * F64(i), 0)) and glyph.angle == 0.0
  }

  exact_fit = place(path_of([(0, 0), (80, 0)]), ten, Options { smoothing: each(30.0, 1000.0) })
  expect exact_fit.labels.size == 1 and exact_fit.pieces == []
}

test "a smoothed ring keeps its size and its length" {
  ring = arc(100.0, 0, 360)
  layout = place(ring, ten, Options { smoothing: 30.0, repeat_gap: 100.0 })
  expect 2 <= layout.labels.size <= 3
  for label in layout.labels {
    expect label.glyphs.all(glyph => 98.0 <= glyph.position.length() <= 101.0)
  }

  expect layout.is_ring and layout.length == place(ring, ten).length
}

// Nearly all of this path's length is in its first 300.
test "the middle of a line is the middle of the smoothed one, and the cut is beside the text" {
  path = dense_series(3.0).map(at => if 0.0 < at.x < 300.0 { at } else { point(at.x, 0) })
  layout = place(path, ten, Options { smoothing: each(30.0, 400.0, 1e100) })
  expect layout.labels.size == 1 and extent_of(layout.labels[0]).left.is_near(360.0, 2.5)
  (before, after) = (layout.pieces[0].points, layout.pieces[1].points)
  expect before[before.size - 1].x.is_near(extent_of(layout.labels[0]).left, 0.1)
  expect after[0].x.is_near(extent_of(layout.labels[0]).right, 0.1)
}

test "the limit on repeats goes by the smoothed line" {
  // This scribble is 2,000,000 long, and the limit is 1,000,000. Smoothed, it's 100 long.
  scribble = List.filled_by(20_000, i => point(F64(i % 2) * 100.0, 0))
  options = Options { repeat_gap: 0.5 }
  expect place(scribble, [0.5], options) fails :too_many_repeats
  expect place(scribble, [0.5], Options { ..options, smoothing: 1e100 }) succeeds
  expect place(path_of([(0, 0), (1e9, 0)]), ten, Options {
    smoothing: 30.0,
    repeat_gap: 200.0,
  }) fails :too_many_repeats
}

test "jitter doesn't cost a smoothed winding path its labels, or break the rules" {
  set_time_limit(120s)
  seed = each(0..30)
  request = winding_request(seed, 8)
  options = Options { ..request.options(), smoothing: 20.0 }
  clean = expect_rules(request.path(), request.widths(), options).labels
  noisy = expect_rules(with_jitter(request.path(), 3.0, seed), request.widths(), options).labels
  expect clean.size >= 3 and F64(noisy.size) >= 0.7 * F64(clean.size)
}
