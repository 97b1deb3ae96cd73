// Examples of smoothing, as a caller sees it.

import random
import ../lettering { Label, Options, Point, place }
import ../src/shapes { arc, dense_series, is_near, path_of, point }

const ten: List<F64> = List.filled(10, 8.0)

// Where the text begins and ends in x, for a level label of `ten`.
fn left_of(label: Label) -> F64 { label.glyphs[0].position.x - 4.0 }

fn right_of(label: Label) -> F64 { label.glyphs[9].position.x + 4.0 }

fn price_series(seed: Int) -> List<Point> {
  var rng = random.new(seed), series: List<Point> = [point(0, 0)]
  for i in 0..430 { series.push(series[i] + point(2, 3.0 * rng.normal())) }
  series
}

test "a dense series gets a level label, and its pieces are its own points" {
  series = dense_series(0.5)
  layout = place(series, ten, Options { smoothing: 30.0 })
  expect layout.labels.size == 1 and layout.length.is_near(20_016.0, 0.1)
  for glyph in layout.labels[0].glyphs {
    expect glyph.position.y.abs() <= 1.0 and glyph.angle.abs().to_degrees() <= 2.0
  }

  expect layout.pieces.size == 2
  (before, after) = (layout.pieces[0].points, layout.pieces[1].points)
  expect before[..before.size - 1] == series[..before.size - 1]
  expect after[1..] == series.last_items(after.size - 1)
  expect before[before.size - 1].x.is_near(left_of(layout.labels[0]), 0.1)
  expect after[0].x.is_near(right_of(layout.labels[0]), 0.1)
  expect place(series, ten).labels == []
}

test "jitter as tall as the smoothing isn't a tangle" {
  labels =
    place(dense_series(each(2.0, 15.0)), ten, Options { smoothing: 30.0, offset: 10.0 }).labels
  expect labels.size == 1 and labels[0].straightness > 0.9999
  expect labels[0].glyphs.all(glyph => glyph.position.y.is_near(-10.0, 0.1))
}

test "nearly every price-like series gets a label" {
  widths = List.filled(4, [10.0, 8.0, 4.0, 4.0, 8.0]).flat_map(group => group)
  options = Options { offset: 10.0, smoothing: 40.0 }
  labeled = List.filled_by(100, seed => place(price_series(seed), widths, options).labels.size)
  expect labeled.sum() >= 95
}

test "a straight line is labeled as it is with no smoothing" {
  line = path_of([(0, 0), (200, 0)])
  layout = place(line, ten, Options { smoothing: 30.0 })
  expect layout.labels.size == 1 and layout.labels[0].glyphs == place(line, ten).labels[0].glyphs
  for i, glyph in layout.labels[0].glyphs {
    expect is_near(glyph.position, point(64.0 + 8.0 * F64(i), 0)) and glyph.angle == 0.0
  }

  exact_fit = place(path_of([(0, 0), (80, 0)]), ten, Options { smoothing: each(30.0, 1000.0) })
  expect exact_fit.labels.size == 1 and exact_fit.pieces == []
}

test "a smoothed ring keeps its size and its length" {
  ring = arc(100.0, 0, 360)
  layout = place(ring, ten, Options { smoothing: 30.0, repeat_gap: 100.0 })
  expect 2 <= layout.labels.size <= 3
  for label in layout.labels {
    expect label.glyphs.all(glyph => 98.0 <= glyph.position.length() <= 101.0)
  }

  expect layout.is_ring and layout.length == place(ring, ten).length
}

// Nearly all of this path's length is in its first 300.
test "the middle of a line is the middle of the smoothed one, and the cut is beside the text" {
  path = dense_series(3.0).map(at => if 0.0 < at.x < 300.0 { at } else { point(at.x, 0) })
  layout = place(path, ten, Options { smoothing: each(30.0, 400.0, 1e100) })
  expect layout.labels.size == 1 and left_of(layout.labels[0]).is_near(360.0, 2.5)
  (before, after) = (layout.pieces[0].points, layout.pieces[1].points)
  expect before[before.size - 1].x.is_near(left_of(layout.labels[0]), 0.1)
  expect after[0].x.is_near(right_of(layout.labels[0]), 0.1)
}

test "the limit on repeats goes by the smoothed line" {
  // This scribble is 2,000,000 long, and the limit is 1,000,000. Smoothed, it's 100 long.
  scribble = List.filled_by(20_000, i => point(F64(i % 2) * 100.0, 0))
  options = Options { repeat_gap: 0.5 }
  expect place(scribble, [0.5], options) fails :too_many_repeats
  expect place(scribble, [0.5], Options { ..options, smoothing: 1e100 }) succeeds
  expect place(path_of([(0, 0), (1e9, 0)]), ten, Options {
    smoothing: 30.0,
    repeat_gap: 200.0,
  }) fails :too_many_repeats
}
