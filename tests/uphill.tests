// Checks which way labels face with `uphill`, on examples and then on generated lines.

import math { pi }
import random
import ../lettering { Layout, NamedLine, Options, Point, Side, Surroundings, YAxis, place }
import ../src/shapes { arc, direction, is_near, path_of, point }
import ./collisions { placed }
import ./geometry { above, is_inside }
import ./labels { expect_spans, is_level_at, only_label, ten }
import ./maps { area, named }
import ./requests { Length, Request, faces_downhill, winding_request, with_jitter }

const square: List<(F64, F64)> = [(0, 0), (200, 0), (200, 200), (0, 200), (0, 0)]

// Places a label that's 80 wide, and expects both calls to agree.
fn laid_out(path: [Point], options: Options) -> Layout {
  layout = place(path, ten, options)
  expect placed([NamedLine { path, widths: ten, height: 10.0, options }]) == [layout]
  layout
}

test "left is toward the top of the page on a line that runs to the right, whichever way y grows" {
  y_axis = each(YAxis.all)
  forward = only_label(laid_out(path_of([(0, 0), (400, 0)]), Options { uphill: :left, y_axis }))
  backward = only_label(laid_out(path_of([(400, 0), (0, 0)]), Options { uphill: :right, y_axis }))
  expect not forward.is_reversed and backward.is_reversed
  for label in [forward, backward] {
    for i, glyph in label.glyphs {
      expect glyph.angle == 0.0 and is_near(glyph.position, point(164.0 + 8.0 * F64(i), 0))
    }
  }
}

test "a hill is labeled at the bottom of the page, and a hollow at the top" {
  hill = laid_out(path_of(square), Options { uphill: :right, padding: 3.0 })
  expect is_level_at(only_label(hill), 200) and only_label(hill).is_reversed

  hollow = laid_out(path_of(square), Options { uphill: :left, padding: 3.0 })
  expect is_level_at(only_label(hollow), 0) and not only_label(hollow).is_reversed
  for pieces in [hill.pieces, hollow.pieces] {
    expect pieces.size == 1 and (pieces[0].end - pieces[0].start).is_near(714.0, 1e-9)
  }
}

test "when y grows upward, the same points go around the other way" {
  hill = laid_out(path_of(square), Options { uphill: :left, y_axis: :up })
  hollow = laid_out(path_of(square), Options { uphill: :right, y_axis: :up })
  expect is_level_at(only_label(hill), 0) and is_level_at(only_label(hollow), 200)
}

test "a positive offset moves the label uphill" {
  (offset, y) = each((10.0, 190.0), (-10.0, 210.0))
  expect is_level_at(only_label(laid_out(path_of(square), Options { uphill: :right, offset })), y)
}

test "repeats face uphill" {
  options = Options { uphill: :left, repeat_gap: 100.0 }
  labels = laid_out(path_of([(0, 0), (1000, 0)]), options).labels
  expect labels.size == 5
  for i, x in [100.0, 280.0, 460.0, 640.0, 820.0] {
    expect (labels[i].glyphs[0].position.x - 4.0 - x).abs() <= 0.01 and not labels[i].is_reversed
  }
}

test "the side of a hill where a repeat would face downhill gets none" {
  labels = laid_out(arc(300.0, 0, 360), Options { uphill: :right, repeat_gap: 50.0 }).labels
  expect labels.size >= 4 and labels.all(label => label.is_reversed)
}

test "a circle is labeled where the text faces uphill, with or without smoothing" {
  smoothing = each(0.0, 30.0)
  hill = only_label(laid_out(arc(100.0, 0, 360), Options { uphill: :right, smoothing }))
  expect hill.glyphs.all(glyph => glyph.position.y > 85.0)

  hollow = only_label(laid_out(arc(100.0, 0, 360), Options { uphill: :left, smoothing }))
  expect hollow.glyphs.all(glyph => glyph.position.y < -85.0)
}

test "a curve that faces uphill wins over a straight stretch that doesn't" {
  bowl = arc(100.0, 0, 180) + [point(100, 0)]
  expect is_level_at(only_label(laid_out(bowl, Options {})), 0)

  label = only_label(laid_out(bowl, Options { uphill: :right }))
  expect label.glyphs.all(glyph => glyph.position.y > 85.0)
}

test "a blocked label moves to where it still faces uphill" {
  hill = named(square, Options { uphill: :right })
  label = only_label(placed([hill], Surroundings { keep_out: [area(110, 190, 210, 210)] })[0])
  expect is_level_at(label, 200) and label.glyphs.all(glyph => 4.0 <= glyph.position.x <= 106.0)
}

test "each line has its own setting" {
  sides: List<Side?> = [:right, :left, none]
  lines = List.filled_by(3, i => {
    named(square.map(((x, y)) => (x + 300.0 * F64(i), y)), Options { uphill: sides[i] })
  })

  layouts = placed(lines)
  expect is_level_at(only_label(layouts[0]), 200) and is_level_at(only_label(layouts[1]), 0)
  expect layouts[2] == place(lines[2].path, lines[2].widths)
}

test "a straight line that can't face uphill gets one upright label, and no repeats" {
  (path, uphill) =
    each((path_of([(1000, 0), (0, 0)]), Side.left), (path_of([(0, 0), (1000, 0)]), Side.right))
  plain = Options { y_axis: each(YAxis.all), offset: each(0.0, 10.0) }
  layout = laid_out(path, Options { ..plain, uphill, repeat_gap: each(none, 100.0) })
  expect layout.labels.size == 1 and layout == laid_out(path, plain)
}

test "a label that can't face uphill still has its offset and its padding, with smoothing" {
  options = Options {
    uphill: :right,
    offset: 10.0,
    repeat_gap: 50.0,
    smoothing: 30.0,
    padding: 3.0,
  }

  layout = laid_out(path_of([(0, 0), (400, 0)]), options)
  expect_spans(layout, (160, 240), [(0, 157), (243, 400)])
  expect is_level_at(layout.labels[0], -10) and not layout.labels[0].is_reversed
}

test "a vertical label reads upward, whichever side is uphill" {
  path = path_of([(0, 0), (0, 400)])
  label = only_label(laid_out(path, Options { uphill: each(Side.all) }))
  expect label.glyphs[0].position.y > label.glyphs[9].position.y
}

test "a curve that can't face uphill gets the label that it would with no side" {
  curve = arc(each(100.0, 1000.0), 225, 315)
  expect laid_out(curve, Options { uphill: :left }).labels.size == 1

  layout = laid_out(curve, Options { uphill: :right })
  expect layout.labels.size == 1 and layout == laid_out(curve, Options {})
}

test "a label faces downhill if all that faces uphill is blocked, and isn't repeated" {
  hill = named(square, Options { uphill: :right, repeat_gap: each(none, 0.0) })
  label = only_label(placed([hill], Surroundings { keep_out: [area(-10, 20, 210, 210)] })[0])
  expect is_level_at(label, 0) and not label.is_reversed
}

// Rounding is at its worst here.
test "a straight line that can't face uphill gets its label as far from the origin as is allowed" {
  (far, ahead) = (point(7.9e12, -7.9e12), direction(F64(each(-89..90)).to_radians()))
  widths = List.filled(each(1, 10), 8.0)
  path = List.filled_by(21, i => far + ahead * ((widths.sum() + 0.1) * F64(i) / 20.0))
  expect place(path, widths, Options { uphill: :right }).labels.size == 1
}

// It rises toward the bottom of the page if uphill is `:right`.
fn slope(options: Options) -> List<NamedLine> {
  List.filled_by(19, k => {
    c = 30.0 * F64(k + 1)
    path = List.filled_by(181, i => {
      x = 5.0 * F64(i)
      point(x, c + 8.0 * (x / 70.0 + c / 90.0).sin() + 3.0 * (x / 23.0 + c / 50.0).sin())
    })

    NamedLine { path, widths: List.filled(5, 7.0), height: 9.0, options }
  })
}

test "each contour of a slope that rises toward the bottom of the page gets one label" {
  layouts = placed(slope(Options { uphill: :right, repeat_gap: 250.0 }))
  expect layouts.all(layout => layout.labels.size == 1) and layouts == placed(slope(Options {}))
  expect placed(slope(Options { uphill: :left, repeat_gap: 250.0 }))
    .all(layout => layout.labels.size == 3)
}

test "rounding a straight line to whole pixels doesn't cost it its label" {
  path = List.filled_by(41, i => point(F64(10 * i), F64((37 * i + 5) / 10)))
  layout = laid_out(path, Options { uphill: :right })
  expect layout.labels.size == 1 and layout == laid_out(path, Options {})
}

test "an arch that can't face uphill gets one label, and no repeats" {
  arch = arc(200.0, 210, 330)
  label = only_label(laid_out(arch, Options { uphill: :right, repeat_gap: 20.0 }))
  expect not label.is_reversed and label.start.is_near(169.4, 0.1)
  expect laid_out(arch, Options { uphill: :left, repeat_gap: 20.0 }).labels.size == 3
}

test "a round hill gets one label at the top of the page, if the rest of it is blocked" {
  hill = NamedLine {
    ..named([], Options { uphill: :right, repeat_gap: 20.0 }),
    path: arc(100.0, 0, 360),
  }

  label = only_label(placed([hill], Surroundings { keep_out: [area(-120, -50, 120, 120)] })[0])
  expect not label.is_reversed and label.glyphs.all(glyph => glyph.position.y < -85.0)

  labels = placed([hill])[0].labels
  expect not labels.is_empty() and labels.all(each => each.is_reversed)
}

// The labels that a line gets with no side show places that can take one, and with no gap, many.
test "if a line can take a label that faces uphill, all of its labels do" (
  request: Request,
  side: Side,
  smoothing: Length?,
) {
  set_time_limit(120s)
  (path, widths) = (request.path(), request.widths())
  options = Options {
    ..request.options(),
    repeat_gap: each(request.options().repeat_gap, 0.0),
    smoothing: F64(smoothing else 0),
    uphill: side,
  }

  possible = place(path, widths, Options { ..options, uphill: none }).labels
  if possible.any(label => not faces_downhill(label, side)) {
    labels = place(path, widths, options).labels
    expect not labels.is_empty() and labels.all(label => not faces_downhill(label, side))
  }
}

fn expect_named_whichever_side_is_uphill(path: [Point], widths: [F64], options: Options) {
  once = place(path, widths, Options { ..options, uphill: none, repeat_gap: none })
  is_named = not place(path, widths, Options { ..options, uphill: none }).labels.is_empty()
  for uphill in Side.all {
    layout = place(path, widths, Options { ..options, uphill })
    expect layout.labels.is_empty() == not is_named
    if not once.labels.is_empty() and layout.labels.any(label => faces_downhill(label, uphill)) {
      expect layout == once
    }
  }
}

test "a side never costs a line its name, and a label that faces downhill is the plain one" (
  request: Request,
  smoothing: Length?,
  seed: Int,
) {
  set_time_limit(120s)

  // A line of one or two curves can often be read only one way.
  drawn = each(request, Request { ..winding_request(seed, each(1, 2)), is_closed: false })
  options = Options { ..drawn.options(), smoothing: F64(smoothing else 0) }
  expect_named_whichever_side_is_uphill(drawn.path(), drawn.widths(), options)
}

// The text is level along only a sliver of this ring, which NOTES.md lets the search miss.
test "a sliver that only the tries for repeats can find is found alike with a side and without" {
  ring: List<Point> = Request {
    ..winding_request(0, 0),
    moves: [:curve(-154, 4), :curve(0, 3)],
    is_closed: true,
  }.path()

  options = Options { offset: 23.0, max_tilt: 1.0.to_radians(), uphill: each(none, Side.right) }
  expect not place(ring, [1.0], options).labels.any(label => label.is_reversed)
  expect place(ring, [1.0], Options { ..options, repeat_gap: 0.0 }).labels
    .any(label => label.is_reversed)
}

// The text is level only at the top of these arches, and many tries step over that.
test "a side doesn't cost a line a label that only the tries for repeats can find" {
  set_time_limit(120s)
  widths = [8.0]
  options = Options { max_tilt: 0.1.to_radians(), repeat_gap: 1.0 }
  var slivers = 0
  for end in 300..360 {
    path = arc(20.0, 200, end)
    expect_named_whichever_side_is_uphill(path, widths, options)
    line = NamedLine { path, widths, height: 2.0, options: Options { ..options, uphill: :right } }
    layout = placed([line])[0]
    expect layout == place(path, widths, line.options)
    once = place(path, widths, Options { ..options, repeat_gap: none })
    if once.labels.is_empty() and not layout.labels.is_empty() { slivers += 1 }
  }

  expect slivers >= 1
}

test "every character's top is inside a hill's contour, and outside a hollow's" {
  set_time_limit(120s)
  seed = each(0..200)
  var rng = random.new(seed)
  (lobes, phase, depth) = (F64(2 + rng.below(4)), 2.0 * pi * rng.float(), 0.4 * rng.float())
  outline = arc(200.0, 0, 360)
    .map(each => each * (1.0 + depth * (lobes * each.y.atan2(each.x) + phase).sin()))
  (is_hill, is_clockwise, is_noisy) = (rng.below(2) == 0, rng.below(2) == 0, rng.below(2) == 0)
  y_axis = YAxis.all[rng.below(2)]
  ring = if is_clockwise == (y_axis == :down) { outline } else { outline.reversed() }
  options = Options {
    uphill: if is_clockwise == is_hill { :right } else { :left },
    y_axis,
    repeat_gap: 20.0,
    smoothing: if is_noisy { 20.0 } else { 0.0 },
  }

  path = if is_noisy { with_jitter(ring, 3.0, seed) } else { ring }
  labels = place(path, [8.0, 8.0, 8.0], options).labels
  expect labels.size >= 5
  for glyph in labels.flat_map(label => label.glyphs) {
    up = above(direction(glyph.angle), y_axis) * 5.0
    expect is_inside(ring, glyph.position + up) == is_hill
    expect is_inside(ring, glyph.position - up) != is_hill
  }
}
