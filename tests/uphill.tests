// Examples of labels that face uphill.

import ../lettering { Layout, NamedLine, Options, Point, Side, Surroundings, YAxis, place }
import ../src/shapes { arc, direction, is_near, path_of, point }
import ./collisions { placed }
import ./labels { is_level_at, only_label, ten }
import ./maps { area, named }

const square: List<(F64, F64)> = [(0, 0), (200, 0), (200, 200), (0, 200), (0, 0)]

// Places a label that's 80 wide, and expects both calls to agree.
fn laid_out(path: [Point], options: Options) -> Layout {
  layout = place(path, ten, options)
  expect placed([NamedLine { path, widths: ten, height: 10.0, options }]) == [layout]
  layout
}

test "left is toward the top of the page on a line that runs to the right, whichever way y grows" {
  y_axis = each(YAxis.all)
  forward = only_label(laid_out(path_of([(0, 0), (400, 0)]), Options { uphill: :left, y_axis }))
  backward = only_label(laid_out(path_of([(400, 0), (0, 0)]), Options { uphill: :right, y_axis }))
  expect not forward.is_reversed and backward.is_reversed
  for label in [forward, backward] {
    for i, glyph in label.glyphs {
      expect glyph.angle == 0.0 and is_near(glyph.position, point(164.0 + 8.0 * F64(i), 0))
    }
  }
}

test "a hill is labeled at the bottom of the page, and a hollow at the top" {
  hill = laid_out(path_of(square), Options { uphill: :right, padding: 3.0 })
  expect is_level_at(only_label(hill), 200) and only_label(hill).is_reversed

  hollow = laid_out(path_of(square), Options { uphill: :left, padding: 3.0 })
  expect is_level_at(only_label(hollow), 0) and not only_label(hollow).is_reversed
  for pieces in [hill.pieces, hollow.pieces] {
    expect pieces.size == 1 and (pieces[0].end - pieces[0].start).is_near(714.0, 1e-9)
  }
}

test "when y grows upward, the same points go around the other way" {
  hill = laid_out(path_of(square), Options { uphill: :left, y_axis: :up })
  hollow = laid_out(path_of(square), Options { uphill: :right, y_axis: :up })
  expect is_level_at(only_label(hill), 0) and is_level_at(only_label(hollow), 200)
}

test "a positive offset moves the label uphill" {
  (offset, y) = each((10.0, 190.0), (-10.0, 210.0))
  expect is_level_at(only_label(laid_out(path_of(square), Options { uphill: :right, offset })), y)
}

test "repeats face uphill" {
  options = Options { uphill: :left, repeat_gap: 100.0 }
  labels = laid_out(path_of([(0, 0), (1000, 0)]), options).labels
  expect labels.size == 5
  for i, x in [100.0, 280.0, 460.0, 640.0, 820.0] {
    expect (labels[i].glyphs[0].position.x - 4.0 - x).abs() <= 0.01 and not labels[i].is_reversed
  }
}

test "the side of a hill where a repeat would face downhill gets none" {
  labels = laid_out(arc(300.0, 0, 360), Options { uphill: :right, repeat_gap: 50.0 }).labels
  expect labels.size >= 4 and labels.all(label => label.is_reversed)
}

test "a circle is labeled where the text faces uphill, with or without smoothing" {
  smoothing = each(0.0, 30.0)
  hill = only_label(laid_out(arc(100.0, 0, 360), Options { uphill: :right, smoothing }))
  expect hill.glyphs.all(glyph => glyph.position.y > 85.0)

  hollow = only_label(laid_out(arc(100.0, 0, 360), Options { uphill: :left, smoothing }))
  expect hollow.glyphs.all(glyph => glyph.position.y < -85.0)
}

test "a curve that faces uphill wins over a straight stretch that doesn't" {
  bowl = arc(100.0, 0, 180) + [point(100, 0)]
  expect is_level_at(only_label(laid_out(bowl, Options {})), 0)

  label = only_label(laid_out(bowl, Options { uphill: :right }))
  expect label.glyphs.all(glyph => glyph.position.y > 85.0)
}

test "a blocked label moves to where it still faces uphill" {
  hill = named(square, Options { uphill: :right })
  label = only_label(placed([hill], Surroundings { keep_out: [area(110, 190, 210, 210)] })[0])
  expect is_level_at(label, 200) and label.glyphs.all(glyph => 4.0 <= glyph.position.x <= 106.0)
}

test "each line has its own setting" {
  sides: List<Side?> = [:right, :left, none]
  lines = List.filled_by(3, i => {
    named(square.map(((x, y)) => (x + 300.0 * F64(i), y)), Options { uphill: sides[i] })
  })

  layouts = placed(lines)
  expect is_level_at(only_label(layouts[0]), 200) and is_level_at(only_label(layouts[1]), 0)
  expect layouts[2] == place(lines[2].path, lines[2].widths)
}

test "a straight line that can't face uphill gets one upright label, and no repeats" {
  (path, uphill) =
    each((path_of([(1000, 0), (0, 0)]), Side.left), (path_of([(0, 0), (1000, 0)]), Side.right))
  plain = Options { y_axis: each(YAxis.all), offset: each(0.0, 10.0) }
  layout = laid_out(path, Options { ..plain, uphill, repeat_gap: each(none, 100.0) })
  expect layout.labels.size == 1 and layout == laid_out(path, plain)
}

test "a vertical label reads upward, whichever side is uphill" {
  path = path_of([(0, 0), (0, 400)])
  label = only_label(laid_out(path, Options { uphill: each(Side.all) }))
  expect label.glyphs[0].position.y > label.glyphs[9].position.y
}

test "a curve that can't face uphill gets the label that it would with no side" {
  curve = arc(each(100.0, 1000.0), 225, 315)
  expect laid_out(curve, Options { uphill: :left }).labels.size == 1

  layout = laid_out(curve, Options { uphill: :right })
  expect layout.labels.size == 1 and layout == laid_out(curve, Options {})
}

test "a label faces downhill if all that faces uphill is blocked, and isn't repeated" {
  hill = named(square, Options { uphill: :right, repeat_gap: each(none, 0.0) })
  label = only_label(placed([hill], Surroundings { keep_out: [area(-10, 20, 210, 210)] })[0])
  expect is_level_at(label, 0) and not label.is_reversed
}

// Rounding is at its worst here.
test "a straight line that can't face uphill gets its label as far from the origin as is allowed" {
  (far, ahead) = (point(7.9e12, -7.9e12), direction(F64(each(-89..90)).to_radians()))
  widths = List.filled(each(1, 10), 8.0)
  path = List.filled_by(21, i => far + ahead * ((widths.sum() + 0.1) * F64(i) / 20.0))
  expect place(path, widths, Options { uphill: :right }).labels.size == 1
}

// It rises toward the bottom of the page if uphill is `:right`.
fn slope(options: Options) -> List<NamedLine> {
  List.filled_by(19, k => {
    c = 30.0 * F64(k + 1)
    path = List.filled_by(181, i => {
      x = 5.0 * F64(i)
      point(x, c + 8.0 * (x / 70.0 + c / 90.0).sin() + 3.0 * (x / 23.0 + c / 50.0).sin())
    })

    NamedLine { path, widths: List.filled(5, 7.0), height: 9.0, options }
  })
}

test "each contour of a slope that rises toward the bottom of the page gets one label" {
  layouts = placed(slope(Options { uphill: :right, repeat_gap: 250.0 }))
  expect layouts.all(layout => layout.labels.size == 1) and layouts == placed(slope(Options {}))
  expect placed(slope(Options { uphill: :left, repeat_gap: 250.0 }))
    .all(layout => layout.labels.size == 3)
}

test "rounding a straight line to whole pixels doesn't cost it its label" {
  path = List.filled_by(41, i => point(F64(10 * i), F64((37 * i + 5) / 10)))
  layout = laid_out(path, Options { uphill: :right })
  expect layout.labels.size == 1 and layout == laid_out(path, Options {})
}

test "an arch that can't face uphill gets one label, and no repeats" {
  arch = arc(200.0, 210, 330)
  label = only_label(laid_out(arch, Options { uphill: :right, repeat_gap: 20.0 }))
  expect not label.is_reversed and label.start.is_near(169.4, 0.1)
  expect laid_out(arch, Options { uphill: :left, repeat_gap: 20.0 }).labels.size == 3
}

test "a round hill gets one label at the top of the page, if the rest of it is blocked" {
  hill = NamedLine {
    ..named([], Options { uphill: :right, repeat_gap: 20.0 }),
    path: arc(100.0, 0, 360),
  }

  label = only_label(placed([hill], Surroundings { keep_out: [area(-120, -50, 120, 120)] })[0])
  expect not label.is_reversed and label.glyphs.all(glyph => glyph.position.y < -85.0)

  labels = placed([hill])[0].labels
  expect not labels.is_empty() and labels.all(each => each.is_reversed)
}
