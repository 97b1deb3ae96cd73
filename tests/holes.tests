// Checks that smoothing leaves no hole in the line beside a label.

import ../lettering { Layout, NamedLine, Options, Point, place }
import ../src/label as setting { text_ends }
import ../src/shapes { is_near, measured, path_of, point }
import ./collisions { placed }
import ./labels { only_label, runs_from, ten }

const five: List<F64> = List.filled(5, 8.0)

fn switchback() -> List<Point> { path_of([(0, 0), (280, 40), (140, 60), (430, 90)]) }

// It goes out to x = 300 and back. Its jitter's phases step by these many radians at each point.
fn track(x_rate: F64, y_rate: F64) -> List<Point> {
  List.filled_by(301, index => {
    i = F64(index)
    jitter = point((x_rate * i).sin(), (y_rate * i).cos()) * 2.0
    point(300.0 - (2.0 * i - 300.0).abs(), i / 100.0) + jitter
  })
}

fn expect_spans(layout: Layout, label: (F64, F64), pieces: [(F64, F64)]) {
  expect layout.labels.size == 1 and layout.pieces.size == pieces.size
  expect layout.labels[0].start.is_near(label.0, 0.1) and layout.labels[0].end.is_near(label.1, 0.1)
  for i, piece in layout.pieces {
    expect piece.start.is_near(pieces[i].0, 0.1) and piece.end.is_near(pieces[i].1, 0.1)
  }
}

test "with no padding, a piece begins at its label's end, in both calls" {
  options = Options { smoothing: 80.0 }
  layout = place(switchback(), five, options)
  expect_spans(layout, (337.3, 377.8), [(0, 337.3), (377.8, 715.8)])
  expect is_near(layout.pieces[1].points[0], point(186.0, 53.4), 0.1)
  expect placed([NamedLine { path: switchback(), widths: five, height: 10.0, options }]) == [layout]
}

test "it does so when the points run the other way" {
  layout = place(switchback().reversed(), five, Options { smoothing: 80.0 })
  expect_spans(layout, (338.0, 378.5), [(0, 338.0), (378.5, 715.8)])
}

test "a small padding cuts only that much more" {
  padding = each(1.0, 3.0)
  layout = place(switchback(), five, Options { smoothing: 80.0, padding })
  expect_spans(layout, (337.3, 377.8), [(0, 337.3 - padding), (377.8 + padding, 715.8)])
}

test "a noisy track is drawn from its text to its turn" {
  (padding, least_x, most_x) = each((0.0, 263.7, 263.9), (0.5, 264.1, 264.8))
  layout = place(track(8, 11), ten, Options { smoothing: 60.0, padding })
  expect runs_from(only_label(layout), 183.8, 263.8)
  expect least_x <= layout.pieces[1].points[0].x <= most_x
  if padding == 0.0 { expect layout.pieces[1].start == layout.labels[0].end }
}

test "a ring's piece reaches both ends of its label" {
  ring = path_of([(0, 0), (160, 40), (20, 30), (300, 80), (0, 0)])
  expect_spans(place(ring, five, Options { smoothing: 80.0 }), (218.8, 259.0), [(259.0, 1119.0)])
}

test "a piece begins at the end of each repeat" {
  path = path_of([(0, 0), (130, 30), (20, 40), (270, 45), (170, 85)])
  layout = place(path, five, Options { smoothing: 60.0, repeat_gap: 50.0 })
  expect layout.labels.size == 5 and layout.labels[1].end.is_near(211.6, 0.1)
  expect layout.pieces[1..].map(piece => piece.start) == layout.labels.map(label => label.end)
}

test "a label ends where its text does, whatever the padding" {
  (padding, tolerance) = each((0.0, 0.5), (6.0, 0.1))
  layout = place(track(2, 5), ten, Options { smoothing: 60.0, padding })
  expect runs_from(only_label(layout), 182.4, 262.4)
  expect measured(track(2, 5)).point_at(layout.labels[0].end).x.is_near(262.4, tolerance)
  expect layout.pieces[1].points[0].x.is_near(262.4 + padding, tolerance)
}

// The way to this tip is far from the way that the leg runs beside the text.
test "on a leg that bends, the line isn't brought back alongside the text" {
  path = path_of([(230, 40), (70, 90), (50, 0), (230, 100)])
  layout = place(path, five, Options { smoothing: 100.0, repeat_gap: 20.0, offset: 10.0 })
  expect layout.labels.size >= 3
  for label in layout.labels {
    text = text_ends(label, five).1
    expect (measured(path).point_at(label.end) - text.position).dot(text.heading) > -8.0
  }
}
