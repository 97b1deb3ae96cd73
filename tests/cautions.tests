// Tries each thing that README.md says to watch for, and its way around.

import ../lettering { Layout, NamedLine, Options, Surroundings }
import ../src/shapes { point }
import ./collisions { placed }
import ./maps { named }

fn draws(layout: Layout, x: F64, y: F64) -> Bool {
  layout.pieces.any(piece => piece.points.has(point(x, y)))
}

test "smoothing cuts a spike that's under the text, but offset text keeps off it" {
  series: List<(F64, F64)> = [(0, 0), (98, 0), (100, -30), (102, 0), (200, 0)]
  line = NamedLine { ..named(series, Options { smoothing: 40.0 }), widths: List.filled(15, 8.0) }
  expect not draws(placed([line])[0], 100, -30)

  lifted = NamedLine { ..line, options: Options { smoothing: 40.0, offset: 10.0 } }
  expect draws(placed([lifted])[0], 100, -30)
}

test "two lines on one path block each other, unless they're offset" {
  (offset, count) = each((0.0, 0), (8.0, 1))
  route = named([(0, 0), (400, 0)], Options { offset })
  layouts = placed([route, route], Surroundings { clearance: 2.0 })
  expect layouts.all(layout => layout.labels.size == count)
}

test "a hairpin's other leg blocks its label, unless that's offset" {
  (offset, count) = each((0.0, 0), (10.0, 1), (-10.0, 1))
  hairpin = named([(0, 0), (300, 0), (0, 3)], Options { smoothing: 60.0, offset })
  layout = placed([NamedLine { ..hairpin, widths: [8.0] }])[0]
  expect layout.labels.size == count and layout.pieces.size == count + 1
}

test "repeats on a nearly vertical line read both ways, unless a side is uphill" {
  leaning: List<(F64, F64)> = [(0, 0), (0.01, 500), (0, 1000)]
  both = placed([named(leaning, Options { repeat_gap: 100.0 })])[0].labels
  expect both.map(label => label.is_reversed) == [false, false, true, true, true]

  sided = placed([named(leaning, Options { repeat_gap: 100.0, uphill: :left })])[0].labels
  expect sided.map(label => label.is_reversed) == [false, false, false]
}

test "a short hook reaches into the text, unless the padding cuts it away" {
  padding = each(0.0, 16.0)
  line = NamedLine { ..named([(0, 0), (84, 0), (76, 6)], Options { padding }), height: 16.0 }
  layout = placed([line])[0]
  expect layout.labels.size == 1 and draws(layout, 76, 6) == (padding == 0.0)
}
