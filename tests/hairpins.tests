// Checks that smoothing doesn't cost a hairpin its tip.

import ../lettering { Label, Layout, NamedLine, Options, Piece, Point, place }
import ../src/shapes { path_of, point }
import ./collisions { placed }

const ten: List<F64> = List.filled(10, 8.0)
const tip = point(300, 0)

fn three_points() -> List<Point> { path_of([(0, 0), (300, 0), (0, 3)]) }

// The same, with a point at every pixel.
fn many_points() -> List<Point> {
  List.filled_by(601, i => point(F64(300 - (i - 300).abs()), F64(max(i - 300, 0)) / 100.0))
}

// Expects one label, which is nearly level and ends at this x.
fn expect_text_up_to(layout: Layout, x: F64) {
  expect layout.labels.size == 1
  glyphs = layout.labels[0].glyphs
  expect (glyphs[0].position.x - 4.0).is_near(x - 80.0, 0.1)
  expect (glyphs[9].position.x + 4.0).is_near(x, 0.1)
}

test "a hairpin with many points keeps its tip, whichever way they run" {
  (smoothing, x, latest_start) = each((60.0, 281.9, 318.2), (100.0, 271.5, 328.6))
  layout = place(many_points(), ten, Options { smoothing })
  expect_text_up_to(layout, x)
  expect 300.0 < layout.labels[0].start < latest_start and layout.pieces[0].points.has(tip)

  backward = place(many_points().reversed(), ten, Options { smoothing })
  expect_text_up_to(backward, x)
  expect backward.pieces[backward.pieces.size - 1].points.has(tip)
}

test "padding that stops short of the tip doesn't go around it" {
  layout =
    place(each(three_points(), many_points()), ten, Options { smoothing: 30.0, padding: 3.0 })
  expect_text_up_to(layout, 289.7)
  piece = layout.pieces[0]
  expect piece.points.has(tip) and piece.end > 300.0
  expect piece.points[piece.points.size - 1].x >= 292.0
}

test "text that's beside a hairpin on a map leaves it its tip" {
  options = Options { smoothing: 60.0, padding: 3.0, offset: -10.0 }
  layout = placed([NamedLine { path: three_points(), widths: ten, height: 10.0, options }])[0]
  expect_text_up_to(layout, 282.0)
  expect layout.pieces[0].points.has(tip)
}
