import math { pi }
import ./shapes { point }

// Each glyph is given as its x, y and angle.
fn passes(places: [(F64, F64, F64)], widths: [F64], y_axis: YAxis = :down) -> Bool {
  glyphs = places.map(((x, y, angle)) => Glyph { position: point(x, y), angle })
  is_legible(glyphs, widths, math.sum(widths) / F64(widths.size), y_axis)
}

test "characters that meet end to end pass, even around a corner" {
  expect passes([(5, 0, 0), (12, 0, 0), (17, 0, 0)], [10.0, 4.0, 6.0])
  expect passes([(5, 0, 0), (10, 5, pi / 2.0)], [10.0, 10.0])
  expect passes([(5, 0, 0), (10, 0, 0), (10, 0, 0), (15, 0, 0)], [10.0, 0.0, 0.0, 10.0])
}

test "characters that are swapped, or all in one spot, don't pass" {
  expect not passes([(5, 0, 0), (25, 0, 0), (15, 0, 0)], [10.0, 10.0, 10.0])
  expect not passes([(15, 0, 0), (5, 0, 0)], [10.0, 10.0])
  expect not passes([(5, 0, 0), (5, 0, each(0.0, pi))], [10.0, 10.0])
}

test "characters that crowd, spread or step sideways by a fiftieth don't pass" {
  expect not passes([(5, 0, 0), (each(14.8, 15.2), 0, 0)], [10.0, 10.0])
  expect not passes([(5, 0, 0), (15, each(-0.2, 0.2), 0)], [10.0, 10.0])
}

test "an accent comes after its letter, and not inside it" {
  expect passes([(5, 0, 0), (10.2, 0.1, 0)], [10.0, 0.4])
  expect not passes([(5, 0, 0), (9.8, 0, 0)], [10.0, 0.4])
}

test "text that runs leftward or straight down doesn't pass" {
  expect not passes([(15, 0, pi), (5, 0, pi)], [10.0, 10.0], each(YAxis.all))
  expect not passes([(0, 0, each(1.6, -1.6))], [10.0], each(YAxis.all))
  expect passes([(0, 0, -pi / 2.0)], [10.0], :down)
    and not passes([(0, 0, pi / 2.0)], [10.0], :down)
  expect passes([(0, 0, pi / 2.0)], [10.0], :up) and not passes([(0, 0, -pi / 2.0)], [10.0], :up)
}
