// Checks where an offset puts the text, on generated circles and corners.

import math
import random
import ../lettering { Options, YAxis, place }
import ../src/shapes { arc, direction, point }
import ./checker { expect_rules }
import ./geometry { above, distance_to }

test "on a circle, every character is at the offset" {
  var rng = random.new(each(0..100))
  radius = F64(80 + rng.below(200))
  from = rng.below(360)
  curve = arc(radius, from, from + if rng.below(2) == 0 { 360 } else { 120 + rng.below(200) })
  path = if rng.below(2) == 0 { curve } else { curve.reversed() }
  widths = List.filled_by(1 + rng.below(6), _ => F64(2 + rng.below(13)))
  options = Options { offset: F64(rng.below(61) - 30), repeat_gap: 20.0, y_axis: each(YAxis.all) }
  labels = expect_rules(path, widths, options).labels
  expect not labels.is_empty()
  for label in labels {
    for i, glyph in label.glyphs {
      // A character is a chord, so its center is a little inside the curve.
      foot = glyph.position - above(direction(glyph.angle), options.y_axis) * options.offset
      expect foot.length().hypot(widths[i] / 2.0).is_near(radius, 0.5)
    }
  }
}

// There's no room inside such a circle, so all of the text goes around its outside.
test "on a circle that's smaller than the offset, the text is on a circle too, and scored as one" {
  var rng = random.new(each(0..200))
  radius = 3.0 + 20.0 * rng.float() * rng.float()
  from = rng.below(360)
  widths = List.filled_by(1 + rng.below(3), _ => F64(4 + rng.below(7)))
  options = Options { offset: F64(30 + rng.below(171)), repeat_gap: 0.0, y_axis: each(YAxis.all) }
  labels = expect_rules(arc(radius, from, from + 360), widths, options).labels
  expect not labels.is_empty()

  // Averaging a circle over one character makes it smaller.
  half_window = math.sum(widths) / F64(widths.size) / 2.0 / radius
  outer = radius * half_window.sin() / half_window + options.offset
  half_turn = widths.sum(width => (width / 2.0 / outer).asin())
  straightness = half_turn.sin() / half_turn
  for label in labels {
    // The line is only sampled four times in a character, which shows on circles this small.
    expect label.straightness.is_near(straightness, 0.001 + (1.0 - straightness) / 4.0)
    for i, glyph in label.glyphs {
      expect glyph.position.length().hypot(widths[i] / 2.0).is_near(outer, 0.5)
    }
  }
}

// The legs are long, so they're the nearest part of the line to any text that's outside them.
test "outside a corner of any angle, the text keeps its distance, and a label prefers a leg" {
  var rng = random.new(each(0..300))
  half_turn =
    (if rng.below(2) == 0 { 90.0 * rng.float() } else { 90.0 - 10.0 * rng.float() }).to_radians()
  (left, right) = (500.0 + 10.0 * rng.float(), 500.0 + 10.0 * rng.float())
  path = [direction(-half_turn) * -left, point(0, 0), direction(half_turn) * right]
  widths = List.filled(1 + rng.below(4), 8.0)
  offset = F64(5 + rng.below(76))

  // A repeat can go wherever there's room, and a label that's flipped would be on the inside.
  repeats = expect_rules(path, widths, Options { offset, repeat_gap: 0.0 }).labels
  for label in repeats.filter(label => not label.is_reversed) {
    for glyph in label.glyphs {
      // A character's edges are on the curve, which smoothing moves by a quarter of a character.
      for edge in [-4.0, 4.0].map(x => glyph.position + direction(glyph.angle) * x) {
        expect distance_to(path, edge) >= 0.8 * offset - 2.0
      }
    }
  }

  // A shorter label than this is nearly straight even at the corner. Beside one, the text starts
  // to turn early, so it can slant a little.
  if math.sum(widths) >= offset / 2.0 {
    labels = place(path, widths, Options { offset }).labels
    expect labels.size == 1
    for glyph in labels[0].glyphs {
      expect glyph.angle.abs().is_near(half_turn, 15.0.to_radians())
    }
  }
}
