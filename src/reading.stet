// What a reader sees of a label. These rules look only at the glyphs as a caller draws them, so
// they hold whatever the rail was like.

import ./line { Point }
import ./options { YAxis }

// A character narrower than this much of the average, such as a combining accent, has no direction
// of its own, and keeps that of the one before it.
pub const thin = 0.1

// A label counts as vertical if it leans from vertical by no more than this, which allows for
// rounding. It's less than `label.angle_of` forgives, so that with a tilt limit of 90
// degrees, every straight line is accepted in one direction or the other.
const vertical_lean = 1e-7

// Draw the character centered on `position`, and rotated by `angle` from the x axis toward the y
// axis.
pub data Glyph { position: Point, angle: F64 }

pub spec fn average_of(widths: [F64]) -> F64 { widths.sum() / F64(widths.size) }

// Each character's center is ahead of the last one's, in the direction that the two are read. A
// pair that's as thin as an accent is left to `are_end_to_end`.
pub spec fn are_in_order(glyphs: [Glyph], widths: [F64], average: F64) -> Bool {
  glyphs.size == widths.size and every i in 1..glyphs.size {
    step = glyphs[i].position - glyphs[i - 1].position
    widths[i - 1] + widths[i] < 0.1 * average
      or step.dot(forward(glyphs[i - 1]) + forward(glyphs[i])) > 0.0
  }
}

// Each character begins where the last one ends, give or take a hundredth of a character.
pub spec fn are_end_to_end(glyphs: [Glyph], widths: [F64], average: F64) -> Bool {
  glyphs.size == widths.size and every i in 1..glyphs.size {
    gap = left_edge(glyphs[i], widths[i]) - right_edge(glyphs[i - 1], widths[i - 1])
    gap.length() <= leeway(widths[i - 1], average) + leeway(widths[i], average)
  }
}

// The text ends to the right of where it begins, or straight above it.
pub spec fn reads_rightward(glyphs: [Glyph], widths: [F64], y_axis: YAxis) -> Bool {
  if glyphs.size == 0 or glyphs.size != widths.size { return false }
  last = glyphs.size - 1
  span = right_edge(glyphs[last], widths[last]) - left_edge(glyphs[0], widths[0])
  points_right_or_up(span, y_axis)
}

spec fn points_right_or_up(span: Point, y_axis: YAxis) -> Bool {
  rises = if y_axis == :up { span.y > 0.0 } else { span.y < 0.0 }
  span.x > 1e-7 * span.y.abs() or (rises and span.x.abs() <= 1e-7 * span.y.abs())
}

// An accent turns with its letter and not with the curve, so its edges can stray further.
spec fn leeway(width: F64, average: F64) -> F64 {
  0.005 * max(width, average) + if width < 0.1 * average { 0.5 * width } else { 0.0 }
}

spec fn forward(glyph: Glyph) -> Point { Point { x: glyph.angle.cos(), y: glyph.angle.sin() } }

spec fn left_edge(glyph: Glyph, width: F64) -> Point {
  glyph.position - forward(glyph) * (0.5 * width)
}

spec fn right_edge(glyph: Glyph, width: F64) -> Point {
  glyph.position + forward(glyph) * (0.5 * width)
}

// A character as it's drawn.
data Drawn { center: Point, direction: Point, half: Point, width: F64, leeway: F64 }

fn Drawn.new(glyph: Glyph, width: F64, average: F64) -> Drawn {
  direction = Point { x: glyph.angle.cos(), y: glyph.angle.sin() }
  leeway = 0.005 * max(width, average) + if width < thin * average { 0.5 * width } else { 0.0 }
  Drawn { center: glyph.position, direction, half: direction * (0.5 * width), width, leeway }
}

fn Drawn.follows(self, previous: Drawn, average: F64) -> Bool {
  gap = (@center - @half) - (previous.center + previous.half)
  is_ahead = (@center - previous.center).dot(previous.direction + @direction) > 0.0
  gap.length() <= previous.leeway + @leeway
    and (previous.width + @width < thin * average or is_ahead)
}

// Whether the glyphs are in order, end to end and upright. Walking a rail nearly always sees to the
// first two, but accents can follow it back around a hairpin.
pub fn is_legible(glyphs: [Glyph], widths: [F64], average: F64, y_axis: YAxis) -> Bool {
  require glyphs.size == widths.size

  claim if result {
    are_in_order(glyphs, widths, average)
      and are_end_to_end(glyphs, widths, average)
      and reads_rightward(glyphs, widths, y_axis)
  }

  if glyphs.is_empty() { return false }
  first = Drawn(glyphs[0], widths[0], average)
  var previous = first
  for i in 1..glyphs.size {
    invariant identical(previous, Drawn(glyphs[i - 1], widths[i - 1], average))
    invariant are_in_order(glyphs[..i], widths[..i], average)
    invariant are_end_to_end(glyphs[..i], widths[..i], average)

    drawn = Drawn(glyphs[i], widths[i], average)
    if not drawn.follows(previous, average) { return false }
    previous = drawn
  }

  is_upright((previous.center + previous.half) - (first.center - first.half), y_axis)
}

fn is_upright(span: Point, y_axis: YAxis) -> Bool {
  claim if result { points_right_or_up(span, y_axis) }

  if span.x.abs() <= vertical_lean * span.y.abs() {
    return match y_axis {
      :down => span.y < 0.0
      :up => span.y > 0.0
    }
  }

  span.x > vertical_lean * span.y.abs()
}
