// Sets one copy of the text on a rail.

import ./line { End, Point }
import ./options { Options }
import ./rail { Rail, Station }
import ./reading { Glyph, thin }

// A smaller turn than this is rounding. Ignoring it lets a bend limit of 0 accept a straight line.
const least_turn = 1e-6

pub data Label {
  glyphs: List<Glyph>,  // One for each width, in the same order.
  start: F64,           // The label covers the path from this distance along it to `end`.
  end: F64,             // Across the seam of a ring, this is more than the path's length.
  is_reversed: Bool,    // Whether it reads from `end` back to `start`, to be upright.
  straightness: F64,    // The direct distance between its ends, over the distance along the curve.
}

pub spec fn Label.bends_within(self, max_bend: F64) -> Bool {
  every i in 1..@glyphs.size { (@glyphs[i].angle - @glyphs[i - 1].angle).abs() <= max_bend }
}

pub spec fn Label.tilts_within(self, max_tilt: F64) -> Bool {
  every glyph in @glyphs { glyph.angle.abs() <= max_tilt }
}

// All that `place` claims of a single label.
pub spec fn Label.keeps_rules(self, widths: [F64], average: F64, options: Options) -> Bool {
  opaque

  @glyphs.size == widths.size
    and @bends_within(options.max_bend)
    and @tilts_within(options.max_tilt)
    and reading.are_in_order(@glyphs, widths, average)
    and reading.are_end_to_end(@glyphs, widths, average)
    and reading.reads_rightward(@glyphs, widths, options.y_axis)
}

pub fn average_width(widths: [F64]) -> F64 { widths.sum() / F64(widths.size) }

// Sets the characters end to end from a distance along the rail's line. Returns none unless all of
// them fit within the limits, and the label is legible. Its `start` and `end` are along that line,
// in the path's direction, so with smoothing they're not yet the path's own.
pub fn set(rail: Rail, along: F64, widths: [F64], options: Options) -> Label? {
  claim if result is some(label) { label.keeps_rules(widths, rail.character_width, options) }
  claim if result is some(label) { label.is_reversed == rail.line.is_reversed }

  first = try rail.spot_at(along)
  var glyphs = List<Glyph>(), spot = first
  var angle = angle_of(first.station.heading, options.max_tilt)
  glyphs.reserve(widths.size)
  for width in widths {
    next = try rail.advance(spot, width)
    if width >= thin * rail.character_width {
      chord = next.station.position - spot.station.position
      if not (follows_line(chord, spot.station) and follows_line(chord, next.station)) {
        return none
      }

      own_angle = angle_of(chord, options.max_tilt)
      if (own_angle - angle).abs() >= least_turn { angle = own_angle }
    }

    if not (angle.abs() <= options.max_tilt) { return none }
    if glyphs.last() is some(previous) and not is_gentle(previous.angle, angle, options.max_bend) {
      return none
    }

    glyphs.push(Glyph { position: spot.station.position.mix(next.station.position, 0.5), angle })
    spot = next
  }

  if not reading.is_legible(glyphs, widths, rail.character_width, options.y_axis) { return none }

  // On a ring, the text could otherwise run over its own beginning.
  if spot.station.along - first.station.along > rail.line.length() { return none }

  (start, end) = rail.line.unreversed(first.station.along, spot.station.along)
  span = spot.station.position - first.station.position
  straightness = span.length() / (spot.station.traveled - first.station.traveled)
  Label { glyphs, start, end, is_reversed: rail.line.is_reversed, straightness }
}

// Whether a character is within 60 degrees of the line's own direction. A rail runs across or
// against the line at a hairpin, and inside a curve that's tighter than the offset.
fn follows_line(chord: Point, station: Station) -> Bool {
  chord.dot(station.heading) > 0.5 * chord.length()
}

// Rounding can tip the direction of a straight stretch. That mustn't slant level text, or take text
// that's just at the tilt limit over it.
fn angle_of(direction: Point, max_tilt: F64) -> F64 {
  angle = direction.y.atan2(direction.x)
  if angle.abs() < least_turn / 2.0 { return 0.0 }
  if angle.abs() < max_tilt + least_turn / 2.0 { angle.clamp(-max_tilt, max_tilt) } else { angle }
}

// Angles aren't wrapped around, since a label that passed from pi to -pi would be upside down.
fn is_gentle(angle: F64, next_angle: F64, max_bend: F64) -> Bool {
  (next_angle - angle).abs() <= max_bend
}

// One end of a label's text, and the way out of the text there.
pub data TextEnd { position: Point, heading: Point }

// Whether one point is nearer to this end than another is, or more nearly level with it.
pub fn TextEnd.is_better_met(self, at: Point, than_at: Point) -> Bool {
  (miss, other) = (at - @position, than_at - @position)
  miss.length() < other.length() or miss.dot(@heading).abs() < other.dot(@heading).abs()
}

// Returns the end of the text that's at the label's `start` or `end`.
pub fn end_of_text(label: Label, widths: [F64], which: End) -> TextEnd {
  is_read_first = (which == :start) != label.is_reversed
  (i, sign) = if is_read_first { (0, -1.0) } else { (widths.size - 1, 1.0) }
  glyph = label.glyphs[i]
  heading = Point { x: glyph.angle.cos(), y: glyph.angle.sin() } * sign
  TextEnd { position: glyph.position + heading * (widths[i] / 2.0), heading }
}
