// Decides where on the path a label ends, and where its padding does. With smoothing, both go by
// the smoothed line. But near a hairpin's tip, one place on that line can stand for much of the
// path, so there they're measured along the text's own leg.

import ./course { Course, StandIn }
import ./hairpin { Tip }
import ./label { Label, TextEnd }
import ./line { End, Line, Span }

// Text runs toward a tip if it's within 60 degrees of the way there. This is that angle's cosine.
const toward_tip = 0.5

// A cut that's out by less than this much of a character is left where it is.
const slack_share = 0.01

// Each of `from` and `to` is where it was, or else is inside the span.
pub spec fn is_within(from: F64, to: F64, start: F64, end: F64) -> Bool {
  from <= to and (from == start or start < from < end) and (to == end or start < to < end)
}

// Returns the part of the path that a label covers. That's all of the `stretch` that its text
// stands for, unless the text stops short of a tip. An end can then be brought back to where the
// leg is level with the text.
pub fn covered(course: Course, stretch: Span, text: Label, widths: [F64], padding: F64) -> Span {
  claim if stretch.start <= stretch.end {
    is_within(result.start, result.end, stretch.start, stretch.end)
  }

  stand_in = course.stand_in else return stretch
  if stand_in.hairpins.is_empty() { return stretch }

  // An end may run on past the text, or even around the tip.
  var span = stretch
  for which in End.all {
    cut = Cut.by_line(stand_in, which, stretch.at(which), 0.0, until: span.at(which.opposite()))
    near = cut.near else continue
    text_end = label.end_of_text(text, widths, which)
    span = narrowed(span, which, near.end_for_text(text_end, course.path))
  }

  // One that was left as it is may still be so near the tip that its padding would go around.
  for which in End.all {
    cut = Cut.by_line(stand_in, which, stretch.at(which), padding, until: span.at(which.opposite()))
    near = cut.near else continue
    text_end = label.end_of_text(text, widths, which)
    span = narrowed(span, which, near.end_for_padding(text_end, padding, course.path))
  }

  span
}

// Returns where the padding stops, beyond an end of a label that's `at` a distance along the path.
// It's never less along the path than was asked.
pub fn padded(course: Course, which: End, at: F64, padding: F64) -> F64 {
  least = which.outward(at, padding)
  stand_in = course.stand_in else return least
  if padding == 0.0 { return at }

  cut = Cut.by_line(stand_in, which, at, padding, until: at)
  along_leg = if cut.near is some(near) { near.padded_from(at, padding, course.path) } else { none }
  which.outermost(least, along_leg else cut.along)
}

// Moves one end of a span, if there's a place for it that's inside.
fn narrowed(span: Span, which: End, place: F64?) -> Span {
  along = place else return span
  if not (span.start < along < span.end) { return span }
  match which {
    :start => Span { ..span, start: along }
    :end => Span { ..span, end: along }
  }
}

// Where the path is cut if that just goes by the smoothed line.
data Cut { along: F64, near: CutNearTip? }

// A cut that's near a tip or beyond it, and so may be much too far from its label.
data CutNearTip {
  along: F64,
  until: F64,  // It can be brought back as far as this.
  tip: Tip,
  loses_tip: Bool,
  slack: F64,
}

// Goes outward by `padding` from an end of a label. It's near a tip if cutting all of the path from
// `until` to there would come near one.
fn Cut.by_line(stand_in: StandIn, which: End, at: F64, padding: F64, until: F64) -> Cut {
  scale = stand_in.scale_for(which)
  reading = scale.reading_at(at)
  along =
    which.outermost(which.outward(at, padding), scale.distance_at(which.outward(reading, padding)))
  tip = stand_in.hairpins.tip_beyond(which, reading) else return Cut { along, near: none }
  if which.reaches(until, tip.along) or not which.reaches(along, tip.foot) {
    return Cut { along, near: none }
  }

  loses_tip = which.reaches(along, tip.edge)
  slack = slack_share * stand_in.character_width
  Cut { along, near: CutNearTip { along, until, tip, loses_tip, slack } }
}

// This cut is the label's own end. Returns where the leg is level with the text, if that's better.
fn CutNearTip.end_for_text(self, text: TextEnd, path: Line) -> F64? {
  level = try @brought_back(try @depth_of(text), path)

  // A leg that's short or bent may not run the way of the tip's heading, so the level can be worse.
  is_better = @loses_tip or text.is_better_met(path.point_at(level), path.point_at(@along))
  if is_better { level } else { none }
}

// This cut is the padding's. Returns where the leg is level with the text, if the cut loses a tip
// that the padding stops short of. With no padding, it's the label's own end.
fn CutNearTip.end_for_padding(self, text: TextEnd, padding: F64, path: Line) -> F64? {
  if padding == 0.0 { return @end_for_text(text, path) }
  depth = try @depth_of(text)
  if @loses_tip and depth > padding { @brought_back(depth, path) } else { none }
}

// Measures padding along the leg. Returns none if it reaches the tip, or the cut is right as it is.
fn CutNearTip.padded_from(self, at: F64, padding: F64, path: Line) -> F64? {
  depth = @tip.depth_of(path.point_at(at)) - padding
  if depth > 0.0 { @brought_back(depth, path) } else { none }
}

// Returns how far the text stops short of the tip, or none if it doesn't, or isn't running there.
fn CutNearTip.depth_of(self, text: TextEnd) -> F64? {
  depth = @tip.depth_of(text.position)
  if @tip.heading.dot(text.heading) > toward_tip and depth > 0.0 { depth } else { none }
}

// Returns where the leg is `depth` short of the tip, or none if the cut keeps the tip and doesn't
// go past there.
fn CutNearTip.brought_back(self, depth: F64, path: Line) -> F64? {
  if @loses_tip { return @tip.descend(depth, path, @until) }
  if depth - @tip.depth_of(path.point_at(@along)) <= @slack { return none }
  level = @tip.descend(depth, path, @until)
  if (level - @until).abs() < (@along - @until).abs() { level } else { none }
}
