// The line that the text follows, and how places on it match those on the caller's path.

import ./hairpin { CutNearTip, Hairpins }
import ./label { Label, TextEnd }
import ./line { Line }
import ./scale { Scale }
import ./smoothing { Smoothed }

// With no smoothing, the text follows the path itself.
pub type Course { pub readonly path: Line, stand_in: StandIn? }

// A smoothed line, and how far along it the path has got at each distance. Jitter takes the path
// back and forth, so it can draw level with one place on the line several times.
data StandIn {
  line: Line,
  reached: Scale,  // The furthest that the path has been so far.
  left: Scale,     // The furthest back that it will be from here on.
  hairpins: Hairpins,
}

pub fn Course.unsmoothed(take path: Line) -> Course { Course { path, stand_in: none } }

// A path that smoothing would leave nothing of is followed as it is.
pub fn Course.new(take path: Line, smoothing_length: F64, character_width: F64) -> Course {
  if smoothing_length == 0.0 { return Course.unsmoothed(path) }
  smoothed =
    smoothing.smooth(path, smoothing_length, character_width) else return Course.unsmoothed(path)
  stand_in = StandIn.new(path, smoothed, character_width)
  Course { path, stand_in }
}

fn StandIn.new(path: Line, take smoothed: Smoothed, character_width: F64) -> StandIn {
  distances = (path.distances + smoothed.scale.distances).sorted()
  levels = distances.map(distance => smoothed.level_with(path.point_at(distance), distance))
  reached = Scale.furthest_yet(distances, levels, path.is_ring)
  left = Scale.least_to_come(distances, levels, path.is_ring)
  hairpins = Hairpins.new(path, smoothed, character_width)
  StandIn { line: take smoothed.line, reached, left, hairpins }
}

pub spec fn Course.is_unsmoothed(self) -> Bool { @stand_in is none }

pub fn Course.line(self) -> read Line {
  if @stand_in is some(stand_in) { stand_in.line } else { @path }
}

// How far it is until the path comes around again.
pub fn Course.lap(self) -> F64 {
  if @path.is_ring { @path.length() } else { F64.infinity() }
}

// Returns the part of the path that a stretch of the line stands for: from where the path first
// draws level with its start, to where it last leaves its end. On a ring, it starts in the first
// lap, and there's none if it would take more than a lap.
pub fn Course.on_path(self, start: F64, end: F64) -> (F64, F64)? {
  stand_in = @stand_in else return (start, end)
  first = stand_in.reached.distance_at(start)
  last = max(stand_in.left.distance_at(end), first)  // Only rounding could put it before.
  if last - first > @path.length() { return none }
  lap = @path.lap_start(first)
  (first - lap, last - lap)
}

// Each of `from` and `to` is where it was, or else is inside the span.
pub spec fn is_within(from: F64, to: F64, start: F64, end: F64) -> Bool {
  from <= to and (from == start or start < from < end) and (to == end or start < to < end)
}

// Near a tip that the text stops short of, what `on_path` gives for a label can run on past the
// text, even around the tip, or leave too little room before it for the padding. This brings that
// `start` or `end` back to where the text's own leg is level with it.
pub fn Course.short_of_tips(
  self,
  start: F64,
  end: F64,
  text: Label,
  widths: [F64],
  padding: F64,
) -> (F64, F64) {
  claim if start <= end { is_within(result.0, result.1, start, end) }

  stand_in = @stand_in else return (start, end)
  if stand_in.hairpins.is_empty() { return (start, end) }
  (first, last) = label.text_ends(text, widths)
  var from = start, to = end
  for room in [0.0, padding] {
    (_, before) = stand_in.pad_start(start, room, to)
    if @level_with(first, room, before, to) is some(level) and from < level < to { from = level }
    (_, after) = stand_in.pad_end(end, room, from)
    if @level_with(last, room, after, from) is some(level) and from < level < to { to = level }
  }

  (from, to)
}

// Returns none unless the text runs toward the tip, within 60 degrees, and its padding stops short.
fn Course.level_with(self, text: TextEnd, padding: F64, near: CutNearTip?, until: F64) -> F64? {
  cut = try near
  depth = cut.tip.depth_of(text.position)
  if not (cut.tip.heading.dot(text.heading) > 0.5 and depth > padding) { return none }
  if cut.loses_tip { return cut.brought_back(depth, @path, until) }

  // With the tip safe, all that matters is whether the label's own end runs past its text. A leg
  // that's short or bent may not run the way of the tip's heading, so the answer can be worse.
  if padding > 0.0 { return none }
  level = try cut.brought_back(depth, @path, until)
  if text.is_better_met(@path.point_at(level), @path.point_at(cut.along)) { level } else { none }
}

// Returns where on the path the padding before a label's `start` begins. It goes by the line, but
// is never less along the path. Near a tip that it stops short of, it goes by the leg.
pub fn Course.padded_start(self, start: F64, padding: F64) -> F64 {
  stand_in = @stand_in else return start - padding
  if padding == 0.0 { return start }
  (cut, near) = stand_in.pad_start(start, padding, start)
  min(start - padding, @along_leg(start, padding, near) else cut)
}

// Returns where on the path the padding after a label's `end` stops, in the same way.
pub fn Course.padded_end(self, end: F64, padding: F64) -> F64 {
  stand_in = @stand_in else return end + padding
  if padding == 0.0 { return end }
  (cut, near) = stand_in.pad_end(end, padding, end)
  max(end + padding, @along_leg(end, padding, near) else cut)
}

// Measures padding from a place on a hairpin's leg toward its tip. Returns none if it gets there,
// or the cut is right as it is.
fn Course.along_leg(self, from: F64, padding: F64, near: CutNearTip?) -> F64? {
  cut = try near
  depth = cut.tip.depth_of(@path.point_at(from)) - padding
  if depth > 0.0 { cut.brought_back(depth, @path, from) } else { none }
}

// Returns where padding begins if it just goes by the line, and whether cutting from there to
// `until` comes near a tip.
fn StandIn.pad_start(self, start: F64, padding: F64, until: F64) -> (F64, CutNearTip?) {
  reading = @reached.reading_at(start)
  cut = min(start - padding, @reached.distance_at(reading - padding))
  (cut, @hairpins.near_start(reading, cut, until))
}

fn StandIn.pad_end(self, end: F64, padding: F64, until: F64) -> (F64, CutNearTip?) {
  reading = @left.reading_at(end)
  cut = max(end + padding, @left.distance_at(reading + padding))
  (cut, @hairpins.near_end(reading, until, cut))
}

// Returns the least `start` on the path that leaves a gap along the line after a label's `end`.
pub fn Course.next_start(self, end: F64, gap: F64) -> F64 {
  stand_in = @stand_in else return end + gap
  stand_in.reached.distance_at(stand_in.left.reading_at(end) + gap)
}
