// The line that the text follows, and how places on it match those on the caller's path.

import ./hairpin { Hairpins }
import ./line { End, Line, Span }
import ./scale { Scale }
import ./smoothing { Smoothed }

// With no smoothing, the text follows the path itself.
pub type Course { pub readonly path: Line, pub readonly stand_in: StandIn? }

// A smoothed line, and how far along it the path has got at each distance. Jitter takes the path
// back and forth, so it can draw level with one place on the line several times.
pub data StandIn {
  line: Line,
  reached: Scale,  // The furthest that the path has been so far.
  left: Scale,     // The furthest back that it will be from here on.
  hairpins: Hairpins,
  character_width: F64,  // The average that it was smoothed for.
}

pub fn Course.unsmoothed(take path: Line) -> Course { Course { path, stand_in: none } }

// A path that smoothing would leave nothing of is followed as it is.
pub fn Course.new(take path: Line, smoothing_length: F64, character_width: F64) -> Course {
  if smoothing_length == 0.0 { return Course.unsmoothed(path) }
  smoothed =
    smoothing.smooth(path, smoothing_length, character_width) else return Course.unsmoothed(path)
  stand_in = StandIn.new(path, smoothed, character_width)
  Course { path, stand_in }
}

fn StandIn.new(path: Line, take smoothed: Smoothed, character_width: F64) -> StandIn {
  distances = (path.distances + smoothed.scale.distances).sorted()
  levels = distances.map(distance => smoothed.level_with(path.point_at(distance), distance))
  reached = Scale.furthest_yet(distances, levels, path.is_ring)
  left = Scale.least_to_come(distances, levels, path.is_ring)
  hairpins = Hairpins.new(path, smoothed)
  StandIn { line: take smoothed.line, reached, left, hairpins, character_width }
}

// A label starts where the path first draws level with it, and ends where the path last leaves it.
pub fn StandIn.scale_for(self, which: End) -> read Scale {
  if which == :start { @reached } else { @left }
}

pub spec fn Course.is_unsmoothed(self) -> Bool { @stand_in is none }

pub fn Course.line(self) -> read Line {
  if @stand_in is some(stand_in) { stand_in.line } else { @path }
}

// How far it is until the path comes around again.
pub fn Course.lap(self) -> F64 {
  if @path.is_ring { @path.length() } else { F64.infinity() }
}

// Returns the part of the path that a stretch of the line stands for: from where the path first
// draws level with its start, to where it last leaves its end. On a ring, it starts in the first
// lap, and there's none if it would take more than a lap.
pub fn Course.stands_for(self, start: F64, end: F64) -> Span? {
  stand_in = @stand_in else return Span { start, end }
  first = stand_in.reached.distance_at(start)
  last = max(stand_in.left.distance_at(end), first)  // Only rounding could put it before.
  if last - first > @path.length() { return none }
  lap = @path.lap_start(first)
  Span { start: first - lap, end: last - lap }
}

// Returns the least `start` on the path that leaves a gap along the line after a label's `end`.
pub fn Course.next_start(self, end: F64, gap: F64) -> F64 {
  stand_in = @stand_in else return end + gap
  stand_in.reached.distance_at(stand_in.left.reading_at(end) + gap)
}
