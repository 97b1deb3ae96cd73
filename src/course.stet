// The line that the text follows, and how places on it match those on the caller's path.

import ./line { Line }
import ./scale { Scale }
import ./smoothing { Smoothed }

// With no smoothing, the text follows the path itself.
pub type Course { pub readonly path: Line, stand_in: StandIn? }

// A smoothed line, and how far along it the path has got at each distance. Jitter takes the path
// back and forth, so it can draw level with one place on the line several times.
data StandIn {
  line: Line,
  reached: Scale,  // The furthest that the path has been so far.
  left: Scale,     // The furthest back that it will be from here on.
}

pub fn Course.unsmoothed(take path: Line) -> Course { Course { path, stand_in: none } }

// A path that smoothing would leave nothing of is followed as it is.
pub fn Course.new(take path: Line, smoothing_length: F64, character_width: F64) -> Course {
  if smoothing_length == 0.0 { return Course.unsmoothed(path) }
  smoothed =
    smoothing.smooth(path, smoothing_length, character_width) else return Course.unsmoothed(path)
  stand_in = StandIn.new(path, smoothed)
  Course { path, stand_in }
}

fn StandIn.new(path: Line, take smoothed: Smoothed) -> StandIn {
  distances = (path.distances + smoothed.scale.distances).sorted()
  var reached = distances.map(distance => smoothed.level_with(path.point_at(distance), distance))
  var left = copy reached

  // A ring's seam is passed back and forth too, on the laps before and after.
  last = distances.size - 1
  if path.is_ring {
    reached[0] = (reached.max() else panic("a line has points")) - smoothed.line.length()
    left[last] = (left.min() else panic("a line has points")) + smoothed.line.length()
  }

  for i in 0..last { reached[i + 1] = max(reached[i + 1], reached[i]) }
  for i in reverse 0..last { left[i] = min(left[i], left[i + 1]) }
  StandIn {
    line: take smoothed.line,
    reached: Scale { distances, readings: reached, is_ring: path.is_ring },
    left: Scale { distances, readings: left, is_ring: path.is_ring },
  }
}

pub fn Course.line(self) -> read Line {
  if @stand_in is some(stand_in) { stand_in.line } else { @path }
}

// Returns the part of the path that a stretch of the line stands for: from where the path first
// draws level with its start, to where it last leaves its end. On a ring, it starts in the first
// lap, and there's none if it would take more than a lap.
pub fn Course.on_path(self, start: F64, end: F64) -> (F64, F64)? {
  stand_in = @stand_in else return (start, end)
  first = stand_in.reached.distance_at(start)
  last = max(stand_in.left.distance_at(end), first)  // Only rounding could put it before.
  if last - first > @path.length() { return none }
  lap = @path.lap_start(first)
  (first - lap, last - lap)
}
