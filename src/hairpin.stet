// Finds where a path turns back. Smoothing takes the tip off there, so a place on the smoothed line
// can be level with both legs, and a short way along it can be all the way around the tip.

import ./line { End, Line, Point }
import ./smoothing { Smoothed }

// It's a hairpin if the smoothed line has two arms, as long as its own reach, that are within about
// 75 degrees of each other. Jitter doesn't turn it that far. This is that angle's cosine.
const widest_arms = 0.25

// A tip can be blunt, so it's taken to be this much of all that smoothing took off.
const tip_share = 0.25

// A hairpin's tip, as it's seen from one of its legs.
pub data Tip {
  turn: F64,        // The distance along the smoothed line at which that leg ends.
  foot: F64,        // The distance along the path at which the leg comes near the tip.
  edge: F64,        // The distance along the path at which the leg reaches the tip.
  along: F64,       // The distance along the path of the tip's furthest point.
  position: Point,  // That point.
  heading: Point,   // The way to it along the leg.
}

// Both lists are in their order along the path. A ring's tips are given for each lap that the room
// for a label can reach.
pub type Hairpins { from_before: List<Tip> = [], from_after: List<Tip> = [] }

pub fn Hairpins.new(path: Line, smoothed: Smoothed) -> Hairpins {
  line = smoothed.line

  // Over more of a ring than this, even a circle would seem to turn back.
  most = if line.is_ring { line.length() / 8.0 } else { line.length() }
  reach = min(max(smoothed.reach, smoothed.step), most)
  sharpness = smoothed.scale.readings.map(along => {
    (back, ahead) = arms(line, along, reach)
    back.dot(ahead)
  })

  var hairpins = Hairpins {}
  count = sharpness.size - 1
  for i in 0..count {
    if sharpness[i] <= widest_arms * reach * reach { continue }
    (before, after) = (sharpness[(i + count - 1) % count], sharpness[(i + 1) % count])
    if before < sharpness[i] and after <= sharpness[i] { hairpins.add(i, path, smoothed, reach) }
  }

  if not path.is_ring { return hairpins }
  Hairpins {
    from_before: in_every_lap(hairpins.from_before, path, line),
    from_after: in_every_lap(hairpins.from_after, path, line),
  }
}

// Returns the steps from a place on the line to the two that are `reach` before and after it.
fn arms(line: Line, along: F64, reach: F64) -> (Point, Point) {
  at = line.point_at(along)
  (line.point_at(along - reach) - at, line.point_at(along + reach) - at)
}

// The tip is what's furthest out, of the path that was averaged for the line's point at `index`.
fn Hairpins.add(edit self, index: Int, path: Line, smoothed: Smoothed, reach: F64) {
  line = smoothed.line
  turn = smoothed.scale.readings[index]
  seen = smoothed.looks.reading_at(smoothed.scale.distances[index])
  start = smoothed.looks.distance_at(seen - reach)
  points = path.between(start, smoothed.looks.distance_at(seen + reach))
  distances = smoothing.lengths_along(points).map(length => start + length)

  (back, ahead) = arms(line, turn, reach)
  outward = -(back.normalize_or_zero() + ahead.normalize_or_zero())
  origin = line.point_at(turn)
  heights = points.map(point => (point - origin).dot(outward))
  top = heights.find_max_by(height => height) else panic("a part of a line has two ends")
  least = heights[top] * (1.0 - tip_share)
  first = heights.find_where(height => height > least) else return
  last = heights.find_last_where(height => height > least) else panic("there's a first")

  (along, position) = (distances[top], points[top])

  // The line's points only place the turn to within a step, so each leg is given that much more.
  @from_before.push(Tip {
    turn: turn + smoothed.step,
    foot: min(smoothed.scale.distance_at(turn - reach), distances[first]),
    edge: distances[first],
    along,
    position,
    heading: heading_to(line, turn, -reach),
  })

  @from_after.push(Tip {
    turn: turn - smoothed.step,
    foot: max(smoothed.scale.distance_at(turn + reach), distances[last]),
    edge: distances[last],
    along,
    position,
    heading: heading_to(line, turn, reach),
  })
}

// A leg's heading is taken a little way from the turn, where smoothing hasn't bent it.
fn heading_to(line: Line, turn: F64, reach: F64) -> Point {
  (line.point_at(turn + reach / 2.0) - line.point_at(turn + reach)).normalize_or_zero()
}

fn in_every_lap(tips: [Tip], path: Line, line: Line) -> List<Tip> {
  [-1.0, 0.0, 1.0, 2.0].flat_map(laps => tips.map(tip => Tip {
    ..tip,
    turn: tip.turn + laps * line.length(),
    foot: tip.foot + laps * path.length(),
    edge: tip.edge + laps * path.length(),
    along: tip.along + laps * path.length(),
  }))
}

pub fn Hairpins.is_empty(self) -> Bool { @from_before.is_empty() }

// Returns the first tip that's outward from an end of a label, at this place on the smoothed line.
pub fn Hairpins.tip_beyond(self, which: End, reading: F64) -> Tip? {
  match which {
    :start => @from_after.get(@from_after.partition_point(tip => tip.turn <= reading) - 1)
    :end => @from_before.get(@from_before.partition_point(tip => tip.turn < reading))
  }
}

// How far a point on the leg is short of the tip.
pub fn Tip.depth_of(self, point: Point) -> F64 { (@position - point).dot(@heading) }

// Follows the leg from the tip, and returns where it's first come back by `depth`, or else `until`.
pub fn Tip.descend(self, depth: F64, path: Line, until: F64) -> F64 {
  var points = path.between(min(@along, until), max(@along, until))
  if until < @along { points.reverse() }
  depths = points.map(point => @depth_of(point))
  next = depths.find_where(each => each >= depth) else return until
  if next == 0 { return @along }
  lengths = smoothing.lengths_along(points[..=next])
  fraction = (depth - depths[next - 1]) / (depths[next] - depths[next - 1])
  walked = lengths[next - 1] + (lengths[next] - lengths[next - 1]) * fraction
  if until < @along { @along - walked } else { @along + walked }
}
