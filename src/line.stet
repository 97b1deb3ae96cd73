// A path of points, measured so that a place on it can be named by its distance from the start.

import vectors { Vec2 }
import ./ruler { Ruler }

pub type Point = Vec2<F64>

// A path is a ring if its ends are within this much of its length of each other, which allows for
// a last point that was computed and not copied.
const seam_tolerance = 1e-9

// A point where the line turns by less than this isn't a corner, as rounding can turn it that much.
const least_corner = 1e-7

// A part of a line, between two distances along it.
pub data Span { start: F64, end: F64 }

// One end of a span or a label. Outward from its start is back along the line.
pub type End = start | end

pub fn Span.at(self, which: End) -> F64 {
  if which == :start { @start } else { @end }
}

pub fn End.opposite(self) -> End {
  if self == :start { :end } else { :start }
}

pub fn End.outward(self, from: F64, distance: F64) -> F64 {
  if self == :start { from - distance } else { from + distance }
}

pub fn End.outermost(self, a: F64, b: F64) -> F64 {
  if self == :start { min(a, b) } else { max(a, b) }
}

// Whether a distance is at least as far outward as a mark.
pub fn End.reaches(self, along: F64, mark: F64) -> Bool {
  if self == :start { along <= mark } else { mark <= along }
}

// `distances[i]` is how far along the line `points[i]` is. On a ring, a distance that's negative
// or more than the length carries on around it.
pub type Line {
  pub readonly points: List<Point>,
  pub readonly distances: List<F64>,
  pub readonly is_ring: Bool,
  pub readonly is_reversed: Bool = false,  // Whether it runs against the caller's path.
  ruler: Ruler,
} where points.size >= 2 and distances.size == points.size

// Returns none if the path has no length. A repeated point is dropped, as it gives no direction.
pub fn Line.measure(path: [Point]) -> Line? {
  var points: List<Point> = [try path.first()], distances: List<F64> = [0.0]
  for point in path[1..] {
    so_far = distances[distances.size - 1]
    distance = so_far + (point - points[points.size - 1]).length()
    if distance > so_far {
      points.push(point)
      distances.push(distance)
    }
  }

  if points.size < 2 { return none }
  seam = (points[points.size - 1] - points[0]).length()
  is_ring = seam <= seam_tolerance * distances[distances.size - 1]
  ruler = Ruler.new(distances, distance => distance)
  Line { points, distances, is_ring, ruler }
}

pub fn Line.reversed(self) -> Line {
  distances = @distances.reversed().map(distance => @length() - distance)
  ruler = Ruler.new(distances, distance => distance)
  Line {
    points: @points.reversed(),
    distances,
    is_ring: @is_ring,
    is_reversed: not @is_reversed,
    ruler,
  }
}

// Converts a stretch of this line to distances along the caller's path. One that crosses a ring's
// seam ends beyond the ring's length.
pub fn Line.unreversed(self, start: F64, end: F64) -> (F64, F64) {
  if not @is_reversed { return (start, end) }
  origin = if @is_ring and end > @length() { 2.0 * @length() } else { @length() }
  (origin - end, origin - start)
}

pub fn Line.length(self) -> F64 { @distances[@distances.size - 1] }

// The largest coordinate or distance on the line.
pub fn Line.extent(self) -> F64 {
  var largest = @length()
  for point in @points { largest = max(largest, point.max_abs_component()) }
  largest
}

// Returns the distance at which the lap that holds a distance began.
pub fn Line.lap_start(self, distance: F64) -> F64 {
  if @is_ring { (distance / @length()).floor() * @length() } else { 0.0 }
}

// Returns how many of the points are at or before a distance.
fn Line.points_through(self, distance: F64) -> Size {
  @ruler.count_through(@distances, each => each, distance)
}

// A distance beyond an end of an open line gives that end.
pub fn Line.point_at(self, along: F64) -> Point {
  distance = along - @lap_start(along)
  next = @points_through(distance)
  if next == 0 { return @points[0] }
  if next == @points.size { return @points[next - 1] }

  fraction = (distance - @distances[next - 1]) / (@distances[next] - @distances[next - 1])
  @points[next - 1].mix(@points[next], fraction)
}

// Returns the distances at which the segment that holds a distance starts and ends.
pub fn Line.segment_at(self, distance: F64) -> (F64, F64) {
  require 0.0 <= distance < @length()

  next = @points_through(distance)
  (@distances[next - 1], @distances[next])
}

// Returns the straight parts of the line, in order, leaving out what's within `margin` of a corner.
// One that runs through a ring's seam is given twice: from before 0, and to beyond the length.
pub fn Line.straight_spans(self, margin: F64) -> List<Span> {
  var corners = List<F64>(), last_corner = @points[0]
  for i in 1..@points.size - 1 {
    if is_corner(@points[i] - last_corner, @points[i + 1] - @points[i]) {
      corners.push(@distances[i])
      last_corner = @points[i]
    }
  }

  // An open line's ends aren't corners, and a ring's seam may not be.
  (before, after) = if not @is_ring {
    (-margin, @length() + margin)
  } else if corners.is_empty()
      or is_corner(@points[@points.size - 1] - last_corner, @points[1] - @points[0]) {
    (0.0, @length())
  } else {
    (corners[corners.size - 1] - @length(), corners[0] + @length())
  }

  corners.push(after)
  var spans = List<Span>(), start = before + margin
  for corner in corners {
    if start < corner - margin { spans.push(Span { start, end: corner - margin }) }
    start = corner + margin
  }

  spans
}

fn is_corner(arriving: Point, leaving: Point) -> Bool {
  arriving.cross(leaving).abs() >= least_corner * arriving.dot(leaving)
}

// Returns the part of the line between two distances, with every corner that's in it. On a ring,
// they can be up to a lap apart.
pub fn Line.between(self, start: F64, end: F64) -> List<Point> {
  var part: List<Point> = [@point_at(start)]
  lap = @lap_start(start)
  @add_corners(edit part, start - lap, end - lap)
  if @is_ring { @add_corners(edit part, 0.0, end - lap - @length()) }
  part.push(@point_at(end))
  part
}

fn Line.add_corners(self, edit part: List<Point>, after: F64, before: F64) {
  for i in @points_through(after)..@points.size {
    if @distances[i] >= before { break }
    part.push(@points[i])
  }
}

// Returns as much of `reach` as the line has on both sides of a distance. On a ring, that's a
// quarter of it, as the two sides would then start to close up again.
pub fn Line.reach_at(self, distance: F64, reach: F64) -> F64 {
  min(reach, if @is_ring { @length() / 4.0 } else { min(distance, @length() - distance) })
}

// Returns the average position of the line within `reach` of a distance, which irons out jitter.
// The reach shrinks near an end, so that the ends stay where they are.
pub fn Line.smoothed_at(self, distance: F64, reach: F64) -> Point {
  center = @point_at(distance)
  radius = @reach_at(distance, reach)
  if radius <= 0.0 { return center }

  // Summing relative to the center keeps precision far from the origin.
  part = @between(distance - radius, distance + radius)
  var moment = Point.zero()
  for i in 1..part.size {
    middle = ((part[i - 1] - center) + (part[i] - center)) / 2.0
    moment += middle * (part[i] - part[i - 1]).length()
  }

  center + moment / (2.0 * radius)
}
