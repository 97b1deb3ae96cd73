// A path of points, measured so that a place on it can be named by its distance from the start.

import vectors { Vec2 }

pub type Point = Vec2<F64>

// `distances[i]` is how far along the line `points[i]` is.
pub type Line {
  pub readonly points: List<Point>,
  pub readonly distances: List<F64>,
  pub readonly is_reversed: Bool = false,  // Whether it runs against the caller's path.
} where points.size >= 2 and distances.size == points.size

// Returns none if the path has no length. A repeated point is dropped, as it gives no direction.
pub fn Line.measure(path: [Point]) -> Line? {
  var points: List<Point> = [try path.first()], distances: List<F64> = [0.0]
  for point in path[1..] {
    so_far = distances[distances.size - 1]
    distance = so_far + (point - points[points.size - 1]).length()
    if distance > so_far {
      points.push(point)
      distances.push(distance)
    }
  }

  if points.size < 2 { return none }
  Line { points, distances }
}

pub fn Line.reversed(self) -> Line {
  distances = @distances.reversed().map(distance => @length() - distance)
  Line { points: @points.reversed(), distances, is_reversed: not @is_reversed }
}

// Converts a stretch of this line to distances along the caller's path.
pub fn Line.on_path(self, start: F64, end: F64) -> (F64, F64) {
  if @is_reversed { (@length() - end, @length() - start) } else { (start, end) }
}

pub fn Line.length(self) -> F64 { @distances[@distances.size - 1] }

// The largest coordinate or distance on the line.
pub fn Line.extent(self) -> F64 {
  var largest = @length()
  for point in @points { largest = max(largest, point.max_abs_component()) }
  largest
}

// A distance beyond an end of the line gives that end.
pub fn Line.point_at(self, distance: F64) -> Point {
  next = @distances.partition_point(each => each <= distance)
  if next == 0 { return @points[0] }
  if next == @points.size { return @points[next - 1] }

  fraction = (distance - @distances[next - 1]) / (@distances[next] - @distances[next - 1])
  @points[next - 1].mix(@points[next], fraction)
}

// Returns the distances at which the segment that holds a distance starts and ends.
pub fn Line.segment_at(self, distance: F64) -> (F64, F64) {
  require 0.0 <= distance < @length()

  next = @distances.partition_point(each => each <= distance)
  (@distances[next - 1], @distances[next])
}

// Returns the part of the line between two distances, with every corner that's in it.
pub fn Line.between(self, start: F64, end: F64) -> List<Point> {
  var part: List<Point> = [@point_at(start)]
  for i in @distances.partition_point(each => each <= start)..@points.size {
    if @distances[i] >= end { break }
    part.push(@points[i])
  }

  part.push(@point_at(end))
  part
}

// Returns as much of `reach` as the line has on both sides of a distance.
pub fn Line.reach_at(self, distance: F64, reach: F64) -> F64 {
  min(reach, min(distance, @length() - distance))
}

// Returns the average position of the line within `reach` of a distance, which irons out jitter.
// The reach shrinks near an end, so that the ends stay where they are.
pub fn Line.smoothed_at(self, distance: F64, reach: F64) -> Point {
  center = @point_at(distance)
  radius = @reach_at(distance, reach)
  if radius <= 0.0 { return center }

  // Summing relative to the center keeps precision far from the origin.
  part = @between(distance - radius, distance + radius)
  var moment = Point.zero()
  for i in 1..part.size {
    middle = ((part[i - 1] - center) + (part[i] - center)) / 2.0
    moment += middle * (part[i] - part[i - 1]).length()
  }

  center + moment / (2.0 * radius)
}
