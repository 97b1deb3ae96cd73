// A second way to measure along a line, such as how long it looks.

// `readings[i]` is the scale's value at `distances[i]` along the line, and it changes evenly
// between them. Neither list ever falls. Both carry on around a ring, and stop at an open line's
// ends.
pub data Scale { distances: List<F64>, readings: List<F64>, is_ring: Bool }
  where distances.size >= 2 and readings.size == distances.size

pub fn Scale.length(self) -> F64 { @readings[@readings.size - 1] - @readings[0] }

pub fn Scale.reading_at(self, distance: F64) -> F64 {
  convert(distance, @distances, @readings, @is_ring)
}

// Where several distances have this reading, it gives the last, unless that's the first reading.
pub fn Scale.distance_at(self, reading: F64) -> F64 {
  convert(reading, @readings, @distances, @is_ring)
}

fn convert(value: F64, from: [F64], to: [F64], is_ring: Bool) -> F64 {
  last = from.size - 1
  laps = if is_ring { ((value - from[0]) / (from[last] - from[0])).floor() } else { 0.0 }
  within = value - laps * (from[last] - from[0])
  carried = laps * (to[last] - to[0])
  if not (within > from[0]) { return carried + to[0] }
  if within >= from[last] { return carried + to[last] }

  next = from.partition_point(mark => mark <= within)
  fraction = (within - from[next - 1]) / (from[next] - from[next - 1])

  // Rounding could otherwise take it past the next value, or off the end of the line.
  carried + min(to[next - 1] + (to[next] - to[next - 1]) * fraction, to[next])
}
