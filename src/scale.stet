// A second way to measure along a line, such as how long it looks.

// `readings[i]` is the scale's value at `distances[i]` along the line, and it changes evenly
// between them. Neither list ever falls. Both carry on around a ring, and stop at an open line's
// ends.
pub data Scale { distances: List<F64>, readings: List<F64>, is_ring: Bool }
  where distances.size >= 2 and readings.size == distances.size

// Makes a scale from levels that go back and forth, by taking the furthest that they've been so
// far.
pub fn Scale.furthest_yet(distances: [F64], levels: [F64], is_ring: Bool) -> Scale {
  require distances.size >= 2 and levels.size == distances.size

  // On a ring, that includes the lap before.
  last = levels.size - 1
  var furthest = levels[0]
  if is_ring {
    for level in levels { furthest = max(furthest, level - (levels[last] - levels[0])) }
  }

  var marks: List<F64> = [distances[0]], readings: List<F64> = [furthest]
  for i in 1..=last {
    // It only starts to rise again once the levels have made up the ground that they lost.
    if levels[i - 1] < furthest < levels[i] {
      marks.push(convert(furthest, levels[i - 1..=i], distances[i - 1..=i], false))
      readings.push(furthest)
    }

    furthest = max(furthest, levels[i])
    marks.push(distances[i])
    readings.push(furthest)
  }

  Scale { distances: marks, readings, is_ring }
}

// The same from the other end, by taking the least that the levels will be from there on.
pub fn Scale.least_to_come(distances: [F64], levels: [F64], is_ring: Bool) -> Scale {
  backward = Scale.furthest_yet(mirrored(distances), mirrored(levels), is_ring)
  Scale { distances: mirrored(backward.distances), readings: mirrored(backward.readings), is_ring }
}

fn mirrored(values: [F64]) -> List<F64> {
  List.filled_by(values.size, i => -values[values.size - 1 - i])
}

pub fn Scale.length(self) -> F64 { @readings[@readings.size - 1] - @readings[0] }

pub fn Scale.reading_at(self, distance: F64) -> F64 {
  convert(distance, @distances, @readings, @is_ring)
}

// Where several distances have this reading, it gives the last, unless that's the first reading.
pub fn Scale.distance_at(self, reading: F64) -> F64 {
  convert(reading, @readings, @distances, @is_ring)
}

fn convert(value: F64, from: [F64], to: [F64], is_ring: Bool) -> F64 {
  last = from.size - 1
  laps = if is_ring { ((value - from[0]) / (from[last] - from[0])).floor() } else { 0.0 }
  within = value - laps * (from[last] - from[0])
  carried = laps * (to[last] - to[0])
  if not (within > from[0]) { return carried + to[0] }
  if within >= from[last] { return carried + to[last] }

  next = from.partition_point(mark => mark <= within)
  fraction = (within - from[next - 1]) / (from[next] - from[next - 1])

  // Rounding could otherwise take it past the next value, or off the end of the line.
  carried + min(to[next - 1] + (to[next] - to[next - 1]) * fraction, to[next])
}
