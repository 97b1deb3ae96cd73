// The curve that characters stand on, which is the line with its jitter ironed out, moved sideways
// by the offset. Measuring characters here, and not on the line, keeps them from crowding on the
// inside of a curve and spreading on the outside.

import ./line { Line, Point, Span }
import ./ruler { Ruler }

// A walk gives up after this many widths of line have failed to yield one character. The line is
// a tangle there, and following it from every starting place would take quadratic time.
const tangle_widths = 8.0

// A character may overhang the end by this much of its width, so that rounding can't spoil an
// exact fit.
const overhang = 1e-9

// A step in a swing needn't turn by less than this, however long it is. That keeps a swing to 40
// steps, and changes a label's straightness by about 0.0003.
const least_swing = 0.05

pub data Station {
  position: Point,
  heading: Point,  // The way that the line runs here: a unit vector, or shorter where it swings.
  along: F64,      // The distance along the line that this stands for.
  traveled: F64,   // The distance along the rail itself.
}

// The rail runs straight from each station to the next.
pub type Rail {
  pub readonly line: Line,
  pub readonly character_width: F64,
  pub readonly reach: F64,                  // How far along the line a corner affects the rail.
  pub readonly straight_spans: List<Span>,  // The parts of the line that no corner affects.
  stations: List<Station>,
  ruler: Ruler,
} where stations.size >= 2

// A place on a rail, and the index of the first station that's still ahead of it.
pub type Spot { pub readonly station: Station, next: Size }

// `character_width` is the label's average, which sets how much detail is worth following. A
// positive `shift` is toward the y axis where the line runs along the x axis.
pub fn Rail.new(take line: Line, character_width: F64, shift: F64) -> Rail {
  claim identical(result.character_width, character_width)

  smoothing = character_width / 2.0

  // A heading that swung around a right angle any faster would throw the inside rail into a loop.
  reach = max(smoothing, 1.5 * shift.abs())
  straight_spans = line.straight_spans(reach)
  var stations = List<Station>(), last_foot: Station? = none
  for along in station_distances(line, straight_spans, smoothing, reach) {
    // Near an end, looking further one way than the other would skew the heading on a curve.
    radius = max(smoothing, line.reach_at(along, reach))
    heading = (line.point_at(along + radius) - line.point_at(along - radius)).normalize_or_zero()
    foot = Station { position: line.smoothed_at(along, smoothing), heading, along, traveled: 0.0 }
    if last_foot is some(last) { add_swing(edit stations, last, foot, shift, smoothing / 2.0) }
    add_station(edit stations, foot.position + heading.perpendicular() * shift, heading, along)
    last_foot = foot
  }

  // A second lap lets a label run across the seam.
  if line.is_ring {
    for station in copy stations[1..] {
      add_station(edit stations, station.position, station.heading, line.length() + station.along)
    }
  }

  ruler = Ruler.new(stations, station => station.along)
  Rail { line, character_width, reach, straight_spans, stations, ruler }
}

fn add_station(edit stations: List<Station>, position: Point, heading: Point, along: F64) {
  traveled = if stations.last() is some(last) {
    last.traveled + (position - last.position).length()
  } else {
    0.0
  }

  stations.push(Station { position, heading, along, traveled })
}

// Where the heading swings between two places on the line, the offset carries the rail a long way
// around. This adds stations on that curve, about `step` apart. A shortcut across it would be too
// near the line, and would score as straight.
fn add_swing(edit stations: List<Station>, from: Station, to: Station, shift: F64, step: F64) {
  swing = (to.heading - from.heading).length()
  steps = (swing / max(step / shift.abs(), least_swing)).ceil().to_int()
    else panic("headings are no longer than 1")
  for i in 1..steps {
    foot = from.mix(to, F64(i) / F64(steps))
    position = foot.position + foot.heading.normalize_or_zero().perpendicular() * shift
    add_station(edit stations, position, foot.heading, foot.along)
  }
}

// Stations are close together at the line's points, thin out away from them, and skip what's beyond
// their `reach`, so a line costs no more for being long.
fn station_distances(line: Line, straight_spans: [Span], smoothing: F64, reach: F64) -> List<F64> {
  var distances = List<F64>(), along = 0.0, spans_passed = 0
  while along < line.length() {
    distances.push(along)
    (start, end) = line.segment_at(along)
    var next = along + max(smoothing, min(along - start, end - along)) / 2.0
    if along >= start + reach { next = max(next, end - reach) }

    // A straight span has a station at each end, or the rail would go on bending into it.
    while straight_spans.get(spans_passed) is some(span) and span.end <= along { spans_passed += 1 }
    if straight_spans.get(spans_passed) is some(span) {
      next = min(next, if along < span.start { span.start } else { span.end })
    }

    along = next
  }

  distances.push(line.length())
  distances
}

// Returns none for a distance that's off the rail.
pub fn Rail.spot_at(self, along: F64) -> Spot? {
  next = @ruler.count_through(@stations, station => station.along, along)
  if next == 0 or next == @stations.size { return none }

  behind = @stations[next - 1]
  ahead = @stations[next]
  Spot { station: behind.mix(ahead, (along - behind.along) / (ahead.along - behind.along)), next }
}

// Returns the first spot that's `width` away in a straight line. A character is rigid, so it spans
// a chord of the curve and not an arc. Returns none if the rail runs out or is tangled.
pub fn Rail.advance(self, from: Spot, width: F64) -> Spot? {
  origin = from.station.position
  give_up_at = from.station.along + tangle_widths * max(width, @character_width)
  var behind = from.station
  for next in from.next..@stations.size {
    ahead = @stations[next]
    if (ahead.position - origin).length_squared() >= width * width {
      fraction = circle_exit(behind.position - origin, ahead.position - origin, width)
      return Spot { station: behind.mix(ahead, fraction), next }
    }

    if ahead.along > give_up_at { return none }
    behind = ahead
  }

  if (behind.position - origin).length() < width * (1.0 - overhang) { return none }
  Spot { station: behind, next: @stations.size }
}

// Returns how much of the way from `inside` to `outside` a circle around the origin is crossed.
fn circle_exit(inside: Point, outside: Point, radius: F64) -> F64 {
  length = (outside - inside).length()
  if length == 0.0 or radius == 0.0 { return 0.0 }

  // Only rounding can take the root below 0, or the fraction outside 0 to 1.
  direction = (outside - inside) / length
  sideways = inside.cross(direction)
  half_chord = max(radius * radius - sideways * sideways, 0.0).sqrt()
  ((half_chord - inside.dot(direction)) / length).clamp(0.0, 1.0)
}

fn Station.mix(self, other: Station, fraction: F64) -> Station {
  Station {
    position: @position.mix(other.position, fraction),
    heading: @heading.mix(other.heading, fraction),
    along: @along + (other.along - @along) * fraction,
    traveled: @traveled + (other.traveled - @traveled) * fraction,
  }
}
