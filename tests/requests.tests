// Generates the paths, widths and options that the rules are checked on.

import math { pi }
import random
import ../lettering { Label, Options, Point, Side, YAxis }
import ../src/shapes { direction, point }

pub type Degrees = Int where 0 <= it <= 180
pub type Turn = Int where -180 <= it <= 180
pub type Length = Int where 0 <= it <= 150
pub type Width = Int where 0 <= it <= 14
pub type Offset = Int where -30 <= it <= 30

pub const uphill_settings: List<Side?> = [none, :left, :right]

// This is how README.md says to tell.
pub fn faces_downhill(label: Label, uphill: Side?) -> Bool {
  uphill == some(if label.is_reversed { Side.left } else { Side.right })
}

// A corner is sharp, and a curve spreads its turn over its length.
pub type Move = corner(Turn, Length) | curve(Turn, Length)

pub data Request {
  moves: List<Move>,
  is_closed: Bool,
  first_width: Width,
  other_widths: List<Width>,
  offset: Offset,
  max_bend: Degrees,
  max_tilt: Degrees?,
  repeat_gap: Length?,
  padding: Width,
  y_axis: YAxis,
  uphill: Side? = none,
}

pub fn Request.path(self) -> List<Point> {
  var path: List<Point> = [point(0, 0)], heading = 0.0
  for move in @moves {
    (turn, length, steps) = match move {
      :corner(degrees, size) => (degrees, size, 1)
      :curve(degrees, size) => (degrees, size, 12)
    }

    for _ in 0..steps {
      heading += F64(turn).to_radians() / F64(steps)
      path.push(path[path.size - 1] + direction(heading) * (F64(length) / F64(steps)))
    }
  }

  if @is_closed { path.push(path[0]) }
  path
}

pub fn Request.widths(self) -> List<F64> {
  [F64(@first_width)] + @other_widths.map(width => F64(width))
}

pub fn Request.options(self) -> Options {
  Options {
    offset: F64(@offset),
    max_bend: F64(@max_bend).to_radians(),
    max_tilt: F64(@max_tilt else 110).to_radians(),
    repeat_gap: @repeat_gap.map(gap => F64(gap)),
    padding: F64(@padding),
    y_axis: @y_axis,
    uphill: @uphill,
  }
}

// Generated requests are mostly small, and many have no room for a label. These have plenty.
pub fn winding_request(seed: Int, move_count: Size) -> Request {
  var rng = random.new(seed)
  moves = List.filled_by(move_count, _ => {
    (turn, length) = (rng.below(241) - 120, 30 + rng.below(121))
    if rng.below(4) == 0 { Move.corner(turn, length) } else { Move.curve(turn, length) }
  })

  Request {
    moves,
    is_closed: rng.below(2) == 0,
    first_width: 9,
    other_widths: List.filled_by(rng.below(8), _ => rng.below(15)),
    offset: rng.below(31) - 15,
    max_bend: 15 + rng.below(30),
    max_tilt: none,
    repeat_gap: rng.below(100),
    padding: rng.below(15),
    y_axis: if rng.below(2) == 0 { :up } else { :down },
  }
}

// Returns the path with a point about every half unit, each of which is up to `size` out of place.
pub fn with_jitter(path: [Point], size: F64, seed: Int) -> List<Point> {
  var rng = random.new(seed), jittery: List<Point> = [path[0]]
  for i in 1..path.size {
    steps = (2.0 * (path[i] - path[i - 1]).length()).ceil().to_int() else panic("the path is short")
    for step in 1..steps {
      stray = direction(2.0 * pi * rng.float()) * (size * rng.float())
      jittery.push(path[i - 1].mix(path[i], F64(step) / F64(steps)) + stray)
    }

    jittery.push(path[i])
  }

  jittery
}
