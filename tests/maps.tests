// Builds the lines and the areas for tests of `place_all`.

import random { Rng }
import ../lettering { NamedLine, Options, Rectangle, Surroundings }
import ../src/shapes { path_of, point }
import ./labels { ten }
import ./requests { uphill_settings, winding_request }

// Its label is 80 wide and 10 high.
pub fn named(pairs: [(F64, F64)], options: Options = Options {}) -> NamedLine {
  NamedLine { path: path_of(pairs), widths: ten, height: 10.0, options }
}

pub fn unnamed(pairs: [(F64, F64)]) -> NamedLine { NamedLine { path: path_of(pairs) } }

pub fn area(left: F64, top: F64, right: F64, bottom: F64) -> Rectangle {
  Rectangle { least: point(left, top), greatest: point(right, bottom) }
}

// A few lines of all kinds that wind over each other and themselves, with areas among them.
pub fn crowded_map(seed: Int) -> (List<NamedLine>, Surroundings) {
  var rng = random.new(seed)
  lines = List.filled_by(1 + rng.below(4), _ => some_line(edit rng))
  keep_out = List.filled_by(rng.below(4), _ => {
    (left, top) = (300.0 * rng.float() - 100.0, 300.0 * rng.float() - 150.0)
    area(left, top, left + F64(rng.below(80)), top + F64(rng.below(80)))
  })

  frame = if rng.below(2) == 0 { area(-100, -150, 250, 150) } else { none }
  clearance = if rng.below(2) == 0 { 0.0 } else { 8.0 * rng.float() }
  (lines, Surroundings { frame, keep_out, clearance })
}

// The same, but most of its lines have a side that's uphill.
pub fn hilly_map(seed: Int) -> (List<NamedLine>, Surroundings) {
  var rng = random.new(~seed)
  (level, surroundings) = crowded_map(seed)
  var lines = level
  for edit line in lines { line.options.uphill = uphill_settings[rng.below(3)] }
  (lines, surroundings)
}

fn some_line(edit rng: Rng) -> NamedLine {
  request = winding_request(rng.below(1_000_000), 1 + rng.below(5))
  shift = point(rng.normal(), rng.normal()) * 40.0
  path = if rng.below(3) == 0 {
    // Long segments are searched for openings.
    corners = List.filled_by(2 + rng.below(3), _ => point(rng.normal(), rng.normal()) * 150.0)
    if request.is_closed { corners + [corners[0]] } else { corners }
  } else {
    request.path().map(each => each + shift)
  }

  options = Options {
    ..request.options(),
    repeat_gap: if rng.below(2) == 0 { none } else { request.options().repeat_gap },
    smoothing: if rng.below(3) == 0 { 40.0 * rng.float() } else { 0.0 },
  }

  widths = if rng.below(6) == 0 { List<F64>() } else { request.widths() }
  NamedLine { path, widths, height: F64(2 + rng.below(20)), options }
}
