// Runs the package on very large inputs, none of which would finish if the work were quadratic.

import lettering { Options, Point }
import random
import ./common/checks { check_line }
import ./common/inputs

fn main() {
  // There's room for some 3,700 repeats, or half that if they fall badly.
  river = inputs.river()
  check_line("a million points", river, 10, Options { offset: 10.0, repeat_gap: 200.0 }, 1800, 3800)
  check_line("a label of 10,000 characters", river[..200_000], 10_000, Options {}, 1, 1)
  check_line(
    "repeats that face uphill",
    river,
    10,
    Options { repeat_gap: 200.0, uphill: :left },
    1800,
    3800,
  )

  // These have points that are further apart, so it's their length that takes the time.
  road = List.filled_by(1_000_000, i => Point { x: 20.0 * F64(i), y: 30.0 * (F64(i) / 9.0).sin() })
  check_line("a million points, 20 apart", road, 10, Options {}, 1, 1)
  route = List.filled_by(100_000, i => Point { x: 200.0 * F64(i), y: 30.0 * F64(i).sin() })
  check_line("100,000 points, 200 apart", route, 10, Options {}, 1, 1)

  straight = [Point { x: 0.0, y: 0.0 }, Point { x: 1e7, y: 0.0 }]
  check_line("100,000 repeats", straight, 5, Options { repeat_gap: 60.0 }, 99_999, 100_000)
  check_line("a repeat every 280", straight, 10, Options { repeat_gap: 200.0 }, 35_713, 35_713)
  check_line(
    "none that can face uphill",
    straight,
    5,
    Options { repeat_gap: 60.0, uphill: :right },
    1,
    1,
  )
  longest = [Point { x: 0.0, y: 0.0 }, Point { x: 8e6, y: 0.0 }]
  check_line(
    "the most repeats allowed",
    longest,
    1,
    Options { repeat_gap: 0.0 },
    999_000,
    1_000_000,
  )

  var rng = random.new(1)
  parked = inputs.one_spot(edit rng)
  check_line("a million points in one spot", parked, 10, Options { repeat_gap: 200.0 }, 0, 0)
  check_line(
    "the same, with an offset",
    parked,
    10,
    Options { offset: 10.0, repeat_gap: 200.0 },
    0,
    0,
  )
}
