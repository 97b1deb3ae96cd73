// Runs the package on very large inputs, none of which would finish if the work were quadratic.

import lettering { Options, Point }
import random

type WrongCount { name: Text, labels: Int }

WrongCount is Shown {
  fn text(self) -> Text { "{@name} shouldn't get {@labels} labels" }
}

fn check(name: Str, path: [Point], characters: Size, options: Options, least: Int, most: Int) {
  began = Clock.monotonic()
  layout = lettering.place(path, List.filled(characters, 8.0), options)
  Console.print("{name}: {layout.labels.size} labels in {(Clock.monotonic() - began).ms()} ms")
  if not (least <= layout.labels.size <= most) {
    fail WrongCount { name, labels: layout.labels.size }
  }
}

fn main() {
  // It's about 1,060,000 long, so there's room for some 3,700 repeats, or half that if they fall
  // badly.
  river = List.filled_by(1_000_000, i => Point { x: F64(i), y: 40.0 * (F64(i) / 80.0).sin() })
  check("a million points", river, 10, Options { offset: 10.0, repeat_gap: 200.0 }, 1800, 3800)
  check("a label of 10,000 characters", river[..200_000], 10_000, Options {}, 1, 1)
  check(
    "repeats that face uphill",
    river,
    10,
    Options { repeat_gap: 200.0, uphill: :left },
    1800,
    3800,
  )

  // These have points that are further apart, so it's their length that takes the time.
  road = List.filled_by(1_000_000, i => Point { x: 20.0 * F64(i), y: 30.0 * (F64(i) / 9.0).sin() })
  check("a million points, 20 apart", road, 10, Options {}, 1, 1)
  route = List.filled_by(100_000, i => Point { x: 200.0 * F64(i), y: 30.0 * F64(i).sin() })
  check("100,000 points, 200 apart", route, 10, Options {}, 1, 1)

  straight = [Point { x: 0.0, y: 0.0 }, Point { x: 1e7, y: 0.0 }]
  check("100,000 repeats", straight, 5, Options { repeat_gap: 60.0 }, 99_999, 100_000)
  check("a repeat every 280", straight, 10, Options { repeat_gap: 200.0 }, 35_713, 35_713)
  check(
    "none that can face uphill",
    straight,
    5,
    Options { repeat_gap: 60.0, uphill: :right },
    1,
    1,
  )
  longest = [Point { x: 0.0, y: 0.0 }, Point { x: 8e6, y: 0.0 }]
  check("the most repeats allowed", longest, 1, Options { repeat_gap: 0.0 }, 999_000, 1_000_000)

  var rng = random.new(1)
  parked = List.filled_by(1_000_000, _ => Point { x: rng.float(), y: rng.float() })
  check("a million points in one spot", parked, 10, Options { repeat_gap: 200.0 }, 0, 0)
  check("the same, with an offset", parked, 10, Options { offset: 10.0, repeat_gap: 200.0 }, 0, 0)
}
