// Labels very large maps. None would finish if each label were compared with everything else.

import lettering { NamedLine, Options, Point, Rectangle, Surroundings }
import math { tau }
import random
import ./common/checks { check_map }
import ./common/inputs { named, streets }

// 2,000 roads of 500 points each, which start anywhere in a square and wander.
fn roads(side: F64, step: F64, options: Options) -> List<NamedLine> {
  var rng = random.new(1)
  List.filled_by(2000, _ => {
    var at = Point { x: rng.float(), y: rng.float() } * side, heading = tau * rng.float()
    path = List.filled_by(500, _ => {
      heading += 0.05 * rng.normal()
      at += Point { x: heading.cos(), y: heading.sin() } * step
      at
    })

    named(path, options)
  })
}

fn main() {
  apart = Surroundings { clearance: 2.0 }
  repeats = Options { offset: 10.0, repeat_gap: 200.0 }
  check_map("2,000 roads", roads(30_000.0, 5.0, Options {}), apart, 1990, 2000)
  check_map("the same, with repeats", roads(30_000.0, 5.0, repeats), apart, 10_000, 18_000)
  check_map("a tangle of roads", roads(3000.0, 2.0, repeats), apart, 100, 1000)
  check_map("streets with room between them", streets(1000, 100.0, Options {}), apart, 2000, 2000)
  check_map("streets with none", streets(1000, 30.0, Options {}), apart, 0, 0)

  // About half of the roads' length can face uphill, and half of the streets.
  uphill = Options { repeat_gap: 200.0, uphill: :right }
  check_map("roads that face uphill", roads(30_000.0, 5.0, uphill), apart, 5000, 10_000)
  check_map(
    "streets with a side that's uphill",
    streets(1000, 100.0, Options { uphill: :right }),
    apart,
    2000,
    2000,
  )

  // All but the first label is blocked, and each has a quarter of the line to keep its gap from.
  river = inputs.river()
  frame = Rectangle { least: Point { x: 0, y: -100 }, greatest: Point { x: 1000, y: 100 } }
  sparse = named(river, Options { repeat_gap: 250_000.0 })
  check_map("a million points, mostly out of frame", [sparse], Surroundings { frame }, 1, 1)

  var rng = random.new(1)
  series = inputs.noisy_series(edit rng)
  check_map(
    "a million points across 800",
    [named(series, Options { smoothing: 30.0, repeat_gap: 50.0 })],
    apart,
    4,
    6,
  )

  // There's an opening of 90 in every 1,000.
  keep_out = List.filled_by(10_000, i => {
    least = Point { x: 1000.0 * F64(i), y: -9 }
    Rectangle { least, greatest: least + Point { x: 910, y: 18 } }
  })

  road = named([Point { x: 0, y: 0 }, Point { x: 1e7, y: 0 }], Options { repeat_gap: 800.0 })
  check_map("10,000 keep-out areas", [road], Surroundings { keep_out }, 10_000, 10_000)
}
