// Labels very large maps. None would finish if each label were compared with everything else.

import lettering { NamedLine, Options, Point, Rectangle, Surroundings }
import math { tau }
import random

type WrongCount { name: Text, labels: Int }

WrongCount is Shown {
  fn text(self) -> Text { "{@name} shouldn't get {@labels} labels" }
}

fn check(name: Str, lines: [NamedLine], surroundings: Surroundings, least: Int, most: Int) {
  began = Clock.monotonic()
  labels = lettering.place_all(lines, surroundings).sum(layout => layout.labels.size)
  Console.print("{name}: {labels} labels in {(Clock.monotonic() - began).ms()} ms")
  if not (least <= labels <= most) { fail WrongCount { name, labels } }
}

fn named(take path: List<Point>, options: Options) -> NamedLine {
  NamedLine { path, widths: List.filled(10, 8.0), height: 10.0, options }
}

// 2,000 roads of 500 points each, which start anywhere in a square and wander.
fn roads(side: F64, step: F64, options: Options) -> List<NamedLine> {
  var rng = random.new(1)
  List.filled_by(2000, _ => {
    var at = Point { x: rng.float(), y: rng.float() } * side, heading = tau * rng.float()
    path = List.filled_by(500, _ => {
      heading += 0.05 * rng.normal()
      at += Point { x: heading.cos(), y: heading.sin() } * step
      at
    })

    named(path, options)
  })
}

// 1,000 long straight streets each way.
fn streets(spacing: F64, options: Options = Options {}) -> List<NamedLine> {
  List.filled_by(2000, i => {
    (at, end) = (spacing * F64(i / 2), spacing * 1000.0)
    across: List<Point> = [Point { x: 0, y: at }, Point { x: end, y: at }]
    named(
      if i % 2 == 0 { across } else { across.map(each => Point { x: each.y, y: each.x }) },
      options,
    )
  })
}

fn main() {
  apart = Surroundings { clearance: 2.0 }
  repeats = Options { offset: 10.0, repeat_gap: 200.0 }
  check("2,000 roads", roads(30_000.0, 5.0, Options {}), apart, 1990, 2000)
  check("the same, with repeats", roads(30_000.0, 5.0, repeats), apart, 10_000, 18_000)
  check("a tangle of roads", roads(3000.0, 2.0, repeats), apart, 100, 1000)
  check("streets with room between them", streets(100.0), apart, 2000, 2000)
  check("streets with none", streets(30.0), apart, 0, 0)

  // About half of the roads' length can face uphill, and half of the streets.
  uphill = Options { repeat_gap: 200.0, uphill: :right }
  check("roads that face uphill", roads(30_000.0, 5.0, uphill), apart, 5000, 10_000)
  check(
    "streets with a side that's uphill",
    streets(100.0, Options { uphill: :right }),
    apart,
    2000,
    2000,
  )

  // All but the first label is blocked, and each has a quarter of the line to keep its gap from.
  river = List.filled_by(1_000_000, i => Point { x: F64(i), y: 40.0 * (F64(i) / 80.0).sin() })
  frame = Rectangle { least: Point { x: 0, y: -100 }, greatest: Point { x: 1000, y: 100 } }
  sparse = named(river, Options { repeat_gap: 250_000.0 })
  check("a million points, mostly out of frame", [sparse], Surroundings { frame }, 1, 1)

  var rng = random.new(1)
  series = List.filled_by(1_000_000, i => Point { x: F64(i) / 1250.0, y: 3.0 * rng.normal() })
  check(
    "a million points across 800",
    [named(series, Options { smoothing: 30.0, repeat_gap: 50.0 })],
    apart,
    4,
    6,
  )

  // There's an opening of 90 in every 1,000.
  keep_out = List.filled_by(10_000, i => {
    least = Point { x: 1000.0 * F64(i), y: -9 }
    Rectangle { least, greatest: least + Point { x: 910, y: 18 } }
  })

  road = named([Point { x: 0, y: 0 }, Point { x: 1e7, y: 0 }], Options { repeat_gap: 800.0 })
  check("10,000 keep-out areas", [road], Surroundings { keep_out }, 10_000, 10_000)
}
