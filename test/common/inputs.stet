// Large inputs that several scripts use.

import lettering { NamedLine, Options, Point }
import random { Rng }

// Its label is 80 wide and 10 high.
pub fn named(take path: List<Point>, options: Options) -> NamedLine {
  NamedLine { path, widths: List.filled(10, 8.0), height: 10.0, options }
}

// A million points, which wind for about 1,060,000.
pub fn river() -> List<Point> {
  List.filled_by(1_000_000, i => Point { x: F64(i), y: 40.0 * (F64(i) / 80.0).sin() })
}

// A million points of noise, across 800.
pub fn noisy_series(edit rng: Rng) -> List<Point> {
  List.filled_by(1_000_000, i => Point { x: F64(i) / 1250.0, y: 3.0 * rng.normal() })
}

// A million points in a square that's 1 wide.
pub fn one_spot(edit rng: Rng) -> List<Point> {
  List.filled_by(1_000_000, _ => Point { x: rng.float(), y: rng.float() })
}

// A square grid with `count` streets each way, of two points each, turned about the origin.
pub fn streets(count: Size, spacing: F64, options: Options, degrees: F64 = 0.0) -> List<NamedLine> {
  turn = Point { x: degrees.to_radians().cos(), y: degrees.to_radians().sin() }
  List.filled_by(2 * count, i => {
    (at, end) = (spacing * F64(i % count), spacing * F64(count))
    across: List<Point> = [Point { x: 0, y: at }, Point { x: end, y: at }]
    path = if i < count { across } else { across.map(each => Point { x: each.y, y: each.x }) }
    named(path.map(each => each.rotate(turn)), options)
  })
}
