// Compares the times of maps that should be about as quick as each other. The limits leave room for
// a busy machine.

import lettering { NamedLine, Options, Point, Surroundings }
import math { tau }

type Disappointment = wrong_count(Text, Int) | too_slow(Text)

Disappointment is Shown {
  fn text(self) -> Text {
    match self {
      :wrong_count(name, labels) => "{name} shouldn't get {labels} labels"
      :too_slow(name) => "{name} took too long"
    }
  }
}

// Returns how long it took.
fn check(
  name: Str,
  lines: [NamedLine],
  clearance: F64,
  count: Int,
  limit: Duration? = none,
) -> Duration {
  began = Clock.monotonic()
  labels = lettering.place_all(lines, Surroundings { clearance }).sum(layout => layout.labels.size)
  took = Clock.monotonic() - began
  Console.print("{name}: {labels} labels in {took.ms()} ms")
  if labels != count { fail Disappointment.wrong_count(name, labels) }
  if limit is some(most) and took > most { fail Disappointment.too_slow(name) }
  took
}

fn named(take path: List<Point>, options: Options) -> NamedLine {
  NamedLine { path, widths: List.filled(10, 8.0), height: 10.0, options }
}

// 200 streets each way, of two points each.
fn streets(degrees: F64) -> List<NamedLine> {
  turn = Point { x: degrees.to_radians().cos(), y: degrees.to_radians().sin() }
  List.filled_by(400, i => {
    at = 120.0 * F64(i % 200)
    across: List<Point> = [Point { x: 0, y: at }, Point { x: 24_000, y: at }]
    path = if i < 200 { across } else { across.map(each => Point { x: each.y, y: each.x }) }
    named(path.map(each => each.rotate(turn)), Options { repeat_gap: 200.0 })
  })
}

// One line, whose laps all lie within 1 of each other.
fn orbit(laps: Size, offset: F64) -> List<NamedLine> {
  path = List.filled_by(400 * laps, i => {
    (angle, drift) = (tau * F64(i) / 400.0, F64(i) / F64(400 * laps))
    Point { x: (200.0 + drift) * angle.cos(), y: (100.0 + drift) * angle.sin() }
  })

  [named(path, Options { offset, repeat_gap: 100.0 })]
}

fn main() {
  // With this offset, no lap is near the text.
  far = check("1,000 laps, far from the text", orbit(1000, 20.0), 2.0, 12)
  _ = check("250 laps", orbit(250, 8.0), 2.0, 10, far)
  _ = check("500 laps", orbit(500, 8.0), 2.0, 10, far * 2)
  _ = check("1,000 laps", orbit(1000, 8.0), 2.0, 10, far * 3)
  _ = check("1,000 laps, within the clearance of the text", orbit(1000, 8.0), 6.0, 10, far * 3)
  _ = check("1,000 laps, through the text", orbit(1000, 0.0), 2.0, 0, far * 3)

  upright = check("upright streets", streets(0.0), 2.0, 26_800)
  for degrees in [45.0, 29.0] {
    _ = check("streets turned {degrees} degrees", streets(degrees), 2.0, 26_800, upright * 3)
  }
}
