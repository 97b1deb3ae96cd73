// Compares the times of maps that should be about as quick as each other. The limits leave room for
// a busy machine.

import lettering { NamedLine, Options, Point, Surroundings }
import math { tau }
import ./common/checks { Disappointment, time_map }
import ./common/inputs { named, streets }

// One line, whose laps all lie within 1 of each other.
fn orbit(laps: Size, offset: F64) -> List<NamedLine> {
  path = List.filled_by(400 * laps, i => {
    (angle, drift) = (tau * F64(i) / 400.0, F64(i) / F64(400 * laps))
    Point { x: (200.0 + drift) * angle.cos(), y: (100.0 + drift) * angle.sin() }
  })

  [named(path, Options { offset, repeat_gap: 100.0 })]
}

fn check_within(limit: Duration, name: Str, lines: [NamedLine], clearance: F64, count: Int) {
  took = time_map(name, lines, Surroundings { clearance }, count, count)
  if took > limit { fail Disappointment.too_slow(name) }
}

fn main() {
  apart = Surroundings { clearance: 2.0 }

  // With this offset, no lap is near the text.
  far = time_map("1,000 laps, far from the text", orbit(1000, 20.0), apart, 12, 12)
  check_within(far, "250 laps", orbit(250, 8.0), 2.0, 10)
  check_within(far * 2, "500 laps", orbit(500, 8.0), 2.0, 10)
  check_within(far * 3, "1,000 laps", orbit(1000, 8.0), 2.0, 10)
  check_within(far * 3, "1,000 laps, within the clearance of the text", orbit(1000, 8.0), 6.0, 10)
  check_within(far * 3, "1,000 laps, through the text", orbit(1000, 0.0), 2.0, 0)

  repeats = Options { repeat_gap: 200.0 }
  upright = time_map("upright streets", streets(200, 120.0, repeats), apart, 26_800, 26_800)
  for degrees in [45.0, 29.0] {
    turned = streets(200, 120.0, repeats, degrees)
    check_within(upright * 3, "streets turned {degrees} degrees", turned, 2.0, 26_800)
  }
}
