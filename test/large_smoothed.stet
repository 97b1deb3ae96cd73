// Smooths very large inputs. None would finish if the work grew with both the points and the
// smoothing.

import lettering { Options, Point }
import math { tau }
import random
import ./common/checks { check_line }
import ./common/inputs

fn check_smoothed(name: Str, path: [Point], smoothing: F64, count: Int) {
  check_line("{name}, smoothed by {smoothing}", path, 10, Options { smoothing }, count, count)
}

fn main() {
  var rng = random.new(1)
  series = inputs.noisy_series(edit rng)
  river = inputs.river()
  straight = List.filled_by(1_000_000, i => Point { x: F64(i), y: 0.0 })
  parked = inputs.one_spot(edit rng)
  var ring = List.filled_by(1_000_000, i => {
    angle = tau * F64(i) / 1e6
    Point { x: angle.cos(), y: angle.sin() } * (200.0 + rng.normal())
  })

  ring.push(ring[0])
  for smoothing in [30.0, 1e4, 1e100] {
    check_smoothed("a series across 800", series, smoothing, 1)
    check_smoothed("a river", river, smoothing, 1)
    check_smoothed("a straight line", straight, smoothing, 1)
    check_smoothed("a noisy ring", ring, smoothing, 1)
    check_smoothed("one spot", parked, smoothing, 0)
  }

  check_smoothed("a river", river, 1e-300, 1)
}
