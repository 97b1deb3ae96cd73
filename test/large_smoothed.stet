// Smooths very large inputs. None would finish if the work grew with both the points and the
// smoothing.

import lettering { Options, Point }
import math { tau }
import random

type WrongCount { name: Text, labels: Int }

WrongCount is Shown {
  fn text(self) -> Text { "{@name} shouldn't get {@labels} labels" }
}

fn check(name: Str, path: [Point], smoothing: F64, count: Int) {
  began = Clock.monotonic()
  layout = lettering.place(path, List.filled(10, 8.0), Options { smoothing })
  took = (Clock.monotonic() - began).ms()
  Console.print("{name}, smoothed by {smoothing}: {layout.labels.size} labels in {took} ms")
  if layout.labels.size != count { fail WrongCount { name, labels: layout.labels.size } }
}

fn main() {
  var rng = random.new(1)
  series = List.filled_by(1_000_000, i => Point { x: F64(i) / 1250.0, y: 3.0 * rng.normal() })
  river = List.filled_by(1_000_000, i => Point { x: F64(i), y: 40.0 * (F64(i) / 80.0).sin() })
  straight = List.filled_by(1_000_000, i => Point { x: F64(i), y: 0.0 })
  parked = List.filled_by(1_000_000, _ => Point { x: rng.float(), y: rng.float() })
  var ring = List.filled_by(1_000_000, i => {
    angle = tau * F64(i) / 1e6
    Point { x: angle.cos(), y: angle.sin() } * (200.0 + rng.normal())
  })

  ring.push(ring[0])
  for smoothing in [30.0, 1e4, 1e100] {
    check("a series across 800", series, smoothing, 1)
    check("a river", river, smoothing, 1)
    check("a straight line", straight, smoothing, 1)
    check("a noisy ring", ring, smoothing, 1)
    check("one spot", parked, smoothing, 0)
  }

  check("a river", river, 1e-300, 1)
}
