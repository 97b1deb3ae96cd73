import math { pi, tau }
import random
import ./shapes { arc, dense_series, direction, is_near, measured, path_of, point }

fn smoothed(path: [Point], smoothing: F64) -> Line {
  (smooth(measured(path), smoothing, 8.0) else panic("nothing is left")).line
}

test "a straight line stays where it is, at its full length" {
  path = [0.0, 1.0, 50.0, 50.5, 80.0].map(along => point(3, 4) + direction(0.7) * along)
  line = smoothed(path, each(1e-300, 30.0, 1000.0, 1e100))
  expect line.points == path
}

// Averaging over a length leaves sin(x) / x of a wave, where x is pi times that length over the
// wave's.
test "a wave is averaged over the smoothing, however much jitter there is on it" {
  wavelength = each(40.0, 80.0, 200.0)
  path =
    dense_series(each(0.0, 0.5, 10.0)).map(at => at + point(0, (tau * at.x / wavelength).sin()))
  height = (pi * 40.0 / wavelength).sin() / (pi * 40.0 / wavelength)
  for at in smoothed(path, 40.0).points.filter(at => 60.0 < at.x < 740.0) {
    expect at.y.is_near(height * (tau * at.x / wavelength).sin(), 0.05)
  }
}

test "jitter is smoothed right up to the ends, which stay where they are" {
  path = dense_series(0.5)
  line = smoothed(path, 30.0)
  expect line.points[0] == path[0] and line.points[line.points.size - 1] == path[20_000]
  expect line.length().is_near(800.0, 0.1)
}

test "rare spikes in dense noise leave no bumps" {
  var rng = random.new(each(0..5))
  line = smoothed(dense_series(0.0).map(at => at + point(0, 5.0 * rng.normal())), 30.0)
  expect line.points.filter(at => 30.0 < at.x < 770.0).all(at => at.y.abs() < 1.5)
}

test "jitter that comes and goes is smoothed too" {
  var rng = random.new(each(0..5))
  path = dense_series(0.0).map(at => {
    is_noisy = (at.x / 70.0).floor() % 2.0 == 1.0
    if is_noisy { at + point(rng.normal(), 3.0 * rng.normal()) } else { at }
  })

  line = smoothed(path, 30.0)
  expect line.points.filter(at => 30.0 < at.x < 770.0).all(at => at.y.abs() < 1.5)
  expect line.length().is_near(800.0, 20.0)
}

test "a corner is rounded, and isn't felt further than the smoothing from it" {
  leg = direction(F64(each(10, 90, 170, 180)).to_radians())
  points = smoothed([point(-100, 0), point(0, 0), leg * 120.0], 30.0).points
  expect is_near(points[1], point(-30, 0)) and is_near(points[points.size - 2], leg * 30.0)
  expect points.all(at => at.length() > 0.5)
}

// The noisy leg is 25 times as long as it looks.
test "a corner is rounded as much when one of its legs is noisy" {
  leg = dense_series(each(0.0, 0.5))[..5001]
  line = smoothed(leg + [point(200, 200)], 40.0)
  cut = line.points.map(at => (at - point(200, 0)).length()).min()

  // The average of 20 along each leg is 7.1 from the corner. A noisy leg looks a little shorter at
  // a corner, so more of it is averaged.
  expect cut is some(distance) and 7.0 <= distance <= 8.5
}

test "a ring is smoothed across its seam like anywhere else" {
  line = smoothed(arc(100.0, 0, 360), 30.0)
  expect line.is_ring and line.points.all(at => at.length().is_near(99.6, 0.05))

  square = smoothed(path_of([(0, 0), (100, 0), (100, 100), (0, 100), (0, 0)]), 40.0)
  expect square.is_ring and is_near(square.points[0], point(5.2, 5.2), 0.05)
}

test "the most smoothing leaves an open line straight, and a ring smaller" {
  smoothing = each(1e4, 1e100)
  expect smoothed(arc(100.0, 180, 360), smoothing).length().is_near(200.0, 1e-6)
  expect smoothed(arc(100.0, 0, 360), smoothing).points.all(at => at.length().is_near(60.6, 0.1))
}

test "a long line needs only a few points, however small the smoothing" {
  path = path_of([(0, 0), (1e12, 0), (1e12, 1e12)])
  expect smoothed(path, each(1e-300, 1.0, 1e9)).points.size < 40
}

test "nothing is left of a ring that's a speck beside a character" {
  expect smooth(measured(arc(0.1, 0, 360)), 30.0, 8.0) is none
}
