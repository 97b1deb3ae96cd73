import random
import ./shapes { arc, dense_series, measured, path_of, point }

test "jitter within the leash's reach adds nothing" {
  scale = measure(measured(dense_series(each(0.5, 5.0, 14.0))), 15.0, [])

  // The two leashes take up to 22.5 to go taut.
  expect 777.0 <= scale.length() <= 800.0
  expect (scale.readings[11_000] - scale.readings[9000]).is_near(80.0, 0.1)
}

test "a long stay in one spot adds nothing" {
  var rng = random.new(1)
  stay = List.filled_by(5000, _ => point(100.0 + rng.float(), rng.float()))
  scale = measure(measured([point(0, 0)] + stay + [point(200, 0)]), 5.0, [])
  expect scale.length().is_near(192.5, 0.5)
}

test "a path measures the same from either end" {
  path = path_of([(0, 0), (30, 5), (20, 40), (90, 10)])
  (there, back) = (measure(measured(path), 8.0, []), measure(measured(path.reversed()), 8.0, []))
  for i in 0..4 {
    expect (there.readings[i] + back.readings[3 - i]).is_near(there.length(), 1e-9)
  }
}

test "a ring measures evenly across its seam" {
  scale = measure(measured(arc(100.0, 0, 360)), 15.0, [])
  for i, reading in scale.readings {
    expect reading.is_near(scale.length() * F64(i) / 360.0, 1e-6)
  }
}

test "an exact span keeps its true length" {
  hairpin = measured(path_of([(0, 0), (50, 0), (100, 0), (0, 0)]))
  scale = measure(hairpin, 10.0, [Span { start: 0.0, end: 100.0 }])
  expect scale.readings == [0.0, 50.0, 100.0, 170.0]
}

test "a leash that's longer than the path still measures it" {
  expect measure(measured(each(arc(1.0, 0, 360), arc(1.0, 0, 90))), 1e100, []).length() > 1.0
}
