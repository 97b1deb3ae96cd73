// It stands still from 10 to 30.
fn sample(is_ring: Bool) -> Scale {
  Scale { distances: [0.0, 10.0, 30.0, 40.0], readings: [1.0, 6.0, 6.0, 26.0], is_ring }
}

test "a scale converts both ways" {
  scale = sample(each(false, true))
  (distance, reading) = each((0.0, 1.0), (4.0, 3.0), (30.0, 6.0), (35.0, 16.0), (40.0, 26.0))
  expect scale.reading_at(distance) == reading and scale.distance_at(reading) == distance
  expect scale.reading_at(20.0) == 6.0 and scale.length() == 25.0
}

test "a scale stops at an open line's ends" {
  expect sample(false).reading_at(-5.0) == 1.0 and sample(false).reading_at(45.0) == 26.0
  expect sample(false).distance_at(-1e100) == 0.0 and sample(false).distance_at(1e100) == 40.0
}

test "a scale carries on around a ring" {
  (distance, reading) = each((-5.0, -9.0), (44.0, 28.0), (115.0, 66.0))
  expect sample(true).reading_at(distance) == reading
  expect sample(true).distance_at(reading) == distance
}
