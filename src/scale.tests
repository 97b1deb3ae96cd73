// It stands still from 10 to 30.
fn sample(is_ring: Bool) -> Scale {
  Scale { distances: [0.0, 10.0, 30.0, 40.0], readings: [1.0, 6.0, 6.0, 26.0], is_ring }
}

test "a scale converts both ways" {
  scale = sample(each(false, true))
  (distance, reading) = each((0.0, 1.0), (4.0, 3.0), (30.0, 6.0), (35.0, 16.0), (40.0, 26.0))
  expect scale.reading_at(distance) == reading and scale.distance_at(reading) == distance
  expect scale.reading_at(20.0) == 6.0 and scale.length() == 25.0
}

test "a scale stops at an open line's ends" {
  expect sample(false).reading_at(-5.0) == 1.0 and sample(false).reading_at(45.0) == 26.0
  expect sample(false).distance_at(-1e100) == 0.0 and sample(false).distance_at(1e100) == 40.0
}

test "a scale carries on around a ring" {
  (distance, reading) = each((-5.0, -9.0), (44.0, 28.0), (115.0, 66.0))
  expect sample(true).reading_at(distance) == reading
  expect sample(true).distance_at(reading) == distance
}

test "levels that go back and forth are first reached, and last left, between their marks" {
  (distances, levels) = ([0.0, 10.0, 20.0, 30.0], [0.0, 8.0, 2.0, 12.0])
  reached = Scale.furthest_yet(distances, levels, false)
  left = Scale.least_to_come(distances, levels, false)
  (level, first, last) = each((1.0, 1.25, 1.25), (4.0, 5.0, 22.0), (9.0, 27.0, 27.0))
  expect reached.distance_at(level).is_near(first, 1e-9)
  expect left.distance_at(level).is_near(last, 1e-9)
}

test "around a ring, a level can be reached on the lap before, or left on the lap after" {
  (distances, levels) = ([0.0, 10.0, 20.0, 30.0], [0.0, -4.0, 16.0, 12.0])
  expect Scale.furthest_yet(distances, levels, true).distance_at(2.0).is_near(-11.0, 1e-9)
  expect Scale.least_to_come(distances, levels, true).distance_at(10.0).is_near(41.0, 1e-9)
}
