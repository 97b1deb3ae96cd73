import ./shapes { is_near, measured, path_of, point }

fn elbow() -> Line { measured(path_of([(0, 0), (30, 0), (30, 40)])) }

test "a path needs two different points" {
  expect Line.measure([]) is none
  expect Line.measure(path_of([(1, 2)])) is none
  expect Line.measure(path_of([(1, 2), (1, 2)])) is none
}

test "repeated points are dropped" {
  line = measured(path_of([(0, 0), (0, 0), (3, 4), (3, 4), (3, 5)]))
  expect line.points == path_of([(0, 0), (3, 4), (3, 5)])
  expect line.distances == [0.0, 5.0, 6.0]
}

test "a distance names a point" {
  expect elbow().point_at(15.0) == point(15, 0)
  expect elbow().point_at(30.0) == point(30, 0)
  expect elbow().point_at(40.0) == point(30, 10)
  expect elbow().point_at(-1.0) == point(0, 0)
  expect elbow().point_at(71.0) == point(30, 40)
}

test "a part has each corner once" {
  expect elbow().between(15.0, 40.0) == path_of([(15, 0), (30, 0), (30, 10)])
  expect elbow().between(0.0, 30.0) == path_of([(0, 0), (30, 0)])
  expect elbow().between(30.0, 70.0) == path_of([(30, 0), (30, 40)])
}

test "smoothing rounds a corner, and leaves the ends and straight parts alone" {
  expect is_near(elbow().smoothed_at(30.0, 4.0), point(29, 1))
  for x in [0.0, 1.0, 26.0] { expect is_near(elbow().smoothed_at(x, 4.0), point(x, 0)) }
  expect elbow().smoothed_at(70.0, 4.0) == point(30, 40)
}

test "distances carry on around a ring" {
  ring = measured(path_of([(0, 0), (10, 0), (10, 10), (0, 10), (0, 0)]))
  expect ring.is_ring and not elbow().is_ring
  expect ring.point_at(-2.0) == point(0, 2) and ring.point_at(42.0) == point(2, 0)
  expect ring.between(25.0, 55.0) == path_of([(5, 10), (0, 10), (0, 0), (10, 0), (10, 5)])
  expect ring.between(-5.0, 5.0) == path_of([(0, 5), (0, 0), (5, 0)])
  expect is_near(ring.smoothed_at(each(0.0, 40.0), 4.0), point(1, 1))
}

test "straight spans run between corners, and through other points" {
  line = measured(path_of([(0, 0), (10, 0), (30, 0), (30, 3), (50, 3), (40, 3)]))
  expect line.straight_spans(2.0).map(span => (span.start, span.end))
    == [(0.0, 28.0), (35.0, 51.0), (55.0, 63.0)]
}

test "a ring's seam only ends a straight span if it's a corner" {
  at_corner = measured(path_of([(0, 0), (10, 0), (0, 0)]))
  expect at_corner.straight_spans(1.0).map(span => (span.start, span.end))
    == [(1.0, 9.0), (11.0, 19.0)]
  midway = measured(path_of([(4, 0), (10, 0), (0, 0), (4, 0)]))
  expect midway.straight_spans(1.0).map(span => (span.start, span.end))
    == [(-3.0, 5.0), (7.0, 15.0), (17.0, 25.0)]
}
