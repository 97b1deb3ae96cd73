import ./course { Course }
import ./shapes { measured, point }

fn wave(point_spacing: F64) -> Rail {
  path = List.filled_by(200, i => point(point_spacing * F64(i), point_spacing * F64(i).sin() / 7.0))
  Rail.new(measured(path), 8.0, 10.0)
}

// README.md's account of time and memory rests on this.
test "the tries grow with the line's length, up to three labels' widths for each point" {
  rail = wave(each(1.0, 20.0, 200.0, 1e6))
  labels_long = min(rail.line.length() / 80.0, 3.0 * 200.0)
  expect F64(starting_places(rail, 80.0, none).size) <= 34.0 * labels_long + 5.0
}

test "a curve is tried at every 1/32 of the label's width" {
  places = starting_places(wave(20.0), 80.0, none).filter(place => place >= 0.0).sorted()
  for i in 1..places.size { expect places[i] - places[i - 1] <= 2.5 + 1e-9 }
}

type Length = Int where 0 <= it <= 400

test "a long straight segment is tried eight times in each repeat's length" (
  width: Length,
  gap: Length,
) {
  label_width = 8.0 + F64(width)
  rail = Rail.new(measured([point(0, 0), point(9000, 0), point(9000, 7000)]), 8.0, 0.0)
  places = (starting_places(rail, label_width, F64(gap)) + [16_000.0]).sorted()

  // NOTES.md allows a millionth for rounding.
  step = (label_width + F64(gap)) * (1.0 + 1e-6) / 8.0
  for i in 1..places.size { expect places[i] - places[i - 1] <= step + 1e-9 }
}

test "only the best stretch is kept, unless all are asked for" {
  widths = List.filled(10, 8.0)
  course = Course.unsmoothed(wave(20.0).line)
  search = Search.new(course, widths, Options {})
  kept = search.stretches_on(wave(20.0), none, keeps_all: false)
  expect kept.size == 1

  found = search.stretches_on(wave(20.0), none, keeps_all: true)
  expect found.size > 1000 and found.all(stretch => stretch.cost >= kept[0].cost)
}
