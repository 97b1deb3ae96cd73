import ./shapes { measured, point }

fn wave(point_spacing: F64) -> Rail {
  path = List.filled_by(200, i => point(point_spacing * F64(i), point_spacing * F64(i).sin() / 7.0))
  Rail.new(measured(path), 8.0, 10.0)
}

// README.md's account of time and memory rests on this.
test "the tries grow with the line's length, up to three labels' widths for each point" {
  rail = wave(each(1.0, 20.0, 200.0, 1e6))
  labels_long = min(rail.line.length() / 80.0, 3.0 * 200.0)
  expect F64(starting_places(rail, 80.0, none).size) <= 34.0 * labels_long + 5.0
}

test "a curve is tried at every 1/32 of the label's width" {
  places = starting_places(wave(20.0), 80.0, none).filter(place => place >= 0.0).sorted()
  for i in 1..places.size { expect places[i] - places[i - 1] <= 2.5 + 1e-9 }
}

test "with no repeats, only the best stretch is kept" {
  widths = List.filled(10, 8.0)
  kept = find_stretches(wave(20.0), widths, Options {})
  expect kept.size == 1

  // A gap this long adds no places to try.
  found = find_stretches(wave(20.0), widths, Options { repeat_gap: 1e9 })
  expect found.size > 1000 and found.all(stretch => stretch.cost >= kept[0].cost)
}
