import ./shapes { arc, is_near, measured, path_of, point }

fn Rail.step(self, along: F64, width: F64) -> Station? {
  (try @advance(try @spot_at(along), width)).station
}

fn rail_of(path: [Point]) -> Rail { Rail.new(measured(path), 8.0, 0.0) }

test "a step on a straight line goes one width" {
  rail = rail_of(path_of([(0, 0), (60, 80)]))
  station = rail.step(20.0, 10.0) else panic("no room")
  expect is_near(station.position, point(18, 24))
  expect station.along.is_near(30.0, 1e-9) and station.traveled.is_near(30.0, 1e-9)
}

test "a step on a curve spans a chord" {
  // A chord as long as the radius takes in 60 degrees.
  station = rail_of(arc(100.0, 0, 180)).step(0.0, 100.0) else panic("no room")
  expect is_near(station.position, point(50, 86.6), 0.05)
}

test "a step may reach the end, but not pass it" {
  rail = rail_of(path_of([(0, 0), (0.3, 0)]))
  expect rail.step(0.1, 0.2) is not none
  expect rail.step(0.1, 0.2001) is none
  expect rail.spot_at(each(-0.1, 0.4)) is none
}

test "a step of no width stays put" {
  station = rail_of(arc(100.0, 0, 90)).step(33.0, 0.0) else panic("no room")
  expect station.along.is_near(33.0, 1e-12)
}

test "a step gives up in a tangle" {
  scribble = List.filled_by(200, i => point(F64(i % 2), 0))
  rail = rail_of(scribble + [point(100, 0)])
  expect rail.step(0.0, 8.0) is none
  expect rail.step(190.0, 8.0) is not none
}

// Characters are 8 wide here, so that's 64 of line, which includes the way out of the scribble.
test "a tangle is eight characters' worth of line, even for a narrow character" {
  width = each(8, 2)
  line_needed = each(60, 70)
  scribble = List.filled_by(line_needed - width, i => point(F64(i % 2), 0))
  expect (rail_of(scribble + [point(100, 0)]).step(0.0, F64(width)) is none) == (line_needed > 64)
}

test "a long straight line needs only a few stations" {
  expect rail_of(path_of([(0, 0), (1e9, 0), (1e9, 1e9)])).stations.size < 12
}

test "an offset rail doesn't loop on the inside of a corner" {
  rail = Rail.new(measured(path_of([(0, 0), (200, 0), (200, 200)])), 8.0, each(5.0, 20.0, 60.0))
  for i in 1..rail.stations.size {
    step = rail.stations[i].position - rail.stations[i - 1].position
    expect step.dot(point(1, 1)) > 0.0
  }
}
