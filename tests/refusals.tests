// What `place_all` refuses, and what it says.

import ../lettering { MapProblem, NamedLine, Options, Surroundings, place, place_all }
import ./maps { area, named, unnamed }

fn level(y: F64) -> NamedLine { named([(0, y), (400, y)]) }

fn out_of_range() -> F64 {
  each(0.0 / 0.0, F64.infinity(), -F64.infinity(), 1e101, -1e101)
}

test "an empty list gives no layouts" { expect place_all([]) == [] }

test "there's a layout for each line, in order" {
  lines = [level(0.0), unnamed([]), unnamed([(5, 90)]), unnamed([(0, 200), (9, 200)]), level(300.0)]
  expect place_all(lines) == lines.map(line => place(line.path, line.widths, line.options))
}

test "text needs a height above 0" {
  line = NamedLine { ..level(100.0), height: each(0.0, -1.0), widths: [each(8.0, 0.0)] }
  expect place_all([level(0.0), level(50.0), line]) fails :bad_height(2)
  expect place_all([NamedLine { ..line, widths: [] }]).size == 1
}

test "a height that's out of range is refused, even with no text" {
  line = NamedLine { ..each(level(100.0), unnamed([])), height: out_of_range() }
  expect place_all([level(0.0), level(50.0), line]) fails :bad_height(2)
}

test "what `place` would refuse is refused, with the first bad line's index" {
  padded = NamedLine { ..level(100.0), options: Options { padding: -1.0 } }
  expect place_all([level(0.0), level(50.0), padded]) fails :bad_line(2, :bad_padding)
  expect place_all([unnamed([(0, 0), (1e101, 0)]), padded]) fails :bad_line(0, :bad_point(1))

  vast = named([(0, 9), (1e20, 9)])
  expect place_all([level(0.0), vast, padded]) fails :bad_line(1, :characters_too_small)
  endless = named([(0, 9), (1e9, 9)], Options { repeat_gap: 0.0 })
  expect place_all([level(0.0), endless, padded]) fails :bad_line(1, :too_many_repeats)
}

test "a clearance that's negative or out of range is refused" {
  clearance = each(-1.0, out_of_range())
  expect place_all([level(0.0)], Surroundings { clearance }) fails :bad_clearance
  expect place_all([], Surroundings { clearance }) fails :bad_clearance
}

test "a rectangle that's inside out or out of range is refused" {
  far = out_of_range()
  bad = each(area(10, 0, 5, 9), area(0, 10, 9, 5), area(far, 0, 9, 9), area(0, 0, 9, far))
  expect place_all([level(0.0)], Surroundings { frame: bad }) fails :bad_frame
  keep_out = [area(1, 1, 1, 1), bad]
  expect place_all([level(0.0)], Surroundings { keep_out }) fails :bad_keep_out(1)
}

test "the surroundings are checked first, then a line's height, and then the rest of it" {
  inside_out = area(9, 0, 0, 9)
  var line = NamedLine { ..level(0.0), height: 0.0, options: Options { padding: -1.0 } }
  var surroundings = Surroundings { clearance: -1.0, frame: inside_out, keep_out: [inside_out] }
  expect place_all([line], surroundings) fails :bad_clearance
  surroundings.clearance = 0.0
  expect place_all([line], surroundings) fails :bad_frame
  surroundings.frame = area(0, 0, 9, 9)
  expect place_all([line], surroundings) fails :bad_keep_out(0)
  surroundings.keep_out = [area(0, 0, 9, 9)]
  expect place_all([line], surroundings) fails :bad_height(0)
  line.height = 10.0
  expect place_all([line], surroundings) fails :bad_line(0, :bad_padding)
}

test "a refusal's text says which line and which value" {
  expect "{MapProblem.bad_line(2, :bad_padding)}" == "line 2: padding must be from 0 to 1e100"
  expect "{MapProblem.bad_height(2)}".starts_with("line 2: height must be")
  expect "{MapProblem.bad_keep_out(1)}".starts_with("keep-out area 1 must")
}
