import math { tau }
import random
import ./options { Options }
import ./polygons { box_corners, distance_between }
import ./reading { Glyph }
import ./shapes { dense_series, direction, measured, path_of, point }

fn named(pairs: [(F64, F64)], options: Options = Options {}) -> NamedLine {
  NamedLine { path: path_of(pairs), widths: [20.0], height: 10.0, options }
}

// One level character of a line's, 20 by 10, which stands for 20 of its path from `start`.
fn footprint_at(x: F64, y: F64, start: F64, line: NamedLine) -> Footprint {
  glyphs: List<Glyph> = [Glyph { position: point(x, y), angle: 0.0 }]
  label = Label { glyphs, start, end: start + 20.0, is_reversed: false, straightness: 1.0 }
  Footprint.new(label, 0, line, Course.unsmoothed(measured(line.path)))
}

// The box runs from (40, -5) to (60, 5).
fn is_clear_amid(others: [NamedLine], surroundings: Surroundings) -> Bool {
  line = named([(0, 0), (100, 0)])
  Obstacles.new([line] + others, surroundings).blocker_of(footprint_at(50, 0, 40, line)) is none
}

fn is_off_own_path(x: F64, y: F64, start: F64, line: NamedLine) -> Bool {
  obstacles = Obstacles.new([line], Surroundings { clearance: 50.0 })
  obstacles.blocker_of(footprint_at(x, y, start, line)) is none
}

test "a box stays the clearance inside each side of the frame" {
  (least, greatest) = (point(38, -7), point(62, 7))
  expect is_clear_amid([], Surroundings { frame: Rectangle { least, greatest }, clearance: 2.0 })

  nudge = each(point(0.1, 0), point(-0.1, 0), point(0, 0.1), point(0, -0.1), point(900, 900))
  frame = Rectangle { least: least + nudge, greatest: greatest + nudge }
  expect not is_clear_amid([], Surroundings { frame, clearance: 2.0 })
}

test "it stays the clearance from a keep-out area" {
  keep_out: List<Rectangle> = [Rectangle { least: point(63, -9), greatest: point(90, 9) }]
  expect is_clear_amid([], Surroundings { keep_out, clearance: 3.0 })
  expect not is_clear_amid([], Surroundings { keep_out, clearance: 3.1 })
}

test "it stays the clearance from another line, even one with no length, or too long to measure" {
  other = NamedLine {
    path: each(
      path_of([(0, 8), (100, 8), (100, 8)]),
      path_of([(50, 8)]),
      path_of([(50, 8), (50, 8)]),
      path_of([(0, 1e100), (0, 90), (50, 8), (90, 90)]),
    ),
  }

  expect is_clear_amid([other], Surroundings { clearance: 2.9 })
  expect not is_clear_amid([other], Surroundings { clearance: 3.1 })
}

test "it stays the clearance from a label that's been added, even its own line's" {
  line = named([(0, 0), (100, 0)])
  var obstacles = Obstacles.new([line], Surroundings { clearance: 3.0 })
  obstacles.add_label(footprint_at(50, 0, 40, line))
  expect obstacles.blocker_of(footprint_at(73, 0, 63, line)) is none
  expect obstacles.blocker_of(footprint_at(72, 0, 62, line)) is some(:character(_))
}

// The path comes back through the box until it's 25 beyond the label's end.
test "its own path is let off for the padding and one text height, at each end" {
  hook: List<(F64, F64)> = [(0, 0), (70, 0), (70, 2), (57, 2)]
  (pairs, start) = each((hook, 40.0), (hook.reversed(), 25.0))
  offset = each(0.0, 5.0, -5.0)
  expect is_off_own_path(50, 0, start, named(pairs, Options { offset, padding: 15.0 }))
  expect not is_off_own_path(50, 0, start, named(pairs, Options { offset, padding: 14.9 }))
}

test "with an offset of over half the height, none of its own path is let off" {
  side = each(1.0, -1.0)
  options = Options { offset: 5.1 * side, padding: 99.0 }
  expect is_off_own_path(50, 5.1 * side, 40, named([(0, 0), (100, 0)], options))
  spiked = named([(0, 0), (49, 0), (50, side), (51, 0), (100, 0)], options)
  expect not is_off_own_path(50, 5.1 * side, 40, spiked)
}

test "what's let off runs across a ring's seam, and the rest of the ring still counts" {
  (x, start) = each((50.0, 230.0), (58.0, 238.0), (61.0, 1.0))
  ring = named([(50, 0), (100, 0), (100, 20), (0, 20), (0, 0), (50, 0)])
  expect is_off_own_path(x, 0, start, ring)
  expect not is_off_own_path(x, 20, start, ring)
  expect not is_off_own_path(each(25.0, 90.0), 0, start, ring)
  expect is_off_own_path(x, 20, start, NamedLine { ..ring, options: Options { padding: 1e100 } })
}

// The path is 50 times as long as it looks.
test "with smoothing, what's let off is measured along the smoothed line" {
  options = Options { smoothing: 30.0, padding: 5.0 }
  line = NamedLine { path: dense_series(1.0), widths: [20.0], height: 10.0, options }
  course = Course.new(measured(line.path), 30.0, 20.0)
  Span { start, end } = course.stands_for(400.0, 420.0) else panic("it's an open line")
  obstacles = Obstacles.new([line], Surroundings {})
  for (x, is_clear) in [(394.0, false), (396.0, true), (424.0, true), (426.0, false)] {
    glyphs: List<Glyph> = [Glyph { position: point(x, 0), angle: 0.0 }]
    label = Label { glyphs, start, end, is_reversed: false, straightness: 1.0 }
    expect (obstacles.blocker_of(Footprint.new(label, 0, line, course)) is none) == is_clear
  }
}

// Returns the segments that get the full test for a collision with a box of the first line's. The
// time that a crowded map takes goes by how many there are.
fn Obstacles.segments_tested(self, center: Point, angle: F64) -> List<Segment> {
  boxes = collision.boxes_of([Glyph { position: center, angle }], [8.0], 10.0)
  var tested = List<Segment>()
  _ = @paths.find(Vicinity.new(boxes, @clearance, 0), (segment, _) => {
    tested.push(segment)
    false
  })

  tested
}

test "a box is tested against the segments that are near it, whatever their length and angle" (
  seed: Int,
) {
  var rng = random.new(seed)
  lines = List.filled_by(200, _ => {
    middle = point(rng.normal(), rng.normal()) * 200.0
    half = direction(tau * rng.float()) * 10.0.pow(7.0 * rng.float())
    NamedLine { path: [middle - half, middle + half] }
  })

  clearance = 5.0 * rng.float()
  obstacles = Obstacles.new(lines, Surroundings { clearance })
  for _ in 0..10 {
    (center, angle) = (point(rng.normal(), rng.normal()) * 200.0, tau * rng.float())
    corners = box_corners(center, angle, 8.0, 10.0, 0.0)
    tested = obstacles.segments_tested(center, angle).map(segment => segment.line_index)
    for i, line in lines {
      distance = distance_between(corners, line.path)
      if distance <= if i == 0 { 0.0 } else { clearance } { expect tested.has(i) }
      if distance > 20.0 + 2.0 * clearance { expect not tested.has(i) }
    }
  }
}

// A box that was tested against every lap that it's merely near would make the time quadratic.
test "a box is only tested against the laps of its own line that it all but touches" (seed: Int) {
  var rng = random.new(seed)
  angle = tau * rng.float()

  // It goes back and forth within 1 of the axis, with its points at different places each time.
  path = List.filled_by(2000, i => {
    x = 3.0 * F64((i % 40 - 20).abs()) + rng.float()
    point(x, F64(i / 20) / 100.0).rotate(direction(angle))
  })

  obstacles = Obstacles.new([NamedLine { path }], Surroundings { clearance: 10.0 * rng.float() })
  for _ in 0..10 {
    center = point(20.0 + 20.0 * rng.float(), 20.0 * rng.float() - 10.0).rotate(direction(angle))
    corners = box_corners(center, angle, 8.0, 10.0, 0.0)
    for segment in obstacles.segments_tested(center, angle) {
      expect distance_between(corners, [segment.from, segment.to]) < 0.05
    }
  }
}
