// Examples of lines that are labeled together.

import random
import ../lettering { Label, Layout, NamedLine, Options, Point, Surroundings, place }
import ../src/shapes { point }
import ./collisions { find_collision, placed, touch }
import ./maps { area, named, unnamed }

// Returns the least and the greatest x of a level label whose characters are 8 wide.
fn extent_of(label: Label) -> (F64, F64) {
  expect label.glyphs.all(glyph => glyph.angle == 0.0)
  (label.glyphs[0].position.x - 4.0, label.glyphs[label.glyphs.size - 1].position.x + 4.0)
}

fn only_extent(layout: Layout) -> (F64, F64) {
  expect layout.labels.size == 1
  extent_of(layout.labels[0])
}

fn runs_from(label: Label, left: F64, right: F64) -> Bool {
  extent_of(label).0.is_near(left, 1e-9) and extent_of(label).1.is_near(right, 1e-9)
}

fn is_whole(layout: Layout, line: NamedLine) -> Bool {
  layout.labels.is_empty() and layout.pieces.size == 1 and layout.pieces[0].points == line.path
}

test "a line that's alone gets the label that `place` gives it" {
  line = named([(0, 0), (400, 0)])
  layout = placed([line])[0]
  expect layout == place(line.path, line.widths) and runs_from(layout.labels[0], 160, 240)
}

test "a label moves aside for a line that crosses it" {
  crossing = unnamed([(200, -50), (200, 50)])
  clearance = each(0.0, 6.0)
  layouts = placed([named([(0, 0), (400, 0)]), crossing], Surroundings { clearance })
  (left, right) = only_extent(layouts[0])
  expect right <= 200.0 - clearance + touch or left >= 200.0 + clearance - touch
  expect is_whole(layouts[1], crossing)
}

test "of two lines that want the same room, the first in the list gets it" {
  a = named([(0, 0), (100, 0)], Options { offset: -10.0 })
  b = named([(0, 20), (100, 20)], Options { offset: 10.0 })
  lines = each([a, b], [b, a])
  layouts = placed(lines)
  expect layouts[0].labels.size == 1 and runs_from(layouts[0].labels[0], 10, 90)
  expect is_whole(layouts[1], lines[1])
}

test "a repeat never costs another line its name" {
  a = named([(0, 0), (400, 0)], Options { offset: -10.0, repeat_gap: 10.0 })
  b = named([(20, 20), (110, 20)], Options { offset: 10.0 })
  expect place(a.path, a.widths, a.options).labels.size == 3

  layouts = placed([a, b])
  expect layouts[1].labels.size == 1 and runs_from(layouts[1].labels[0], 25, 105)
  expect layouts[0].labels.size == 2 and runs_from(layouts[0].labels[0], 160, 240)
  expect extent_of(layouts[0].labels[1]).0 >= 250.0
}

test "of two lines' repeats that want the same room, the first line's get it" {
  options = Options { offset: -10.0, repeat_gap: 0.0 }
  a = named([(0, 0), (260, 0)], options)
  b = named([(170, 20), (430, 20)], Options { ..options, offset: 10.0 })
  expect placed(each([a, b], [b, a])).map(layout => layout.labels.size) == [3, 2]
}

test "a line's repeats keep the clearance from each other, even if that's more than their gap" {
  line = named([(0, 0), (1000, 0)], Options { repeat_gap: 0.0 })
  expect placed([line], Surroundings { clearance: 29.0 })[0].labels.size == 9
}

test "a label stays off the other leg of a sharp corner" {
  line = named([(0, 0), (130, 480), (260, 0)], Options { offset: 10.0 })
  alone = place(line.path, line.widths, line.options)
  expect find_collision([line], [alone], Surroundings {}, -touch) is not none
  expect placed([line])[0].labels.size == 1
}

fn there_and_back(offset: F64) -> NamedLine {
  route = named([(0, 0), (200, 0), (0, 0)], Options { offset, repeat_gap: 20.0 })
  NamedLine { ..route, widths: List.filled(4, 10.0) }
}

test "repeats on a route that comes back along itself don't overlap" {
  expect placed([there_and_back(10.0)])[0].labels.size >= 2
}

test "a route gets no label if its other leg would be drawn through the text" {
  expect is_whole(placed([there_and_back(0.0)])[0], there_and_back(0.0))
}

test "pieces are cut only for their own line's labels, and aren't clipped to the frame" {
  lines = [named([(0, 0), (400, 0)]), unnamed([(-900, 6), (900, 6)])]
  layouts = placed(lines, Surroundings { frame: area(100, -50, 300, 50) })
  expect layouts[0].pieces.map(piece => (piece.start, piece.end)) == [(0.0, 160.0), (240.0, 400.0)]
  expect is_whole(layouts[1], lines[1])
}

test "at least 390 of 500 series in crowded charts get a label, and none collides" {
  set_time_limit(120s)
  var rng = random.new(1), count = 0
  widths: List<F64> = [10, 8, 4, 4, 8, 10, 8, 4, 4, 8]
  options = Options { offset: 12.0, smoothing: 40.0 }
  for _ in 0..100 {
    lines = [220.0, 260.0, 300.0, 340.0, 380.0].map(start => {
      var path: List<Point> = [point(0, start)]
      for i in 1..=430 { path.push(path[i - 1] + point(2, 2.0 * rng.normal())) }
      NamedLine { path, widths, height: 12.0, options }
    })

    layouts = placed(lines, Surroundings { frame: area(0, 0, 860, 600), clearance: 2.0 })
    count += layouts.sum(layout => layout.labels.size)
  }

  expect count >= 390
}
