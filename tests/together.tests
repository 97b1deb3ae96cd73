// Examples of lines that are labeled together.

import random
import ../lettering {
  Label, Layout, NamedLine, Options, Point, Rectangle, Surroundings, place, place_all,
}
import ../src/shapes { point }
import ./collisions { find_collision, placed, touch }
import ./labels { Extent, extent_of, is_level, only_label, runs_from }
import ./maps { area, named, unnamed }

fn only_level_label(layout: Layout) -> Label {
  expect is_level(only_label(layout))
  layout.labels[0]
}

fn is_whole(layout: Layout, line: NamedLine) -> Bool {
  layout.labels.is_empty() and layout.pieces.size == 1 and layout.pieces[0].points == line.path
}

test "a line that's alone gets the label that `place` gives it" {
  line = named([(0, 0), (400, 0)])
  layout = placed([line])[0]
  expect layout == place(line.path, line.widths)
  expect runs_from(only_level_label(layout), 160, 240, 1e-9)
}

test "a label moves aside for a line that crosses it" {
  crossing = unnamed([(200, -50), (200, 50)])
  clearance = each(0.0, 6.0)
  layouts = placed([named([(0, 0), (400, 0)]), crossing], Surroundings { clearance })
  Extent { left, right } = extent_of(only_level_label(layouts[0]))
  expect clearance - touch <= max(200.0 - right, left - 200.0) <= clearance + 2.51
  expect is_whole(layouts[1], crossing)
}

test "a line of one point gets no label or pieces, but is still an obstacle" {
  layouts = placed([named([(0, 0), (400, 0)]), named([(190, 3)])])
  expect 190.0 - touch <= only_label(layouts[0]).start <= 192.51
  expect layouts[1].labels == [] and layouts[1].pieces == [] and layouts[1].length == 0.0
}

test "a line whose text has no width is left whole, and is still an obstacle" {
  options = Options { smoothing: 30.0, repeat_gap: 0.0, uphill: :left }
  blank = NamedLine { ..named([(190, -50), (190, 50)], options), widths: [0.0, 0.0] }
  layouts = placed([named([(0, 0), (400, 0)]), blank])
  expect 190.0 - touch <= only_label(layouts[0]).start <= 192.51
  expect is_whole(layouts[1], blank)
  expect layouts[1].pieces[0].start == 0.0 and layouts[1].pieces[0].end == 100.0
}

test "a blocked label goes as near to the middle as it can, on whichever side that is" {
  line = each(named([(0, 0), (10_000, 0)]), named([(10_000, 0), (0, 0)]))
  layout = placed([line], Surroundings { keep_out: [area(2000, -9, 7000, 9)] })[0]
  expect 7000.0 - touch <= extent_of(only_level_label(layout)).left <= 7002.51
}

test "a label is found between two keep-out areas, far from the middle, if it fits" {
  line = named([(0, 0), (1000, 0)])
  keep_out: List<Rectangle> = [area(-10, -20, 700, 20), area(790, -20, 1010, 20)]
  Extent { left, right } = extent_of(only_level_label(placed([line], Surroundings { keep_out })[0]))
  expect 700.0 - touch <= left and right <= 790.0 + touch

  narrower: List<Rectangle> = [keep_out[0], area(779, -20, 1010, 20)]
  layout = placed([line], Surroundings { keep_out: narrower })[0]
  expect is_whole(layout, line) and layout.pieces[0].end - layout.pieces[0].start == 1000.0
}

test "a label is found in a small frame on a very long line, if its height fits" {
  end = each(1e6, 1e12)
  line = named([(-end, 50), (end, 50)])
  Extent { left, right } = extent_of(
    only_level_label(place_all([line], Surroundings { frame: area(300, 0, 400, 100) })[0])
  )
  expect 300.0 - touch <= left and right <= 400.0 + touch
  expect is_whole(place_all([line], Surroundings { frame: area(300, 46, 400, 100) })[0], line)
}

test "repeats are found in narrow openings too" {
  line = named([(0, 0), (10_000, 0)], Options { repeat_gap: 1500.0 })
  edges: List<F64> = [-10, 1003, 3217, 5555, 7771, 9900]
  keep_out =
    List.filled_by(5, i => area(edges[i] + if i > 0 { 88.0 } else { 0.0 }, -9, edges[i + 1], 9))
  expect placed([line], Surroundings { keep_out })[0].labels.size == 5
}

// One leg's repeats leave openings as short as 49 for a label of 40, and `place` tries every 11.
// The route isn't a ring, where either leg could come first, and `repeat_gap` could rule both out.
test "a repeat is found in an opening that the line's other repeats leave" {
  route =
    named([(0, 0), (2000, 0), (F64(each(0..11)), 1)], Options { offset: 10.0, repeat_gap: 49.0 })

  keep_out = each(List<Rectangle>(), [area(1975, -30, 2010, 30)])
  labels = placed([NamedLine { ..route, widths: List.filled(5, 8.0) }], Surroundings {
    keep_out,
  })[0].labels

  lefts = labels.map(label => label.glyphs[0].position.x).sorted()
  expect lefts[0] < 110.0 and lefts[lefts.size - 1] > 1850.0
  for i in 1..lefts.size { expect lefts[i] - lefts[i - 1] < 88.0 }
}

// The first label has to move, so the first leg's repeats aren't there when openings are first
// sought.
test "it's found even if those repeats were placed in the same search" {
  route = named([(-2000, 0), (2000, 0), (F64(each(0..11)), 1)], Options {
    offset: 10.0,
    repeat_gap: 49.0,
  })

  line = NamedLine { ..route, widths: List.filled(5, 8.0) }
  labels = placed([line], Surroundings { keep_out: [area(990, -30, 1010, 30)] })[0].labels
  lefts = labels.map(label => label.glyphs[0].position.x).filter(x => 100.0 < x < 900.0).sorted()
  expect lefts.size >= 17
  for i in 1..lefts.size { expect lefts[i] - lefts[i - 1] < 88.0 }
}

test "repeats that collide with nothing are those of `place`, on a ring where many stretches tie" {
  side = 300.0 + 37.0 * F64(each(0..20))
  ring = named([(0, 0), (side, 100), (side, 900), (-90, 700), (0, 0)], Options {
    repeat_gap: 1.0,
    max_bend: 0.0,
  })

  alone = place(ring.path, ring.widths, ring.options)
  expect find_collision([ring], [alone], Surroundings {}, touch) == none
  expect placed([ring]) == [alone]
}

test "of two lines that want the same room, the first in the list gets it" {
  a = named([(0, 0), (100, 0)], Options { offset: -10.0 })
  b = named([(0, 20), (100, 20)], Options { offset: 10.0 })
  lines = each([a, b], [b, a])
  layouts = placed(lines)
  expect runs_from(only_level_label(layouts[0]), 10, 90, 1e-9)
  expect is_whole(layouts[1], lines[1])
}

test "a repeat never costs another line its name" {
  a = named([(0, 0), (400, 0)], Options { offset: -10.0, repeat_gap: 10.0 })
  b = named([(20, 20), (110, 20)], Options { offset: 10.0 })
  expect place(a.path, a.widths, a.options).labels.size == 3

  layouts = placed([a, b])
  expect runs_from(only_level_label(layouts[1]), 25, 105, 1e-9)
  labels = layouts[0].labels
  expect labels.size == 2 and labels.all(is_level)
  expect runs_from(labels[0], 160, 240, 1e-9) and extent_of(labels[1]).left >= 250.0
}

test "of two lines' repeats that want the same room, the first line's get it" {
  options = Options { offset: -10.0, repeat_gap: 0.0 }
  a = named([(0, 0), (260, 0)], options)
  b = named([(170, 20), (430, 20)], Options { ..options, offset: 10.0 })
  expect placed(each([a, b], [b, a])).map(layout => layout.labels.size) == [3, 2]
}

test "a line's repeats keep the clearance from each other, even if that's more than their gap" {
  line = named([(0, 0), (1000, 0)], Options { repeat_gap: 0.0 })
  expect placed([line], Surroundings { clearance: 29.0 })[0].labels.size == 9
}

test "a label stays off the other leg of a sharp corner" {
  line = named([(0, 0), (130, 480), (260, 0)], Options { offset: 10.0 })
  alone = place(line.path, line.widths, line.options)
  expect find_collision([line], [alone], Surroundings {}, -touch) is not none
  expect placed([line])[0].labels.size == 1
}

fn there_and_back(offset: F64) -> NamedLine {
  route = named([(0, 0), (200, 0), (0, 0)], Options { offset, repeat_gap: 20.0 })
  NamedLine { ..route, widths: List.filled(4, 10.0) }
}

test "repeats on a route that comes back along itself don't overlap" {
  expect placed([there_and_back(10.0)])[0].labels.size >= 2
}

test "a route gets no label if its other leg would be drawn through the text" {
  expect is_whole(placed([there_and_back(0.0)])[0], there_and_back(0.0))
}

test "pieces are cut only for their own line's labels, and aren't clipped to the frame" {
  lines = [named([(0, 0), (400, 0)]), unnamed([(-900, 6), (900, 6)])]
  layouts = placed(lines, Surroundings { frame: area(100, -50, 300, 50) })
  expect layouts[0].pieces.map(piece => (piece.start, piece.end)) == [(0.0, 160.0), (240.0, 400.0)]
  expect is_whole(layouts[1], lines[1])
}

test "at least 390 of 500 series in crowded charts get a label, and none collides" {
  set_time_limit(120s)
  var rng = random.new(1), count = 0
  widths: List<F64> = [10, 8, 4, 4, 8, 10, 8, 4, 4, 8]
  options = Options { offset: 12.0, smoothing: 40.0 }
  for _ in 0..100 {
    lines = [220.0, 260.0, 300.0, 340.0, 380.0].map(start => {
      var path: List<Point> = [point(0, start)]
      for i in 1..=430 { path.push(path[i - 1] + point(2, 2.0 * rng.normal())) }
      NamedLine { path, widths, height: 12.0, options }
    })

    layouts = placed(lines, Surroundings { frame: area(0, 0, 860, 600), clearance: 2.0 })
    count += layouts.sum(layout => layout.labels.size)
  }

  expect count >= 390
}
