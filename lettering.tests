import math { pi }
import ./src/shapes { arc, direction, is_near, path_of, point }
import ./tests/labels { expect_spans, only_label, ten }

fn letters(count: Size) -> List<F64> { List.filled(count, 10.0) }

fn level(length: F64) -> List<Point> { path_of([(0, 0), (length, 0)]) }

test "characters are set end to end in the middle of a straight line" {
  placed = only_label(place(level(100.0), [10.0, 4.0, 6.0]))
  expect placed.glyphs.size == 3
  for i, x in [45.0, 52.0, 57.0] {
    expect is_near(placed.glyphs[i].position, point(x, 0))
    expect placed.glyphs[i].angle == 0.0
  }

  expect placed.start.is_near(40.0, 1e-9) and placed.end.is_near(60.0, 1e-9)
  expect placed.straightness.is_near(1.0, 1e-9)
}

test "a label that's as long as the line fits, and a longer one is left out whole" {
  expect only_label(place(level(50.0), letters(5))).glyphs.size == 5
  expect place(level(49.99), letters(5)).labels == []
}

test "characters follow a curve, up to the bend limit" {
  // On a radius of 50, each chord of 10 turns by 11.5 degrees.
  curve = arc(50.0, 200, 340)
  placed = only_label(place(curve, letters(5), Options { max_bend: 12.0.to_radians() }))
  for glyph in placed.glyphs {
    expect is_near(glyph.position, direction(glyph.angle - pi / 2.0) * 49.67, 0.05)
  }

  expect place(curve, letters(5), Options { max_bend: 11.0.to_radians() }).labels == []
}

test "a bend limit of 0 accepts a straight line at any slope" {
  slope = List.filled_by(100, i => point(500, 700) + direction(0.7) * F64(i))
  placed = only_label(place(slope, letters(8), Options { max_bend: 0.0 }))
  expect placed.glyphs.all(glyph => glyph.angle.is_near(0.7, 1e-9))
}

test "steps that are finer than a character don't shake it" {
  stairs = List.filled_by(200, i => point(F64((i + 1) / 2), F64(i / 2)))
  placed = only_label(place(stairs, [9.0, 3.0, 9.0, 3.0, 3.0, 9.0]))
  expect placed.glyphs.all(glyph => glyph.angle.to_degrees().is_near(45.0, 3.0))
}

test "an accent of no width turns with its letter" {
  glyphs = only_label(place(arc(50.0, 200, 340), [10.0, 10.0, 0.0, 10.0])).glyphs
  expect glyphs[2].angle == glyphs[1].angle
  expect is_near(glyphs[2].position, glyphs[1].position + direction(glyphs[1].angle) * 5.0)
}

test "thin characters don't double back around a hairpin" {
  widths = [99.0] + List.filled(100, 0.05)
  expect place(path_of([(0, 0), (100, 0), (95, 0)]), widths).labels == []
  expect only_label(place(level(105.0), widths)).glyphs.map(glyph => glyph.position.x).is_sorted()
}

test "a straight stretch beats a gentle curve in the middle" {
  bow = arc(100.0, 180, 330)
  tail = bow[bow.size - 1] + direction(60.0.to_radians()) * 70.0
  placed = only_label(place(bow + [tail], letters(6)))
  expect placed.straightness > 0.9999 and placed.start > 250.0
}

test "a straight stretch at the very end beats a curve that's over 0.005 less straight" {
  // On a radius of 100, a label of 40 has a straightness of 0.993.
  // The stretch runs into the curve, or meets it at a corner, which leaves no room to slide along.
  path = each([point(-41, -100)] + arc(100.0, 270, 340), [point(-145.5, 0)] + arc(100.0, 180, 300))
  expect only_label(place(path, letters(4))).straightness > 0.999
}

test "the gentler of two curves is chosen" {
  tight = arc(40.0, 180, 270).map(each => each + point(0, 40))
  wide = arc(200.0, 270, 286).map(each => each + point(0, 200))
  expect only_label(place(tight + wide, letters(4))).glyphs.all(glyph => glyph.position.x > 0.0)
}

test "on an even curve, the label goes in the middle" {
  // The arc is a polygon, so its stretches differ slightly. The middle letter has to cover its top.
  placed = only_label(place(arc(each(30.0, 50.0, 100.0, 1000.0), 200, 340), letters(3)))
  expect placed.glyphs[1].position.x.abs() < 5.0
}

test "the one leg of a zigzag that's long enough is found" {
  zigzag = path_of([(0, 0), (30, 30), (60, 0), (96, 36), (126, 6), (156, 36), (186, 6), (216, 36)])
  placed = only_label(place(zigzag, letters(5)))
  expect placed.glyphs.all(glyph => 60.0 < glyph.position.x < 96.0)
  expect place(zigzag, letters(7)).labels == []
}

test "an offset label needs only 1.5 times the offset at each corner" {
  length = each(70.0, 76.0)
  path = path_of([(0, 35), (0, 0), (length, 0), (length, -35)])
  placed = only_label(place(path, List.filled(5, 8.0), Options { offset: 10.0, max_bend: 0.0 }))
  expect is_near(placed.glyphs[2].position, point(length / 2.0, -10))
}

test "a single character keeps off a corner" {
  placed = only_label(place(path_of([(0, 0), (50, 50), (100, 0)]), letters(1)))
  expect placed.glyphs[0].angle.abs().to_degrees().is_near(45.0, 1.0)
}

test "an offset label goes beside a long leg, and not across the tip of a hairpin" {
  peak = path_of([(-9, 500), (0, 0), (9, 500)])
  placed = only_label(place(peak, List.filled(3, 8.0), Options { offset: 20.0 }))
  expect placed.end < 500.0 or placed.start > 500.1
  expect placed.glyphs.all(glyph => glyph.angle.abs().to_degrees().is_near(89.0, 1.0))
}

test "a line of any length is quick if it has few points" {
  expect only_label(place(level(1e12), letters(2))).start.is_near(5e11 - 10.0, 1e-3)
}

test "an offset of any size is quick" {
  path = path_of([(0, 0), (1e10, 0), (1e10, 1e9)])
  expect only_label(place(path, letters(2), Options { offset: 1e9 })).straightness > 0.999
}

test "a line that runs leftward is lettered from its far end" {
  placed = only_label(place(path_of([(100, 0), (0, 0), (0, -15)]), [10.0, 4.0, 6.0], Options {
    max_bend: 0.0,
  }))

  expect placed.is_reversed
  expect placed.start.is_near(47.5, 1e-9) and placed.end.is_near(67.5, 1e-9)
  for i, x in [37.5, 44.5, 49.5] {
    expect is_near(placed.glyphs[i].position, point(x, 0))
    expect placed.glyphs[i].angle == 0.0
  }
}

test "a line at any slope gets a label that reads rightward" {
  heading = direction(F64(each(0..72) * 5).to_radians())
  glyphs = only_label(place([point(0, 0), heading * 100.0], letters(3))).glyphs
  expect glyphs.all(glyph => glyph.angle.abs() <= pi / 2.0 + 1e-9)
  expect glyphs[2].position.x >= glyphs[0].position.x - 1e-9
}

test "a vertical label reads upward, whichever way y grows" {
  path = path_of([(0, 0), (each(0.0, 1e-13, -1e-13), each(100.0, -100.0))])
  expect only_label(place(path, letters(3))).glyphs[0].angle.is_near(-pi / 2.0, 1e-9)
  expect only_label(place(path, letters(3), Options { y_axis: :up })).glyphs[0].angle
    .is_near(pi / 2.0, 1e-9)
}

test "a line that's all but vertical gets a label within a tilt limit of 90 degrees" {
  path = path_of([(0, 0), (F64(each(-30..=30)) * 1e-5, 100)])
  _ = only_label(place(path, letters(3), Options { max_tilt: pi / 2.0, y_axis: each(YAxis.all) }))
}

test "with no tilt limit, a label still reads rightward" {
  heading = direction(F64(each(0..72) * 5).to_radians())
  options = Options { max_tilt: pi, repeat_gap: 0.0 }
  labels = place([point(0, 0), heading * 100.0], letters(each(1, 3)), options).labels
  expect labels.size >= 3
  expect labels.all(placed => placed.glyphs.all(glyph => glyph.angle.abs() <= pi / 2.0 + 1e-9))
}

test "a label isn't wrapped so far around that its ends are upside down" {
  horseshoe = arc(40.0, 110, 430)
  expect place(horseshoe, letters(20)).labels == []
  expect only_label(place(horseshoe, letters(20), Options { max_tilt: pi })).glyphs.size == 20
}

test "a small tilt limit keeps a label to the level parts" {
  path = path_of([(0, 0), (60, 0), (260, 400)])
  expect only_label(place(path, letters(4))).start > 60.0
  expect only_label(place(path, letters(4), Options { max_tilt: 0.3 })).end <= 62.0
}

test "an offset is above the text, whichever way the line runs or y grows" {
  path = each(level(100.0), level(100.0).reversed())
  offset = each(7.0, -7.0)
  on_screen = only_label(place(path, letters(1), Options { offset }))
  on_map = only_label(place(path, letters(1), Options { offset, y_axis: :up }))
  expect is_near(on_screen.glyphs[0].position, point(50, -offset))
  expect is_near(on_map.glyphs[0].position, point(50, offset))
}

test "characters keep their spacing inside and outside a curve" {
  offset = each(-40.0, -10.0, 10.0, 40.0)
  widths = [10.0, 4.0, 12.0, 7.0, 10.0]
  placed = only_label(place(arc(100.0, 180, 360), widths, Options { offset }))
  for i, glyph in placed.glyphs {
    expect glyph.position.length().is_near(100.0 + offset, 0.4)
    if i > 0 {
      gap = (glyph.position - placed.glyphs[i - 1].position).length()
      expect gap.is_near((widths[i - 1] + widths[i]) / 2.0, 0.05)
    }
  }

  expect (placed.end - placed.start).is_near(43.0 * 100.0 / (100.0 + offset), 0.2)
}

test "the bend that counts is the text's, and not the line's" {
  curve = arc(30.0, 180, 360)
  expect place(curve, letters(3), Options { offset: -12.0 }).labels == []
  expect place(curve, letters(3), Options { offset: 12.0, max_bend: 15.0.to_radians() }).labels.size
    == 1
}

test "an offset past a curve's center doesn't letter the far side" {
  // Below the top of this circle there's no room, so the label has to hang under its bottom.
  placed =
    only_label(place(arc(20.0, 0, 350), letters(2), Options { offset: -60.0, max_tilt: 0.5 }))
  expect placed.end < 20.0 * pi
}

test "repeats spread evenly from the middle of a straight line" {
  path = each(level(1000.0), List.filled_by(1001, i => point(F64(i), 0)))
  labels = place(path, letters(5), Options { repeat_gap: 150.0 }).labels
  expect labels.size == 5
  for i, placed in labels { expect placed.start.is_near(75.0 + 200.0 * F64(i), 0.01) }
}

test "repeats settle on the straight parts, and each is upright" {
  turn = arc(25.0, -90, 90).map(each => each + point(80, 25))
  labels =
    place([point(0, 0)] + turn + [point(0, 50)], letters(5), Options { repeat_gap: 40.0 }).labels
  expect labels.map(placed => placed.is_reversed) == [false, true]
  expect labels.all(placed => placed.straightness > 0.999)
}

test "repeats aren't needlessly sparse on the legs of a corner" {
  path = path_of([(0, 0), (300, 0), (300, 300)])
  labels = place(path, List.filled(5, 8.0), Options { repeat_gap: 100.0 }).labels
  expect labels.size == 4
  for i, start in [17.5, 157.5, 305.0, 455.0] { expect labels[i].start.is_near(start, 0.01) }
}

test "a gap longer than the line leaves one label" {
  expect only_label(place(level(1000.0), letters(5), Options { repeat_gap: 1e100 })).start
    .is_near(475.0, 1e-9)
}

// A failing test prints this count, where the labels themselves could be too many to print.
fn count_labels(path: [Point], options: Options) -> Size { place(path, ten, options).labels.size }

test "a line with room for over a million repeats is refused" {
  path = level(each(280_000_280.0, 1e9))
  expect count_labels(path, Options { repeat_gap: 200.0 }) fails :too_many_repeats
  expect count_labels(path, Options {}) == 1
}

test "the other refusals come before that of too many repeats, and so does having no text" {
  options = Options { repeat_gap: 0.0 }
  expect place(level(1e20), letters(1), options) fails :characters_too_small
  expect place(level(1e9), letters(1), Options { ..options, padding: -1.0 }) fails :bad_padding
  expect place(level(1e9), each([0.0], letters(0)), options).labels == []
}

test "repeats with no gap don't overlap" {
  labels = place(level(155.0), letters(5), Options { repeat_gap: 0.0 }).labels
  expect labels.size == 3
  expect labels[0].end <= labels[1].start and labels[1].end <= labels[2].start
}

fn expect_points(piece: Piece, pairs: [(F64, F64)]) {
  expect piece.points.size == pairs.size
  for i, expected in path_of(pairs) { expect is_near(piece.points[i], expected) }
}

test "room is cut for the label and its padding, and the corners stay" {
  pieces = place(path_of([(0, 20), (0, 0), (100, 0), (100, 20)]), letters(4), Options {
    padding: 3.0,
  }).pieces

  expect pieces.size == 2
  expect_points(pieces[0], [(0, 20), (0, 0), (27, 0)])
  expect_points(pieces[1], [(73, 0), (100, 0), (100, 20)])
  expect pieces[1].start.is_near(93.0, 1e-9) and pieces[1].end == 140.0
}

test "pieces keep the path's direction under a flipped label" {
  pieces = place(level(100.0).reversed(), letters(4)).pieces
  expect pieces.size == 2
  expect_points(pieces[0], [(100, 0), (70, 0)])
  expect_points(pieces[1], [(30, 0), (0, 0)])
}

test "nothing is left where the cuts meet, or take the whole line" {
  layout = place(level(200.0), letters(5), Options { repeat_gap: 10.0, padding: 6.0 })
  expect layout.labels.size == 3 and layout.pieces.size == 2
  expect place(level(60.0), letters(5), Options { padding: 9.0 }).pieces == []
  expect place([point(0, 0), direction(F64(each(0..20))) * 50.0], letters(5)).pieces == []
}

test "a line with no label is left whole" {
  path = path_of([(0, 0), (3, 4), (6, 0)])
  expect place(path, each(letters(0), letters(5))).pieces
    == [Piece { points: path, start: 0.0, end: 10.0 }]
  expect place(level(0.0), letters(1)).pieces == []
}

test "a label can cross the seam of a ring, and leaves one piece" {
  triangle = path_of([(0, 0), (35, 0), (0, 20), (-35, 0), (0, 0)])
  layout = place(each(triangle, triangle.reversed()), letters(5))
  expect layout.is_ring and layout.labels.size == 1 and layout.pieces.size == 1
  placed = layout.labels[0]
  expect placed.start < layout.length < placed.end
  expect placed.glyphs.all(glyph => glyph.angle.abs() < 1e-9 and glyph.position.y.abs() < 1e-9)
  expect layout.pieces[0].points.size == 5
  expect layout.pieces[0].start.is_near(placed.end - layout.length, 1e-9)
  expect layout.pieces[0].end.is_near(placed.start, 1e-9)
}

test "a path is only a ring if its ends are within a billionth of its length" {
  miss = each(0.9e-7, 1.1e-7)
  square = path_of([(0, 0), (25, 0), (25, 25), (0, 25), (0, miss)])
  expect place(square, letters(1)).is_ring == (miss < 1e-7)
}

test "a ring's piece runs through the seam" {
  layout = place(path_of([(0, 0), (50, 50), (-50, 50), (0, 0)]), letters(8))
  expect layout.pieces.size == 1 and layout.pieces[0].points.size == 5
  expect layout.pieces[0].points[1..4] == path_of([(-50, 50), (0, 0), (50, 50)])
}

test "padding can run through a ring's seam, or take all of the ring" {
  ring = path_of([(0, 0), (200, 0), (100, 30), (0, 0)])
  expect_spans(place(ring, ten, Options { padding: 70.0 }), (60, 140), [(210, 398.8)])
  expect_spans(place(ring, ten, Options { padding: 200.0 }), (60, 140), [])
}

test "on a circle, the label goes where it's level" {
  from = each(0, 45, 90, 270)
  placed = only_label(place(arc(100.0, from, from + 360), letters(5)))
  expect placed.glyphs[2].angle.to_degrees().abs() < 5.0
}

test "repeats keep their gap across the seam" {
  gap = F64(each(1..15) * 20)
  layout = place(arc(100.0, 0, 360), letters(5), Options { repeat_gap: gap })
  labels = layout.labels
  expect labels.size == layout.pieces.size
  expect (labels.size >= 2) == (gap <= 260.0)
  expect labels[0].start + layout.length - labels[labels.size - 1].end >= gap
}

test "a ring that's shorter than the gap still gets one label" {
  expect place(arc(50.0, 0, 360), letters(3), Options { repeat_gap: 1000.0 }).labels.size == 1
}

test "a label doesn't lap a ring" {
  figure_eight = List.filled_by(
    361,
    i => point(F64(i).to_radians().sin() * 30.0, F64(2 * i).to_radians().sin() * 15.0),
  )
  options = Options { max_bend: pi, max_tilt: pi }
  expect place(figure_eight, letters(20), options).labels == []

  // Stood on end, it never heads left, so only its length of 366 can stop the text.
  standing = figure_eight.map(each => each.perpendicular() * 2.0)
  expect only_label(place(standing, letters(36), options)).glyphs.size == 36
  expect place(standing, letters(each(37..45)), options).labels == []
}

test "a hairpin at a ring's seam doesn't score as straighter than straight" {
  there_and_back = [point(0, 0), direction((-178.0).to_radians()) * 109.0, point(0, 0)]
  placed = only_label(place(there_and_back, [1.0], Options { offset: -28.0, y_axis: :up }))
  expect placed.straightness.is_near(1.0, 1e-9)
}

test "no text or no line gives no label" {
  expect place(level(100.0), []).labels == []
  expect place(level(100.0), [0.0, 0.0]).labels == []
  expect place([], letters(1)).labels == []
  expect place(level(0.0), letters(1)).labels == []
}

test "numbers that make no sense are refused" {
  bad = each(F64.nan(), F64.infinity(), -F64.infinity(), 1e101, 1e200)
  expect place(path_of([(0, 0), (bad, 0)]), letters(1)) fails :bad_point(1)
  expect place(path_of([(0, bad)]), letters(1)) fails :bad_point(0)
  expect place(level(100.0), [1.0, 2.0, bad]) fails :bad_width(2)
  expect place(level(100.0), letters(1), Options { max_bend: bad }) fails :bad_max_bend
  expect place(level(100.0), letters(1), Options { max_tilt: bad }) fails :bad_max_tilt
  expect place(level(100.0), letters(1), Options { offset: bad }) fails :bad_offset
  expect place(level(100.0), letters(1), Options { padding: bad }) fails :bad_padding
  expect place(level(100.0), letters(1), Options { repeat_gap: bad }) fails :bad_repeat_gap
  expect place(level(100.0), letters(1), Options { smoothing: bad }) fails :bad_smoothing
}

test "a negative length, or an angle in degrees, is refused" {
  expect place(level(100.0), [-1.0]) fails :bad_width(0)
  expect place(level(100.0), letters(1), Options { padding: -1.0 }) fails :bad_padding
  expect place(level(100.0), letters(1), Options { repeat_gap: -1.0 }) fails :bad_repeat_gap
  expect place(level(100.0), letters(1), Options { smoothing: -1.0 }) fails :bad_smoothing
  expect place(level(100.0), letters(1), Options { max_bend: 25.0 }) fails :bad_max_bend
}

test "characters that rounding would swallow are refused" {
  expect place(level(1e20), letters(1)) fails :characters_too_small
  expect place(path_of([(1e17, 0), (1e17, 100)]), letters(1)) fails :characters_too_small
  expect place(level(100.0), letters(1), Options { offset: 1e20 }) fails :characters_too_small
  expect place(level(1e-150), [1e-151]) fails :characters_too_small
}

test "characters are accepted down to the limits that README.md gives" {
  expect only_label(place(level(1e12), [1.01])).glyphs.size == 1
  expect place(level(1e12), [0.99]) fails :characters_too_small
  expect only_label(place(level(1e-99), [1.01e-100])).glyphs.size == 1
  expect place(level(1e-99), [0.99e-100]) fails :characters_too_small
  expect only_label(place(path_of([(-1e100, 1e100), (1e100, 1e100)]), [1e100])).glyphs.size == 1
}

test "a refusal names what's wrong" {
  expect "{Problem.bad_point(3)}".starts_with("point 3 ")
  expect "{Problem.bad_width(4)}".starts_with("width 4 ")
  expect "{Problem.characters_too_small}".contains("too small")
  expect "{Problem.too_many_repeats}".contains("repeat_gap")
  expect "{Problem.bad_offset}".starts_with("offset ")
  expect "{Problem.bad_max_bend}".starts_with("max_bend ")
  expect "{Problem.bad_max_tilt}".starts_with("max_tilt ")
  expect "{Problem.bad_repeat_gap}".starts_with("repeat_gap ")
  expect "{Problem.bad_padding}".starts_with("padding ")
  expect "{Problem.bad_smoothing}".starts_with("smoothing ")
}

// The claims are about whatever limits are given, so they say nothing of these.
test "the defaults are those that README.md gives" {
  expect Options {} == Options {
    offset: 0.0,
    max_bend: 25.0.to_radians(),
    max_tilt: 110.0.to_radians(),
    repeat_gap: none,
    padding: 0.0,
    y_axis: :down,
    smoothing: 0.0,
    uphill: none,
  }
}
