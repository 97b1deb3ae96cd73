// Checks where a smoothed line that doubles back is cut: it keeps its tips, and has no hole beside
// a label. Examples come first, and then generated lines.

import math { pi, tau }
import random { Rng }
import ../lettering { Label, Layout, NamedLine, Options, Point, Surroundings, place }
import ../src/label as setting { end_of_text }
import ../src/shapes { direction, is_near, measured, path_of, point }
import ./checker { cut_as_padding, expect_rules_of }
import ./collisions { placed }
import ./labels { expect_spans, only_label, runs_from, ten }
import ./maps { area }

const five: List<F64> = List.filled(5, 8.0)
const tip = point(300, 0)

fn three_points() -> List<Point> { path_of([(0, 0), (300, 0), (0, 3)]) }

// The same, with a point at every pixel.
fn many_points() -> List<Point> {
  List.filled_by(601, i => point(F64(300 - (i - 300).abs()), F64(max(i - 300, 0)) / 100.0))
}

test "a hairpin with many points keeps its tip, whichever way they run" {
  (smoothing, x, latest_start) = each((60.0, 281.9, 318.2), (100.0, 271.5, 328.6))
  layout = place(many_points(), ten, Options { smoothing })
  expect runs_from(only_label(layout), x - 80.0, x)
  expect 300.0 < layout.labels[0].start < latest_start and layout.pieces[0].points.has(tip)

  backward = place(many_points().reversed(), ten, Options { smoothing })
  expect runs_from(only_label(backward), x - 80.0, x)
  expect backward.pieces[backward.pieces.size - 1].points.has(tip)
}

test "padding that stops short of the tip doesn't go around it" {
  layout =
    place(each(three_points(), many_points()), ten, Options { smoothing: 30.0, padding: 3.0 })
  expect runs_from(only_label(layout), 209.7, 289.7)
  piece = layout.pieces[0]
  expect piece.points.has(tip) and piece.end > 300.0
  expect piece.points[piece.points.size - 1].x >= 292.0
}

test "padding goes along the leg until it passes the tip, and then along the smoothed line" {
  short = place(three_points(), ten, Options { smoothing: 60.0, padding: 17.0 })
  expect_spans(short, (318.1, 398.1), [(0, 301.1), (415.1, 600)])

  options = Options { smoothing: 60.0, padding: 25.0 }
  expect_spans(place(three_points(), ten, options), (318.1, 398.1), [(0, 261.9), (423.1, 600)])

  backward = place(three_points().reversed(), ten, options)
  expect_spans(backward, (201.9, 281.9), [(0, 176.9), (338.1, 600)])
}

test "text that's beside a hairpin on a map leaves it its tip" {
  options = Options { smoothing: 60.0, padding: 3.0, offset: -10.0 }
  layout = placed([NamedLine { path: three_points(), widths: ten, height: 10.0, options }])[0]
  expect runs_from(only_label(layout), 202.0, 282.0)
  expect layout.pieces[0].points.has(tip)
}

// The text is 18.1 short of the tip, and the smoothed line turns back 3 beyond it.
test "all of the other leg is drawn, and none of the padding, however near that comes to the tip" {
  padding = F64(each(0..=18))
  path = each(three_points(), many_points())
  layout = place(each(path, path.reversed()), ten, Options { smoothing: 60.0, padding })
  expect runs_from(only_label(layout), 201.9, 281.9)
  piece =
    layout.pieces.first_where(each => each.points.has(point(0, 0))) else panic("an end is lost")
  expect path.filter(each => each.y == 0.0).all(each => piece.points.has(each))
  way_back = piece.points.filter(each => each.y > 0.0)
  expect not way_back.is_empty() and way_back.all(each => each.x >= 281.8 + padding)
}

test "text beside a hairpin doesn't stand for the tip that smoothing took off" {
  hairpin = path_of([(0, 0), (300, 0), (0, 1)])
  layout = place(hairpin, [8.0], Options { smoothing: 100.0, repeat_gap: 0.0 })

  // The smoothed line turns back at 275.
  beside = layout.labels.filter(label => label.glyphs[0].position.x < 270.0)
  expect beside.any(label => label.glyphs[0].position.x > 260.0)
  expect beside.all(label => label.end < 300.0 or label.start > 300.0)
}

fn switchback() -> List<Point> { path_of([(0, 0), (280, 40), (140, 60), (430, 90)]) }

// It goes out to x = 300 and back. Its jitter's phases step by these many radians at each point.
fn track(x_rate: F64, y_rate: F64) -> List<Point> {
  List.filled_by(301, index => {
    i = F64(index)
    jitter = point((x_rate * i).sin(), (y_rate * i).cos()) * 2.0
    point(300.0 - (2.0 * i - 300.0).abs(), i / 100.0) + jitter
  })
}

test "with no padding, a piece begins at its label's end, in both calls" {
  options = Options { smoothing: 80.0 }
  layout = place(switchback(), five, options)
  expect_spans(layout, (337.3, 377.8), [(0, 337.3), (377.8, 715.8)])
  expect is_near(layout.pieces[1].points[0], point(186.0, 53.4), 0.1)
  expect placed([NamedLine { path: switchback(), widths: five, height: 10.0, options }]) == [layout]
}

test "it does so when the points run the other way" {
  layout = place(switchback().reversed(), five, Options { smoothing: 80.0 })
  expect_spans(layout, (338.0, 378.5), [(0, 338.0), (378.5, 715.8)])
}

test "a small padding cuts only that much more" {
  padding = each(1.0, 3.0)
  layout = place(switchback(), five, Options { smoothing: 80.0, padding })
  expect_spans(layout, (337.3, 377.8), [(0, 337.3 - padding), (377.8 + padding, 715.8)])
}

test "a noisy track is drawn from its text to its turn" {
  (padding, least_x, most_x) = each((0.0, 263.7, 263.9), (0.5, 264.1, 264.8))
  layout = place(track(8, 11), ten, Options { smoothing: 60.0, padding })
  expect runs_from(only_label(layout), 183.8, 263.8)
  expect least_x <= layout.pieces[1].points[0].x <= most_x
  if padding == 0.0 { expect layout.pieces[1].start == layout.labels[0].end }
}

test "a ring's piece reaches both ends of its label" {
  ring = path_of([(0, 0), (160, 40), (20, 30), (300, 80), (0, 0)])
  expect_spans(place(ring, five, Options { smoothing: 80.0 }), (218.8, 259.0), [(259.0, 1119.0)])
}

test "a piece begins at the end of each repeat" {
  path = path_of([(0, 0), (130, 30), (20, 40), (270, 45), (170, 85)])
  layout = place(path, five, Options { smoothing: 60.0, repeat_gap: 50.0 })
  expect layout.labels.size == 5 and layout.labels[1].end.is_near(211.6, 0.1)
  expect layout.pieces[1..].map(piece => piece.start) == layout.labels.map(label => label.end)
}

test "a label ends where its text does, whatever the padding" {
  (padding, tolerance) = each((0.0, 0.5), (6.0, 0.1))
  layout = place(track(2, 5), ten, Options { smoothing: 60.0, padding })
  expect runs_from(only_label(layout), 182.4, 262.4)
  expect measured(track(2, 5)).point_at(layout.labels[0].end).x.is_near(262.4, tolerance)
  expect layout.pieces[1].points[0].x.is_near(262.4 + padding, tolerance)
}

// The way to this tip is far from the way that the leg runs beside the text.
test "on a leg that bends, the line isn't brought back alongside the text" {
  path = path_of([(230, 40), (70, 90), (50, 0), (230, 100)])
  layout = place(path, five, Options { smoothing: 100.0, repeat_gap: 20.0, offset: 10.0 })
  expect layout.labels.size >= 3
  for label in layout.labels {
    text = end_of_text(label, five, :end)
    expect (measured(path).point_at(label.end) - text.position).dot(text.heading) > -8.0
  }
}

type Shape = pointed | square | round
type Ends = open | seam_far_from_tip | seam_at_tip

// Its legs come from the left to a tip at x = 0. `tips` are the points that are there. `slope`
// is that of the leg whose y is negative.
data Hairpin { path: List<Point>, tips: List<Point>, jitter: F64, slope: F64 }

// Each leg is at least twice the smoothing, as NOTES.md asks.
fn some_hairpin(edit rng: Rng, shape: Shape, ends: Ends, smoothing: F64) -> Hairpin {
  legs = List.filled_by(2, _ => 2.0 * smoothing + 200.0 * rng.float())
  spread = [0.0, 0.02, 0.15][rng.below(3)] * rng.float()
  radius = spread * smoothing
  turn: List<Point> = match shape {
    :pointed => [point(0, 0)]
    :square => [point(0, -radius), point(0, radius)]
    :round => List.filled_by(13, i => (direction(pi * F64(i - 6) / 12.0) - point(1, 0)) * radius)
  }

  sides =
    legs.map(leg => point(-radius - leg, if shape == :pointed { spread * leg } else { radius }))
  (first, last) = (point(sides[0].x, -sides[0].y), sides[1])
  middle = turn.size / 2
  corners = match ends {
    :open => [first] + turn + [last]
    :seam_far_from_tip => [first] + turn + [last, first]
    :seam_at_tip => turn[middle..] + [last, first] + turn[..=middle]
  }

  step = [0.5, 1.0, 2.0, 5.0, 20.0, 1000.0][rng.below(6)]
  jitter = if step <= 2.0 and rng.below(3) == 0 { smoothing / 30.0 } else { 0.0 }
  var path: List<Point> = [corners[0]]
  for i in 1..corners.size {
    count = ((corners[i] - corners[i - 1]).length() / step).to_int() else panic("it's short")
    for k in 1..count {
      stray = direction(tau * rng.float()) * (jitter * rng.float())
      path.push(corners[i - 1].mix(corners[i], F64(k) / F64(count)) + stray)
    }

    path.push(corners[i])
  }

  if rng.below(2) == 0 { path.reverse() }
  slope = if shape == :pointed { spread * legs[0] / (radius + legs[0]) } else { 0.0 }
  Hairpin { path, tips: turn.filter(each => each.x == 0.0), jitter, slope }
}

// Returns the greatest x that a label's text reaches, in the hairpin's own axes. Text that's near
// the tip and across the legs is going around it, and isn't short of it.
fn reach_of(label: Label, angle: F64, smoothing: F64) -> F64 {
  reaches = label.glyphs.map(glyph => {
    (x, reading) = (glyph.position.dot(direction(angle)), direction(glyph.angle - angle))
    if x > -2.0 * smoothing and reading.y.abs() > 0.4 { 0.0 } else { x + 4.0 * reading.x.abs() }
  })

  reaches.max() else panic("it has characters")
}

test "any hairpin's tip is drawn if the text and its padding stop short of it" {
  set_time_limit(120s)
  (shape, ends) = (each(Shape.all), each(Ends.all))
  var rng = random.new(each(0..3)), close_calls = 0
  for _ in 0..100 {
    smoothing = 10.0 + 90.0 * rng.float()
    hairpin = some_hairpin(edit rng, shape, ends, smoothing)
    angle = if rng.below(2) == 0 { 0.0 } else { tau * rng.float() }
    path = hairpin.path.map(each => each.rotate(direction(angle)))
    widths = List.filled([1, 3, 10][rng.below(3)], 8.0)
    options = Options {
      smoothing,
      offset: [0.0, 10.0, -10.0][rng.below(3)],
      padding: [0.0, 3.0, smoothing * rng.float() / 2.0][rng.below(3)],
      repeat_gap: if rng.below(2) == 0 { none } else { 100.0 * rng.float() },
    }

    alone = place(path, widths, options)
    for layout in [alone, placed([NamedLine { path, widths, height: 10.0, options }])[0]] {
      expect layout.labels.all(label => 0.0 <= label.start < layout.length)
      reach = layout.labels.map(label => reach_of(label, angle, smoothing)).max() else continue
      shortfall = -reach - options.padding
      if shortfall < 1.0 + 2.0 * hairpin.jitter { continue }
      if shortfall < smoothing / 2.0 { close_calls += 1 }
      for each in hairpin.tips.map(own => own.rotate(direction(angle))) {
        expect layout.pieces.any(piece => piece.points.any(drawn => is_near(drawn, each, 1e-6)))
      }
    }

    // The padding decides where the line is cut, but not where the text goes.
    expect texts_of(alone) == texts_of(place(path, widths, Options { ..options, padding: 0.0 }))
  }

  expect close_calls >= 5
}

fn texts_of(layout: Layout) -> List<Point> {
  layout.labels.map(label => label.glyphs[0].position).sorted_by(at => (at.x, at.y))
}

// Checks one end of a label, and the piece beside it. Returns false if the text there isn't running
// up a leg, near the tip, with room for its padding.
fn expect_level(hairpin: Hairpin, layout: Layout, label: Label, padding: F64) -> Bool {
  // The text reads toward the tip, so it's the last character that's nearest.
  glyph = label.glyphs[label.glyphs.size - 1]
  edge = glyph.position + direction(glyph.angle) * 4.0
  if glyph.angle.abs() > 0.2 or not (-50.0 < edge.x < -padding - 5.0) { return false }

  path = measured(hairpin.path)
  (near, far) = if label.is_reversed { (label.start, label.end) } else { (label.end, label.start) }
  slope = if path.point_at(far).y < 0.0 { hairpin.slope } else { -hairpin.slope }
  leg = point(1, slope).normalize_or_zero()

  // Text that's off to one side can slant from the leg, so what's level with it is less sure.
  // Outside the turn, an offset carries it ahead of the part that it stands for, as NOTES.md says.
  beyond = path.point_at(near) - edge
  aside = beyond.cross(leg).abs()
  expect -0.5 - 0.6 * aside <= beyond.dot(leg) <= 0.5 + 0.25 * aside

  cuts = layout.pieces.map(piece => if label.is_reversed { piece.end } else { piece.start })
  cut = cuts.min_by(along => {
    onward = if label.is_reversed { near - along } else { along - near }
    (onward + 1e-6 + 2.0 * layout.length) % layout.length
  }) else panic("the tip is drawn")

  expect (path.point_at(cut) - path.point_at(near)).dot(leg).is_near(padding, 0.5)
  true
}

test "on any hairpin, a label ends level with its text, and its padding cuts only what was asked" {
  set_time_limit(120s)
  (shape, ends) = (each(Shape.all), each(Ends.all))
  var rng = random.new(each(0..2)), checked = 0
  for _ in 0..100 {
    smoothing = 40.0 + 60.0 * rng.float()
    hairpin = some_hairpin(edit rng, shape, ends, smoothing)
    widths = List.filled([1, 3, 10][rng.below(3)], 8.0)
    padding = [0.0, 0.5, 10.0 * rng.float()][rng.below(3)]
    options = Options { smoothing, offset: [0.0, 10.0, -10.0][rng.below(3)], padding }
    line = NamedLine { path: hairpin.path, widths, height: 10.0, options }

    // The frame leaves the text no room but near the tip.
    frame = area(-widths.sum() - 25.0 - 25.0 * rng.float(), -100, 100, 100)
    for layout in [place(line.path, widths, options), placed([line], Surroundings { frame })[0]] {
      checked += layout.labels.count(label => expect_level(hairpin, layout, label, padding))
    }
  }

  expect checked >= 20
}

// Jitter makes the legs look shorter at the tip, so the smoothed line turns less sharply.
test "a noisy hairpin keeps its tip when its legs are 30 degrees apart" {
  var rng = random.new(each(0..10))
  path = List.filled_by(601, i => {
    away = F64(i - 300)
    stray = direction(tau * rng.float()) * if i == 300 { 0.0 } else { 1.5 }
    direction(165.0.to_radians() * F64((i - 300).sign())) * away.abs() + stray
  })

  for padding in 0..30 {
    layout =
      place(path, ten, Options { smoothing: 100.0, padding: 2.0 * F64(padding), repeat_gap: 0.0 })
    reach = layout.labels.map(label => reach_of(label, 0.0, 0.0)).max() else panic("there's room")
    if reach + 2.0 * F64(padding) < -3.0 {
      expect layout.pieces.any(piece => piece.points.has(path[300]))
    }
  }
}

test "a route that doubles back loses none of its line to no padding, and little to a little" {
  set_time_limit(120s)
  var rng = random.new(each(0..500))
  corners = List.filled_by(
    3 + rng.below(5),
    i => point(450.0 * rng.float(), 20.0 * F64(i) + 40.0 * rng.float()),
  )

  path = if rng.below(3) == 0 { corners + [corners[0]] } else { corners }
  widths = List.filled(1 + rng.below(10), 8.0)
  options = Options {
    smoothing: 10.0 + 90.0 * rng.float(),
    offset: [0.0, 10.0, -10.0][rng.below(3)],
    repeat_gap: if rng.below(2) == 0 { none } else { 100.0 * rng.float() },
    padding: each(0.0, 1e-6),
  }

  line = NamedLine { path, widths, height: 10.0, options }
  for layout in [place(path, widths, options), placed([line])[0]] {
    expect_rules_of(layout, path, widths, options)
    expect cut_as_padding(layout) < 0.01
  }
}
