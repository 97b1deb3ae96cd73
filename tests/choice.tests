// Checks that the straightest stretch is the one that's chosen.

import math { pi }
import random
import ../lettering { Label, Options, Point, place }
import ../src/label
import ../src/line { Line }
import ../src/rail { Rail }
import ../src/shapes { direction, measured, path_of, point }
import ./requests { Request, uphill_settings, winding_request }

// The most straightness that NOTES.md lets a label give up for a better position.
fn allowance(rival: Label, length: F64, is_ring: Bool, average: F64) -> F64 {
  if is_ring or average <= rival.start and rival.end <= length - average { 0.001 } else { 0.005 }
}

// Sets the text all along the path, four times as closely as the search does, and expects no
// better stretch to have been passed over. The search can miss what lies between two of its tries,
// so a rival only counts for the worst of a run of tries that's longer than that.
fn expect_straightest(path: [Point], widths: [F64], options: Options) {
  layout = place(path, widths, options)
  if layout.length == 0.0 or widths.sum() == 0.0 { return }

  best = layout.labels.map(placed => placed.straightness).max() else 0.0
  average = widths.sum() / F64(widths.size)
  shift = if options.y_axis == :up { options.offset } else { -options.offset }
  step = widths.sum() / 128.0
  tries = (layout.length / step).to_int() else panic("the path is short")

  // Like the search's, these tries are counted from the middle. Otherwise one of the search's could
  // fall between two of them, on a spot that alone is over a limit.
  centered = (layout.length - widths.sum()) / 2.0
  first = centered - (centered / step).floor() * step
  lines: List<Line> = match options.uphill {
    none => [measured(path), measured(path).reversed()]
    some(:left) => [measured(path)]
    some(:right) => [measured(path).reversed()]
  }

  for line in lines {
    guide = Rail.new(line, average, shift)
    scores = List.filled_by(tries, i => {
      rival = label.set(guide, first + F64(i) * step, widths, options) else return 0.0
      rival.straightness - allowance(rival, layout.length, layout.is_ring, average)
    })

    for i in 6..=tries { expect scores[i - 6..i].any(score => score <= best + 1e-9) }
  }
}

type SmallRequest = Request where it.moves.size <= 4

test "no straighter stretch is passed over" (request: SmallRequest) {
  set_time_limit(120s)
  expect_straightest(request.path(), request.widths() + [8.0], request.options())
}

test "no straighter stretch is passed over on a winding path" {
  set_time_limit(120s)
  request = winding_request(each(0..40), 5)
  options = Options {
    ..request.options(),
    repeat_gap: each(none, 30.0),
    uphill: each(uphill_settings),
  }

  expect_straightest(request.path(), request.widths(), options)
}

test "a stretch is tried that's far from a corner, but within the reach of a large offset" {
  path =
    path_of([(0, 0), (33, 0)]) + [point(33, 0) + direction(68.0.to_radians()) * 6.0, point(0, 0)]
  options = Options { offset: -17.0, max_bend: 1.0.to_radians(), y_axis: :up }
  expect_straightest(path, [0.0, 8.0], options)
}

// The text fits along about 1/25 of its width, but for a spot in the middle where it bends by 12.06
// degrees. NOTES.md lets the search miss both halves.
test "a stretch that's split by a spot just over the bend limit isn't a rival" {
  request = Request {
    moves: [:curve(128, 35), :corner(-77, 1)],
    is_closed: true,
    first_width: 0,
    other_widths: [9, 6, 2, 8],
    offset: -19,
    max_bend: 12,
    max_tilt: none,
    repeat_gap: none,
    padding: 0,
    y_axis: :up,
  }

  expect_straightest(request.path(), request.widths(), request.options())
}

test "a label can curve onto a leg that's just at the tilt limit" {
  request = Request {
    moves: [:curve(3, 6), :corner(2, 21)],
    is_closed: false,
    first_width: 11,
    other_widths: [0, 8],
    offset: -7,
    max_bend: 1,
    max_tilt: 5,
    repeat_gap: none,
    padding: 0,
    y_axis: :down,
  }

  expect place(request.path(), request.widths(), request.options()).labels.size == 1
  expect_straightest(request.path(), request.widths(), request.options())
}

// The score itself is checked here, against that of a circular arc.
test "the gentlest of several arcs is chosen, and scored as an arc" {
  var rng = random.new(each(0..100))
  var radii = [60.0, 75.0, 100.0, 160.0]
  rng.shuffle(edit radii)
  var path: List<Point> = [point(0, 0)], heading = rng.float() * 2.0 * pi
  for radius in radii {
    for _ in 0..100 {
      heading += 1.0 / radius
      path.push(path[path.size - 1] + direction(heading))
    }
  }

  offset = F64(rng.below(11) - 5)
  labels = place(path, List.filled(7, 8.0), Options { offset, max_tilt: pi }).labels
  expect labels.size == 1
  middle = (labels[0].start + labels[0].end) / 2.0
  expect (middle / 100.0).floor() == F64(radii.find(160.0) else panic("it was only moved"))

  half_turn = (labels[0].end - labels[0].start) / 160.0 / 2.0
  expect labels[0].straightness.is_near(half_turn.sin() / half_turn, 0.001)
}
