// Checks who gets the room, on generated maps.

import ../lettering { Label, NamedLine, Options, Point, Rectangle, Surroundings, place, place_all }
import ../src/course { Course }
import ../src/search { Search }
import ../src/shapes { measured, point }
import ./collisions { boxes_of, collision_of, find_collision, placed }
import ./maps { area, crowded_map, hilly_map, unnamed }
import ./requests { Request, faces_downhill }

// A box that's grown by this much and still collides with nothing isn't left to rounding.
const near_miss = 1e-4

test "if the labels that the lines get alone collide with nothing, they're the answer" {
  set_time_limit(120s)
  is_hilly = each(false, true)
  var compared = 0
  for seed in 0..300 {
    (all_lines, surroundings) = if is_hilly { hilly_map(seed) } else { crowded_map(seed) }
    lines = all_lines.first_items(2)
    alone = lines.map(line => place(line.path, line.widths, line.options))
    if find_collision(lines, alone, surroundings, near_miss) is none {
      expect place_all(lines, surroundings) == alone
      if alone.any(layout => layout.labels.size > 1) { compared += 1 }
    }
  }

  expect compared >= 10
}

// These have whole numbers, so many of their stretches tie.
test "one line gets what `place` gives it, unless that collides with itself" (request: Request) {
  line = NamedLine {
    path: request.path(),
    widths: request.widths(),
    height: 3.0,
    options: request.options(),
  }

  alone = place(line.path, line.widths, line.options)
  layout = placed([line])[0]
  if find_collision([line], [alone], Surroundings {}, near_miss) is none { expect layout == alone }
}

// A label that faces downhill loses to any that doesn't, as no cost is as much as this.
fn handicap(label: Label, options: Options) -> F64 {
  if faces_downhill(label, options.uphill) { 2.0 } else { 0.0 }
}

// Sets the text all along a line, and returns the best cost that it keeps for a run of clear places
// that's longer than the search's own steps.
fn best_clear_cost(
  index: Int,
  lines: [NamedLine],
  taken: [List<Point>],
  surroundings: Surroundings,
) -> F64 {
  NamedLine { path, widths, options, .. } = lines[index]
  course = Course.new(measured(path), options.smoothing, widths.sum() / F64(widths.size))
  search = Search.new(course, widths, options)
  step = max(widths.sum() / 64.0, 0.5)
  tries = (course.line().length() / step).to_int() else panic("the path is short")
  var best = F64.infinity()
  for rail in [search.forward, search.backward] {
    costs = List.filled_by(tries, i => {
      stretch = search.stretch_at(F64(i) * step, rail) else return F64.infinity()
      label = search.label_on(stretch)
      is_clear = collision_of(label, index, lines, taken, surroundings, near_miss) is none
      if is_clear { stretch.cost + handicap(label, options) } else { F64.infinity() }
    })

    for i in 4..=tries {
      best = min(best, costs[i - 4..i].max() else panic("there are four"))
    }
  }

  best
}

// Works out a label's cost afresh, from the words of NOTES.md.
fn cost_of(label: Label, length: F64, is_ring: Bool, average: F64) -> F64 {
  if is_ring {
    lean = (label.glyphs.sum(glyph => glyph.angle) / F64(label.glyphs.size)).abs().to_degrees()
    return 1.0 - label.straightness + 0.001 * min(lean / 90.0, 1.0)
  }

  off_center = ((label.start + label.end) / length - 1.0).abs()
  crowding = max(1.0 - min(label.start, length - label.end) / average, 0.0)
  1.0 - label.straightness + 0.001 * off_center + 0.004 * crowding
}

// Only the earlier lines' best labels are in the way, so this also shows that no repeat costs a
// line its name. With smoothing, a label doesn't tell its cost, so there's none here.
test "each line in turn gets its best clear stretch, before any gets a repeat" {
  set_time_limit(120s)
  seed = each(0..40)
  (drawn, surroundings) = each(crowded_map(seed), hilly_map(seed))
  lines =
    drawn.map(line => NamedLine { ..line, options: Options { ..line.options, smoothing: 0.0 } })
  var taken = List<List<Point>>()
  for i, layout in place_all(lines, surroundings) {
    line = lines[i]
    if line.widths.is_empty() { continue }

    average = line.widths.sum() / F64(line.widths.size)
    costs = layout.labels.map(label => {
      cost_of(label, layout.length, layout.is_ring, average) + handicap(label, line.options)
    })

    expect (costs.min() else F64.infinity())
      <= best_clear_cost(i, lines, taken, surroundings) + 1e-9

    // Which of several equal labels came first can't be told, so all of them are in the way.
    for k, cost in costs {
      if costs.all(other => cost <= other + 1e-4) { taken += boxes_of(layout.labels[k], line, 0.0) }
    }
  }
}

// A line's first label depends only on the first labels before it, so the rest can stay as they
// are.
test "a line that can't face uphill gets what it would with no side and no repeats" (seed: Int) {
  set_time_limit(120s)
  (lines, surroundings) = hilly_map(seed)
  for i, layout in place_all(lines, surroundings) {
    options = lines[i].options
    if options.uphill is none
        or layout.labels.any(label => not faces_downhill(label, options.uphill)) {
      continue
    }

    var plain = copy lines
    plain[i].options.uphill = none
    is_named = not place_all(plain, surroundings)[i].labels.is_empty()
    plain[i].options.repeat_gap = none
    once = place_all(plain, surroundings)[i]

    // The tries for repeats can find a place that the others miss.
    expect if once.labels.is_empty() and is_named {
      layout.labels.size == 1
    } else {
      layout == once
    }
  }
}

// Scaling by a power of 2 is exact, so any difference is a length or a tolerance that's built in.
test "the units don't matter" {
  (lines, surroundings) = crowded_map(each(0..20))
  scale = 2.0.powi(each(-320, 310))
  scaled_lines = lines.map(line => NamedLine {
    path: line.path.map(each => each * scale),
    widths: line.widths.map(width => width * scale),
    height: line.height * scale,
    options: Options {
      ..line.options,
      offset: line.options.offset * scale,
      repeat_gap: line.options.repeat_gap.map(gap => gap * scale),
      padding: line.options.padding * scale,
      smoothing: line.options.smoothing * scale,
    },
  })

  scaled = place_all(scaled_lines, Surroundings {
    frame: surroundings.frame.map(frame => scaled_by(scale, frame)),
    keep_out: surroundings.keep_out.map(each => scaled_by(scale, each)),
    clearance: surroundings.clearance * scale,
  })

  expect scaled.map(layout => layout.labels.map(label => label.start / scale))
    == place_all(lines, surroundings).map(layout => layout.labels.map(label => label.start))
}

fn scaled_by(scale: F64, rectangle: Rectangle) -> Rectangle {
  Rectangle { least: rectangle.least * scale, greatest: rectangle.greatest * scale }
}

// A generated F64 can be anything, so this is about panics and endless loops.
test "any numbers give layouts or a refusal" (
  pairs: List<(F64, F64)>,
  edges: (F64, F64, F64, F64),
  height: F64,
  clearance: F64,
  padding: F64,
) {
  options = Options {
    padding: padding.abs(),
    repeat_gap: each(none, 10.0),
    smoothing: each(0.0, 9.0),
  }

  path: List<Point> = [point(0, 0), point(200, 50), point(-90, 70), point(0, 0)]
  line = NamedLine { path, widths: [8.0, 0.0, 8.0], height: height.abs(), options }
  keep_out = [
    area(
      min(edges.0, edges.1),
      min(edges.2, edges.3),
      max(edges.0, edges.1),
      max(edges.2, edges.3),
    ),
  ]
  layouts = place_all([line, unnamed(pairs)], Surroundings {
    keep_out,
    clearance: clearance.abs(),
  }) catch _ {
    return
  }

  expect layouts.size == 2
}
