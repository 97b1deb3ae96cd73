// Runs the checker of layouts on generated paths and maps.

import random
import ../lettering { NamedLine, Options, place }
import ../src/shapes { is_near, point }
import ./checker { cut_as_padding, expect_rules, expect_rules_of }
import ./collisions { placed }
import ./maps { crowded_map, hilly_map }
import ./requests { Length, Move, Request, winding_request }

test "every layout keeps the rules" (request: Request) {
  _ = expect_rules(request.path(), request.widths(), request.options())
}

test "61 laps of a circle are a ring, though rounding parts its ends" {
  moves = List.filled(183, Move.curve(-120, 150))
  path = Request { ..winding_request(0, 0), moves, is_closed: false }.path()
  expect not is_near(path[0], path[path.size - 1])
  expect expect_rules(path, [0.0], Options { smoothing: 0.5 }).is_ring
}

test "long winding paths get labels, and keep the rules" {
  set_time_limit(120s)
  request = winding_request(each(0..60), 20)
  expect expect_rules(request.path(), request.widths(), request.options()).labels.size >= 5
}

test "every smoothed layout keeps the rules" (request: Request, smoothing: Length) {
  options = Options { ..request.options(), smoothing: F64(smoothing) + 0.5 }
  _ = expect_rules(request.path(), request.widths(), options)
}

test "a route that doubles back loses none of its line to no padding, and little to a little" {
  set_time_limit(120s)
  var rng = random.new(each(0..500))
  corners = List.filled_by(
    3 + rng.below(5),
    i => point(450.0 * rng.float(), 20.0 * F64(i) + 40.0 * rng.float()),
  )

  path = if rng.below(3) == 0 { corners + [corners[0]] } else { corners }
  widths = List.filled(1 + rng.below(10), 8.0)
  options = Options {
    smoothing: 10.0 + 90.0 * rng.float(),
    offset: [0.0, 10.0, -10.0][rng.below(3)],
    repeat_gap: if rng.below(2) == 0 { none } else { 100.0 * rng.float() },
    padding: each(0.0, 1e-6),
  }

  line = NamedLine { path, widths, height: 10.0, options }
  for layout in [place(path, widths, options), placed([line])[0]] {
    expect_rules_of(layout, path, widths, options)
    expect cut_as_padding(layout) < 0.01
  }
}

test "on a crowded map, no label collides, and every layout keeps the rules" (seed: Int) {
  set_time_limit(120s)
  (lines, surroundings) = each(crowded_map(seed), hilly_map(seed))
  for i, layout in placed(lines, surroundings) {
    expect_rules_of(layout, lines[i].path, lines[i].widths, lines[i].options)
  }
}
