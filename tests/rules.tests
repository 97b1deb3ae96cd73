// Runs the checker of layouts on generated paths and maps.

import ../lettering { Options }
import ../src/shapes { is_near }
import ./checker { expect_rules, expect_rules_of }
import ./collisions { placed }
import ./maps { crowded_map, hilly_map }
import ./requests { Length, Move, Request, winding_request }

test "every layout keeps the rules" (request: Request) {
  _ = expect_rules(request.path(), request.widths(), request.options())
}

test "61 laps of a circle are a ring, though rounding parts its ends" {
  moves = List.filled(183, Move.curve(-120, 150))
  path = Request { ..winding_request(0, 0), moves, is_closed: false }.path()
  expect not is_near(path[0], path[path.size - 1])
  expect expect_rules(path, [0.0], Options { smoothing: 0.5 }).is_ring
}

test "long winding paths get labels, and keep the rules" {
  set_time_limit(120s)
  request = winding_request(each(0..60), 20)
  expect expect_rules(request.path(), request.widths(), request.options()).labels.size >= 5
}

test "every smoothed layout keeps the rules" (request: Request, smoothing: Length) {
  options = Options { ..request.options(), smoothing: F64(smoothing) + 0.5 }
  _ = expect_rules(request.path(), request.widths(), options)
}

test "on a crowded map, no label collides, and every layout keeps the rules" (seed: Int) {
  set_time_limit(120s)
  (lines, surroundings) = each(crowded_map(seed), hilly_map(seed))
  for i, layout in placed(lines, surroundings) {
    expect_rules_of(layout, lines[i].path, lines[i].widths, lines[i].options)
  }
}
