// Checks that a straight stretch with room gets a label.

import math
import random
import ../lettering { Options }
import ../src/shapes { direction }
import ./checker { corner_margin, expect_rules }
import ./requests { Length, Request, Turn, uphill_settings }

test "a straight stretch with room always gets a label" (
  request: Request,
  turn: Turn,
  length: Length,
) {
  widths = request.widths() + [1.0]
  smoothing = each(0.0, F64(length))
  room = math.sum(widths) + 2.0 * (corner_margin(widths, F64(request.offset)) + smoothing)
  before = Request { ..request, is_closed: false }.path()
  corner = before[before.size - 1] + direction(F64(turn).to_radians()) * room
  path = before + before.map(each => each + corner)
  options = Options { ..request.options(), max_tilt: Options {}.max_tilt, smoothing }
  expect expect_rules(path, widths, options).labels.size >= 1
}

type Setting = between_corners | at_start | at_end | across_seam

// The other legs are shorter, and the text may not bend, or lean any more than this leg does.
fn expect_label_with_no_room_to_spare(seed: Int, setting: Setting, smoothing: F64) {
  var rng = random.new(seed)
  widths = List.filled_by(2 + rng.below(8), _ => F64(1 + rng.below(14)))
  offset = if rng.below(4) == 0 { 0.0 } else { F64(rng.below(61) - 30) }
  corners = if setting is :at_start | :at_end { 1.0 } else { 2.0 }
  room = math.sum(widths) + corners * (corner_margin(widths, offset) + smoothing)
  degrees = if rng.below(2) == 0 { 45 * rng.below(8) } else { rng.below(360) }
  slope = F64(degrees).to_radians()

  // The points that lie along the leg aren't corners.
  fractions = [0.0] + List.filled_by(1 + rng.below(4), _ => rng.float()).sorted() + [1.0]
  leg = fractions.map(fraction => direction(slope) * room * fraction)
  (first, last) = (leg[0], leg[leg.size - 1])
  before = first + direction(slope + F64(10 + rng.below(341)).to_radians()) * room * rng.float()
  after = last + direction(slope + F64(190 + rng.below(341)).to_radians()) * room * rng.float()
  apex = first.mix(last, 0.5) + (last - first).perpendicular() * (0.1 + rng.float() / 2.0)
  path = match setting {
    :between_corners => [before] + each([first, last], leg) + [after]
    :at_start => each([first, last], leg) + [after]
    :at_end => [before] + each([first, last], leg)
    :across_seam => leg[1..] + [apex] + leg[..2]
  }

  max_tilt = F64(min(degrees % 180, 180 - degrees % 180)).to_radians()
  for uphill in uphill_settings {
    options = Options { offset, max_bend: 0.0, max_tilt, smoothing, uphill }
    expect expect_rules(path, widths, options).labels.size == 1
  }
}

test "the only straight stretch gets a label, with no room to spare" {
  expect_label_with_no_room_to_spare(each(0..200), each(Setting.all), 0.0)
}

test "with smoothing, it needs only that much more room at each corner" {
  set_time_limit(120s)
  expect_label_with_no_room_to_spare(each(0..50), each(Setting.all), each(1e-9, 1.0, 30.0, 500.0))
}
