// What a caller can ask for, and what's refused.

import math { pi }
import ./collision { Rectangle }
import ./line { Point }

// Which way y grows: down on a screen or in SVG, and up on most maps and in PDF.
pub type YAxis = down | up

// A side of a line, as it's seen on the page by someone who walks the path from its first point.
pub type Side = left | right

// Lengths are in the path's units, and angles in radians.
pub data Options {
  // How far the characters' centers are above the line, as the text is read. Negative is below.
  offset: F64 = 0.0,

  // The most that a character may turn from the one before it, from 0 to pi.
  max_bend: F64 = 25.0.to_radians(),

  // The most that a character may lean from level, from 0 to pi. The default is a little past
  // vertical, so that a wavering line can be labeled where it runs straight up.
  max_tilt: F64 = 110.0.to_radians(),

  // The least distance along the path from the end of one label to the start of the next. With
  // none, the label is placed once.
  repeat_gap: F64? = none,

  // How much more of the line is cut away at each end of a label.
  padding: F64 = 0.0,

  y_axis: YAxis = :down,

  // Above 0, the text follows the path averaged over about this length, as it looks on the page.
  smoothing: F64 = 0.0,

  // The side that the higher ground is on, for the tops of the characters to point to.
  uphill: Side? = none,
}

// One of several lines that are labeled together. With no widths, it's just an obstacle.
pub data NamedLine {
  path: List<Point>,
  widths: List<F64> = [],
  height: F64 = 0.0,  // The text's, which must be above 0 if there are widths.
  options: Options = Options {},
}

// What labels must keep away from, apart from the lines and each other.
pub data Surroundings {
  frame: Rectangle? = none,        // Labels stay inside this.
  keep_out: List<Rectangle> = [],  // They stay outside these.
  clearance: F64 = 0.0,            // How far a label stays from everything but its own line.
}

pub type Problem =
  | bad_point(Int)
  | bad_width(Int)
  | bad_offset
  | bad_max_bend
  | bad_max_tilt
  | bad_repeat_gap
  | bad_padding
  | characters_too_small
  | too_many_repeats
  | bad_smoothing

pub Problem is Shown {
  fn text(self) -> Text {
    match self {
      :bad_point(i) => "point {i} must have coordinates from -1e100 to 1e100"
      :bad_width(i) => "width {i} must be from 0 to 1e100"
      :bad_offset => "offset must be from -1e100 to 1e100"
      :bad_max_bend => "max_bend must be from 0 to pi radians"
      :bad_max_tilt => "max_tilt must be from 0 to pi radians"
      :bad_repeat_gap => "repeat_gap must be from 0 to 1e100"
      :bad_padding => "padding must be from 0 to 1e100"
      :bad_smoothing => "smoothing must be from 0 to 1e100"
      :characters_too_small => "the characters are too small to position on a path of this size"
      :too_many_repeats => "the line is over 1,000,000 times the label's width plus repeat_gap"
    }
  }
}

// Why a call with several lines is refused. Each Int is an index into the list that was given.
pub type MapProblem =
  | bad_line(Int, Problem)
  | bad_height(Int)
  | bad_clearance
  | bad_frame
  | bad_keep_out(Int)

pub MapProblem is Shown {
  fn text(self) -> Text {
    corners = "must run from its least x and y to its greatest, within -1e100 to 1e100"
    match self {
      :bad_line(i, problem) => "line {i}: {problem}"
      :bad_height(i) => "line {i}: height must be from -1e100 to 1e100, and above 0 if there's text"
      :bad_clearance => "clearance must be from 0 to 1e100"
      :bad_frame => "frame {corners}"
      :bad_keep_out(i) => "keep-out area {i} {corners}"
    }
  }
}

// Lengths are squared, and beyond these the squares would come near an F64's limits.
const largest = 1e100
const smallest = 1e-100

// An F64 has 16 digits, so this leaves 4 for a position within a character.
const finest_detail = 1e-12

// A million repeats of a short label take about half a gigabyte.
const most_repeats = 1e6

// The ranges that README.md gives.
pub spec fn is_valid(path: [Point], widths: [F64], options: Options) -> Bool {
  (every point in path { point.x.abs() <= 1e100 and point.y.abs() <= 1e100 })
    and (every width in widths { 0.0 <= width <= 1e100 })
    and options.offset.abs() <= 1e100
    and 0.0 <= options.max_bend <= pi
    and 0.0 <= options.max_tilt <= pi
    and 0.0 <= (options.repeat_gap else 0.0) <= 1e100
    and 0.0 <= options.padding <= 1e100
    and 0.0 <= options.smoothing <= 1e100
}

pub spec fn are_valid_lines(lines: [NamedLine]) -> Bool {
  every line in lines {
    is_valid(line.path, line.widths, line.options)
      and line.height.abs() <= 1e100
      and (line.widths.size == 0 or line.height > 0.0)
  }
}

pub spec fn are_valid_surroundings(surroundings: Surroundings) -> Bool {
  0.0 <= surroundings.clearance <= 1e100
    and (if surroundings.frame is some(frame) { is_valid_rectangle(frame) } else { true })
    and every area in surroundings.keep_out { is_valid_rectangle(area) }
}

spec fn is_valid_rectangle(area: Rectangle) -> Bool {
  -1e100 <= area.least.x <= area.greatest.x <= 1e100
    and -1e100 <= area.least.y <= area.greatest.y <= 1e100
}

// Each test is written so that a NaN fails it.
pub fn check_input(path: [Point], widths: [F64], options: Options) fails Problem {
  claim succeeds == is_valid(path, widths, options)

  if path.find_where(point => not is_in_range(point)) is some(i) { fail :bad_point(i) }
  if widths.find_where(width => not is_length(width)) is some(i) { fail :bad_width(i) }
  if not is_length(options.offset.abs()) { fail :bad_offset }
  if not is_angle(options.max_bend) { fail :bad_max_bend }
  if not is_angle(options.max_tilt) { fail :bad_max_tilt }
  if options.repeat_gap is some(gap) and not is_length(gap) { fail :bad_repeat_gap }
  if not is_length(options.padding) { fail :bad_padding }
  if not is_length(options.smoothing) { fail :bad_smoothing }
}

pub fn check_height(line: NamedLine, index: Int) fails MapProblem {
  if not is_length(line.height.abs()) or (line.height <= 0.0 and not line.widths.is_empty()) {
    fail :bad_height(index)
  }
}

pub fn check_surroundings(surroundings: Surroundings) fails MapProblem {
  claim succeeds == are_valid_surroundings(surroundings)

  if not is_length(surroundings.clearance) { fail :bad_clearance }
  if surroundings.frame is some(frame) and not is_rectangle(frame) { fail :bad_frame }
  if surroundings.keep_out.find_where(area => not is_rectangle(area)) is some(i) {
    fail :bad_keep_out(i)
  }
}

// Refuses characters that rounding would lose among numbers as large as `extent`.
pub fn check_precision(character_width: F64, extent: F64) fails Problem {
  if character_width < max(extent * finest_detail, smallest) { fail :characters_too_small }
}

// Refuses a line with room for so many repeats that they could use up all memory.
pub fn check_repeats(line_length: F64, label_width: F64, repeat_gap: F64?) fails Problem {
  if repeat_gap is some(gap) and line_length > most_repeats * (label_width + gap) {
    fail :too_many_repeats
  }
}

fn is_rectangle(area: Rectangle) -> Bool {
  is_in_range(area.least)
    and is_in_range(area.greatest)
    and area.least.x <= area.greatest.x
    and area.least.y <= area.greatest.y
}

fn is_in_range(point: Point) -> Bool { is_length(point.x.abs()) and is_length(point.y.abs()) }

fn is_length(length: F64) -> Bool { 0.0 <= length <= largest }

fn is_angle(angle: F64) -> Bool { 0.0 <= angle <= pi }
