// Finds the stretches of a line that can take a label, and scores them.

import math { pi }
import ./course { Course }
import ./label { Label }
import ./line { Line, Span }
import ./options { Options }
import ./rail { Rail }
import ./reading
import ./room { is_within }

// How many starting places are tried in each label's width of line.
pub const tries_per_label = 32.0

// A huge offset spreads a corner over many labels' widths, so this limits the tries in its reach.
const most_tries_per_reach = 256.0

// How many more are tried in the distance from one repeat to the next.
const tries_per_repeat = 8.0

// How much straightness a label gives up to be in the middle of the line, and not at an end. It's
// about what a curve of 9 degrees over the whole label costs.
const pull_to_middle = 0.001

// A ring has no middle, so there a label gives up this much to be level, and not vertical.
const pull_to_level = 0.001

// How much it gives up to stay a character clear of an end. The rail is smoothed less there, so an
// even curve would otherwise seem straightest at its tips.
const push_from_ends = 0.004

// Where a label could go. Its glyphs aren't kept, as a long line has many stretches.
pub data Stretch {
  start: F64,  // As in Label, but near a hairpin the label may cover less.
  end: F64,
  is_reversed: Bool,
  is_taken: Bool = false,  // Whether its label already has its room on the page.
  along: F64,              // The distance along the rail's line to set the label from.
  cost: F64,               // The lower, the better.
} where start <= end

// Which of a line's stretches are sought.
pub type Aim =
  | as_asked     // Those that face uphill, or all of them if neither side is uphill.
  | either_side  // Those that it would have with no side and no repeats.
  | downhill     // Those that face downhill, with the closer tries that repeats add.

// One line's text, ready to be tried along its course. There's a rail for each direction, and each
// has the stretches where its text is upright.
pub type Search {
  pub readonly course: read Course,
  pub readonly widths: [F64],
  pub readonly options: Options,
  pub readonly forward: Rail,
  pub readonly backward: Rail,
} where not forward.line.is_reversed and backward.line.is_reversed
  claim identical(@forward.character_width, reading.average_of(@widths))
  claim identical(@backward.character_width, reading.average_of(@widths))

// Returns none if there's nothing to search, as the path has no course or the text has no width.
pub fn Search.of(planned: Course?, widths: [F64], options: Options) -> Search? {
  course = try planned
  if widths.sum() > 0.0 { Search.new(course, widths, options) } else { none }
}

// The text must have some width.
pub fn Search.new(course: Course, widths: [F64], options: Options) -> Search {
  character_width = label.average_width(widths)
  shift = match options.y_axis {
    :down => -options.offset
    :up => options.offset
  }

  Search {
    course,
    widths,
    options,
    forward: Rail.new(course.line(), character_width, shift),
    backward: Rail.new(course.line().reversed(), character_width, shift),
  }
}

pub fn Stretch.faces_downhill(self, options: Options) -> Bool {
  options.uphill is some(side) and @is_reversed == (side == :left)
}

pub spec fn none_face_downhill(stretches: [Stretch], options: Options) -> Bool {
  side = options.uphill else return true
  all_read(stretches, side == :right)
}

// Each faces the way that the aim asks for.
pub spec fn meet_aim(stretches: [Stretch], aim: Aim, options: Options) -> Bool {
  side = options.uphill else return true
  match aim {
    :as_asked => none_face_downhill(stretches, options)
    :either_side => true
    :downhill => all_read(stretches, side == :left)
  }
}

// Each is read against the path's direction, or else each is read along it.
pub spec fn all_read(stretches: [Stretch], is_reversed: Bool) -> Bool {
  every stretch in stretches { stretch.is_reversed == is_reversed }
}

// Returns what `find` does for each rail that's within the aim. The tops of characters are to the
// left of the way that they're read, whichever way y grows.
pub fn Search.on_rails(self, aim: Aim, find: fn(Rail) -> List<Stretch>) -> List<Stretch> {
  if aim != :either_side and @options.uphill is some(side) {
    return find(if (side == :left) == (aim == :as_asked) { @forward } else { @backward })
  }

  find(@forward) + find(@backward)
}

// Returns the gap between the repeats that tries are added for.
pub fn Search.gap_tried(self, aim: Aim) -> F64? {
  if aim == :either_side { none } else { @options.repeat_gap }
}

// Returns the one stretch that `pick` gives a line that can't face uphill. It gets what it would
// with no side and no repeats. Repeats add tries, which can find a sliver that the others miss, so
// those come next, or saying which side is uphill could cost the line its name.
pub fn Search.fall_back(self, pick: fn(Aim) -> Stretch?) -> Stretch? {
  if @options.uphill is none { return none }
  if pick(:either_side) is some(stretch) { return stretch }
  if @options.repeat_gap is none { none } else { pick(:downhill) }
}

// Unless it `keeps_all`, it keeps only each rail's best, since a long line's stretches can take
// gigabytes.
pub fn Search.find_stretches(self, aim: Aim, keeps_all: Bool) -> List<Stretch> {
  claim meet_aim(result, aim, @options)

  @on_rails(aim, rail => @stretches_on(rail, @gap_tried(aim), keeps_all))
}

fn Search.stretches_on(self, rail: Rail, gap_tried: F64?, keeps_all: Bool) -> List<Stretch> {
  claim all_read(result, rail.line.is_reversed)
  claim keeps_all or result.size <= 1

  var found = List<Stretch>()
  for along in starting_places(rail, @widths.sum(), gap_tried) {
    stretch = @stretch_at(along, rail) else continue
    if not keeps_all and found.last() is some(best) {
      if stretch.cost >= best.cost { continue }
      found.clear()
    }

    found.push(stretch)
  }

  found
}

// The rail is on the course's line, so that's what a stretch is scored by.
pub fn Search.stretch_at(self, along: F64, rail: Rail) -> Stretch? {
  claim if result is some(found) { found.is_reversed == rail.line.is_reversed }

  trial = try label.set(rail, along, @widths, @options)
  cost = cost_of(trial, rail.line, rail.character_width)
  Span { start, end } = try @span_of(trial)
  Stretch { start, end, is_reversed: trial.is_reversed, along, cost }
}

// Sets the label again, on the rail that the stretch was found on.
pub fn Search.label_on(self, stretch: Stretch) -> Label {
  claim is_within(result.start, result.end, stretch.start, stretch.end)
  claim result.is_reversed == stretch.is_reversed
  claim result.keeps_rules(@widths, reading.average_of(@widths), @options)

  rail = if stretch.is_reversed { @backward } else { @forward }
  again = label.set(rail, stretch.along, @widths, @options) else panic("it fit when it was tried")
  span = @span_of(again) else panic("it was on the path then")
  if span.start != stretch.start or span.end != stretch.end { panic("it's set as it was tried") }
  Span { start, end } = room.covered(@course, span, again, @widths, @options.padding)
  Label { ..again, start, end }
}

// Returns a stretch's part of the path. On a ring, it's the label that has to start in the first
// lap, so the stretch can start before it.
fn Search.span_of(self, trial: Label) -> Span? {
  span = try @course.stands_for(trial.start, trial.end)
  if span.end < @course.lap() { return span }
  lap = @course.path.lap_start(room.covered(@course, span, trial, @widths, @options.padding).start)
  Span { start: span.start - lap, end: span.end - lap }
}

fn cost_of(trial: Label, line: Line, character_width: F64) -> F64 {
  crookedness = 1.0 - trial.straightness
  if line.is_ring {
    lean = math.sum_of(trial.glyphs, glyph => glyph.angle) / F64(trial.glyphs.size)
    return crookedness + pull_to_level * min(lean.abs() / (pi / 2.0), 1.0)
  }

  off_center = ((trial.start + trial.end) / line.length() - 1.0).abs()
  clearance = min(trial.start, line.length() - trial.end)
  crowding = max(1.0 - clearance / character_width, 0.0)
  crookedness + pull_to_middle * off_center + push_from_ends * crowding
}

// Places are tried closely around each corner. Away from them a segment is the same all along, so
// only its middle is tried, and the places that repeats could need.
pub fn starting_places(rail: Rail, label_width: F64, repeat_gap: F64?) -> List<F64> {
  line = rail.line
  centered = (line.length() - label_width) / 2.0
  spacing = max(label_width / tries_per_label, rail.reach / most_tries_per_reach)
  grid = Grid { origin: centered, step: spacing }
  near = max(label_width, rail.reach)
  var places: List<F64> = [0.0, centered]
  for i in 1..line.distances.size {
    start = line.distances[i - 1]
    end = line.distances[i]
    if end - start >= label_width { places.push((start + end - label_width) / 2.0) }
    if end - start > 2.0 * near + label_width {
      grid.add_marks(edit places, start, start + near)
      grid.add_marks(edit places, end - near - label_width, end)
    } else {
      grid.add_marks(edit places, start, end)
    }
  }

  // The grid can miss a straight span that has little room to spare.
  for span in rail.straight_spans {
    place = (span.start + span.end - label_width) / 2.0
    if span.end - span.start > label_width - grid.step and place < line.length() {
      places.push(place)
    }
  }

  if repeat_gap is some(gap) {
    // The step is a hair long, so that rounding can't bring two repeats too close.
    step = (label_width + gap) * 1.000001 / tries_per_repeat
    Grid { origin: centered, step }.add_marks(edit places, 0.0, line.length())
  }

  places
}

// Evenly spaced marks, which run both ways from `origin`.
data Grid { origin: F64, step: F64 }

// Adds the marks from `start` up to, but not including, `end`.
fn Grid.add_marks(self, edit places: List<F64>, start: F64, end: F64) {
  for i in @first_mark_from(start)..@first_mark_from(end) { places.push(@origin + F64(i) * @step) }
}

fn Grid.first_mark_from(self, distance: F64) -> Int {
  ((distance - @origin) / @step).ceil().to_int() else panic("check_precision bounds the marks")
}
