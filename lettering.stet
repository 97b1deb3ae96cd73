// Sets measured characters along a path, such as a contour line, a route or a chart's series.

pub module

import ./src/collision
import ./src/contender { Contender }
import ./src/course { Course }
import ./src/cutting
import ./src/label
import ./src/line
import ./src/obstacles { Obstacles }
import ./src/options as input
import ./src/plan { has_too_many_repeats, is_planned_for }
import ./src/reading
import ./src/room { is_within }
import ./src/search { Search, Stretch, none_face_downhill }
import ./src/spacing

pub type Point = line.Point
pub type Options = input.Options
pub type YAxis = input.YAxis
pub type Side = input.Side
pub type Problem = input.Problem
pub type Glyph = reading.Glyph
pub type Label = label.Label
pub type Piece = cutting.Piece
pub type NamedLine = input.NamedLine
pub type Surroundings = input.Surroundings
pub type Rectangle = collision.Rectangle
pub type MapProblem = input.MapProblem

// Both lists are in their order along the path.
pub data Layout {
  labels: List<Label>,
  pieces: List<Piece>,  // What's left of the line once room is cut for the labels.
  length: F64,          // The path's.
  is_ring: Bool,        // Whether the path ends where it began.
}

// Places a label whose characters have these widths on the path's straightest stretch, and
// repeats it if that's asked for. Finding no room isn't a failure: it gives no labels, and the
// whole line as one piece.
pub fn place(path: [Point], widths: [F64], options: Options = Options {}) -> Layout fails Problem {
  // A number that's out of range is refused. Nothing else is, but characters that are too small,
  // and repeats that are too many.
  claim if input.is_valid(path, widths, options) {
    succeeds
      or fails :characters_too_small
      or (options.repeat_gap is not none and fails :too_many_repeats)
  } else {
    fails
  }

  // No layout comes from a line that could take over a million repeats. With smoothing, that's the
  // smoothed line, which `plan.course_for` has a claim on.
  claim if succeeds and options.smoothing == 0.0 {
    not has_too_many_repeats(result.length, widths, options.repeat_gap)
  }

  // Every label is whole and readable.
  claim if succeeds {
    every placed in result.labels {
      placed.glyphs.size == widths.size
        and placed.bends_within(options.max_bend)
        and placed.tilts_within(options.max_tilt)
    }
  }

  // Its characters are in order, and neither crowd nor spread.
  claim if succeeds {
    average = reading.average_of(widths)
    every placed in result.labels {
      reading.are_in_order(placed.glyphs, widths, average)
        and reading.are_end_to_end(placed.glyphs, widths, average)
    }
  }

  // It reads from left to right, whatever the tilt limit.
  claim if succeeds {
    every placed in result.labels {
      reading.reads_rightward(placed.glyphs, widths, options.y_axis)
    }
  }

  // Repeats keep their distance, both ways around a ring.
  claim if succeeds {
    are_apart(result.labels, options.repeat_gap, result.is_ring, result.length)
  }

  // A label that faces downhill is the line's only one.
  claim if succeeds { face_uphill_or_alone(result.labels, options.uphill) }

  // No option can put two labels on the same part of the path.
  claim if succeeds { cutting.are_ordered(result.labels) }

  // The pieces are none of the room for the labels.
  claim if succeeds {
    cutting.are_clear(result.pieces, result.labels, options.padding)
  }

  // They're the rest of the line. Smoothing can widen padding, and `cut` has the claim for that.
  claim if succeeds and (options.smoothing == 0.0 or options.padding == 0.0) {
    cutting.fill_gaps(
      result.pieces,
      result.labels,
      start => start - options.padding,
      end => end + options.padding,
      result.length,
      result.is_ring,
    )
  }

  course = plan.course_for(path, widths, options)
    else return Layout { labels: [], pieces: [], length: 0.0, is_ring: false }
  labels = place_labels(course, widths, options)
  pieces = cutting.cut(course, labels, options.padding)
  Layout { labels, pieces, length: course.path.length(), is_ring: course.path.is_ring }
}

// Labels several lines together, so that no label collides with anything. Each line in turn gets
// its best clear stretch, and only then does each get its repeats. Returns a layout for each line,
// in order.
pub fn place_all(lines: [NamedLine], surroundings: Surroundings = Surroundings {}) -> List<Layout>
    fails MapProblem {
  // A number that's out of range is refused. Nothing else is, but a line whose characters are too
  // small, or whose repeats are too many.
  claim if input.are_valid_surroundings(surroundings) and input.are_valid_lines(lines) {
    succeeds or fails :bad_line(_, :characters_too_small) or fails :bad_line(_, :too_many_repeats)
  } else {
    fails
  }

  // Each line has a layout, with whole and readable labels, repeats that keep their distance, and
  // the right pieces.
  claim if succeeds {
    result.size == lines.size and every i in 0..lines.size { result[i].keeps_rules(lines[i]) }
  }

  input.check_surroundings(surroundings)
  courses = plan.courses_for(lines)
  var obstacles = Obstacles.new(lines, surroundings), layouts = List<Layout>()
  var waiting = List<Unrepeated>()
  for i, line in lines {
    invariant layouts.size == i and every k in 0..i { layouts[k].keeps_rules(lines[k]) }
    invariant every each in waiting {
      0 <= each.index < i
        and not each.first.faces_downhill(lines[each.index].options)
        and none_face_downhill(each.stretches, lines[each.index].options)
    }

    course = courses[i] else {
      layouts.push(layout_with_no_length(line))
      continue
    }

    if line.widths.sum() <= 0.0 {
      layouts.push(layout_of(line, course, []))
      continue
    }

    contender = Contender.new(i, line, course)
    stretches = contender.search.find_stretches(:as_asked, keeps_all: true)
    first = contender.take_first(stretches, edit obstacles)
    layouts.push(lay_out(contender, if first is some(stretch) { [stretch] } else { [] }))
    if first is some(stretch) and contender.repeats(stretch) {
      waiting.push(Unrepeated { index: i, first: stretch, stretches })
    }
  }

  for each in take waiting {
    line = lines[each.index]
    course = courses[each.index] else panic("it has a label")
    gap = line.options.repeat_gap else panic("it asked for repeats")
    contender = Contender.new(each.index, line, course)
    chosen = contender.take_repeats(each.first, each.stretches, gap, edit obstacles)
    layouts[each.index] = lay_out(contender, chosen)
  }

  layouts
}

// A line that has its first label, and is waiting for its repeats. Its rails aren't kept, as
// they're large, and quicker to make again than its stretches are.
data Unrepeated { index: Int, first: Stretch, stretches: List<Stretch> }

// What `place` claims of its labels and pieces.
spec fn Layout.keeps_rules(self, line: NamedLine) -> Bool {
  opaque

  options = line.options
  is_rest_of_line = cutting.fill_gaps(
    @pieces,
    @labels,
    start => start - options.padding,
    end => end + options.padding,
    @length,
    @is_ring,
  )

  are_readable(@labels, line.widths, options)
    and are_apart(@labels, options.repeat_gap, @is_ring, @length)
    and face_uphill_or_alone(@labels, options.uphill)
    and cutting.are_ordered(@labels)
    and cutting.are_clear(@pieces, @labels, options.padding)
    and ((options.smoothing != 0.0 and options.padding != 0.0) or is_rest_of_line)
}

spec fn are_readable(labels: [Label], widths: [F64], options: Options) -> Bool {
  every placed in labels {
    placed.keeps_rules(widths, reading.average_of(widths), options)
  }
}

// A label's tops point to the line's left, or to its right if it's reversed.
spec fn face_uphill_or_alone(labels: [Label], uphill: Side?) -> Bool {
  side = uphill else return true
  labels.size <= 1 or every placed in labels { placed.is_reversed == (side == :right) }
}

fn lay_out(contender: Contender, chosen: [Stretch]) -> Layout {
  proved require is_planned_for(contender.search.course, contender.line.options)
  proved require identical(contender.search.widths, contender.line.widths[..])
  proved require identical(contender.search.options, contender.line.options)
  proved require are_chosen(chosen, contender.line.options, contender.search.course.lap())

  claim result.keeps_rules(contender.line)

  line = contender.line
  labels = labels_on(chosen, contender.search)
  layout_of(line, contender.search.course, labels)
}

fn layout_of(line: NamedLine, course: Course, take labels: List<Label>) -> Layout {
  proved require is_planned_for(course, line.options),
    are_readable(labels, line.widths, line.options)
  proved require every placed in labels { placed.start <= placed.end }
  proved require face_uphill_or_alone(labels, line.options.uphill)
  proved require are_apart(
    labels,
    line.options.repeat_gap,
    course.path.is_ring,
    course.path.length(),
  )

  claim result.keeps_rules(line)

  pieces = cutting.cut(course, labels, line.options.padding)
  Layout { labels, pieces, length: course.path.length(), is_ring: course.path.is_ring }
}

fn layout_with_no_length(line: NamedLine) -> Layout {
  claim result.keeps_rules(line)

  Layout { labels: [], pieces: [], length: 0.0, is_ring: false }
}

spec fn are_chosen(stretches: [Stretch], options: Options, lap: F64) -> Bool {
  gap = options.repeat_gap else return stretches.size <= 1
  spacing.are_spaced(stretches, gap, lap)
    and (stretches.size <= 1 or none_face_downhill(stretches, options))
}

spec fn are_apart(labels: [Label], repeat_gap: F64?, is_ring: Bool, length: F64) -> Bool {
  gap = repeat_gap else return labels.size <= 1
  every j in 0..labels.size {
    every i in 0..j {
      labels[i].end + gap <= labels[j].start
        and (not is_ring or labels[j].end + gap <= labels[i].start + length)
    }
  }
}

fn place_labels(course: Course, widths: [F64], options: Options) -> List<Label> {
  claim every placed in result { placed.start <= placed.end }
  claim are_apart(result, options.repeat_gap, course.path.is_ring, course.path.length())
  claim are_readable(result, widths, options)
  claim face_uphill_or_alone(result, options.uphill)

  if widths.sum() <= 0.0 { return [] }

  search = Search.new(course, widths, options)
  stretches = search.find_stretches(:as_asked, keeps_all: options.repeat_gap is not none)
  chosen: List<Stretch> = if stretches.is_empty() {
    only = search.fall_back(aim => {
      spacing.best(search.find_stretches(aim, keeps_all: false), has_repeats: false)
    })

    if only is some(stretch) { [stretch] } else { [] }
  } else {
    spacing.choose(
      stretches,
      options.repeat_gap,
      course.lap(),
      (end, gap) => course.next_start(end, gap),
    )
  }

  labels_on(chosen, search)
}

fn labels_on(chosen: [Stretch], search: Search) -> List<Label> {
  spec path = search.course.path

  proved require are_chosen(chosen, search.options, search.course.lap())

  claim every placed in result { placed.start <= placed.end }
  claim face_uphill_or_alone(result, search.options.uphill)
  claim are_apart(result, search.options.repeat_gap, path.is_ring, path.length())
  claim are_readable(result, search.widths, search.options)

  var labels = List<Label>()
  for stretch in chosen { labels.push(search.label_on(stretch)) }

  // The labels are at least as far apart as their stretches, which is slow to prove amid all the
  // rest.
  proof if search.options.repeat_gap is some(gap) {
    spacing_carries_over(chosen, labels, gap, search.course.lap())
  }

  labels
}

proof fn spacing_carries_over(chosen: [Stretch], labels: [Label], gap: F64, lap: F64) {
  require spacing.are_spaced(chosen, gap, lap), labels.size == chosen.size
  require every k in 0..labels.size {
    is_within(labels[k].start, labels[k].end, chosen[k].start, chosen[k].end)
  }

  claim are_apart(labels, gap, true, lap)

  prove every k in 0..labels.size {
    if not (chosen[k].end + gap).is_nan() { labels[k].end + gap <= chosen[k].end + gap }
  }

  prove every k in 0..labels.size {
    if not (chosen[k].start + lap).is_nan() { chosen[k].start + lap <= labels[k].start + lap }
  }
}
