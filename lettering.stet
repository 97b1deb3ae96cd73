// Sets measured characters along a path, such as a contour line, a route or a chart's series.

pub module

import ./src/collision
import ./src/cutting
import ./src/label
import ./src/layout { are_apart, face_uphill_or_alone, has_rest_of_line, keeps_rules }
import ./src/line
import ./src/options as input
import ./src/plan { has_too_many_repeats }
import ./src/reading
import ./src/search { Search }
import ./src/spacing
import ./src/turns

pub type Point = line.Point
pub type Options = input.Options
pub type YAxis = input.YAxis
pub type Side = input.Side
pub type Problem = input.Problem
pub type Layout = layout.Layout
pub type Glyph = reading.Glyph
pub type Label = label.Label
pub type Piece = cutting.Piece
pub type NamedLine = input.NamedLine
pub type Surroundings = input.Surroundings
pub type Rectangle = collision.Rectangle
pub type MapProblem = input.MapProblem

// Places a label whose characters have these widths on the path's straightest stretch, and
// repeats it if that's asked for. Finding no room isn't a failure: it gives no labels, and the
// whole line as one piece.
pub fn place(path: [Point], widths: [F64], options: Options = Options {}) -> Layout fails Problem {
  // A number that's out of range is refused. Nothing else is, but characters that are too small,
  // and repeats that are too many.
  claim if input.is_valid(path, widths, options) {
    succeeds
      or fails :characters_too_small
      or (options.repeat_gap is not none and fails :too_many_repeats)
  } else {
    fails
  }

  // No layout comes from a line that could take over a million repeats. With smoothing, that's the
  // smoothed line, which `plan.course_for` has a claim on.
  claim if succeeds and options.smoothing == 0.0 {
    not has_too_many_repeats(result.length, widths, options.repeat_gap)
  }

  // Every label is whole and readable.
  claim if succeeds {
    every placed in result.labels {
      placed.glyphs.size == widths.size
        and placed.bends_within(options.max_bend)
        and placed.tilts_within(options.max_tilt)
    }
  }

  // Its characters are in order, and neither crowd nor spread.
  claim if succeeds {
    average = reading.average_of(widths)
    every placed in result.labels {
      reading.are_in_order(placed.glyphs, widths, average)
        and reading.are_end_to_end(placed.glyphs, widths, average)
    }
  }

  // It reads from left to right, whatever the tilt limit.
  claim if succeeds {
    every placed in result.labels {
      reading.reads_rightward(placed.glyphs, widths, options.y_axis)
    }
  }

  // Repeats keep their distance, both ways around a ring.
  claim if succeeds {
    are_apart(result.labels, options.repeat_gap, result.is_ring, result.length)
  }

  // A label that faces downhill is the line's only one.
  claim if succeeds { face_uphill_or_alone(result.labels, options.uphill) }

  // No option can put two labels on the same part of the path.
  claim if succeeds { cutting.are_ordered(result.labels) }

  // The pieces are none of the room for the labels.
  claim if succeeds {
    cutting.are_clear(result.pieces, result.labels, options.padding)
  }

  // They're the rest of the line. Smoothing can widen padding, and `cut` has the claim for that.
  claim if succeeds and (options.smoothing == 0.0 or options.padding == 0.0) {
    has_rest_of_line(result, options.padding)
  }

  course = plan.course_for(path, widths, options)
  search = Search.of(course, widths, options) else return layout.unlabeled(course, widths, options)
  layout.labeled(search, spacing.choose_alone(search))
}

// Labels several lines together, so that no label collides with anything. Each line in turn gets
// its best clear stretch, and only then does each get its repeats. Returns a layout for each line,
// in order.
pub fn place_all(lines: [NamedLine], surroundings: Surroundings = Surroundings {}) -> List<Layout>
    fails MapProblem {
  // A number that's out of range is refused. Nothing else is, but a line whose characters are too
  // small, or whose repeats are too many.
  claim if input.are_valid_surroundings(surroundings) and input.are_valid_lines(lines) {
    succeeds or fails :bad_line(_, :characters_too_small) or fails :bad_line(_, :too_many_repeats)
  } else {
    fails
  }

  // Each line has a layout, with whole and readable labels, repeats that keep their distance, and
  // the right pieces.
  claim if succeeds {
    result.size == lines.size
      and every i in 0..lines.size { keeps_rules(result[i], lines[i].widths, lines[i].options) }
  }

  input.check_surroundings(surroundings)
  turns.lay_out(lines, plan.courses_for(lines), surroundings)
}
