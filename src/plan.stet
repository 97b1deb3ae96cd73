// Checks a line, and works out the course that its text is to follow.

import ./course { Course }
import ./label
import ./line { Line, Point }
import ./options as input { MapProblem, NamedLine, Options, Problem }

pub spec fn is_planned_for(course: Course, options: Options) -> Bool {
  0.0 <= options.padding <= 1e100
    and 0.0 <= (options.repeat_gap else 0.0) <= 1e100
    and (options.smoothing != 0.0 or course.is_unsmoothed())
}

pub spec fn has_too_many_repeats(length: F64, widths: [F64], repeat_gap: F64?) -> Bool {
  gap = repeat_gap else return false
  widths.sum() > 0.0 and length > 1_000_000.0 * (widths.sum() + gap)
}

// A path with no length has no course.
pub fn course_for(path: [Point], widths: [F64], options: Options) -> Course? fails Problem {
  claim if input.is_valid(path, widths, options) {
    succeeds
      or fails :characters_too_small
      or (options.repeat_gap is not none and fails :too_many_repeats)
  } else {
    fails
  }

  claim if succeeds and result is some(course) {
    is_planned_for(course, options)
      and not has_too_many_repeats(course.line().length(), widths, options.repeat_gap)
  }

  input.check_input(path, widths, options)
  course = smooth_for_text(try Line.measure(path), widths, options)
  check_length(course, widths, options)
  course
}

// Checks every line before any is labeled.
pub fn courses_for(lines: [NamedLine]) -> List<Course?> fails MapProblem {
  claim if input.are_valid_lines(lines) {
    succeeds or fails :bad_line(_, :characters_too_small) or fails :bad_line(_, :too_many_repeats)
  } else {
    fails
  }

  claim if succeeds {
    result.size == lines.size and every i in 0..lines.size {
      if result[i] is some(course) { is_planned_for(course, lines[i].options) }
    }
  }

  var courses = List<Course?>()
  for i, line in lines {
    input.check_height(line, i)
    course = course_for(line.path, line.widths, line.options) catch problem {
      fail :bad_line(i, problem)
    }

    courses.push(course)
  }

  courses
}

// Text with no width gets no label, so it's never too small, and needs no smoothing.
fn smooth_for_text(take measured: Line, widths: [F64], options: Options) -> Course {
  if widths.sum() <= 0.0 { return Course.unsmoothed(measured) }

  character_width = label.average_width(widths)
  input.check_precision(character_width, max(measured.extent(), options.offset.abs()))
  Course.new(measured, options.smoothing, character_width)
}

// With smoothing, it's the smoothed line that has to be within the limit on repeats.
fn check_length(course: Course, widths: [F64], options: Options) fails Problem {
  spec is_too_long = has_too_many_repeats(course.line().length(), widths, options.repeat_gap)

  claim if is_too_long { fails :too_many_repeats } else { succeeds }

  width = widths.sum()
  if width > 0.0 {
    input.check_repeats(course.line().length(), width, options.repeat_gap)
  }
}
