// Builds a line's answer from the stretches that were chosen for it, and says what that keeps to.

import ./course { Course }
import ./cutting { Piece }
import ./label { Label }
import ./options { Options, Side }
import ./plan { is_planned_for }
import ./reading
import ./room { is_within }
import ./search { Search, Stretch }
import ./spacing { are_chosen }

// Both lists are in their order along the path.
pub data Layout {
  labels: List<Label>,
  pieces: List<Piece>,  // What's left of the line once room is cut for the labels.
  length: F64,          // The path's.
  is_ring: Bool,        // Whether the path ends where it began.
}

// What `place` claims of its labels and pieces.
pub spec fn keeps_rules(layout: Layout, widths: [F64], options: Options) -> Bool {
  opaque

  Layout { labels, pieces, length, is_ring } = layout
  are_readable(labels, widths, options)
    and are_apart(labels, options.repeat_gap, is_ring, length)
    and face_uphill_or_alone(labels, options.uphill)
    and cutting.are_ordered(labels)
    and cutting.are_clear(pieces, labels, options.padding)
    and ((options.smoothing != 0.0 and options.padding != 0.0)
      or has_rest_of_line(layout, options.padding))
}

// Each label is whole, within the limits on bending and tilting, in order, end to end and upright.
pub spec fn are_readable(labels: [Label], widths: [F64], options: Options) -> Bool {
  every placed in labels {
    placed.keeps_rules(widths, reading.average_of(widths), options)
  }
}

pub spec fn are_apart(labels: [Label], repeat_gap: F64?, is_ring: Bool, length: F64) -> Bool {
  gap = repeat_gap else return labels.size <= 1
  every j in 0..labels.size {
    every i in 0..j {
      labels[i].end + gap <= labels[j].start
        and (not is_ring or labels[j].end + gap <= labels[i].start + length)
    }
  }
}

// A label's tops point to the line's left, or to its right if it's reversed.
pub spec fn face_uphill_or_alone(labels: [Label], uphill: Side?) -> Bool {
  side = uphill else return true
  labels.size <= 1 or every placed in labels { placed.is_reversed == (side == :right) }
}

// The pieces have all of the line but the labels, and this much more at each end of one.
pub spec fn has_rest_of_line(layout: Layout, padding: F64) -> Bool {
  cutting.fill_gaps(
    layout.pieces,
    layout.labels,
    start => start - padding,
    end => end + padding,
    layout.length,
    layout.is_ring,
  )
}

// Puts a label on each chosen stretch.
pub fn labeled(search: Search, chosen: [Stretch]) -> Layout {
  proved require is_planned_for(search.course, search.options)
  proved require are_chosen(chosen, search.options, search.course.lap())

  claim keeps_rules(result, search.widths, search.options)
  claim identical(result.length, search.course.path.length())

  cut_for(labels_on(chosen, search), search.course, search.widths, search.options)
}

// The answer for a line with nothing to search. A path with no length has no pieces either.
pub fn unlabeled(planned: Course?, widths: [F64], options: Options) -> Layout {
  proved require if planned is some(course) { is_planned_for(course, options) }

  claim keeps_rules(result, widths, options)
  claim identical(result.length, planned?.path.length() else 0.0)

  course = planned else return Layout { labels: [], pieces: [], length: 0.0, is_ring: false }
  cut_for([], course, widths, options)
}

fn cut_for(take labels: List<Label>, course: Course, widths: [F64], options: Options) -> Layout {
  proved require is_planned_for(course, options), are_readable(labels, widths, options)
  proved require every placed in labels { placed.start <= placed.end }
  proved require face_uphill_or_alone(labels, options.uphill)
  proved require are_apart(labels, options.repeat_gap, course.path.is_ring, course.path.length())

  claim keeps_rules(result, widths, options)

  pieces = cutting.cut(course, labels, options.padding)
  Layout { labels, pieces, length: course.path.length(), is_ring: course.path.is_ring }
}

fn labels_on(chosen: [Stretch], search: Search) -> List<Label> {
  spec path = search.course.path

  proved require are_chosen(chosen, search.options, search.course.lap())

  claim every placed in result { placed.start <= placed.end }
  claim face_uphill_or_alone(result, search.options.uphill)
  claim are_apart(result, search.options.repeat_gap, path.is_ring, path.length())
  claim are_readable(result, search.widths, search.options)

  var labels = List<Label>()
  for stretch in chosen { labels.push(search.label_on(stretch)) }

  // The labels are at least as far apart as their stretches, which is slow to prove amid all the
  // rest.
  proof if search.options.repeat_gap is some(gap) {
    spacing_carries_over(chosen, labels, gap, search.course.lap())
  }

  labels
}

proof fn spacing_carries_over(chosen: [Stretch], labels: [Label], gap: F64, lap: F64) {
  require spacing.are_spaced(chosen, gap, lap), labels.size == chosen.size
  require every k in 0..labels.size {
    is_within(labels[k].start, labels[k].end, chosen[k].start, chosen[k].end)
  }

  claim are_apart(labels, gap, true, lap)

  prove every k in 0..labels.size {
    if not (chosen[k].end + gap).is_nan() { labels[k].end + gap <= chosen[k].end + gap }
  }

  prove every k in 0..labels.size {
    if not (chosen[k].start + lap).is_nan() { chosen[k].start + lap <= labels[k].start + lap }
  }
}
