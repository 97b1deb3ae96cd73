// Looks for collisions in the plainest way, by the words of README.md and NOTES.md.

import ../lettering { Label, Layout, NamedLine, Point, Surroundings, place_all }
import ../src/course { Course }
import ../src/polygons { box_corners, distance_between, rectangle_corners }
import ../src/room
import ../src/shapes { measured }

// Rounding may decide an exact touch, so boxes are shrunk by this much, or grown by it.
pub const touch = 1e-6

pub fn boxes_of(label: Label, line: NamedLine, growth: F64) -> List<List<Point>> {
  var boxes = List<List<Point>>()
  for i, glyph in label.glyphs {
    if line.widths[i] > 0.0 {
      boxes.push(box_corners(glyph.position, glyph.angle, line.widths[i], line.height, growth))
    }
  }

  boxes
}

// Says what one of a line's labels collides with. `labels` holds the boxes of all the others.
pub fn collision_of(
  label: Label,
  index: Int,
  lines: [NamedLine],
  labels: [List<Point>],
  surroundings: Surroundings,
  growth: F64,
) -> Text? {
  clearance = surroundings.clearance
  own_parts = own_path_that_counts(label, lines[index])
  for box in boxes_of(label, lines[index], growth) {
    if surroundings.frame is some(frame) {
      margins = box.map(corner => (corner - frame.least).min(frame.greatest - corner))
      if margins.any(margin => min(margin.x, margin.y) < clearance) { return "the frame" }
    }

    for area in surroundings.keep_out {
      corners = rectangle_corners(area.least, area.greatest)
      if is_within(box, corners, clearance) { return "a keep-out area" }
    }

    if labels.any(other => is_within(box, other, clearance)) { return "a label" }
    if own_parts.any(part => is_within(box, part, 0.0)) { return "its own path" }
    for i, other in lines {
      if i == index { continue }
      for k in 0..other.path.size {
        if is_within(box, other.path[max(k - 1, 0)..=k], clearance) { return "line {i}" }
      }
    }
  }

  none
}

fn is_within(box: [Point], other: [Point], clearance: F64) -> Bool {
  // Most things are so far off that this saves nearly all of the time.
  reach = (box[2] - box[0]).length() + clearance
  if other.all(corner => corner.x > box[0].x + reach)
      or other.all(corner => corner.x < box[0].x - reach) {
    return false
  }

  distance_between(box, other) <= clearance
}

// Returns segments.
fn own_path_that_counts(label: Label, line: NamedLine) -> List<List<Point>> {
  // What's let off is measured as padding is, which tests/noisy.tests checks with smoothing.
  average = line.widths.sum() / F64(line.widths.size)
  course = Course.new(measured(line.path), line.options.smoothing, average)
  start = room.padded(course, :start, label.start, line.options.padding + line.height)
  end = room.padded(course, :end, label.end, line.options.padding + line.height)
  laps: List<F64> = if line.options.offset.abs() > line.height / 2.0 {
    []
  } else if course.path.is_ring {
    [-2.0, -1.0, 0.0, 1.0].map(lap => lap * course.path.length())
  } else {
    [0.0]
  }

  var parts = List<List<Point>>(), along = 0.0
  for i in 1..line.path.size {
    (from, to) = (line.path[i - 1], line.path[i])
    step = (to - from).length()
    edges = laps.flat_map(lap => [start + lap - along, end + lap - along])
    cuts = [0.0] + edges.filter(edge => 0.0 < edge < step).sorted() + [step]
    for k in 1..cuts.size {
      middle = along + (cuts[k - 1] + cuts[k]) / 2.0
      if step > 0.0 and not laps.any(lap => start + lap <= middle <= end + lap) {
        parts.push([from.mix(to, cuts[k - 1] / step), from.mix(to, cuts[k] / step)])
      }
    }

    along += step
  }

  parts
}

// Describes the first collision in a whole map.
pub fn find_collision(
  lines: [NamedLine],
  layouts: [Layout],
  surroundings: Surroundings,
  growth: F64,
) -> Text? {
  var boxes = List<List<Point>>()
  for i, layout in layouts {
    for label in layout.labels {
      if collision_of(label, i, lines, boxes, surroundings, growth) is some(obstacle) {
        return "line {i}'s label at {label.start} collides with {obstacle}"
      }

      boxes += boxes_of(label, lines[i], 0.0)
    }
  }

  none
}

// Calls `place_all`, and expects no collision.
pub fn placed(lines: [NamedLine], surroundings: Surroundings = Surroundings {}) -> List<Layout> {
  layouts = place_all(lines, surroundings)
  expect layouts.size == lines.size
  expect find_collision(lines, layouts, surroundings, -touch) == none
  layouts
}
