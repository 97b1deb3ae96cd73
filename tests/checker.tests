// Checks a layout against the rules that every one has to keep.

import math { pi }
import ../lettering { Label, Layout, Options, Point, place }
import ../src/shapes { direction, is_near }
import ./geometry { above, distance_to, length_of, part_of, walk }
import ./requests { faces_downhill }

// Calls `place`, and checks its answer.
pub fn expect_rules(path: [Point], widths: [F64], options: Options) -> Layout {
  layout = place(path, widths, options)
  expect_rules_of(layout, path, widths, options)
  layout
}

pub fn expect_rules_of(layout: Layout, path: [Point], widths: [F64], options: Options) {
  expect layout.length.is_near(length_of(path), 1e-9)
  ends_meet = is_near(path[0], path[path.size - 1], 1e-9 * layout.length)
  expect layout.is_ring == (layout.length > 0.0 and ends_meet)
  for label in layout.labels {
    expect_whole_and_in_order(label, path, widths, options)
    if options.smoothing == 0.0 { expect_offset(label, layout, path, widths, options) }
    expect_readable(label, options)
  }

  expect_spaced(layout, options)
  expect_uphill(layout, options)
  expect_cut(layout, path, options)
}

fn expect_whole_and_in_order(label: Label, path: [Point], widths: [F64], options: Options) {
  expect label.glyphs.size == widths.size

  // Each character begins where the one before it ends. One that's too thin to have its own angle
  // may be out by its width.
  average = math.sum(widths) / F64(widths.size)
  var joints = List<Point>(), slack = 0.0
  for i, glyph in label.glyphs {
    half = direction(glyph.angle) * (widths[i] / 2.0)
    own_slack = if widths[i] < average / 10.0 { widths[i] } else { 1e-4 }
    if i == 0 { joints.push(glyph.position - half) }
    expect is_near(glyph.position - half, joints[i], slack + own_slack)
    joints.push(glyph.position + half)
    slack = own_slack
  }

  // The text is averaged over a character, which can move it by a quarter of one. Smoothing can
  // move it as far as the path is averaged over.
  (from, to) = if label.is_reversed { (label.end, label.start) } else { (label.start, label.end) }
  reach = options.offset.abs() + average / 2.0 + 1.5 * options.smoothing
  expect is_near(joints[0], walk(path, from), reach)
  expect is_near(joints[widths.size], walk(path, to), reach)
  expect joints[widths.size].x >= joints[0].x - average / 5.0
}

fn expect_offset(label: Label, layout: Layout, path: [Point], widths: [F64], options: Options) {
  average = math.sum(widths) / F64(widths.size)
  offset = options.offset
  covered = part_of(path, layout, label.start, label.end)
  for i, glyph in label.glyphs {
    expect distance_to(covered, glyph.position) <= offset.abs() + (widths[i] + average) / 2.0
  }

  (from, to) = if label.is_reversed { (label.end, label.start) } else { (label.start, label.end) }
  for (i, along, side) in [(0, from, -1.0), (widths.size - 1, to, 1.0)] {
    if widths[i] < average / 10.0 { continue }
    reading = direction(label.glyphs[i].angle)
    lift = label.glyphs[i].position + reading * (side * widths[i] / 2.0) - walk(path, along)

    // However the line turns, the text is on the right side, as it's within 60 degrees of the line.
    height = lift.dot(above(reading, options.y_axis))
    expect (if offset < 0.0 { -height } else { height }) >= (offset.abs() - average) / 2.0

    // It's at exactly the offset where the line is straight, and nearly where the line turns
    // little.
    margin = corner_margin(widths, offset)
    near = part_of(path, layout, along - 1.5 * margin, along + 1.5 * margin)
    steps = List.filled_by(near.size - 1, k => near[k + 1] - near[k])
    headings = steps.filter(step => step.length() > 1e-6).map(step => step / step.length())
    heading = headings[headings.size / 2]
    turn = headings.map(other => (other - heading).length()).max() else 0.0
    up = above(if label.is_reversed { -heading } else { heading }, options.y_axis)
    if turn < 1.0 {
      expect is_near(lift, up * offset, turn * (offset.abs() + margin) + 1e-4)
    }
  }
}

// How far a corner affects the text on each side, as NOTES.md gives it.
pub fn corner_margin(widths: [F64], offset: F64) -> F64 {
  max(math.sum(widths) / F64(widths.size) / 2.0, 1.5 * offset.abs())
}

fn expect_readable(label: Label, options: Options) {
  for i, glyph in label.glyphs {
    expect glyph.angle.abs() <= options.max_tilt
    if i > 0 {
      alignment = direction(glyph.angle).dot(direction(label.glyphs[i - 1].angle))
      expect alignment >= options.max_bend.cos() - 1e-12
    }
  }

  expect 0.0 < label.straightness <= 1.0 + 1e-9
}

fn expect_spaced(layout: Layout, options: Options) {
  for i, label in layout.labels {
    expect 0.0 <= label.start < label.end
    expect label.end <= layout.length + if layout.is_ring { label.start } else { 0.0 }
    for earlier in layout.labels[..i] {
      gap = options.repeat_gap else panic("repeats weren't asked for")
      expect label.start - earlier.end >= gap - 1e-9
      if layout.is_ring {
        expect earlier.start + layout.length - label.end >= gap - 1e-9
      }
    }
  }
}

// `expect_whole_and_in_order` checks `is_reversed` against the glyphs.
fn expect_uphill(layout: Layout, options: Options) {
  if layout.labels.any(label => faces_downhill(label, options.uphill)) {
    expect layout.labels.size == 1
  }
}

fn expect_cut(layout: Layout, path: [Point], options: Options) {
  padding = options.padding
  for i, piece in layout.pieces {
    expect is_near(piece.points[0], walk(path, piece.start), 1e-6)
    expect is_near(piece.points[piece.points.size - 1], walk(path, piece.end), 1e-6)
    expect length_of(piece.points).is_near(piece.end - piece.start, 1e-6)
    if i > 0 { expect layout.pieces[i - 1].end < piece.start }
  }

  if padding == 0.0 { expect cut_as_padding(layout).abs() <= 1e-6 }

  // Each place on the line is either in one piece, or in the room for a label.
  if layout.length == 0.0 { return }
  for i in 0..200 {
    along = layout.length * (F64(i) + 1.0 / pi) / 200.0
    laps: List<F64> = if layout.is_ring { [-1.0, 0.0, 1.0] } else { [0.0] }
    places = laps.map(lap => along + lap * layout.length)
    is_room =
      layout.labels.any(label => places.any(at => label.start - padding < at < label.end + padding))
    drawn = layout.pieces.count(piece => places.any(at => piece.start <= at <= piece.end))
    if options.smoothing == 0.0 or padding == 0.0 or is_room {
      expect drawn == if is_room { 0 } else { 1 }
    } else if drawn != 1 {
      // Smoothing widens the room along the path, but only to what's beside the padding.
      ends = layout.labels.flat_map(label => [walk(path, label.start), walk(path, label.end)])
      reach = padding + 3.0 * options.smoothing
      expect drawn == 0 and ends.any(end => is_near(walk(path, along), end, reach))
    }
  }
}

// How much of the path is in no piece and under no label.
pub fn cut_as_padding(layout: Layout) -> F64 {
  drawn = layout.pieces.sum(piece => piece.end - piece.start)
  layout.length - drawn - layout.labels.sum(label => label.end - label.start)
}
