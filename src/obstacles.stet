// All that a label has to keep clear of, and how near it may come to each thing.

import ./atlas { Atlas }
import ./bounds { Bounds, Vicinity }
import ./collision { Block, CharacterBox, Rectangle }
import ./course { Course }
import ./label { Label }
import ./line { Point, Span }
import ./options { NamedLine, Surroundings }
import ./room

// No label can reach this far, as no coordinate, offset, width or height is over 1e100.
const far_away = 1e150

// One search of an atlas serves this many boxes. With many more, a long label would spend its time
// comparing each part of the page with boxes that are far from it.
const boxes_per_search = 16

// The paths have an atlas to themselves, as labels among them would widen its strips.
pub type Obstacles { areas_and_labels: Atlas<Obstacle>, paths: Atlas<Segment>, clearance: F64 }

// Each of these is convex.
pub type Obstacle = area(Rectangle) | segment(Segment) | character(CharacterBox)

// `span` is where it is along the path of the line that has this index.
pub data Segment { line_index: Int, from: Point, to: Point, span: Span }

// The room that a label needs. It must stay off `own_spans` of its own line's path.
pub type Footprint { boxes: List<CharacterBox>, line_index: Int, own_spans: [Span; 2] }

// The label's `start` and `end` must be along the path, and not the smoothed line.
pub fn Footprint.new(label: Label, line_index: Int, line: NamedLine, course: Course) -> Footprint {
  boxes = collision.boxes_of(label.glyphs, line.widths, line.height)
  Footprint { boxes, line_index, own_spans: own_spans(label, line, course) }
}

// A span that doesn't run forward is empty.
fn own_spans(label: Label, line: NamedLine, course: Course) -> [Span; 2] {
  // Text that's lifted clear of the line can have the whole path drawn beside it.
  length = course.path.length()
  if line.options.offset.abs() > line.height / 2.0 {
    return [Span { start: 0.0, end: length }, Span { start: 0.0, end: 0.0 }]
  }

  padding = line.options.padding + line.height
  before = room.padded(course, :start, label.start, padding)
  after = room.padded(course, :end, label.end, padding)
  if not course.path.is_ring {
    return [Span { start: 0.0, end: before }, Span { start: after, end: length }]
  }

  // The rest of a ring is one arc, which can run through the seam.
  lap = course.path.lap_start(after)
  (start, end) = (after - lap, before + length - lap)
  [Span { start, end }, Span { start: start - length, end: end - length }]
}

pub fn Obstacles.new(lines: [NamedLine], surroundings: Surroundings) -> Obstacles {
  var obstacles = Obstacles {
    areas_and_labels: Atlas.new(),
    paths: Atlas.new(),
    clearance: surroundings.clearance,
  }

  if surroundings.frame is some(frame) {
    for side in outside_of(frame) {
      obstacles.areas_and_labels.add(Bounds.of_rectangle(side), :area(side))
    }
  }

  for area in surroundings.keep_out {
    obstacles.areas_and_labels.add(Bounds.of_rectangle(area), :area(area))
  }

  for i, line in lines { obstacles.add_path(line.path, i) }
  obstacles
}

fn outside_of(frame: Rectangle) -> [Rectangle; 4] {
  far = Point { x: far_away, y: far_away }
  [
    Rectangle { least: -far, greatest: Point { x: frame.least.x, y: far_away } },
    Rectangle { least: -far, greatest: Point { x: far_away, y: frame.least.y } },
    Rectangle { least: Point { x: frame.greatest.x, y: -far_away }, greatest: far },
    Rectangle { least: Point { x: -far_away, y: frame.greatest.y }, greatest: far },
  ]
}

// The distances are those that `Line.measure` gives, but the points that it drops are kept, since
// they can matter to another line's much smaller text. A path with no length is one point.
fn Obstacles.add_path(edit self, path: [Point], line_index: Int) {
  first = path.first() else return
  var from = first, start = 0.0, measured_from = first
  for i, to in path {
    if to == from and i < path.size - 1 { continue }
    end = start + (to - measured_from).length()
    @paths.add(Bounds.of_segment(from, to, line_index), Segment {
      line_index,
      from,
      to,
      span: Span { start, end },
    })

    if end > start { measured_from = to }
    from = to
    start = end
  }
}

// A label's own boxes aren't compared, as it's added only after it's found to be clear.
pub fn Obstacles.add_label(edit self, footprint: Footprint) {
  for box in footprint.boxes {
    @areas_and_labels.add(Bounds.of_rectangle(box.bounds(0.0)), :character(box))
  }
}

// Returns something that the label collides with, or none if it's clear.
pub fn Obstacles.blocker_of(self, footprint: Footprint) -> Obstacle? {
  for boxes in footprint.boxes.chunks(boxes_per_search) {
    near = Vicinity.new(boxes, @clearance, footprint.line_index)
    found = @areas_and_labels.find(near, (obstacle, box) => @hits(obstacle, box, footprint))
    if found is not none { return found }
    if @paths.find(near, (segment, box) => @hits(:segment(segment), box, footprint))
        is some(segment) {
      return :segment(segment)
    }
  }

  none
}

// Whether the label collides with this one obstacle.
pub fn Obstacles.blocks(self, obstacle: Obstacle, footprint: Footprint) -> Bool {
  // Making a segment's block costs as much as testing it, so it's made once.
  if obstacle is :segment(other) and other.line_index != footprint.line_index {
    block = Block.of_segment(other.from, other.to)
    return footprint.boxes.any(box => box.collides_with(block, @clearance))
  }

  footprint.boxes.any(box => @hits(obstacle, box, footprint))
}

fn Obstacles.hits(self, obstacle: Obstacle, box: CharacterBox, footprint: Footprint) -> Bool {
  match obstacle {
    :area(area) => box.collides_with(Block.of_rectangle(area), @clearance)
    :character(other) => box.collides_with(Block.of_box(other), @clearance)
    :segment(own) if own.line_index == footprint.line_index => footprint.own_spans.any(
      span => own.part_in(span) is some(part) and box.collides_with(part, 0.0)
    )
    :segment(other) => box.collides_with(Block.of_segment(other.from, other.to), @clearance)
  }
}

fn Segment.part_in(self, span: Span) -> Block? {
  (start, end) = (max(span.start, @span.start), min(span.end, @span.end))
  if start < end { Block.of_segment(@point_at(start), @point_at(end)) } else { none }
}

fn Segment.point_at(self, along: F64) -> Point {
  @from.mix(@to, (along - @span.start) / (@span.end - @span.start))
}
