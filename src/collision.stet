// Tells whether a character is too near to something.

import ./line { Point }
import ./reading { Glyph }

// Each box after a label's first reaches back by this much of its width. Otherwise a line could run
// through the text exactly between two characters, and merely touch both. As a power of 2, it adds
// no rounding of its own.
const joint_overlap = 1.0 / 1_048_576.0

// An upright rectangle.
pub data Rectangle { least: Point, greatest: Point }

pub fn Rectangle.around(a: Point, b: Point) -> Rectangle {
  Rectangle { least: a.min(b), greatest: a.max(b) }
}

pub fn Rectangle.joined(self, other: Rectangle) -> Rectangle {
  Rectangle { least: @least.min(other.least), greatest: @greatest.max(other.greatest) }
}

// Touching counts.
pub fn Rectangle.meets(self, other: Rectangle) -> Bool {
  @least.x <= other.greatest.x
    and other.least.x <= @greatest.x
    and @least.y <= other.greatest.y
    and other.least.y <= @greatest.y
}

// The room that a character takes up. `axis` is the unit vector that it's read along, and `half` is
// half of its width and of its height.
pub data CharacterBox { center: Point, axis: Point, half: Point }

// A character with no width has no box.
pub fn boxes_of(glyphs: [Glyph], widths: [F64], height: F64) -> List<CharacterBox> {
  var boxes = List<CharacterBox>()
  for i, glyph in glyphs {
    if widths[i] == 0.0 { continue }
    axis = Point { x: glyph.angle.cos(), y: glyph.angle.sin() }
    overlap = if boxes.is_empty() { 0.0 } else { joint_overlap * widths[i] }
    half = Point { x: widths[i] + overlap, y: height } / 2.0
    boxes.push(CharacterBox { center: glyph.position - axis * (overlap / 2.0), axis, half })
  }

  boxes
}

// Returns the upright rectangle that holds everything within `margin` of the box.
pub fn CharacterBox.bounds(self, margin: F64) -> Rectangle {
  reach = reach_of(@axis, @half).map(length => length + margin)
  Rectangle { least: @center - reach, greatest: @center + reach }
}

// Anything that can be in a character's way: a rectangle at any angle, which may be as thin as a
// segment or a point. Its `edges` are measured from the origin, along and across its `axis`. A
// center and a size would lose the near edge of one that's huge.
pub type Block { axis: Point, edges: Rectangle }

pub fn Block.of_rectangle(edges: Rectangle) -> Block { Block { axis: Point { x: 1, y: 0 }, edges } }

pub fn Block.of_box(box: CharacterBox) -> Block {
  center = measured_along(box.axis, box.center)
  Block {
    axis: box.axis,
    edges: Rectangle { least: center - box.half, greatest: center + box.half },
  }
}

pub fn Block.of_segment(from: Point, to: Point) -> Block {
  size = (to - from).max_abs_component()
  if size == 0.0 { return Block.of_rectangle(Rectangle.around(from, to)) }

  // Scaling the step first keeps a tiny one's square from rounding to 0.
  step = (to - from) / size
  axis = step / step.length()

  // A long segment can pass near the origin with its ends far away, and their rounding would then
  // swamp its distance from it.
  across = if size > from.max_abs_component() / 2.0 {
    precise_cross(to, from) / size / step.length()
  } else {
    axis.cross(from)
  }

  start = Point { x: axis.dot(from), y: across }
  Block { axis, edges: Rectangle.around(start, Point { x: axis.dot(to), y: across }) }
}

// Whether the block reaches inside the box, or is nearer to it than `clearance`. Touching is
// neither.
pub fn CharacterBox.collides_with(self, block: Block, clearance: F64) -> Bool {
  // From here on, the block is upright, and the box's center is the origin.
  center = measured_along(block.axis, @center)
  axis = measured_along(block.axis, @axis)
  edges = Rectangle { least: block.edges.least - center, greatest: block.edges.greatest - center }

  // Two rectangles are apart just if there's a gap along a side of one of them.
  reach = reach_of(axis, @half)
  gap = max(
    max(
      edges.gap_along(Point { x: 1, y: 0 }, reach.x),
      edges.gap_along(Point { x: 0, y: 1 }, reach.y),
    ),
    max(edges.gap_along(axis, @half.x), edges.gap_along(axis.perpendicular(), @half.y)),
  )

  if gap >= clearance { return false }
  if gap < 0.0 { return true }

  // Then they're nearest at a corner of one of them.
  own_edges = Rectangle { least: -@half, greatest: @half }
  own_edges.corners().any(corner => edges.distance_to(corner.rotate(axis)) < clearance)
    or edges.corners()
      .any(corner => own_edges.distance_to(measured_along(axis, corner)) < clearance)
}

// Returns the gap, seen along a direction, between the rectangle and something that extends `reach`
// each way from the origin. It's negative if they overlap.
fn Rectangle.gap_along(self, direction: Point, reach: F64) -> F64 {
  seen = Rectangle.around(@least.times(direction), @greatest.times(direction))
  max(seen.least.x + seen.least.y, -(seen.greatest.x + seen.greatest.y)) - reach
}

fn Rectangle.corners(self) -> [Point; 4] {
  [@least, Point { x: @greatest.x, y: @least.y }, @greatest, Point { x: @least.x, y: @greatest.y }]
}

fn Rectangle.distance_to(self, point: Point) -> F64 {
  (point - point.max(@least).min(@greatest)).length()
}

// Returns how far a point is along a unit vector, and across it.
fn measured_along(axis: Point, point: Point) -> Point {
  Point { x: axis.dot(point), y: axis.cross(point) }
}

// Returns how far a turned box extends from its center, in x and in y.
fn reach_of(axis: Point, half: Point) -> Point {
  axis.abs() * half.x + axis.perpendicular().abs() * half.y
}

// Kahan's method, which keeps its precision when the two products nearly cancel.
fn precise_cross(a: Point, b: Point) -> F64 {
  product = a.y * b.x
  a.x.mul_add(b.y, -product) - a.y.mul_add(b.x, -product)
}
