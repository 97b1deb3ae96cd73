// Outlines that are quick to test, and that stay close around a thin thing at any angle.

import ./collision { CharacterBox, Rectangle }
import ./line { Point }

// A range is widened by this much of its coordinates, which is far more than they're rounded by.
const rounding = 64.0 * F64.epsilon()

// A strip isn't worth testing if it's wider than this much of its rectangle.
const widest_strip = 0.7

// An upright rectangle is mostly empty around a long slanting segment, or a bundle of short ones.
// So there can be a strip too, and then only what's in both counts.
pub type Bounds {
  pub readonly upright: Rectangle,
  strip: Strip?,
  owner: Int?,  // The index of a line, if there's nothing here but its path.
}

// It's all that's within a range, in the direction of the unit vector `across`.
data Strip { across: Point, range: Range }

// How far something extends from the origin, in some direction.
data Range { least: F64, greatest: F64 }

pub fn Bounds.of_rectangle(upright: Rectangle) -> Bounds {
  Bounds { upright, strip: none, owner: none }
}

pub fn Bounds.of_segment(from: Point, to: Point, owner: Int) -> Bounds {
  upright = Rectangle.around(from, to)

  // Scaling the step first keeps a tiny one's square from rounding.
  step = (to - from) / (to - from).max_abs_component()
  strip = step.perpendicular().normalize().map(across => Strip {
    across,
    range: Range.around(across.dot(from), across.dot(to)).widened(slack_for(upright)),
  })

  Bounds { upright, strip, owner }
}

pub inline fn Bounds.joined(self, other: Bounds) -> Bounds {
  upright = @upright.joined(other.upright)
  strip = if @strip is some(own) { own.widened_for(other, upright) } else { none }
  Bounds { upright, strip, owner: if @owner == other.owner { @owner } else { none } }
}

fn Strip.widened_for(self, other: Bounds, upright: Rectangle) -> Strip? {
  seen = other.seen_along(@across)
  range = Range {
    least: min(@range.least, seen.least),
    greatest: max(@range.greatest, seen.greatest),
  }

  whole = (upright.greatest - upright.least).dot(@across.abs())
  if range.greatest - range.least > widest_strip * whole { return none }
  Strip { across: @across, range }
}

// A direction is so much across the strip, and so much along whichever of x and y is nearer to the
// strip's own. The range in each of those is known.
inline fn Bounds.seen_along(self, direction: Point) -> Range {
  x = Range { least: @upright.least.x, greatest: @upright.greatest.x }
  y = Range { least: @upright.least.y, greatest: @upright.greatest.y }
  Strip { across, range } = (@strip else Strip { across: Point { x: 1, y: 0 }, range: x })
  (a, b) = if across.x.abs() > across.y.abs() {
    share = direction.x / across.x
    (range.scaled(share), y.scaled(direction.y - share * across.y))
  } else {
    share = direction.y / across.y
    (range.scaled(share), x.scaled(direction.x - share * across.x))
  }

  Range { least: a.least + b.least, greatest: a.greatest + b.greatest }.widened(slack_for(@upright))
}

// All that's within a margin of some of a label's boxes.
pub type Vicinity {
  boxes: [CharacterBox],
  margin: F64,
  owner: Int,                 // The label's line, from whose path there's no margin.
  uprights: List<Rectangle>,  // One around each box and its margin.
  whole: Rectangle,           // Around all of those.
}

pub fn Vicinity.new(boxes: [CharacterBox], margin: F64, owner: Int) -> Vicinity {
  require boxes.size >= 1

  uprights = boxes.map(box => box.bounds(margin))
  var whole = uprights[0]
  for upright in uprights { whole = whole.joined(upright) }
  Vicinity { boxes, margin, owner, uprights, whole }
}

// Whether any box `is_wanted`, of those that may be near enough to what's in the bounds.
pub inline fn Vicinity.any_near(self, bounds: Bounds, is_wanted: fn(CharacterBox) -> Bool) -> Bool {
  // Most things are far from all of the boxes.
  if not bounds.upright.meets(@whole) { return false }
  slack = slack_for(@whole)
  if bounds.strip is some(strip) {
    (center, half) =
      ((@whole.least + @whole.greatest) / 2.0, (@whole.greatest - @whole.least) / 2.0)
    if not strip.range.widened(half.dot(strip.across.abs()) + slack).has(strip.across.dot(center)) {
      return false
    }
  }

  margin = slack + if bounds.owner == @owner { 0.0 } else { @margin }
  for i, upright in @uprights {
    if bounds.upright.meets(upright)
        and bounds.may_be_within(margin, @boxes[i])
        and is_wanted(@boxes[i]) {
      return true
    }
  }

  false
}

// It looks for a gap beside the strip, and then for one beyond an end of the box.
inline fn Bounds.may_be_within(self, margin: F64, box: CharacterBox) -> Bool {
  Strip { across, range } = @strip else return @upright.meets(box.bounds(margin))
  reach = across.dot(box.axis).abs() * box.half.x + across.cross(box.axis).abs() * box.half.y
  range.widened(reach + margin).has(across.dot(box.center))
    and @seen_along(box.axis).widened(box.half.x + margin).has(box.axis.dot(box.center))
}

fn slack_for(upright: Rectangle) -> F64 {
  rounding * max(upright.least.max_abs_component(), upright.greatest.max_abs_component())
}

fn Range.around(a: F64, b: F64) -> Range { Range { least: min(a, b), greatest: max(a, b) } }

fn Range.scaled(self, factor: F64) -> Range { Range.around(@least * factor, @greatest * factor) }

fn Range.widened(self, margin: F64) -> Range {
  Range { least: @least - margin, greatest: @greatest + margin }
}

fn Range.has(self, distance: F64) -> Bool { @least <= distance <= @greatest }
