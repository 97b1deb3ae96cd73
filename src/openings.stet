// Finds where a blocked label can go on a straight span. `place` tries few places there, as one is
// as good as another, so an opening between two obstacles could lie between its tries.

import ./line { Span }
import ./obstacles { Footprint, Obstacle, Obstacles }
import ./rail { Rail }
import ./search { Stretch }

// A label on a stretch, and what it collides with.
pub data Attempt { stretch: Stretch, footprint: Footprint, blocker: Obstacle? }

// There's no attempt where the label can't be read.
data Trial { along: F64, attempt: Attempt? }

// Returns clear stretches that reach up to the obstacles on the rail's straight spans, so there's
// one in each opening with a character to spare. Unless it `keeps_all`, it leaves out some that are
// no better than another.
pub fn find(
  rail: Rail,
  label_width: F64,
  repeat_gap: F64?,
  keeps_all: Bool,
  obstacles: Obstacles,
  attempt_at: fn(F64) -> Attempt?,
) -> List<Stretch> {
  claim search.all_read(result, rail.line.is_reversed)

  // It's a hair long, so that rounding doesn't send the search between tries that are this close.
  finest = 1.001 * min(label_width / search.tries_per_label, rail.character_width / 2.0)
  var found = List<Stretch>(), best_cost = F64.infinity()
  for untried in untried_spans(rail, label_width, repeat_gap, finest) {
    var pending: List<(Trial, Trial)> = [
      (
        Trial { along: untried.start, attempt: attempt_at(untried.start) },
        Trial { along: untried.end, attempt: attempt_at(untried.end) },
      ),
    ]

    while pending.pop() is some((a, b)) {
      // The score is best in the middle of the line, which is tried, so it's best at one end here.
      if not keeps_all and min(a.cost(), b.cost()) >= best_cost { continue }

      if (b.along - a.along).abs() > finest and may_hide_opening(a, b, obstacles) {
        along = (a.along + b.along) / 2.0
        middle = Trial { along, attempt: attempt_at(along) }
        (better, worse) = if a.cost() <= b.cost() { (a, b) } else { (b, a) }
        pending.push((middle, worse))
        pending.push((better, middle))
        continue
      }

      for stretch in [a.clear_stretch(), b.clear_stretch()].filter_map(each => each) {
        if stretch.is_reversed != rail.line.is_reversed { panic("attempts are made on this rail") }
        found.push(stretch)
        best_cost = min(best_cost, stretch.cost)
      }
    }
  }

  found
}

// Returns the runs of starting places on straight spans that `place` skips for more than `finest`.
fn untried_spans(rail: Rail, label_width: F64, repeat_gap: F64?, finest: F64) -> List<Span> {
  // A span through a ring's seam is given twice, so each need only cover the first lap.
  roomy = rail.straight_spans
    .map(span => Span {
      start: max(span.start, 0.0),
      end: min(span.end - label_width, rail.line.length() - finest),
    })
    .filter(span => span.start < span.end)
  if roomy.is_empty() { return [] }

  tried = search.starting_places(rail, label_width, repeat_gap).sorted()
  var untried = List<Span>()
  for span in roomy {
    first = tried.partition_point(along => along <= span.start)
    beyond = tried.partition_point(along => along < span.end)
    var start = span.start
    for end in tried[first..beyond] + [span.end] {
      if end - start > finest { untried.push(Span { start, end }) }
      start = end
    }
  }

  untried
}

// Between two clear places, there's none that's needed. And a straight label is a rectangle, so
// a convex obstacle that blocks it at two places blocks it all the way between them.
fn may_hide_opening(a: Trial, b: Trial, obstacles: Obstacles) -> Bool {
  first = a.attempt else return b.attempt is not none
  second = b.attempt else return true
  if first.blocker is some(obstacle) and obstacles.blocks(obstacle, second.footprint) {
    return false
  }

  if second.blocker is some(obstacle) and obstacles.blocks(obstacle, first.footprint) {
    return false
  }

  first.blocker is not none or second.blocker is not none
}

// Rounding can make a label unreadable at the very end of a span, beside a place of any cost.
fn Trial.cost(self) -> F64 { @attempt?.stretch.cost else -F64.infinity() }

fn Trial.clear_stretch(self) -> Stretch? {
  attempt = try @attempt
  if attempt.blocker is none { attempt.stretch } else { none }
}
