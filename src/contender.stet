// One line's turn to take room for its labels, among all that's already on the page.

import ./course { Course }
import ./obstacles { Footprint, Obstacles }
import ./options { NamedLine }
import ./search { Rails, Stretch }
import ./spacing

// `index` is the line's place in the caller's list.
pub data Contender { index: Int, line: read NamedLine, course: read Course, rails: Rails }

// The line's text must have some width.
pub fn Contender.new(index: Int, line: NamedLine, course: Course) -> Contender {
  Contender { index, line, course, rails: Rails.new(course, line.widths, line.options) }
}

// Returns every stretch that `place` would choose from.
pub fn Contender.find_stretches(self) -> List<Stretch> {
  search.find_stretches(@course, @rails.forward, @line.widths, @line.options, keeps_all: true)
    + search.find_stretches(@course, @rails.backward, @line.widths, @line.options, keeps_all: true)
}

// Takes the room for a label on the best stretch that's clear, if there is one.
pub fn Contender.take_first(self, stretches: [Stretch], edit obstacles: Obstacles) -> Stretch? {
  // The best is often clear, which saves a sort.
  var first = try stretches.min_by(stretch => @rank_of(stretch))
  if not @is_clear(first, obstacles) {
    ranked = stretches.sorted_by(stretch => @rank_of(stretch))
    first = try ranked.first_where(stretch => @is_clear(stretch, obstacles))
  }

  obstacles.add_label(@footprint_on(first))
  first
}

// Ties are broken as they are in `spacing.choose`, so that a label that's clear is the one that
// the line gets alone.
fn Contender.rank_of(self, stretch: Stretch) -> (F64, F64) {
  (stretch.cost, if @line.options.repeat_gap is none { 0.0 } else { stretch.start })
}

// Takes the room for as many repeats as are clear. Returns their stretches and the `first`, in
// their order along the path.
pub fn Contender.take_repeats(
  self,
  first: Stretch,
  stretches: [Stretch],
  gap: F64,
  edit obstacles: Obstacles,
) -> List<Stretch> {
  spacing.choose_on_page(
    [as_taken(first)] + stretches,
    gap,
    @course.lap(),
    (end, asked) => @course.next_start(end, asked),
    edit obstacles,
    (page, stretch) => is_taken(stretch) or @is_clear(stretch, page),
    (page, stretch) => if not is_taken(stretch) { page.add_label(@footprint_on(stretch)) },
  )
}

// A stretch that already has its room is chosen ahead of all others, so that they keep their gap
// from it.
fn as_taken(stretch: Stretch) -> Stretch { Stretch { ..stretch, cost: -F64.infinity() } }

fn is_taken(stretch: Stretch) -> Bool { stretch.cost == -F64.infinity() }

fn Contender.is_clear(self, stretch: Stretch, obstacles: Obstacles) -> Bool {
  obstacles.blocker_of(@footprint_on(stretch)) is none
}

fn Contender.footprint_on(self, stretch: Stretch) -> Footprint {
  label = search.label_on(stretch, @course, @rails.under(stretch), @line.widths, @line.options)
  Footprint.new(label, @index, @line, @course)
}
