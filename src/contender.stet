// One line's turn to take room for its labels, among all that's already on the page.

import ./course { Course }
import ./obstacles { Footprint, Obstacles }
import ./openings { Attempt }
import ./options { NamedLine, Options }
import ./rail { Rail }
import ./search { Rails, Stretch }
import ./spacing

// `index` is the line's place in the caller's list.
pub data Contender { index: Int, line: read NamedLine, course: read Course, rails: Rails }

// The line's text must have some width.
pub fn Contender.new(index: Int, line: NamedLine, course: Course) -> Contender {
  Contender { index, line, course, rails: Rails.new(course, line.widths, line.options) }
}

// Returns every stretch that `place` would choose from, leaving out those that face downhill.
pub fn Contender.find_stretches(self) -> List<Stretch> {
  @rails.find_stretches(@course, @line.widths, @line.options, keeps_all: true)
}

// Takes the room for a label on the best stretch that's clear, if there is one.
pub fn Contender.take_first(self, stretches: [Stretch], edit obstacles: Obstacles) -> Stretch? {
  first = @best_clear(stretches, @line.options, obstacles) else try @fall_back(obstacles)
  obstacles.add_label(@footprint_on(first))
  first
}

// A line that can't face uphill still gets one label.
fn Contender.fall_back(self, obstacles: Obstacles) -> Stretch? {
  for fallback in search.fallbacks(@line.options) {
    stretches = @rails.find_stretches(@course, @line.widths, fallback, keeps_all: true)
    if @best_clear(stretches, fallback, obstacles) is some(best) { return best }
  }

  none
}

// `options` are those that the stretches were found with.
fn Contender.best_clear(
  self,
  stretches: [Stretch],
  options: Options,
  obstacles: Obstacles,
) -> Stretch? {
  // If it's clear, the stretch that the line gets alone is the answer, even if an opening is
  // better.
  alone = try stretches.min_by(stretch => @rank_of(stretch, options))
  if @is_clear(alone, obstacles) { return alone }

  var ranked = stretches + @find_openings(options, obstacles, keeps_all: false)
  ranked.sort_by(stretch => @rank_of(stretch, options))
  ranked.first_where(stretch => @is_clear(stretch, obstacles))
}

// Whether a first label on this stretch is to have repeats.
pub fn Contender.repeats(self, stretch: Stretch) -> Bool {
  @line.options.repeat_gap is not none and not stretch.faces_downhill(@line.options)
}

// Ties are broken as they are in `spacing.choose`, so that a label that's clear is the one that
// the line gets alone.
fn Contender.rank_of(self, stretch: Stretch, options: Options) -> (F64, F64) {
  is_spaced = options.repeat_gap is not none and @repeats(stretch)
  start_in_lap = stretch.start - @course.path.lap_start(stretch.start)
  (stretch.cost, if is_spaced { start_in_lap } else { 0.0 })
}

// Takes the room for as many repeats as are clear. Returns their stretches and the `first`, in
// their order along the path.
pub fn Contender.take_repeats(
  self,
  first: Stretch,
  stretches: [Stretch],
  gap: F64,
  edit obstacles: Obstacles,
) -> List<Stretch> {
  proved require not first.faces_downhill(@line.options)
  proved require search.none_face_downhill(stretches, @line.options)

  claim spacing.are_spaced(result, gap, @course.lap())
  claim search.none_face_downhill(result, @line.options)

  // For as long as they're clear, the repeats are those that the line gets alone.
  alone =
    spacing.choose(stretches, gap, @course.lap(), (end, asked) => @course.next_start(end, asked))
  ranked = alone.sorted_by(stretch => @rank_of(stretch, @line.options))
  var taken: List<Stretch> = [first]
  if ranked.first() == first {
    for stretch in ranked[1..] {
      footprint = @footprint_on(stretch)
      if obstacles.blocker_of(footprint) is not none { break }
      obstacles.add_label(footprint)
      taken.push(stretch)
    }

    if taken.size == alone.size { return alone }
  }

  // Each repeat is an obstacle too, which can narrow an opening to where nothing was tried.
  var untried = stretches
  loop {
    found = @find_openings(@line.options, obstacles, keeps_all: true)
    chosen = @take_more(taken, untried + found, gap, edit obstacles)
    if chosen.size == taken.size { return chosen }
    taken = chosen
    untried = []
  }
}

// Takes the best of the stretches that are clear, and returns them along with those already
// `taken`.
fn Contender.take_more(
  self,
  taken: [Stretch],
  stretches: [Stretch],
  gap: F64,
  edit obstacles: Obstacles,
) -> List<Stretch> {
  claim spacing.are_spaced(result, gap, @course.lap())
  claim if search.none_face_downhill(taken + stretches, @line.options) {
    search.none_face_downhill(result, @line.options)
  }

  spacing.choose_on_page(
    taken.map(as_taken) + stretches,
    gap,
    @course.lap(),
    (end, asked) => @course.next_start(end, asked),
    edit obstacles,
    (page, stretch) => is_taken(stretch) or @is_clear(stretch, page),
    (page, stretch) => if not is_taken(stretch) { page.add_label(@footprint_on(stretch)) },
  )
}

// A stretch that already has its room is chosen ahead of all others, so that they keep their gap
// from it.
fn as_taken(stretch: Stretch) -> Stretch { Stretch { ..stretch, cost: -F64.infinity() } }

fn is_taken(stretch: Stretch) -> Bool { stretch.cost == -F64.infinity() }

fn Contender.find_openings(
  self,
  options: Options,
  obstacles: Obstacles,
  keeps_all: Bool,
) -> List<Stretch> {
  claim search.none_face_downhill(result, options)

  if options.uphill is some(side) {
    return @openings_on(@rails.facing(side), options, obstacles, keeps_all)
  }

  @openings_on(@rails.forward, options, obstacles, keeps_all)
    + @openings_on(@rails.backward, options, obstacles, keeps_all)
}

fn Contender.openings_on(
  self,
  rail: Rail,
  options: Options,
  obstacles: Obstacles,
  keeps_all: Bool,
) -> List<Stretch> {
  claim search.all_read(result, rail.line.is_reversed)

  openings.find(rail, @line.widths.sum(), options.repeat_gap, keeps_all, obstacles, along => {
    stretch = try search.stretch_at(along, @course, rail, @line.widths, options)
    footprint = @footprint_on(stretch)
    blocker = obstacles.blocker_of(footprint)
    Attempt { stretch, footprint, blocker }
  })
}

fn Contender.is_clear(self, stretch: Stretch, obstacles: Obstacles) -> Bool {
  obstacles.blocker_of(@footprint_on(stretch)) is none
}

fn Contender.footprint_on(self, stretch: Stretch) -> Footprint {
  label = search.label_on(stretch, @course, @rails.under(stretch), @line.widths, @line.options)
  Footprint.new(label, @index, @line, @course)
}
