// One line's turn to take room for its labels, among all that's already on the page.

import ./obstacles { Footprint, Obstacles }
import ./openings { Attempt }
import ./options { NamedLine }
import ./rail { Rail }
import ./search { Aim, Search, Stretch, all_read, meet_aim, none_face_downhill }
import ./spacing

// `index` is the line's place in the caller's list, and `search` is for its own text and options.
pub data Contender { index: Int, line: read NamedLine, search: read Search }

// Takes the room for a label on the best stretch that's clear, if there is one. `stretches` are all
// of those that the line asked for.
pub fn Contender.take_first(self, stretches: [Stretch], edit obstacles: Obstacles) -> Stretch? {
  first = @best_clear(stretches, :as_asked, obstacles) else try @search.fall_back(aim => {
    @best_clear(@search.find_stretches(aim, keeps_all: true), aim, obstacles)
  })

  obstacles.add_label(@footprint_on(first))
  first
}

// `aim` is what the stretches were found with.
fn Contender.best_clear(self, stretches: [Stretch], aim: Aim, obstacles: Obstacles) -> Stretch? {
  has_repeats = aim == :as_asked and @search.options.repeat_gap is not none

  // If it's clear, the stretch that the line gets alone is the answer, even if an opening is
  // better.
  alone = try spacing.best(stretches, has_repeats)
  if @is_clear(alone, obstacles) { return alone }

  found = @find_openings(aim, obstacles, keeps_all: false)
  ranked = spacing.best_first(stretches + found, has_repeats)
  ranked.first_where(stretch => @is_clear(stretch, obstacles))
}

// Whether a first label on this stretch is to have repeats.
pub fn Contender.repeats(self, stretch: Stretch) -> Bool {
  @search.options.repeat_gap is not none and not stretch.faces_downhill(@search.options)
}

// Takes the room for as many repeats as are clear. Returns their stretches and the `first`, in
// their order along the path.
pub fn Contender.take_repeats(
  self,
  first: Stretch,
  stretches: [Stretch],
  gap: F64,
  edit obstacles: Obstacles,
) -> List<Stretch> {
  proved require not first.faces_downhill(@search.options)
  proved require none_face_downhill(stretches, @search.options)

  claim spacing.are_spaced(result, gap, @search.course.lap())
  claim none_face_downhill(result, @search.options)

  // For as long as they're clear, the repeats are those that the line gets alone.
  alone = spacing.choose(
    stretches,
    gap,
    @search.course.lap(),
    (end, asked) => @search.course.next_start(end, asked),
  )
  ranked = spacing.best_first(alone, has_repeats: true)
  var taken: List<Stretch> = [first]
  if ranked.first() == first {
    for stretch in ranked[1..] {
      footprint = @footprint_on(stretch)
      if obstacles.blocker_of(footprint) is not none { break }
      obstacles.add_label(footprint)
      taken.push(stretch)
    }

    if taken.size == alone.size { return alone }
  }

  // Each repeat is an obstacle too, which can narrow an opening to where nothing was tried.
  var untried = stretches
  loop {
    found = @find_openings(:as_asked, obstacles, keeps_all: true)
    chosen = @take_more(taken, untried + found, gap, edit obstacles)
    if chosen.size == taken.size { return chosen }
    taken = chosen
    untried = []
  }
}

// Takes the best of the stretches that are clear, and returns them along with those already
// `taken`.
fn Contender.take_more(
  self,
  taken: [Stretch],
  stretches: [Stretch],
  gap: F64,
  edit obstacles: Obstacles,
) -> List<Stretch> {
  claim spacing.are_spaced(result, gap, @search.course.lap())
  claim if none_face_downhill(taken + stretches, @search.options) {
    none_face_downhill(result, @search.options)
  }

  spacing.choose_on_page(
    taken.map(stretch => Stretch { ..stretch, is_taken: true }) + stretches,
    gap,
    @search.course.lap(),
    (end, asked) => @search.course.next_start(end, asked),
    edit obstacles,
    (page, stretch) => @is_clear(stretch, page),
    (page, stretch) => page.add_label(@footprint_on(stretch)),
  )
}

fn Contender.find_openings(self, aim: Aim, obstacles: Obstacles, keeps_all: Bool) -> List<Stretch> {
  claim meet_aim(result, aim, @search.options)

  @search.on_rails(aim, rail => @openings_on(rail, @search.gap_tried(aim), obstacles, keeps_all))
}

fn Contender.openings_on(
  self,
  rail: Rail,
  gap_tried: F64?,
  obstacles: Obstacles,
  keeps_all: Bool,
) -> List<Stretch> {
  claim all_read(result, rail.line.is_reversed)

  openings.find(rail, @search.widths.sum(), gap_tried, keeps_all, obstacles, along => {
    stretch = try @search.stretch_at(along, rail)
    footprint = @footprint_on(stretch)
    blocker = obstacles.blocker_of(footprint)
    Attempt { stretch, footprint, blocker }
  })
}

fn Contender.is_clear(self, stretch: Stretch, obstacles: Obstacles) -> Bool {
  obstacles.blocker_of(@footprint_on(stretch)) is none
}

fn Contender.footprint_on(self, stretch: Stretch) -> Footprint {
  Footprint.new(@search.label_on(stretch), @index, @line, @search.course)
}
