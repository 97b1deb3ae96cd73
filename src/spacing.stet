// Chooses which stretches get a label.

import ./options { Options }
import ./search { Search, Stretch, all_read, none_face_downhill }

// Each stretch is clear of the later ones, and of every other one's next lap.
pub spec fn are_spaced(stretches: [Stretch], gap: F64, lap: F64) -> Bool {
  every j in 0..stretches.size {
    every i in 0..j { is_clear(stretches[i], stretches[j], gap, lap) }
  }
}

// The stretches can all have labels, as the options ask.
pub spec fn are_chosen(stretches: [Stretch], options: Options, lap: F64) -> Bool {
  gap = options.repeat_gap else return stretches.size <= 1
  are_spaced(stretches, gap, lap)
    and (stretches.size <= 1 or none_face_downhill(stretches, options))
}

// If the stretches are all read one way, so are those that are chosen.
spec fn keeps_direction(chosen: [Stretch], stretches: [Stretch]) -> Bool {
  every is_reversed: Bool {
    if all_read(stretches, is_reversed) { all_read(chosen, is_reversed) }
  }
}

// Returns the stretches that a line gets with nothing else on the page.
pub fn choose_alone(search: Search) -> List<Stretch> {
  claim are_chosen(result, search.options, search.course.lap())

  course = search.course
  repeat_gap = search.options.repeat_gap
  stretches = search.find_stretches(:as_asked, keeps_all: repeat_gap is not none)
  if not stretches.is_empty() {
    return choose(stretches, repeat_gap, course.lap(), (end, gap) => course.next_start(end, gap))
  }

  only =
    search.fall_back(aim => best(search.find_stretches(aim, keeps_all: false), has_repeats: false))
  if only is some(stretch) { [stretch] } else { [] }
}

// Returns the stretch that's chosen first.
pub fn best(stretches: [Stretch], has_repeats: Bool) -> Stretch? {
  cheapest = try stretches.min_by(stretch => stretch.cost)
  if not has_repeats { return cheapest }
  best_first(stretches.filter(stretch => stretch.cost == cheapest.cost), has_repeats).first()
}

// Returns the stretches in the order that they're preferred. With no repeats, ties stay as they
// are.
pub fn best_first(take stretches: List<Stretch>, has_repeats: Bool) -> List<Stretch> {
  if not has_repeats {
    stretches.sort_by(stretch => stretch.cost)
    return stretches
  }

  stretches.sort_by(stretch => stretch.start)
  order_of_choice(stretches).map(i => stretches[i])
}

// Returns the indexes of stretches that are in their order along the path, as they're preferred for
// repeats. Ties go to the earlier start, and one that's before a ring's seam counts as late in the
// lap. Those that are already taken come first, so that the others keep their gap from them.
fn order_of_choice(stretches: [Stretch]) -> List<Int> {
  before_seam = stretches.partition_point(stretch => stretch.start < 0.0)
  var order = List.filled_by(stretches.size, i => (before_seam + i) % stretches.size)
  order.sort_by(i => stretches[i].cost)
  if not stretches.any(stretch => stretch.is_taken) { return order }
  order.filter(i => stretches[i].is_taken) + order.filter(i => not stretches[i].is_taken)
}

// `lap` is how far it is until the path comes around again, which is infinite unless it's a ring.
// `next_start` is given a stretch's end and the gap. It can put the next stretch off, but can't
// bring it nearer than the gap.
pub fn choose(
  take stretches: List<Stretch>,
  repeat_gap: F64?,
  lap: F64,
  next_start: pure fn(F64, F64) -> F64,
) -> List<Stretch> {
  claim if repeat_gap is some(gap) { are_spaced(result, gap, lap) } else { result.size <= 1 }
  claim keeps_direction(result, old stretches)

  if repeat_gap is some(gap) { return choose_spaced(stretches, gap, lap, next_start) }
  if best(stretches, has_repeats: false) is some(only) { [only] } else { [] }
}

fn choose_spaced(
  take stretches: List<Stretch>,
  gap: F64,
  lap: F64,
  next_start: pure fn(F64, F64) -> F64,
) -> List<Stretch> {
  claim are_spaced(result, gap, lap)
  claim keeps_direction(result, old stretches)

  var page = EmptyPage {}
  choose_on_page(stretches, gap, lap, next_start, edit page, (_, _) => true, (_, _) => {})
}

data EmptyPage {}

// Takes the best stretch that `fits` on the page, then the best that's at least `gap` from it, and
// so on until none is left. Each is given to `occupy` as it's taken. Any that `is_taken` already
// comes ahead of these, and isn't put on the page again. Returns them in their order along the
// path.
pub fn choose_on_page<Page: Any>(
  take stretches: List<Stretch>,
  gap: F64,
  lap: F64,
  next_start: pure fn(F64, F64) -> F64,
  edit page: Page,
  fits: fn(Page, Stretch) -> Bool,
  occupy: fn(edit Page, Stretch),
) -> List<Stretch> {
  claim are_spaced(result, gap, lap)
  claim keeps_direction(result, old stretches)

  stretches.sort_by(stretch => stretch.start)
  is_chosen = mark_chosen(stretches, gap, lap, next_start, edit page, fits, occupy)
  var chosen = List<Stretch>()
  for i, stretch in stretches {
    invariant every earlier in chosen {
      every j in i..stretches.size {
        if is_chosen[j] { is_clear(earlier, stretches[j], gap, lap) }
      }
    }

    if is_chosen[i] { chosen.push(stretch) }
  }

  chosen
}

spec fn is_clear(earlier: Stretch, later: Stretch, gap: F64, lap: F64) -> Bool {
  earlier.end + gap <= later.start and later.end + gap <= earlier.start + lap
}

spec fn marks_are_spaced(stretches: [Stretch], is_chosen: [Bool], gap: F64, lap: F64) -> Bool {
  is_chosen.size == stretches.size and every j in 0..stretches.size {
    every i in 0..j {
      if is_chosen[i] and is_chosen[j] { is_clear(stretches[i], stretches[j], gap, lap) }
    }
  }
}

// A stretch's territory is itself and those that start too soon after it. Two stretches clash
// exactly when their territories overlap, or they meet across a ring's seam.
fn mark_chosen<Page: Any>(
  stretches: [Stretch],
  gap: F64,
  lap: F64,
  next_start: pure fn(F64, F64) -> F64,
  edit page: Page,
  fits: fn(Page, Stretch) -> Bool,
  occupy: fn(edit Page, Stretch),
) -> List<Bool> {
  proved require every j in 0..stretches.size {
    every i in 0..j { stretches[i].start <= stretches[j].start }
  }

  claim marks_are_spaced(stretches, result, gap, lap)

  order = order_of_choice(stretches)
  var is_chosen = List.filled(stretches.size, false)
  var is_occupied = List.filled(stretches.size, false)

  // Where the gap after the last label ends, and where the first label comes around again.
  var last_clear = -F64.infinity(), first_return = F64.infinity()
  for first in order {
    // The two seam limits cover every chosen stretch.
    invariant every i in 0..stretches.size {
      if is_chosen[i] {
        is_occupied[i]
          and stretches[i].end + gap <= last_clear
          and first_return <= stretches[i].start + lap
      }
    }

    // A stretch that's in nobody's territory is clear of the chosen ones before it.
    invariant every j in 0..stretches.size {
      every i in 0..j {
        if is_chosen[i] and not is_occupied[j] { stretches[i].end + gap <= stretches[j].start }
      }
    }

    if is_occupied[first] { continue }
    end = stretches[first].end
    clear_from = max(end + gap, next_start(end, gap))
    returns_at = stretches[first].start + lap
    if not (clear_from <= first_return and last_clear <= returns_at) { continue }
    beyond = first + 1 + stretches[first + 1..].partition_point(other => other.start < clear_from)

    // Most clashes show at the far end, which saves a scan. The scan comes last, since one for each
    // stretch that doesn't fit would take quadratic time.
    is_new = not stretches[first].is_taken
    if is_occupied[beyond - 1] or (is_new and not fits(page, stretches[first])) { continue }
    if is_occupied[first..beyond].has(true) { continue }
    if is_new { occupy(edit page, stretches[first]) }
    is_occupied[first..beyond].fill(true)
    is_chosen[first] = true
    last_clear = max(last_clear, clear_from)
    first_return = min(first_return, returns_at)
  }

  is_chosen
}
