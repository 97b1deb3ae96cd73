// Chooses which stretches get a label.

import ./search { Stretch }

// `lap` is the path's length, if it's a ring.
pub fn choose(take stretches: List<Stretch>, repeat_gap: F64?, lap: F64?) -> List<Stretch> {
  if repeat_gap is some(gap) { return choose_spaced(stretches, gap, lap) }
  if stretches.min_by(stretch => stretch.cost) is some(best) { [best] } else { [] }
}

// From the start of the first chosen stretch, to where the gap after the last one ends.
data Span { start: F64, clear_from: F64 }

// Takes the best stretch, then the best that's at least `gap` from it, and so on until none is
// left. Returns them in their order along the path.
fn choose_spaced(take stretches: List<Stretch>, gap: F64, lap: F64?) -> List<Stretch> {
  stretches.sort_by(stretch => stretch.start)
  var best_first = List.filled_by(stretches.size, i => i)
  best_first.sort_by(i => stretches[i].cost)

  // A stretch's territory is itself and those that start too soon after it. Two stretches clash
  // exactly when their territories overlap.
  var is_chosen = List.filled(stretches.size, false)
  var is_occupied = List.filled(stretches.size, false)
  var covered: Span? = none
  for first in best_first {
    if is_occupied[first] { continue }
    clear_from = stretches[first].end + gap

    // The last label on a ring also has to be clear of the first one's next lap.
    var widened = Span { start: stretches[first].start, clear_from }
    if covered is some(span) {
      widened = Span {
        start: min(span.start, widened.start),
        clear_from: max(span.clear_from, clear_from),
      }

      if lap is some(length) and not (widened.clear_from <= widened.start + length) { continue }
    }

    beyond = first + 1 + stretches[first + 1..].partition_point(other => other.start < clear_from)

    // Most clashes show at the far end, which saves a scan.
    if is_occupied[beyond - 1] or is_occupied[first..beyond].has(true) { continue }
    for i in first..beyond { is_occupied[i] = true }
    is_chosen[first] = true
    covered = widened
  }

  var chosen = List<Stretch>()
  for i, stretch in stretches {
    if is_chosen[i] { chosen.push(stretch) }
  }

  chosen
}
