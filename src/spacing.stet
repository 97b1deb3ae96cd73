// Chooses which stretches get a label.

import ./search { Stretch }

pub fn choose(take stretches: List<Stretch>, repeat_gap: F64?) -> List<Stretch> {
  if repeat_gap is some(gap) { return choose_spaced(stretches, gap) }
  if stretches.min_by(stretch => stretch.cost) is some(best) { [best] } else { [] }
}

// Takes the best stretch, then the best that's at least `gap` from it, and so on until none is
// left. Returns them in their order along the path.
fn choose_spaced(take stretches: List<Stretch>, gap: F64) -> List<Stretch> {
  stretches.sort_by(stretch => stretch.start)
  var best_first = List.filled_by(stretches.size, i => i)
  best_first.sort_by(i => stretches[i].cost)

  // A stretch's territory is itself and those that start too soon after it. Two stretches clash
  // exactly when their territories overlap.
  var is_chosen = List.filled(stretches.size, false)
  var is_occupied = List.filled(stretches.size, false)
  for first in best_first {
    if is_occupied[first] { continue }
    clear_from = stretches[first].end + gap
    beyond = first + 1 + stretches[first + 1..].partition_point(other => other.start < clear_from)

    // Most clashes show at the far end, which saves a scan.
    if is_occupied[beyond - 1] or is_occupied[first..beyond].has(true) { continue }
    for i in first..beyond { is_occupied[i] = true }
    is_chosen[first] = true
  }

  var chosen = List<Stretch>()
  for i, stretch in stretches {
    if is_chosen[i] { chosen.push(stretch) }
  }

  chosen
}
