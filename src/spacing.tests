type Place = Int where 0 <= it <= 60
type Extent = Int where 0 <= it <= 12

fn stretch_of(start: Int, end: Int, cost: Int) -> Stretch {
  Stretch { start: F64(start), end: F64(end), cost: F64(cost), is_reversed: false, along: 0.0 }
}

fn are_apart(a: Stretch, b: Stretch, gap: F64, lap: F64) -> Bool {
  (first, second) = if a.start < b.start { (a, b) } else { (b, a) }
  if first.start + lap - second.end < gap { return false }
  second.start - first.end >= gap
}

// Tries each stretch, best first, against every one that's been taken.
fn plain_choice(stretches: [Stretch], gap: F64, lap: F64) -> List<Stretch> {
  var taken = List<Stretch>()
  for stretch in stretches.sorted_by(each => (each.cost, each.start)) {
    if taken.all(other => are_apart(other, stretch, gap, lap)) { taken.push(stretch) }
  }

  taken.sorted_by(each => each.start)
}

test "the choice is the plain one" (
  drawn: List<(Place, Extent, Extent)>,
  gap: Extent,
  is_ring: Bool,
) {
  stretches = drawn.map(((start, size, cost)) => stretch_of(start, start + size + 1, cost))
  lap = if is_ring { 61.0 } else { F64.infinity() }
  expect choose_spaced(stretches, F64(gap), lap, (end, _) => end)
    == plain_choice(stretches, F64(gap), lap)
}

test "putting off the next stretch is like having a longer gap" (
  drawn: List<(Place, Extent, Extent)>,
  gap: Extent,
  delay: Extent,
  is_ring: Bool,
) {
  stretches = drawn.map(((start, size, cost)) => stretch_of(start, start + size + 1, cost))
  lap = if is_ring { 61.0 } else { F64.infinity() }
  expect choose_spaced(stretches, F64(gap), lap, (end, asked) => end + asked + F64(delay))
    == plain_choice(stretches, F64(gap + delay), lap)
}

test "a gap of exactly the size asked for is enough" {
  stretches = [stretch_of(0, 10, 1), stretch_of(14, 24, 2), stretch_of(15, 25, 3)]
  expect choose_spaced(stretches, 5.0, F64.infinity(), (end, _) => end)
    == [stretches[0], stretches[2]]
}

test "a stretch can't enclose a better one" {
  stretches = [stretch_of(0, 50, 2), stretch_of(10, 12, 1), stretch_of(30, 32, 3)]
  expect choose_spaced(stretches, 1.0, F64.infinity(), (end, _) => end)
    == [stretches[1], stretches[2]]
}

test "a stretch that doesn't fit is as good as absent, and just the chosen ones occupy the page" (
  drawn: List<(Place, Extent, Extent)>,
  gap: Extent,
) {
  stretches = drawn.map(((start, size, cost)) => stretch_of(start, start + size + 1, cost))
  var page = List<Stretch>()
  chosen = choose_on_page(
    stretches,
    F64(gap),
    61.0,
    (end, _) => end,
    edit page,
    (_, stretch) => stretch.end > 20.0,
    (taken, stretch) => taken.push(stretch),
  )

  expect chosen == plain_choice(stretches.filter(stretch => stretch.end > 20.0), F64(gap), 61.0)
  expect page == chosen.sorted_by(stretch => stretch.cost)
}

test "of equal stretches, one that starts before a ring's seam is chosen last" {
  stretches = [stretch_of(-5, 10, 1), stretch_of(30, 40, 1), stretch_of(20, 30, 1)]
  ranked = best_first(stretches, has_repeats: true)
  expect ranked == stretches.reversed() and best(stretches, has_repeats: true) == ranked[0]
  expect choose_spaced(stretches, 50.0, 61.0, (end, _) => end) == [ranked[0]]
}

test "a stretch that's already taken is kept over a better one, and isn't put on the page again" {
  taken = Stretch { ..stretch_of(10, 20, 9), is_taken: true }
  (near, far) = (stretch_of(21, 31, 1), stretch_of(40, 50, 2))
  var page = List<Stretch>()
  chosen = choose_on_page(
    [near, taken, far],
    5.0,
    F64.infinity(),
    (end, _) => end,
    edit page,
    (_, stretch) => stretch != taken,
    (occupied, stretch) => occupied.push(stretch),
  )

  expect chosen == [taken, far] and page == [far]
}
