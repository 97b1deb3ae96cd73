type Place = Int where 0 <= it <= 60
type Extent = Int where 0 <= it <= 12

fn stretch_of(start: Int, end: Int, cost: Int) -> Stretch {
  Stretch { start: F64(start), end: F64(end), cost: F64(cost), is_reversed: false, along: 0.0 }
}

// Tries each stretch, best first, against every one that's been taken.
fn plain_choice(stretches: [Stretch], gap: F64) -> List<Stretch> {
  var taken = List<Stretch>()
  for stretch in stretches.sorted_by(each => (each.cost, each.start)) {
    if taken.all(other => other.start - stretch.end >= gap or stretch.start - other.end >= gap) {
      taken.push(stretch)
    }
  }

  taken.sorted_by(each => each.start)
}

test "the choice is the plain one" (drawn: List<(Place, Extent, Extent)>, gap: Extent) {
  stretches = drawn.map(((start, size, cost)) => stretch_of(start, start + size + 1, cost))
  expect choose_spaced(stretches, F64(gap)) == plain_choice(stretches, F64(gap))
}

test "a gap of exactly the size asked for is enough" {
  stretches = [stretch_of(0, 10, 1), stretch_of(14, 24, 2), stretch_of(15, 25, 3)]
  expect choose_spaced(stretches, 5.0) == [stretches[0], stretches[2]]
}

test "a stretch can't enclose a better one" {
  stretches = [stretch_of(0, 50, 2), stretch_of(10, 12, 1), stretch_of(30, 32, 3)]
  expect choose_spaced(stretches, 1.0) == [stretches[1], stretches[2]]
}
