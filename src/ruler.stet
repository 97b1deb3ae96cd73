// Finds a distance among rising marks. A plain binary search took a third of the time on long
// lines.

// The whole length is divided into cells of equal size, which hold this many marks on average.
const marks_per_cell = 4

// `firsts[cell]` is how many of the marks are in earlier cells.
pub type Ruler { cells_per_unit: F64, firsts: List<Size> } where firsts.size >= 2

// The distances of the marks must not be negative, and must never fall.
pub fn Ruler.new<Mark>(marks: [Mark], distance_of: fn(Mark) -> F64) -> Ruler {
  require marks.size >= 1

  cells = marks.size.ceil_div(marks_per_cell)
  cells_per_unit = F64(cells) / distance_of(marks[marks.size - 1])
  var ruler = Ruler { cells_per_unit, firsts: List.filled(cells + 1, 0) }
  for mark in marks { ruler.firsts[ruler.cell_of(distance_of(mark)) + 1] += 1 }
  for cell in 0..cells { ruler.firsts[cell + 1] += ruler.firsts[cell] }
  ruler
}

// Returns how many of the marks, which must be those that it was made from, are at or before a
// distance.
pub fn Ruler.count_through<Mark>(
  self,
  marks: [Mark],
  distance_of: fn(Mark) -> F64,
  distance: F64,
) -> Size {
  cell = @cell_of(distance)
  first = @firsts[cell]
  first + marks[first..@firsts[cell + 1]].partition_point(mark => distance_of(mark) <= distance)
}

// However this rounds, a greater distance is never in an earlier cell.
fn Ruler.cell_of(self, distance: F64) -> Int {
  (distance * @cells_per_unit).to_int_clamped(0, @firsts.size - 2)
}
