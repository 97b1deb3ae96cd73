type Step = Int where 0 <= it <= 9

test "a ruler agrees with counting" (steps: List<Step>, has_leap: Bool) {
  unit = each(1.0, 0.1, 1e-100, 1e90)
  var marks: List<F64> = [0.0]
  for step in steps { marks.push(marks[marks.size - 1] + F64(step) * unit) }
  marks.push(marks[marks.size - 1] + if has_leap { 1e6 * unit } else { unit })
  ruler = Ruler.new(marks, mark => mark)
  for near in marks + [-unit, 1e100] {
    for distance in [near.nextafter(-1e101), near, near.nextafter(1e101), near + unit / 2.0] {
      expect ruler.count_through(marks, mark => mark, distance)
        == marks.count(mark => mark <= distance)
    }
  }
}
