// Shares a page among several lines. Each in turn gets its first label, and only then does each get
// its repeats.

import ./contender { Contender }
import ./course { Course }
import ./layout { Layout, keeps_rules }
import ./obstacles { Obstacles }
import ./options { NamedLine, Surroundings }
import ./plan { is_planned_for }
import ./search { Search, Stretch, none_face_downhill }

// A line that has its first label, and is waiting for its repeats. Its search isn't kept, as the
// rails are large, and quicker to make again than its stretches are.
data Unrepeated { index: Int, first: Stretch, stretches: List<Stretch> }

// Returns a layout for each line, in order.
pub fn lay_out(lines: [NamedLine], courses: [Course?], surroundings: Surroundings) -> List<Layout> {
  proved require courses.size == lines.size
  proved require every i in 0..lines.size {
    if courses[i] is some(course) { is_planned_for(course, lines[i].options) }
  }

  claim result.size == lines.size
  claim every i in 0..lines.size { keeps_rules(result[i], lines[i].widths, lines[i].options) }

  var obstacles = Obstacles.new(lines, surroundings), layouts = List<Layout>()
  var waiting = List<Unrepeated>()
  for index, line in lines {
    invariant every k in 0..index { keeps_rules(layouts[k], lines[k].widths, lines[k].options) }
    invariant every each in waiting {
      0 <= each.index < index
        and not each.first.faces_downhill(lines[each.index].options)
        and none_face_downhill(each.stretches, lines[each.index].options)
    }

    search = Search.of(courses[index], line.widths, line.options) else {
      layouts.push(layout.unlabeled(courses[index], line.widths, line.options))
      continue
    }

    contender = Contender { index, line, search }
    stretches = search.find_stretches(:as_asked, keeps_all: true)
    first = contender.take_first(stretches, edit obstacles)
    layouts.push(layout.labeled(search, if first is some(stretch) { [stretch] } else { [] }))
    if first is some(stretch) and contender.repeats(stretch) {
      waiting.push(Unrepeated { index, first: stretch, stretches })
    }
  }

  for each in take waiting {
    line = lines[each.index]
    search = Search.of(courses[each.index], line.widths, line.options) else panic("it has a label")
    gap = line.options.repeat_gap else panic("it asked for repeats")
    contender = Contender { index: each.index, line, search }
    chosen = contender.take_repeats(each.first, each.stretches, gap, edit obstacles)
    layouts[each.index] = layout.labeled(search, chosen)
  }

  layouts
}
