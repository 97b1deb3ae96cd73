// Cuts room for the labels out of the line.

import ./course { Course }
import ./label { Label }
import ./line { Line, Point }
import ./room

pub data Piece {
  points: List<Point>,  // At least two, in the path's order.
  start: F64,  // How far along the path the piece starts, which can keep its dashes in step.
  end: F64,  // Across the seam of a ring, this is more than the path's length.
}

// No piece runs into the room for a label. This doesn't follow either one across a ring's seam.
pub spec fn are_clear(pieces: [Piece], labels: [Label], padding: F64) -> Bool {
  every piece in pieces {
    every label in labels {
      piece.end <= label.start - padding or label.end + padding <= piece.start
    }
  }
}

// A piece runs from each label's room to the next one's, and to each end of an open line. The two
// functions give the edges of that room, from a label's `start` and `end`.
pub spec fn fill_gaps(
  pieces: [Piece],
  labels: [Label],
  padded_start: fn(F64) -> F64,
  padded_end: fn(F64) -> F64,
  length: F64,
  is_ring: Bool,
) -> Bool {
  if labels.size == 0 { return has_piece(pieces, 0.0, length, length) }
  has_ends = has_piece(pieces, 0.0, padded_start(labels[0].start), length)
    and has_piece(pieces, padded_end(labels[labels.size - 1].end), length, length)
  (is_ring or has_ends) and every i in 1..labels.size {
    has_piece(pieces, padded_end(labels[i - 1].end), padded_start(labels[i].start), length)
  }
}

// A gap that's no more than rounding needs no piece.
spec fn has_piece(pieces: [Piece], start: F64, end: F64, length: F64) -> Bool {
  not (end - start > length * 1e-14)
    or any piece in pieces { piece.start == start and piece.end == end }
}

// Each label runs forward along the path, and ends before any later one starts.
pub spec fn are_ordered(labels: [Label]) -> Bool {
  every j in 0..labels.size {
    labels[j].start <= labels[j].end and every i in 0..j { labels[i].end <= labels[j].start }
  }
}

// Where the labels' padding meets, or runs off an end, no piece is left.
pub fn cut(course: Course, labels: [Label], padding: F64) -> List<Piece> {
  proved require are_ordered(labels), 0.0 <= padding <= 1e100

  claim are_clear(result, labels, padding)
  claim fill_gaps(
    result,
    labels,
    start => room.padded(course, :start, start, padding),
    end => room.padded(course, :end, end, padding),
    course.path.length(),
    course.path.is_ring,
  )

  line = course.path
  first = labels.first() else return [Piece { points: line.points, start: 0.0, end: line.length() }]

  prove every label in labels { first.start <= label.start }
  prove every label in labels { first.start - padding <= label.start - padding }
  prove every label in labels { label.end <= labels[labels.size - 1].end }
  prove every label in labels { label.end + padding <= labels[labels.size - 1].end + padding }
  first_cut = room.padded(course, :start, first.start, padding)
  var pieces = List<Piece>()
  if not line.is_ring { add_piece(edit pieces, line, 0.0, first_cut) }
  for i in 1..labels.size {
    invariant are_clear(pieces, labels, padding)
    invariant line.is_ring or has_piece(pieces, 0.0, first_cut, line.length())
    invariant every k in 1..i {
      has_piece(
        pieces,
        room.padded(course, :end, labels[k - 1].end, padding),
        room.padded(course, :start, labels[k].start, padding),
        line.length(),
      )
    }

    from = room.padded(course, :end, labels[i - 1].end, padding)
    add_piece(edit pieces, line, from, room.padded(course, :start, labels[i].start, padding))
  }

  // A ring's last piece runs on through the seam, so that it's drawn without a break.
  start = room.padded(course, :end, labels[labels.size - 1].end, padding)
  end = if line.is_ring {
    room.padded(course, :start, line.length() + first.start, padding)
  } else {
    line.length()
  }

  if start < line.length() or not line.is_ring {
    add_piece(edit pieces, line, start, end)
    return pieces
  }

  // If it starts after the seam, it's the first piece.
  var leading = List<Piece>()
  add_piece(edit leading, line, start - line.length(), first_cut)
  leading + pieces
}

// What rounding leaves beside an exact fit is dropped, as a round cap would draw it as a dot.
fn add_piece(edit pieces: List<Piece>, line: Line, start: F64, end: F64) {
  claim has_piece(pieces, start, end, line.length())

  if end - start > line.length() * 1e-14 {
    pieces.push(Piece { points: line.between(start, end), start, end })
  }
}
