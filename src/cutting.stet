// Cuts room for the labels out of the line.

import ./label { Label }
import ./line { Line, Point }

pub data Piece {
  points: List<Point>,  // At least two, in the path's order.
  start: F64,  // How far along the path the piece starts, which can keep its dashes in step.
  end: F64,  // Across the seam of a ring, this is more than the path's length.
}

// The labels have to be in their order along the line. Where their padding meets, or runs off an
// end, no piece is left.
pub fn cut(line: Line, labels: [Label], padding: F64) -> List<Piece> {
  first = labels.first() else return [Piece { points: line.points, start: 0.0, end: line.length() }]

  var pieces = List<Piece>()
  if not line.is_ring { add_piece(edit pieces, line, 0.0, first.start - padding) }
  for i in 1..labels.size {
    add_piece(edit pieces, line, labels[i - 1].end + padding, labels[i].start - padding)
  }

  // A ring's last piece runs on through the seam, so that it's drawn without a break.
  start = labels[labels.size - 1].end + padding
  end = if line.is_ring { line.length() + first.start - padding } else { line.length() }
  if start < line.length() {
    add_piece(edit pieces, line, start, end)
    return pieces
  }

  // If it starts after the seam, it's the first piece.
  var leading = List<Piece>()
  add_piece(edit leading, line, start - line.length(), end - line.length())
  leading + pieces
}

// What rounding leaves beside an exact fit is dropped, as a round cap would draw it as a dot.
fn add_piece(edit pieces: List<Piece>, line: Line, start: F64, end: F64) {
  if end - start > line.length() * 1e-14 {
    pieces.push(Piece { points: line.between(start, end), start, end })
  }
}
