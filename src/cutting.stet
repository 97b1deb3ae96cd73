// Cuts room for the labels out of the line.

import ./label { Label }
import ./line { Line, Point }

pub data Piece {
  points: List<Point>,  // At least two, in the path's order.
  start: F64,  // How far along the path the piece starts, which can keep its dashes in step.
  end: F64,
}

// The labels have to be in their order along the line. Where their padding meets, or runs off an
// end, no piece is left.
pub fn cut(line: Line, labels: [Label], padding: F64) -> List<Piece> {
  var pieces = List<Piece>(), start = 0.0
  for label in labels {
    add_piece(edit pieces, line, start, label.start - padding)
    start = label.end + padding
  }

  add_piece(edit pieces, line, start, line.length())
  pieces
}

// What rounding leaves beside an exact fit is dropped, as a round cap would draw it as a dot.
fn add_piece(edit pieces: List<Piece>, line: Line, start: F64, end: F64) {
  if end - start > line.length() * 1e-14 {
    pieces.push(Piece { points: line.between(start, end), start, end })
  }
}
