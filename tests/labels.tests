// The label that most examples use, and ways to read back where it went.

import ../lettering { Label, Layout }

pub const ten: List<F64> = List.filled(10, 8.0)

pub fn only_label(layout: Layout) -> Label {
  expect layout.labels.size == 1
  layout.labels[0]
}

// Where a label's text begins and ends in x.
pub data Extent { left: F64, right: F64 }

// The label must be nearly level, with characters that are 8 wide.
pub fn extent_of(label: Label) -> Extent {
  (first, last) = (label.glyphs[0], label.glyphs[label.glyphs.size - 1])
  Extent { left: first.position.x - 4.0, right: last.position.x + 4.0 }
}

pub fn runs_from(label: Label, left: F64, right: F64, tolerance: F64 = 0.1) -> Bool {
  text = extent_of(label)
  text.left.is_near(left, tolerance) and text.right.is_near(right, tolerance)
}

pub fn is_level(label: Label) -> Bool { label.glyphs.all(glyph => glyph.angle == 0.0) }

pub fn is_level_at(label: Label, y: F64) -> Bool {
  is_level(label) and label.glyphs.all(glyph => glyph.position.y.is_near(y, 1e-9))
}

// Expects one label. Each pair is a `start` and an `end` along the path.
pub fn expect_spans(layout: Layout, label: (F64, F64), pieces: [(F64, F64)]) {
  expect layout.labels.size == 1 and layout.pieces.size == pieces.size
  expect layout.labels[0].start.is_near(label.0, 0.1) and layout.labels[0].end.is_near(label.1, 0.1)
  for i, piece in layout.pieces {
    expect piece.start.is_near(pieces[i].0, 0.1) and piece.end.is_near(pieces[i].1, 0.1)
  }
}
