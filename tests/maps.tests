// Builds the lines and the areas for tests of `place_all`.

import ../lettering { NamedLine, Options, Rectangle }
import ../src/shapes { path_of, point }

// Its label is 80 wide and 10 high.
pub fn named(pairs: [(F64, F64)], options: Options = Options {}) -> NamedLine {
  NamedLine { path: path_of(pairs), widths: List.filled(10, 8.0), height: 10.0, options }
}

pub fn unnamed(pairs: [(F64, F64)]) -> NamedLine { NamedLine { path: path_of(pairs) } }

pub fn area(left: F64, top: F64, right: F64, bottom: F64) -> Rectangle {
  Rectangle { least: point(left, top), greatest: point(right, bottom) }
}
