// Paths and comparisons that the tests share.

import ./line { Point }

pub fn point(x: F64, y: F64) -> Point { Point { x, y } }

pub fn path_of(pairs: [(F64, F64)]) -> List<Point> { pairs.map(((x, y)) => point(x, y)) }

pub fn is_near(a: Point, b: Point, tolerance: F64 = 1e-9) -> Bool { (a - b).length() <= tolerance }
