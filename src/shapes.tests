// Paths and comparisons that the tests share.

import ./line { Line, Point }

pub fn point(x: F64, y: F64) -> Point { Point { x, y } }

pub fn path_of(pairs: [(F64, F64)]) -> List<Point> { pairs.map(((x, y)) => point(x, y)) }

pub fn is_near(a: Point, b: Point, tolerance: F64 = 1e-9) -> Bool { (a - b).length() <= tolerance }

pub fn measured(path: [Point]) -> Line { Line.measure(path) else panic("the path has no length") }

// Part of a circle around the origin, with a point for each degree. With y pointing down, 180 to
// 360 is the top half, from left to right.
pub fn arc(radius: F64, from_degrees: Int, to_degrees: Int) -> List<Point> {
  List.filled_by(
    to_degrees - from_degrees + 1,
    i => direction(F64(from_degrees + i).to_radians()) * radius,
  )
}

pub fn direction(angle: F64) -> Point { point(angle.cos(), angle.sin()) }

// 20,001 points across 800, which go from `-waver` to `waver` and back at every step.
pub fn dense_series(waver: F64) -> List<Point> {
  List.filled_by(20_001, i => point(F64(i) / 25.0, if i % 2 == 0 { -waver } else { waver }))
}
