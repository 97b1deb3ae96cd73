import random
import ./polygons { box_corners, distance_between, rectangle_corners }
import ./shapes { direction, point }

fn box_at(center: Point, angle: F64, width: F64, height: F64) -> CharacterBox {
  boxes_of([Glyph { position: center, angle }], [width], height)[0]
}

fn area(left: F64, top: F64, right: F64, bottom: F64) -> Block {
  Block.of_rectangle(Rectangle { least: point(left, top), greatest: point(right, bottom) })
}

// It runs from (-4, -5) to (4, 5).
fn level_box() -> CharacterBox { box_at(point(0, 0), 0.0, 8.0, 10.0) }

test "a character with no width has no box" {
  glyphs = [0.0, 4.0, 7.0].map(x => Glyph { position: point(x, 0), angle: 0.0 })
  ends = boxes_of(glyphs, [8.0, 0.0, 6.0], 10.0).map(box => box.bounds(0.0).greatest)
  expect ends == [point(4, 5), point(10, 5)]
}

test "a line can't slip between two characters, though it may touch a label's ends" {
  glyphs = [4.0, 12.0].map(x => Glyph { position: point(x, 0), angle: 0.0 })
  x = each(0.0, 8.0, 16.0)
  line = Block.of_segment(point(x, -50), point(x, 50))
  expect boxes_of(glyphs, [8.0, 8.0], 10.0).any(box => box.collides_with(line, 0.0)) == (x == 8.0)
}

test "touching isn't a collision" {
  expect not level_box().collides_with(area(4, -9, 20, 9), 0.0)
  expect not level_box().collides_with(Block.of_segment(point(-90, 5), point(70, 5)), 0.0)
  expect not level_box().collides_with(Block.of_box(box_at(point(8, 0), 0.0, 8.0, 10.0)), 0.0)
  expect not level_box().collides_with(area(7, -9, 20, 9), 3.0)
  expect level_box().collides_with(area(3.999, -9, 20, 9), 0.0)
  expect level_box().collides_with(area(6.999, -9, 20, 9), 3.0)
}

test "what's wholly inside a box collides with it, however small, and so does what's around it" {
  expect level_box().collides_with(Block.of_segment(point(1, 0), point(1, each(0.0, 1e-300))), 0.0)
  expect level_box().collides_with(area(1, 1, 1, 1), 0.0)
  expect level_box().collides_with(area(-50, -50, 50, 50), 0.0)
}

test "the clearance is round at a corner" {
  expect not level_box().collides_with(area(7, 9, 20, 20), 5.0)
  expect level_box().collides_with(area(7, 9, 20, 20), 5.001)
}

fn huge_blocks(left: F64) -> List<Block> {
  [
    area(left, -1e100, 1e100, 1e100),
    Block.of_segment(point(left, -1e100), point(left, 1e99)),
    Block.of_segment(point(1e100, 1e100), point(left, 0)),
  ]
}

test "a huge block keeps its near edge" {
  box = box_at(point(0, 0), each(0.0, 0.001), 8.0, 10.0)
  expect huge_blocks(3.9).all(block => box.collides_with(block, 0.0))
  expect not huge_blocks(4.1).any(block => box.collides_with(block, 0.0))
}

test "a slanting segment whose ends are both far away passes where it should" {
  far = point(3, 7) * 2.0.powi(each(60, 300))
  segment = Block.of_segment(-far, far * 0.25)
  expect box_at(point(30, 70), 0.0, 1.0, 1.0).collides_with(segment, 0.0)
  expect not box_at(point(31, 70), 0.0, 1.0, 1.0).collides_with(segment, 0.0)
}

test "collisions are those of the plain model" (seed: Int) {
  var rng = random.new(seed)
  for _ in 0..100 {
    (center, angle) = (point(rng.normal(), rng.normal()) * 9.0, 7.0 * rng.float())
    (width, height) = (1.0 + 20.0 * rng.float(), 1.0 + 20.0 * rng.float())
    clearance = if rng.below(2) == 0 { 0.0 } else { 10.0 * rng.float() }
    (a, b) = (point(rng.normal(), rng.normal()) * 15.0, point(rng.normal(), rng.normal()) * 15.0)
    other = box_at(a, b.x, 1.0 + b.y.abs(), 6.0)
    (block, corners) = match rng.below(4) {
      0 => (Block.of_segment(a, b), copy [a, b][..])
      1 => (Block.of_segment(a, a), copy [a][..])
      2 => (Block.of_rectangle(Rectangle.around(a, b)), rectangle_corners(a.min(b), a.max(b)))
      else => (Block.of_box(other), box_corners(a, b.x, 1.0 + b.y.abs(), 6.0, 0.0))
    }

    own_corners = box_corners(center, angle, width, height, 0.0)
    box = box_at(center, angle, width, height)
    expect box.collides_with(block, clearance)
      == (distance_between(own_corners, corners) <= clearance)
    expect own_corners.all(corner => box.bounds(0.0).distance_to(corner) < 1e-9)
  }
}
