import math { tau }
import random { Rng }
import ./collision { Block, Rectangle }
import ./shapes { direction, point }

// Whole numbers make many of them touch. A few are points, and a few are huge.
fn some_rectangle(edit rng: Rng) -> Rectangle {
  corner = point(F64(rng.below(200)), F64(rng.below(200)))
  size = point(F64(rng.below(19) - 9), F64(rng.below(19) - 9))
  Rectangle.around(corner, corner + if rng.below(50) == 0 { size * 1e99 } else { size })
}

fn share_a_point(a: Rectangle, b: Rectangle) -> Bool {
  (least, greatest) = (a.least.max(b.least), a.greatest.min(b.greatest))
  least.x <= greatest.x and least.y <= greatest.y
}

test "an atlas offers just the items that a plain list has in an area" (seed: Int) {
  var rng = random.new(seed), atlas = Atlas<Int>.new(), list = List<Rectangle>()
  for id in 0..400 {
    drawn = some_rectangle(edit rng)
    half = (drawn.greatest - drawn.least) / 2.0
    boxes = [CharacterBox { center: drawn.least + half, axis: point(1, 0), half }]
    (area, near) = (boxes[0].bounds(0.0), Vicinity.new(boxes, 0.0, 0))
    var offered = List<Int>()
    expect atlas.find(near, (item, _) => {
      offered.push(item)
      false
    }) is none

    expect offered.sorted() == List.filled_by(id, i => i).filter(i => share_a_point(list[i], area))
    if offered.last() is some(wanted) {
      expect atlas.find(near, (item, _) => item == wanted) == wanted
    }

    list.push(some_rectangle(edit rng))
    atlas.add(Bounds.of_rectangle(list[id]), id)
  }
}

// Most segments are nearly parallel, so that branches have strips too, and each box is placed to
// all but touch one. Far from the origin, rounding is a good part of a box.
test "no segment that a box collides with is passed over" (seed: Int) {
  var rng = random.new(seed), atlas = Atlas<Int>.new(), ends = List<(Point, Point)>()
  origin = direction(tau * rng.float()) * [0.0, 1e6, 7e12][rng.below(3)]
  (slant, spread) = (tau * rng.float(), [0.0, 0.01, 1.0][rng.below(3)])
  for id in 0..300 {
    from = origin + direction(slant + 1.5) * (200.0 * rng.float())
    length = if rng.below(30) == 0 {
      [0.0, 1e-160, 1e99][rng.below(3)]
    } else {
      5000.0 * rng.float()
    }

    ends.push((from, from + direction(slant + spread * rng.normal()) * length))
    atlas.add(Bounds.of_segment(ends[id].0, ends[id].1, 1), id)
  }

  margin = if rng.below(2) == 0 { 0.0 } else { 5.0 * rng.float() }
  for _ in 0..20 {
    (from, to) = ends[rng.below(300)]
    heading = (to - from).normalize() else point(1, 0)
    axis = if rng.below(2) == 0 { heading } else { direction(tau * rng.float()) }
    beside = from + heading.perpendicular() * (5.0 + margin)
    boxes = List.filled_by(1 + rng.below(4), i => CharacterBox {
      center: beside + axis * (8.0 * F64(i)),
      axis,
      half: point(4, 5),
    })

    var offered = List<(Int, CharacterBox)>()
    _ = atlas.find(Vicinity.new(boxes, margin, 0), (item, box) => {
      offered.push((item, box))
      false
    })

    for id, (start, end) in ends {
      for box in boxes {
        if share_a_point(box.bounds(margin), Rectangle.around(start, end))
            and box.collides_with(Block.of_segment(start, end), margin) {
          expect offered.has((id, box))
        }
      }
    }
  }
}

fn Node.depth(self) -> Int {
  :branch(children) = self else return 1
  1 + (children.map(child => child.content.depth()).max() else 0)
}

test "it stays shallow when items come in a row, or are all in one place" {
  step = each(1.0, -1.0, 0.0)
  var atlas = Atlas<Int>.new()
  for i in 0..5000 {
    atlas.add(Bounds.of_segment(point(step * F64(i), 0), point(step * F64(i + 1), 0), 0), i)
  }

  expect atlas.root.depth() <= 5
}
