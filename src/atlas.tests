import random { Rng }
import ./shapes { point }

// Whole numbers make many of them touch. A few are points, and a few are huge.
fn some_rectangle(edit rng: Rng) -> Rectangle {
  corner = point(F64(rng.below(200)), F64(rng.below(200)))
  size = point(F64(rng.below(19) - 9), F64(rng.below(19) - 9))
  Rectangle.around(corner, corner + if rng.below(50) == 0 { size * 1e99 } else { size })
}

fn share_a_point(a: Rectangle, b: Rectangle) -> Bool {
  (least, greatest) = (a.least.max(b.least), a.greatest.min(b.greatest))
  least.x <= greatest.x and least.y <= greatest.y
}

test "an atlas offers just the items that a plain list has in an area" (seed: Int) {
  var rng = random.new(seed), atlas = Atlas<Int>.new(), list = List<Rectangle>()
  for id in 0..400 {
    area = some_rectangle(edit rng)
    var offered = List<Int>()
    expect atlas.find(area, item => {
      offered.push(item)
      false
    }) is none

    expect offered.sorted() == List.filled_by(id, i => i).filter(i => share_a_point(list[i], area))
    if offered.last() is some(wanted) { expect atlas.find(area, item => item == wanted) == wanted }

    list.push(some_rectangle(edit rng))
    atlas.add(list[id], id)
  }
}

fn Node.depth(self) -> Int {
  :branch(children) = self else return 1
  1 + (children.map(child => child.content.depth()).max() else 0)
}

test "it stays shallow when items come in a row, or are all in one place" {
  step = each(1.0, -1.0, 0.0)
  var atlas = Atlas<Int>.new()
  for i in 0..5000 {
    atlas.add(Rectangle.around(point(step * F64(i), 0), point(step * F64(i + 1), 0)), i)
  }

  expect atlas.root.depth() <= 5
}
